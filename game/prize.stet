// What a host can offer in a round with several prizes.

import ./deck { are_good_patterns }
import ./grid { Grid, Pattern }

// Any one of the patterns wins the prize, on a turn from `earliest` to `latest`. The first call is
// turn 1.
pub data Prize { patterns: List<Pattern>, earliest: Int, latest: Int }

pub spec fn is_good_prize(prize: Prize, grid: Grid, item_count: Int) -> Bool {
  are_good_patterns(prize.patterns, grid) and has_good_stretch(prize, item_count)
}

pub spec fn has_good_stretch(prize: Prize, item_count: Int) -> Bool {
  1 <= prize.earliest <= prize.latest and prize.earliest <= item_count
}

pub data NoSuchPrize { prize: Int }

pub NoSuchPrize is Shown {
  fn text(self) -> Text { "the round has no prize {@prize}" }
}
