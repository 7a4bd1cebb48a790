// What a host can offer in a round with several prizes.

import ./grid { Pattern }

// Any one of the patterns wins the prize, on a turn from `earliest` to `latest`. The first call is
// turn 1.
pub data Prize { patterns: List<Pattern>, earliest: Int, latest: Int }

pub data NoSuchPrize { prize: Int }

pub NoSuchPrize is Shown {
  fn text(self) -> Text { "the round has no prize {@prize}" }
}
