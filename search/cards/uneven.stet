// Fits new hands to printed ones that use the items unevenly. There the least used items may be so
// few that hands which all favored them would be alike.

must not panic

import random { Rng }
import ./hands { Hand, have_same_sizes, is_hand }
import ./least_used { least_used_first, use_counts }
import ./trading { Market, lower_overlap }

// Which items a search ends with is partly chance, so it's run again, and shares out `max_trades`.
const most_fresh_starts = 50

// Gives up some of the new hands' least used items, if that's what it takes for them to share no
// more than `allowed`, or else as few as the search can manage. It gives up as few as it can.
pub fn put_overlap_first(
  hands: [Hand],
  printed_count: Size,
  item_count: Size,
  allowed: Int,
  max_trades: Size,
  edit rng: Rng,
) -> List<Hand> {
  proved require allowed >= 0 and printed_count < hands.size
  proved require every hand in hands { is_hand(hand, item_count, hands[0].size) }
  claim result.size == hands.size
  claim every hand in result { is_hand(hand, item_count, hands[0].size) }

  lowered = lower_overlap(
    Market(hands, item_count, printed_count, :any_item),
    allowed,
    max_trades,
    edit rng,
  )
  if lowered == hands { return lowered }
  var best = Market(lowered, item_count, printed_count)
  limit = max(allowed, best.largest_overlap())
  favor_least_used(edit best, limit, max_trades, edit rng)

  for _ in 0..min(most_fresh_starts, max_trades / hands.size) {
    invariant best.holders.size == item_count and have_same_sizes(best.hands, hands)

    var market = Market(hands, item_count, printed_count, :any_item)
    if not market.reach(limit, max_trades / most_fresh_starts, edit rng) { continue }
    favor_least_used(edit market, limit, max_trades, edit rng)
    if unevenness(market) < unevenness(best) { best = market }
  }

  best.hands
}

// This is less the more evenly the items are used.
fn unevenness(market: Market) -> F64 { market.holders.sum(holders => F64(holders.size).powi(2)) }

// Exchanges the new hands' items for less used ones, until no more fit within the limit.
fn favor_least_used(edit market: Market, limit: Int, max_passes: Size, edit rng: Rng) {
  claim market.holders.size == old market.holders.size
  claim have_same_sizes(market.hands, old market.hands)

  // One hand's exchange can make room for another's.
  for _ in 0..max_passes {
    before = unevenness(market)
    for card in market.printed_count..market.hands.size {
      refill(edit market, card, limit, edit rng)
    }

    if unevenness(market) == before { return }
  }
}

fn refill(edit market: Market, card: Size, limit: Int, edit rng: Rng) {
  proved require card < market.hands.size
  claim market.holders.size == old market.holders.size
    and market.printed_count == old market.printed_count
  claim have_same_sizes(market.hands, old market.hands)

  items = least_used_first(use_counts(market.holders), edit rng)
  var trader = market.trader(card)
  for taken in items {
    if market.hands[card].has(taken) { continue }
    more_used =
      market.hands[card].filter(item => market.holders[item].size > market.holders[taken].size + 1)
    if more_used.is_empty() { return }

    // A hand that can't share another item has to lose one in the exchange.
    full = market.holders[taken].filter(holder => trader.shared[holder] >= limit)
    fitting = more_used.filter(item => full.all(holder => market.hands[holder].has(item)))
    given = fitting.max_by(item => market.holders[item].size) else continue
    market.replace_item(card, given, taken)
    trader = market.trader(card)
  }
}
