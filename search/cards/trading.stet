// Lowers the overlap between hands by trading items, one for one, which leaves each item's use as
// it was. Hands that join printed ones have few others to trade with, so they also exchange items
// for spare ones, which are any that the hand lacks and that its market's `Exchange` allows.

must not panic

import random { Rng }
import ../../game/sharing { least_sharing }
import ../sets { index_of, is_index_of, is_set_of, numbers }
import ./hands { Hand, have_same_sizes, is_hand }
import ./least_used { use_counts }

// Returns an overlap that some two hands of any deal must reach. An item that's in n hands is
// shared by n(n - 1) ordered pairs of them. That adds up to the least if the items are used evenly,
// and some pair has at least the average.
pub fn overlap_floor(item_count: Size, hand_size: Size, hand_count: Size) -> Int {
  require 1 <= hand_size <= item_count and hand_size * hand_count <= 1 << 56
  claim 0 <= result <= hand_size
  claim if hand_count < 2 {
    result == 0
  } else {
    (result - 1) * hand_count * (hand_count - 1)
      < least_sharing(item_count, hand_size * hand_count, hand_size * hand_count / item_count)
  }

  if hand_count < 2 { return 0 }
  total_uses: Size = hand_size * hand_count
  uses = total_uses / item_count
  sharing = i128(uses) * (total_uses + total_uses % item_count - item_count)
  pairs = i128(hand_count) * (hand_count - 1)
  Int((sharing + pairs - 1) / pairs)
}

// Lowers the market's largest overlap by one at a time, until it's at the goal or `max_trades`
// tries haven't lowered it. Returns the best hands that it reached. Hands that were all different
// still are. Whether that may cost even use is up to the market's `Exchange`.
pub fn lower_overlap(
  take market: Market,
  goal: Int,
  max_trades: Size,
  edit rng: Rng,
) -> List<Hand> {
  spec item_count = old market.holders.size

  proved require goal >= 0
  claim have_same_sizes(result, old market.hands)
  claim every hand in result { is_set_of(hand, item_count) }

  var hands = copy market.hands
  for limit in reverse goal..market.largest_overlap() {
    invariant have_same_sizes(hands, old market.hands)
      and every hand in hands { is_set_of(hand, item_count) }

    if not market.reach(limit, max_trades, edit rng) { break }
    hands = market.hands
  }

  hands
}

// What a new hand may exchange one of its items for.
// - `less_used` never makes the use of items less even. No item falls below the fewest uses that
//   any had at the start.
// - `any_item` can reach a lower overlap, but at the cost of even use, so it's for uneven decks.
pub type Exchange = less_used | any_item

// `holders` has, for each item, the cards whose hands hold it. The first `printed_count` hands
// never change, and what they share among themselves doesn't count. If there are none, hands only
// trade.
pub type Market {
  pub readonly hands: List<Hand>,
  pub readonly holders: List<List<Size>>,
  pub readonly printed_count: Size,
  fewest_uses: Size,
  exchange: Exchange,
}
  claim is_index_of(@holders, @hands)
  claim every hand in @hands { hand.size == @hands[0].size }

// One side of a trade. `shared` counts the items that its card's hand shares with each other hand.
pub type Trader { card: Size, pub readonly shared: List<Int> }

// An item to give, and how much giving it would add to the overlaps that are beyond the limit.
type Offer { item: Size, cost: Int }

pub fn Market.new(
  take hands: List<Hand>,
  item_count: Size,
  printed_count: Size = 0,
  exchange: Exchange = :less_used,
) -> Market {
  proved require every hand in hands { is_hand(hand, item_count, hands[0].size) }
  claim result.hands == old hands and result.holders.size == item_count

  holders = index_of(hands, item_count)
  fewest_uses = use_counts(holders).min() else 0
  Market { hands, holders, printed_count, fewest_uses, exchange }
}

pub fn Market.trader(self, card: Size) -> Trader {
  proved require card < @hands.size
  claim result.card == card and result.shared[card] == 0 and @has_trader(result, 0)

  var shared = List.filled(@hands.size, 0)
  for done, item in @hands[card] {
    for at, holder in @holders[item] {
      invariant shared.size == @hands.size and every other, count in shared {
        0 <= count <= done + Int(@holders[item][..at].has(other))
      }

      shared[holder] += 1
    }
  }

  shared[card] = 0
  Trader { card, shared }
}

pub fn Trader.exceeds(self, limit: Int) -> Bool { @shared.any(count => count > limit) }

pub fn Market.largest_overlap(self) -> Int {
  unprinted = numbers(@hands.size).filter(card => card >= @printed_count)
  unprinted.filter_map(card => @trader(card).shared.max()).max() else 0
}

// Trades until no two hands share more than the limit. Returns false if it runs out of tries.
pub fn Market.reach(edit self, limit: Int, max_trades: Size, edit rng: Rng) -> Bool {
  proved require limit >= 0
  claim @holders.size == old @holders.size and have_same_sizes(@hands, old @hands)

  // Of any two hands that share too much, at least one is waiting here.
  var waiting = Deque<Size>(), is_waiting = List.filled(@hands.size, true), trades_left = max_trades
  for card in @printed_count..@hands.size { waiting.push_back(card) }

  while waiting.pop_front() is some(card) {
    invariant @holders.size == old @holders.size and have_same_sizes(@hands, old @hands)
    invariant is_waiting.size == @hands.size and @printed_count == old @printed_count
    invariant every each in waiting { @printed_count <= each < @hands.size }
    decreases 2 * trades_left + waiting.size

    is_waiting[card] = false
    var first = @trader(card)
    if not first.exceeds(limit) { continue }
    if trades_left == 0 { return false }
    trades_left -= 1

    unprinted = @hands.size - @printed_count
    if @printed_count > 0 and (unprinted == 1 or rng.chance(0.5)) {
      @try_exchange(first, limit, edit rng)
      is_waiting[card] = true
      waiting.push_back(card)
      continue
    }

    var second =
      @trader(@printed_count + (card - @printed_count + rng.between(1, unprinted - 1)) % unprinted)
    @try_trade(edit first, edit second, limit, edit rng)
    for trader in [first, second] {
      if trader.exceeds(limit) and not is_waiting[trader.card] {
        is_waiting[trader.card] = true
        waiting.push_back(trader.card)
      }
    }
  }

  true
}

// The best trades can go round in circles, so now and then one is made blind, of any two items and
// whatever it costs. That's rarer with more hands, whose progress takes longer to win back.
fn Market.goes_blind(self, edit rng: Rng) -> Bool { rng.chance(1.0 / F64(@hands.size).powi(2)) }

// Each side gives the item that helps most, and the trade is undone if it does harm overall.
fn Market.try_trade(edit self, edit first: Trader, edit second: Trader, limit: Int, edit rng: Rng) {
  proved require @has_trader(first, 0) and @has_trader(second, 0)
  claim first.card == old first.card
    and second.card == old second.card
    and @printed_count == old @printed_count
  claim @holders.size == old @holders.size and have_same_sizes(@hands, old @hands)

  var first_only = @items_to_offer(first.card, second.card)
  var second_only = @items_to_offer(second.card, first.card)
  if first_only.is_empty() { return }

  proof differ_both_ways(@hands[first.card], @hands[second.card])
  is_blind = @goes_blind(edit rng)
  if is_blind {
    first_only = rng.sample(first_only, 1)
    second_only = rng.sample(second_only, 1)
  }

  given = @best_offer(first_only, first, second, limit, edit rng)
  @shift_sharing(given.item, edit first, edit second)
  taken = @best_offer(second_only, second, first, limit, edit rng)
  if given.cost + taken.cost > 0 and not is_blind {
    @shift_sharing(given.item, edit second, edit first)
    return
  }

  @shift_sharing(taken.item, edit second, edit first)
  @swap_items(first.card, given.item, second.card, taken.item)
}

// Gives up the item that helps most for the spare one that harms least, unless that does harm
// overall.
fn Market.try_exchange(edit self, trader: Trader, limit: Int, edit rng: Rng) {
  proved require @has_trader(trader, 0)
  claim @printed_count == old @printed_count
  claim @holders.size == old @holders.size and have_same_sizes(@hands, old @hands)

  is_blind = @goes_blind(edit rng)
  choices = if is_blind { 1 } else { @hands[trader.card].size }
  common = rng.sample(@hands[trader.card].filter(item => @may_give(item)), choices)
  prove every item in common { @hands[trader.card].has(item) and item < @holders.size }
  is_over = trader.shared.map(count => count > limit)
  given = common.max_by(item => @count_holders(item, is_over)) else return

  // Once that item is gone, these hands can't share another.
  var is_full = trader.shared.map(count => count >= limit)
  for holder in @holders[given] { is_full[holder] = is_over[holder] }
  spare = @spare_items(trader.card, given, choices, edit rng)
  taken = spare.min_by(item => @count_holders(item, is_full)) else return
  if @count_holders(taken, is_full) > @count_holders(given, is_over) and not is_blind { return }
  @replace_item(trader.card, given, taken)
}

fn Market.may_give(self, item: Size) -> Bool {
  proved require item < @holders.size

  match @exchange {
    :less_used => @holders[item].size > @fewest_uses
    :any_item => true
  }
}

fn Market.may_take(self, item: Size, given: Size) -> Bool {
  proved require item < @holders.size and given < @holders.size

  match @exchange {
    :less_used => @holders[item].size < @holders[given].size
    :any_item => true
  }
}

fn Market.count_holders(self, item: Size, is_counted: [Bool]) -> Size {
  proved require item < @holders.size and is_counted.size == @hands.size

  @holders[item].count(holder => is_counted[holder])
}

pub fn Market.replace_item(edit self, card: Size, given: Size, taken: Size) {
  proved require card < @hands.size and @hands[card].has(given)
  proved require taken < @holders.size and not @hands[card].has(taken)
  claim @holders.size == old @holders.size and have_same_sizes(@hands, old @hands)

  substitute(edit @hands[card], given, taken)
  @holders[given].retain(holder => holder != card)
  @holders[taken].push(card)
}

// Gives a hand each of two items on the square where it has the other, if it does.
pub fn Market.switch_items(edit self, card: Size, first: Size, second: Size) {
  proved require card < @hands.size and max(first, second) < @holders.size
  claim @holders.size == old @holders.size and have_same_sizes(@hands, old @hands)

  match (@hands[card].find(first), @hands[card].find(second)) {
    (some(a), some(b)) => @hands[card].swap(a, b)
    (some(_), none) => @replace_item(card, first, second)
    (none, some(_)) => @replace_item(card, second, first)
    (none, none) => {}
  }
}

// Returns up to `count` items that the hand lacks, and could take for the given one. There may be
// far too many to weigh them all, so it starts from a random one.
fn Market.spare_items(self, card: Size, given: Size, count: Size, edit rng: Rng) -> List<Size> {
  proved require given < @holders.size
  claim every item in result { item < @holders.size and not @holders[item].has(card) }

  var spare = List<Size>()
  start = rng.below(@holders.size)
  for step in 0..@holders.size {
    if spare.size == count { break }
    item = (start + step) % @holders.size
    if @may_take(item, given) and not @holders[item].has(card) { spare.push(item) }
  }

  spare
}

// Returns the items of one hand that the other lacks. To search the other hand for each would take
// the square of a hand's size.
fn Market.items_to_offer(self, card: Size, other: Size) -> List<Size> {
  proved require card < @hands.size and other < @hands.size
  claim result == @hands[card].filter(item => not @hands[other].has(item))

  @hands[card].filter(item => not @holders[item].has(other))
}

fn Market.swap_items(edit self, first: Size, given: Size, second: Size, taken: Size) {
  proved require first < @hands.size and @hands[first].has(given) and not @hands[first].has(taken)
  proved require second < @hands.size
    and @hands[second].has(taken)
    and not @hands[second].has(given)
  claim @holders.size == old @holders.size and have_same_sizes(@hands, old @hands)

  substitute(edit @hands[first], given, taken)
  substitute(edit @hands[second], taken, given)
  substitute(edit @holders[given], first, second)
  substitute(edit @holders[taken], second, first)
}

fn Market.best_offer(
  self,
  items: [Size],
  giver: Trader,
  receiver: Trader,
  limit: Int,
  edit rng: Rng,
) -> Offer {
  proved require items.size > 0 and every item in items { item < @holders.size }
  proved require giver.shared.size == @hands.size and receiver.shared.size == @hands.size
  claim items.has(result.item) and result.cost.abs() <= @hands.size

  var offers =
    items.map(item => Offer { item, cost: @cost_of_giving(item, giver, receiver, limit) })
  rng.shuffle(edit offers)  // This breaks ties by chance.
  offers.min_by(offer => offer.cost) else panic("each side has an item that the other lacks")
}

fn Market.cost_of_giving(self, item: Size, giver: Trader, receiver: Trader, limit: Int) -> Int {
  proved require item < @holders.size
  proved require giver.shared.size == @hands.size and receiver.shared.size == @hands.size
  claim result.abs() <= @hands.size

  proof pigeonhole_in_range(@holders[item], holder => holder, 0, @hands.size)
  var cost = 0
  for holder in @holders[item] {
    if holder != giver.card {
      cost += Int(receiver.shared[holder] >= limit) - Int(giver.shared[holder] > limit)
    }
  }

  cost
}

// Counts an item as shared with its other holders by the receiver, and no longer by the giver.
fn Market.shift_sharing(self, item: Size, edit giver: Trader, edit receiver: Trader) {
  proved require item < @holders.size and @has_trader(giver, 1) and @has_trader(receiver, 1)
  claim giver.has_shifted(old giver) and receiver.has_shifted(old receiver)

  for done, holder in @holders[item] {
    invariant every later in @holders[item][done..] {
      giver.shared[later] == (old giver).shared[later]
        and receiver.shared[later] == (old receiver).shared[later]
    }

    if holder != giver.card and holder != receiver.card {
      giver.shared[holder] -= 1
      receiver.shared[holder] += 1
    }
  }
}

fn substitute(edit values: List<Size>, from: Size, to: Size) {
  proved require values.all_distinct(value => value) and values.has(from) and not values.has(to)
  claim values.size == old values.size and values.all_distinct(value => value)
  claim every value: Size {
    values.has(value) == (value == to or (value != from and (old values).has(value)))
  }

  values[values.find(from) else panic("the hands and their holders agree")] = to
}

// The trader has a count for each hand, from 0 to a hand's size, give or take `slack`.
spec fn Market.has_trader(self, trader: Trader, slack: Int) -> Bool {
  trader.card < @hands.size
    and trader.shared.size == @hands.size
    and every count in trader.shared { -slack <= count <= @hands[trader.card].size + slack }
}

// No count has changed by more than one.
spec fn Trader.has_shifted(self, before: Trader) -> Bool {
  @card == before.card
    and @shared.size == before.shared.size
    and every at, count in @shared { before.shared[at] - 1 <= count <= before.shared[at] + 1 }
}

proof fn differ_both_ways(a: [Size], b: [Size]) {
  require a.size == b.size, b.all_distinct(item => item), any item in a { not b.has(item) }
  claim any item in b { not a.has(item) }

  if every item in b { a.has(item) } { pigeonhole(b, item => item, a) }
}
