// Changes new hands to protect the printed cards' chances to win alone, at no cost in
// overlap or in even use.

must not panic

import random { Rng }
import ./damage { Damage }
import ./hands { Hand, have_same_sizes, is_hand }
import ./shapes { Shape, is_shape }
import ./trading { Market }

// Not every chance can be kept, so the search stops once it has ceased to gain. A try compares a
// card's lines and items with every other card's, so a large game gets fewer tries.
const tries_per_gain = 10_000
const max_reads = 500_000_000

// The best hands may lie beyond worse ones. A step that adds this much to the cost is kept about
// one time in three, and one that takes a printed card's chance about one time in 150.
const temperature = 0.2
const most_moves = 4

// Returns the best hands that it finds: those that take the fewest printed cards' chances, and then
// those that leave the fewest new cards with none. Hands that were all different still are.
pub fn protect_chances(
  hands: [Hand],
  printed_count: Size,
  item_count: Size,
  shapes: [Shape],
  overlap: Int,
  edit rng: Rng,
) -> List<Hand> {
  proved require printed_count < hands.size and shapes.size > 0
  proved require every hand in hands { is_hand(hand, item_count, hands[0].size) }
  proved require every shape in shapes { is_shape(shape, hands[0].size) }
  claim result.size == hands.size
  claim every hand in result { is_hand(hand, item_count, hands[0].size) }

  // If every card needs every item, no move changes anything.
  if shapes.all(shape => shape.size >= item_count) { return hands }

  var protector = Protector {
    market: Market(hands, item_count, printed_count),
    in_use: Set.of(hands),
    damage: Damage(hands, printed_count, shapes),
    overlap,
  }

  var best = copy hands[printed_count..]
  var least = protector.damage.counts()
  var tries_left: Size = tries_per_gain
  reads_per_try = (i128(shapes.size) + hands[0].size) * hands.size
  for _ in 0..Int(max_reads / reads_per_try) {
    invariant have_same_sizes(protector.market.hands, hands)
      and best.size == hands.size - printed_count
    invariant every hand in best { is_hand(hand, item_count, hands[0].size) }

    if least == (0, 0) or tries_left == 0 { break }
    tries_left -= 1
    protector.try_step(edit rng)
    if protector.damage.counts() < least {
      best = copy protector.market.hands[printed_count..]
      least = protector.damage.counts()
      tries_left = tries_per_gain
    }
  }

  hands[..printed_count] + best
}

// The hands that the search has reached. No new one comes to share more than `overlap` with
// another.
type Protector { market: Market, in_use: Set<Hand>, damage: Damage, overlap: Int }
  claim @market.printed_count < @market.hands.size and @damage.spoiled.size == @market.hands.size
  claim every hand in @market.hands {
    every shape in @damage.shapes { is_shape(shape, hand.size) }
  }

// The card gets one of the two items wherever it has the other, so a switch undoes itself.
data Switch { card: Size, first: Size, second: Size }

// Changes a few new hands, and undoes that if it breaks a rule, or usually if it does more damage.
// It may take several moves at once, since the hands in between may break a rule.
fn Protector.try_step(edit self, edit rng: Rng) {
  claim @has_sizes_of(old self)

  var switches = List<Switch>(), former = Map<Size, Hand>()
  for _ in 0..most_moves {
    invariant every card, _ in former { card < @market.hands.size }

    for switch in @pick_move(edit rng) {
      _ = former.get_or_insert(switch.card, @market.hands[switch.card])
      @make(switch)
      switches.push(switch)
    }

    if rng.chance(0.75) { break }
  }

  cards = former.keys()
  for _, hand in former { _ = @in_use.swap_remove(hand) }
  if @keep_rules(cards) {
    before = cost(@damage)
    @recount(cards)
    if not rng.chance(((before - cost(@damage)) / temperature).exp()) {
      @undo(switches)
      @recount(cards)
    }
  } else {
    @undo(switches)
  }

  for card in cards { _ = @in_use.add(@market.hands[card]) }
}

// Returns a swap within a new card, an exchange for a less used item, or a trade with another.
fn Protector.pick_move(self, edit rng: Rng) -> List<Switch> {
  claim @can_make(result)

  card = @pick_card(edit rng)
  hand = @market.hands[card]
  holders = @market.holders
  first = rng.choice(hand) else return []
  second = if rng.chance(0.5) { hand[rng.below(hand.size)] } else { Size(rng.below(holders.size)) }
  switch = Switch { card, first, second }
  if hand.has(second) or holders[second].size < holders[first].size { return [switch] }

  partners = holders[second].filter(
    other => other >= @market.printed_count and not @market.hands[other].has(first)
  )
  partner = rng.choice(partners) else return []
  [switch, Switch { ..switch, card: partner }]
}

// Favors the cards that take a printed card's chance, which may be a few among thousands.
fn Protector.pick_card(self, edit rng: Rng) -> Size {
  claim result < @market.hands.size

  if rng.chance(0.5) and @damage.pick_spoiler(edit rng) is some(card) { return card }
  rng.between(@market.printed_count, @market.hands.size - 1)
}

// Says whether these cards differ from each other and from those in use, and share few enough
// items.
fn Protector.keep_rules(self, cards: [Size]) -> Bool {
  proved require every card in cards { card < @market.hands.size }

  hands = Set.of(cards.map(card => @market.hands[card]))
  hands.size == cards.size
    and not hands.any(hand => @in_use.has(hand))
    and not cards.any(card => @market.trader(card).exceeds(@overlap))
}

fn Protector.make(edit self, switch: Switch) {
  proved require @can_make([switch])
  claim @has_sizes_of(old self)

  @market.switch_items(switch.card, switch.first, switch.second)
}

fn Protector.undo(edit self, switches: [Switch]) {
  proved require @can_make(switches)
  claim @has_sizes_of(old self)

  for switch in reverse switches { @make(switch) }
}

fn Protector.recount(edit self, cards: [Size]) {
  proved require every card in cards { card < @market.hands.size }
  claim @has_sizes_of(old self)

  for card in cards { @damage.set_hand(card, @market.hands[card]) }
}

// A printed card counts for more the more new cards are in its way, so that moving one is progress.
fn cost(damage: Damage) -> F64 {
  damage.lost.values().sum(spoilers => F64(spoilers).sqrt()) + F64(damage.hopeless.size) / 2.0
}

spec fn Protector.can_make(self, switches: [Switch]) -> Bool {
  every switch in switches {
    switch.card < @market.hands.size and max(switch.first, switch.second) < @market.holders.size
  }
}

spec fn Protector.has_sizes_of(self, other: Protector) -> Bool {
  @market.printed_count == other.market.printed_count
    and @market.holders.size == other.market.holders.size
    and have_same_sizes(@market.hands, other.market.hands)
}
