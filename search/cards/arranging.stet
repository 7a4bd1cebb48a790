// Gives more cards a chance to win alone by swapping items within a hand, which leaves every
// overlap and each item's use as they were.

must not panic

import random { Rng }
import ../line_index { LineIndex }
import ../lines { Line }
import ./hands { Hand, is_hand }
import ./shapes { Shape, is_shape, line_of }

// Often not every card can be helped, so the search has to stop somewhere. A try reads all of a
// card's lines, so a game with many patterns, or long ones, gets fewer tries.
const tries_per_hand = 1000
const max_squares_read = 1_000_000

// Returns the hands rearranged so that some of those in `waiting` can win alone, and all the others
// still can. Returns none if it helps nobody. Hands that were all different still are.
//
// It swaps at random, and keeps every swap that costs nobody their chance. Most help nobody either,
// but they move lines out of the way of later ones, and they keep the cards looking shuffled.
//
// The first `printed_count` hands never change, so one of those is helped by moving a line out of
// its way.
pub fn arrange(
  hands: [Hand],
  printed_count: Size,
  item_count: Size,
  shapes: [Shape],
  take waiting: List<Size>,
  edit rng: Rng,
) -> List<Hand>? {
  proved require printed_count < hands.size
  proved require every hand in hands { is_hand(hand, item_count, hands[0].size) }
  proved require every shape in shapes { is_shape(shape, hands[0].size) }
  proved require every card in waiting { card < hands.size }
  claim if result is some(arranged) {
    every hand in arranged { is_hand(hand, item_count, hands[0].size) }
  }

  // No swap changes what a full card needs.
  hand_size = hands[0].size
  if shapes.all(shape => shape.size >= hand_size) { return none }

  waiting_at_first = waiting.size
  var layout = Layout(hands, shapes, Set.of(waiting))
  squares_per_try = shapes.sum(shape => i128(shape.size))
  tries = Int(min(tries_per_hand * i128(hands.size), max_squares_read / squares_per_try))
  for _ in 0..tries {
    invariant layout.hands.size == hands.size
    invariant every hand in layout.hands { is_hand(hand, item_count, hand_size) }
    invariant every card in waiting { card < hands.size }

    // Half the tries go to waiting cards, which may be a few among thousands.
    waiting_card = rng.choice(waiting) else break
    new_count = hands.size - printed_count
    card = if rng.chance(0.5) { waiting_card } else { printed_count + rng.below(new_count) }
    first = rng.below(hand_size)
    second = (first + rng.between(1, hand_size - 1)) % hand_size
    was_waiting = layout.lone_lines[card] is none
    if card < printed_count {
      layout.look_again(card)
    } else {
      layout.try_swap(card, first, second)
    }

    if was_waiting and layout.lone_lines[card] is not none { waiting.retain(each => each != card) }
  }

  if waiting.size == waiting_at_first { return none }
  layout.hands
}

// A card that's known to have a chance keeps one lone line, and no other card may have a line
// within it. `keepers` has, for each item, the cards whose kept line holds it.
type Layout {
  shapes: List<Shape>,
  hands: List<Hand>,
  in_use: Set<Hand>,
  index: LineIndex,
  lone_lines: List<Line?>,
  keepers: Map<Size, Set<Size>>,
}
  claim @lone_lines.size == @hands.size
  claim every hand in @hands {
    every shape in @shapes { is_shape(shape, hand.size) }
  }

fn Layout.new(hands: [Hand], shapes: [Shape], waiting: Set<Size>) -> Layout {
  proved require every hand in hands {
    every shape in shapes { is_shape(shape, hand.size) }
  }

  claim result.hands == hands

  // A card keeps its shortest lone line, since the fewest other lines fit within that.
  var layout = Layout {
    shapes: shapes.sorted_by(shape => shape.size),
    hands,
    in_use: Set.of(hands),
    index: LineIndex([]),
    lone_lines: List.filled(hands.size, none),
    keepers: Map(),
  }

  for card, hand in hands {
    for shape in shapes { layout.index.add(line_of(card, hand, shape)) }
  }

  for card, hand in hands {
    if not waiting.has(card) and layout.lone_line(card, hand) is some(line) { layout.keep(line) }
  }

  layout
}

// Swaps two of a card's items, unless that repeats a card, or costs it or another card its chance.
fn Layout.try_swap(edit self, card: Size, first: Size, second: Size) {
  proved require card < @hands.size and max(first, second) < @hands[card].size
  claim @hands.size == old @hands.size
  claim every at, hand in @hands { is_permutation(hand, (old @hands)[at]) }

  var hand = copy @hands[card]
  hand.swap(first, second)
  if @in_use.has(hand) { return }

  changed = @shapes.filter(shape => shape.has(first) or shape.has(second))
  if changed.any(shape => @spoils(line_of(card, hand, shape))) { return }
  if @lone_line(card, hand) is some(line) {
    @keep(line)
  } else if @lone_lines[card] is not none {
    return
  }

  for shape in changed { @index.remove(line_of(card, @hands[card], shape)) }
  for shape in changed { @index.add(line_of(card, hand, shape)) }
  _ = @in_use.swap_remove(@hands[card])
  _ = @in_use.add(hand)
  @hands[card] = hand
}

// Gives a card its chance, if other cards' swaps have left it a lone line.
fn Layout.look_again(edit self, card: Size) {
  proved require card < @hands.size

  if @lone_line(card, @hands[card]) is some(line) { @keep(line) }
}

fn Layout.lone_line(self, card: Size, hand: Hand) -> Line? {
  proved require every shape in @shapes { is_shape(shape, hand.size) }
  claim if result is some(line) { line.card == card }

  for shape in @shapes {
    line = line_of(card, hand, shape)
    if @index.is_lone(line) { return line }
  }

  none
}

// Says whether a line is within one that another card keeps.
fn Layout.spoils(self, line: Line) -> Bool {
  proved require line.items.size > 0

  keepers = @keepers.get(line.items[0]) else return false
  keepers.any(card => {
    card != line.card and line.items.all(item => @keepers.get(item)?.has(card) == true)
  })
}

fn Layout.keep(edit self, line: Line) {
  proved require line.card < @hands.size

  if replace(edit @lone_lines[line.card], line) is some(former) {
    for item in former.items {
      _ = @keepers.get_or_insert(item, Set()).swap_remove(line.card)
    }
  }

  for item in line.items { _ = @keepers.get_or_insert(item, Set()).add(line.card) }
}
