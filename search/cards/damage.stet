// Counts what new hands do to the printed cards' chances, and which of them have none of their own.

must not panic

import random { Rng }
import ../line_index { LineIndex }
import ../lines { Line }
import ./hands { Hand }
import ./shapes { Shape, is_shape, line_of }

// A line that's lone among the printed cards, and the new cards that have a line within it.
type Chance { line: Line, spoilers: Set<Size> }

// A chance's position, with the signature of its line.
type Entry { at: Size, signature: u64 }

// `spoiled` has the positions of the chances that each card spoils, and `by_card` of each printed
// card's own. `lost` has each printed card whose chances are all spoiled, and the fewest spoilers
// of any one. `hopeless` has the new cards whose lines all have a printed rival.
pub type Damage {
  pub readonly shapes: List<Shape>,
  printed_lines: LineIndex,
  pub readonly spoiled: List<List<Size>>,
  chances: List<Chance> = [],
  by_item: Map<Size, List<Entry>> = Map(),
  by_card: Map<Size, List<Size>> = Map(),
  pub readonly lost: Map<Size, Size> = Map(),
  pub readonly hopeless: Set<Size> = Set(),
}
  claim every _, entries in @by_item {
    every entry in entries { entry.at < @chances.size }
  }

  claim every _, positions in @by_card { are_below(positions, @chances.size) }
  claim every positions in @spoiled { are_below(positions, @chances.size) }
  claim every chance in @chances {
    every card in chance.spoilers { card < @spoiled.size }
  }

pub fn Damage.new(hands: [Hand], printed_count: Size, shapes: [Shape]) -> Damage {
  proved require printed_count <= hands.size
  proved require every hand in hands {
    every shape in shapes { is_shape(shape, hand.size) }
  }

  claim result.shapes == shapes and result.spoiled.size == hands.size

  var lines = List<Line>()
  for card, hand in hands[..printed_count] {
    lines += shapes.map(shape => line_of(card, hand, shape))
  }

  var damage = Damage {
    shapes,
    printed_lines: LineIndex(lines),
    spoiled: List.filled(hands.size, []),
  }

  for line in take lines {
    if damage.printed_lines.is_lone(line) { damage.add_chance(line) }
  }

  for card in printed_count..hands.size { damage.set_hand(card, hands[card]) }
  damage
}

fn Damage.add_chance(edit self, take line: Line) {
  claim @shapes == old @shapes and @spoiled == old @spoiled

  entry = Entry { at: @chances.size, signature: signature_of(line) }
  for item in line.items { @by_item.get_or_insert(item, []).push(entry) }
  @by_card.get_or_insert(line.card, []).push(entry.at)
  @chances.push(Chance { line, spoilers: Set() })
}

// Counts a new card as having this hand, in place of any that it had.
pub fn Damage.set_hand(edit self, card: Size, hand: Hand) {
  proved require card < @spoiled.size and every shape in @shapes { is_shape(shape, hand.size) }
  claim @shapes == old @shapes and @spoiled.size == old @spoiled.size

  lines = @shapes.map(shape => line_of(card, hand, shape))
  spoiled = lines.flat_map(line => @chances_around(line))
  former = replace(edit @spoiled[card], spoiled)
  for at in former { _ = @chances[at].spoilers.swap_remove(card) }
  for at in spoiled { _ = @chances[at].spoilers.add(card) }
  for at in former + spoiled { @recount(@chances[at].line.card) }

  if lines.any(line => @printed_lines.is_lone(line)) {
    _ = @hopeless.swap_remove(card)
  } else {
    _ = @hopeless.add(card)
  }
}

// Returns how many printed cards have lost their chance, and how many new ones have none.
pub fn Damage.counts(self) -> (Size, Size) { (@lost.size, @hopeless.size) }

// Returns one of the new cards that take a printed card's chance, or none if no card does.
pub fn Damage.pick_spoiler(self, edit rng: Rng) -> Size? {
  claim if result is some(card) { card < @spoiled.size }

  printed_card = try rng.choice(@lost.keys())
  at = try rng.choice(try @by_card.get(printed_card))
  rng.choice(@chances[at].spoilers.keys())
}

// Returns the positions of the chances that have all of a line's items.
fn Damage.chances_around(self, line: Line) -> List<Size> {
  proved require line.items.size > 0
  claim every at in result { at < @chances.size }

  signature = signature_of(line)
  entries = @by_item.get(line.items[0]) else return []
  entries
    .filter(entry => (entry.signature & signature) == signature)
    .map(entry => entry.at)
    .filter(at => line.items.all(item => @chances[at].line.items.has(item)))
}

fn Damage.recount(edit self, printed_card: Size) {
  claim @shapes == old @shapes and @chances.size == old @chances.size and @spoiled == old @spoiled

  positions = @by_card.get(printed_card) else return
  fewest = positions.map(at => Size(@chances[at].spoilers.size)).min() else return
  if fewest == 0 { _ = @lost.swap_remove(printed_card) } else { @lost[printed_card] = fewest }
}

// A line that's within another has no bit that the other lacks, which is far quicker to test.
fn signature_of(line: Line) -> u64 {
  var signature: u64 = 0
  for item in line.items { signature |= u64(1) << (item % 64) }
  signature
}

spec fn are_below(positions: [Size], count: Int) -> Bool {
  every at in positions { at < count }
}
