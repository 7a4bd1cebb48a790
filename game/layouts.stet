// Proves how many different cards some items can make at most. None of this runs.
//
// Each card gets a number of its own, whose digits say which of the unused items is on each square.

import ./deck { are_good_cards, has_no_repeat }
import ./grid { Grid }
import ./overlap { is_drawn_from }

// Whether every list of different cards has at most `most` of them.
pub spec fn make_at_most<Item: Key + Copy + Owned>(items: [Item], grid: Grid, most: Int) -> Bool {
  every cards: List<List<Item?>> {
    if are_good_cards(cards, items, grid) { cards.size <= most }
  }
}

// The number of ways to put different items on some squares.
pub spec fn count_layouts(item_count: Int, square_count: Int) -> Int {
  if square_count <= 0 { 1 } else { item_count * count_layouts(item_count - 1, square_count - 1) }
}

pub proof fn one_more_square(item_count: Int, square_count: Int) {
  require square_count >= 0
  claim count_layouts(item_count, square_count + 1)
    == count_layouts(item_count, square_count) * (item_count - square_count)

  if square_count > 0 { one_more_square(item_count - 1, square_count - 1) }
}

pub proof fn layouts_run_out<Item: Key + Copy + Owned>(items: [Item], grid: Grid) {
  require items.size >= grid.is_free.count_of(false)
  claim make_at_most(items, grid, count_layouts(items.size, grid.is_free.count_of(false)))

  most = count_layouts(items.size, grid.is_free.count_of(false))
  has_a_layout(items.size, grid.is_free.count_of(false))
  prove every cards: List<List<Item?>> {
    if are_good_cards(cards, items, grid) { cards.size <= most }
  } by {
    prove every card in cards { 0 <= number_of(card, items) < most } by {
      number_is_in_range(card, items, grid.is_free)
    }

    prove every a in 0..cards.size {
      every b in 0..a { number_of(cards[a], items) != number_of(cards[b], items) }
    } by {
      numbers_differ(cards[a], cards[b], items, grid.is_free)
    }

    pigeonhole_in_range(cards, card => number_of(card, items), 0, most)
  }
}

proof fn has_a_layout(item_count: Int, square_count: Int) {
  require square_count <= item_count
  claim count_layouts(item_count, square_count) >= 1

  if square_count > 0 { has_a_layout(item_count - 1, square_count - 1) }
}

spec fn number_of<Item: Exact>(card: [Item?], items: [Item]) -> Int {
  decreases card.size

  if card.size == 0 { return 0 }
  item = card[0] else return number_of(card[1..], items)
  digit = items.find(item) else return 0
  digit + items.size * number_of(card[1..], items.without(digit))
}

spec fn is_layout<Item: Exact>(card: [Item?], items: [Item], is_free: [Bool]) -> Bool {
  card.size == is_free.size
    and has_no_repeat(card)
    and is_drawn_from(card, items)
    and every at, square in card { (square is none) == is_free[at] }
}

proof fn number_is_in_range<Item: Exact>(card: [Item?], items: [Item], is_free: [Bool]) {
  require is_layout(card, items, is_free)
  claim 0 <= number_of(card, items) < count_layouts(items.size, is_free.count_of(false))
  decreases card.size

  if card.size == 0 { return }
  if card[0] is some(item) and items.find(item) is some(digit) {
    number_is_in_range(card[1..], items.without(digit), is_free[1..])
  } else {
    number_is_in_range(card[1..], items, is_free[1..])
  }
}

proof fn numbers_differ<Item: Exact>(a: [Item?], b: [Item?], items: [Item], is_free: [Bool]) {
  require is_layout(a, items, is_free), is_layout(b, items, is_free)
  claim if a != b { number_of(a, items) != number_of(b, items) }
  decreases a.size

  if a.size == 0 { return }
  if a[0] != b[0] {
    // Their lowest digits differ.
    prove number_of(a, items).floor_mod(items.size) != number_of(b, items).floor_mod(items.size)
  } else if a[0] is some(item) and items.find(item) is some(digit) {
    numbers_differ(a[1..], b[1..], items.without(digit), is_free[1..])
  } else {
    numbers_differ(a[1..], b[1..], items, is_free[1..])
  }
}
