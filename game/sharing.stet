// Proves that many cards over few items have to overlap, however they're dealt. None of this runs.
//
// An item that's on u cards is shared by u(u - 1) ordered pairs of them. Adding that up over the
// items counts the same thing as adding up the overlaps over the pairs.

import ./deck { has_no_repeat, is_card_of }
import ./grid { Grid }
import ./overlap { is_drawn_from, overlap, share_at_most }

// Whether any `card_count` cards, even or not, have two that share at least `floor` items.
pub spec fn must_share<Item: Key + Copy + Owned>(
  items: [Item],
  grid: Grid,
  card_count: Int,
  floor: Int,
) -> Bool {
  every cards: List<List<Item?>> {
    if cards.size == card_count and every card in cards { is_card_of(card, items, grid) } {
      not share_at_most(cards, floor - 1)
    }
  }
}

// The overlaps of all ordered pairs of cards add up to at least this. It holds for any `uses`, and
// is highest when that's the items' average use.
pub spec fn least_sharing(item_count: Int, total_uses: Int, uses: Int) -> Int {
  2 * uses * total_uses - item_count * uses * (uses + 1)
}

pub proof fn floor_is_forced<Item: Key + Copy + Owned>(
  items: [Item],
  grid: Grid,
  card_count: Int,
  floor: Int,
  uses: Int,
) {
  require items.all_distinct(item => item)
  require (floor - 1) * card_count * (card_count - 1)
    < least_sharing(items.size, grid.is_free.count_of(false) * card_count, uses)
  claim must_share(items, grid, card_count, floor)

  prove every cards: List<List<Item?>> {
    if cards.size == card_count and every card in cards { is_card_of(card, items, grid) } {
      not share_at_most(cards, floor - 1)
    }
  } by {
    if share_at_most(cards, floor - 1) { sharing_is_forced(cards, items, grid, floor - 1, uses) }
  }
}

proof fn sharing_is_forced<Item: Exact>(
  cards: [List<Item?>],
  items: [Item],
  grid: Grid,
  limit: Int,
  uses: Int,
) {
  require items.all_distinct(item => item)
  require every card in cards { is_card_of(card, items, grid) }
  require share_at_most(cards, limit)
  claim least_sharing(items.size, grid.is_free.count_of(false) * cards.size, uses)
    <= limit * cards.size * (cards.size - 1)

  uses_add_up(cards, items, grid)
  pairs_add_up(cards, items, limit)
  even_use_shares_least(cards, items, uses)
}

spec fn holders<Item: Exact>(cards: [List<Item?>], item: Item) -> Int {
  cards.count(card => card.has(some(item)))
}

spec fn holder_pairs<Item: Exact>(cards: [List<Item?>], item: Item) -> Int {
  holders(cards, item) * (holders(cards, item) - 1)
}

proof fn even_use_shares_least<Item: Exact>(cards: [List<Item?>], items: [Item], uses: Int) {
  claim least_sharing(items.size, items.sum(item => holders(cards, item)), uses)
    <= items.sum(item => holder_pairs(cards, item))

  if items.last() is some(item) {
    even_use_shares_least(cards, items[..items.size - 1], uses)
    prove (holders(cards, item) - uses) * (holders(cards, item) - uses - 1) >= 0
  }
}

proof fn uses_add_up<Item: Exact>(cards: [List<Item?>], items: [Item], grid: Grid) {
  require items.all_distinct(item => item)
  require every card in cards { is_card_of(card, items, grid) }
  claim items.sum(item => holders(cards, item)) == grid.is_free.count_of(false) * cards.size

  if cards.last() is some(card) {
    earlier = cards[..cards.size - 1]
    uses_add_up(earlier, items, grid)
    overlap_by_item(card, card, items)
    fills_every_square(card, grid.is_free)
    prove overlap(card, card) == card.count(square => square is not none)
  }
}

pub proof fn fills_every_square<Item: Exact>(card: [Item?], is_free: [Bool]) {
  require card.size == is_free.size
  require every at, square in card { (square is none) == is_free[at] }
  claim card.count(square => square is not none) == is_free.count_of(false)

  if card.size > 0 {
    fills_every_square(card[..card.size - 1], is_free[..card.size - 1])
  }
}

proof fn pairs_add_up<Item: Exact>(cards: [List<Item?>], items: [Item], limit: Int) {
  require items.all_distinct(item => item)
  require every card in cards { has_no_repeat(card) and is_drawn_from(card, items) }
  require share_at_most(cards, limit)
  claim items.sum(item => holder_pairs(cards, item)) <= limit * cards.size * (cards.size - 1)

  if cards.last() is some(card) {
    earlier = cards[..cards.size - 1]
    pairs_add_up(earlier, items, limit)
    one_card_adds(card, earlier, items, limit)
    prove every item in items {
      holder_pairs(cards, item)
        == holder_pairs(earlier, item) + 2 * shared_uses(card, earlier, item)
    }

    prove items.sum(item => holder_pairs(cards, item))
      == items.sum(item => holder_pairs(earlier, item))
        + 2 * items.sum(item => shared_uses(card, earlier, item))
  }
}

spec fn shared_uses<Item: Exact>(card: [Item?], others: [List<Item?>], item: Item) -> Int {
  if card.has(some(item)) { holders(others, item) } else { 0 }
}

proof fn one_card_adds<Item: Exact>(
  card: [Item?],
  others: [List<Item?>],
  items: [Item],
  limit: Int,
) {
  require items.all_distinct(item => item)
  require every other in others {
    has_no_repeat(other) and is_drawn_from(other, items) and overlap(card, other) <= limit
  }

  claim items.sum(item => shared_uses(card, others, item)) <= limit * others.size

  if others.last() is some(other) {
    earlier = others[..others.size - 1]
    one_card_adds(card, earlier, items, limit)
    overlap_by_item(card, other, items)
  }
}

proof fn overlap_by_item<Item: Exact>(first: [Item?], second: [Item?], items: [Item]) {
  require items.all_distinct(item => item), has_no_repeat(second), is_drawn_from(second, items)
  claim overlap(first, second)
    == items.count(item => first.has(some(item)) and second.has(some(item)))

  if second.size > 0 {
    earlier = second[..second.size - 1]
    overlap_by_item(first, earlier, items)
  }
}
