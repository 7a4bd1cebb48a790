// Compares the overlap of a few cards with the least that a slow model finds by trying every deal.

import bingo { Grid }
import random
import ./games { numbers }

// A deal in the making. It's built an item at a time, by choosing the cards that get the item. A
// group of cards is a number with a bit for each of them.
data Table { room: List<Int>, groups: List<Int> }

fn has_card(group: Int, card: Int) -> Bool { ((group >> card) & 1) == 1 }

// Returns the table with one more item, unless that overfills a card or breaks the limit.
fn Table.with_item(self, group: Int, limit: Int) -> Table? {
  var next = Table { room: @room, groups: @groups + [group] }
  for card in 0..@room.size {
    if not has_card(group, card) { continue }
    if @room[card] == 0 { return none }
    next.room[card] -= 1
    for other in 0..card {
      shared = next.groups.count(each => has_card(each, card) and has_card(each, other))
      if shared > limit { return none }
    }
  }

  next
}

// Items are alike, so each takes a group that comes no earlier in the list than the last one's.
fn Table.can_fill(self, items_left: Int, groups: [Int], limit: Int) -> Bool {
  for card, squares in @room {
    is_offered = groups.any(group => has_card(group, card))
    if squares > if is_offered { items_left } else { 0 } { return false }
  }

  if items_left == 0 { return true }
  for at, group in groups {
    next = @with_item(group, limit) else continue
    if next.can_fill(items_left - 1, groups[at..], limit) { return true }
  }

  false
}

fn least_overlap(item_count: Size, card_size: Size, card_count: Size) -> Int {
  uses = card_size * card_count / item_count
  even_groups = List<Int>
    .filled_by(1 << card_count, group => group)
    .filter(group => uses <= Int(u64(group).count_ones()) <= uses + 1)
    .reversed()

  empty = Table { room: List.filled(card_count, Int(card_size)), groups: [] }
  var limit = 0
  while not empty.can_fill(item_count, even_groups, limit) { limit += 1 }
  limit
}

test "a few cards share as few items as any even deal does" {
  item_count = each(3..=12)
  card_size = each(2..=item_count)
  card_count = each(2..=5)
  least = least_overlap(item_count, card_size, card_count)

  items = numbers(item_count)
  grid = Grid(1, card_size)
  for seed in 1..=3 {
    var rng = random.new(seed)
    expect bingo.deal(items, grid, grid.lines(), card_count, edit rng, least).overlap == least

    // A short search for less checks the model too.
    deck = bingo.deal(items, grid, grid.lines(), card_count, edit rng, max_trades: 100)
    expect deck.overlap >= least
  }
}
