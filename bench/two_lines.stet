// Checks that a large deck of few items is quick to deal for any two lines, to ask about, to add to
// and to plan for.

import bingo { Deck, Grid }
import crc
import random
import tasks
import ../tests/games { add, classic, dealt, numbers }

fn limit(time: Duration) -> tasks.Limits { tasks.Limits { cpu: :total(time) } }

fn deal_in_time(item_count: Size, grid: Grid, card_count: Int) -> Deck<Int> {
  tasks.isolated(limits: limit(30s), () => {
    dealt(numbers(item_count), grid, card_count, patterns: grid.two_lines())
  })
}

// The checksums pin the cards that the seed gives, and those of them that can't win.
fn check_hall(item_count: Size, grid: Grid, checksums: (u32, u32), unlucky: Size) {
  deck = deal_in_time(item_count, grid, card_count: 10_000)
  listed = tasks.isolated(limits: limit(5s), () => bingo.cards_that_cannot_win(deck))
  if listed.size != unlucky { panic("{listed.size} cards can't win") }
  if (crc.crc32(0, "{deck.cards}"), crc.crc32(0, "{listed}")) != checksums {
    panic("the seed's cards from {item_count} items have changed")
  }
}

// So many cards of the same items tie with every line, and `plan` has to rule out each of those.
fn check_hopeless() {
  deck = deal_in_time(16, Grid(4, 4), card_count: 10_000)
  tasks.isolated(limits: limit(5s), () => {
    var rng = random.new(1)
    _ = bingo.plan(deck, 1, 16, edit rng) catch :impossible { return }
    panic("a card won alone")
  })
}

fn main() {
  check_hall(24, classic(), checksums: (606022624, 223132457), unlucky: 0)
  check_hall(20, Grid(4, 4), checksums: (4033716938, 2914645643), unlucky: 5241)
  check_hopeless()

  deck = deal_in_time(24, classic(), card_count: 3000)
  _ = tasks.isolated(limits: limit(2s), () => add(deck, 2))
}
