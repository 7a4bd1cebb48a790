// Checks how long it takes to help cards win alone, and to ask which of them can't.

import bingo { Deck, Grid, Pattern }
import tasks
import ../tests/games { classic, dealt, free_center, numbers }

// The limit is one that any cards meet, which makes for the quickest deal.
fn quick_deal(item_count: Size, grid: Grid, patterns: List<Pattern>, card_count: Int) -> Deck<Int> {
  limit = grid.items_per_card()
  dealt(numbers(item_count), grid, card_count, seed: 1, limit, patterns)
}

// Some of these cards can't be helped, so the search uses all its tries. That takes about 0.1 s.
fn check_class(item_count: Size, grid: Grid, patterns: List<Pattern>) {
  limits = tasks.Limits { cpu: :total(1s) }
  deck =
    tasks.isolated(limits: limits, () => quick_deal(item_count, grid, patterns, card_count: 40))
  if bingo.cards_that_cannot_win(deck).is_empty() { panic("the game is too easy to time") }
}

// Every deal asks who can't win, so that has to be a small part of its time. It's about a tenth.
fn check_hall(grid: Grid) {
  start = Clock.monotonic()
  deck = quick_deal(75, grid, grid.lines(), card_count: 10_000)
  limits = tasks.Limits { cpu: :total((Clock.monotonic() - start) / 3) }
  listed = tasks.isolated(limits: limits, () => bingo.cards_that_cannot_win(deck))
  if not listed.is_empty() { panic("a classic card can't win") }
}

fn main() {
  check_class(8, free_center(), free_center().lines())
  grid = classic()
  check_class(24, grid, grid.lines() + [grid.full_card(), grid.pattern("1", [(0, 0)])])
  check_hall(grid)

  // A few cards among thousands are found and helped.
  crowded = quick_deal(30, grid, grid.lines(), card_count: 4000)
  if not bingo.cards_that_cannot_win(crowded).is_empty() { panic("a card in a crowd can't win") }
}
