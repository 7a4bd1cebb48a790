// Checks that the default effort reaches the overlaps and the winning turns in README.md's table.

import bingo { Grid }
import random
import ../tests/games { classic, numbers }

fn run_game(item_count: Size, grid: Grid, card_count: Int, least_overlap: Int, latest_win: Int) {
  var rng = random.new(1)
  deck = bingo.deal(numbers(item_count), grid, grid.lines(), card_count, edit rng)
  if deck.overlap > least_overlap { panic("{card_count} cards share {deck.overlap} items") }
  _ = bingo.plan(deck, latest_win, latest_win, edit rng)
}

fn main() {
  run_game(20, Grid(3, 3), card_count: 30, least_overlap: 5, latest_win: 7)
  run_game(30, Grid(4, 4), card_count: 30, least_overlap: 9, latest_win: 15)
  run_game(75, classic(), card_count: 30, least_overlap: 8, latest_win: 45)
  run_game(75, classic(), card_count: 1000, least_overlap: 12, latest_win: 22)
}
