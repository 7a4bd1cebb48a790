// Checks that no call is slow just because its input is large in one way. Each case takes a second
// or less, and is allowed ten.

import bingo { Deck, Grid, Pattern }
import random
import tasks

fn deal(item_count: Size, grid: Grid, patterns: [Pattern], card_count: Int) -> Deck<Int> {
  var rng = random.new(1)
  items = List<Int>.filled_by(item_count, item => item)
  bingo.deal(items, grid, patterns, card_count, edit rng, max_trades: 2000)
}

fn give_up_planning(deck: Deck<Int>, turn: Int) {
  var rng = random.new(1)
  _ = bingo.plan(deck, turn, turn, edit rng) catch :not_found { return }
  panic("the win was held off until turn {turn}")
}

type Case = many_squares | many_items

fn run(case: Case) {
  classic = Grid(5, 5, free: [(2, 2)])
  wall = Grid(100, 100)
  match case {
    :many_squares => _ = deal(20_000, wall, wall.lines(), 5)
    :many_items => give_up_planning(deal(100_000, classic, classic.lines(), 5), 99_990)
  }
}

fn main() -> u8 {
  var code: u8 = 0
  for case in Case.all {
    tasks.isolated(
      limits: tasks.Limits { cpu: :total(10s) },
      () => run(case),
    ) catch tasks.StopReport(_) {
      Log.line("stopped: {case.name}")
      code = 1
    }
  }

  code
}
