// Checks that the default effort reaches the prizes' turns in README.md's table, and how long a
// class's round and a hall's take.

import bingo { Deck, Grid, Pattern, Prize }
import random
import tasks
import ../tests/games { classic, dealt, numbers }

fn on_turn(patterns: [Pattern], turn: Int) -> Prize {
  Prize { patterns, earliest: turn, latest: turn }
}

fn line_two_lines_and_card(grid: Grid, turns: [Int]) -> List<Prize> {
  [
    on_turn(grid.lines(), turns[0]),
    on_turn(grid.two_lines(), turns[1]),
    on_turn([grid.full_card()], turns[2]),
  ]
}

// Returns the winners, or none if the search gives up.
fn plan(deck: Deck<Int>, prizes: [Prize], one_per_card: Bool, time: Duration) -> List<Size>? {
  tasks.isolated(limits: tasks.Limits { cpu: :total(time) }, () => {
    var rng = random.new(1)
    round = bingo.plan_prizes(deck, prizes, edit rng, one_per_card) catch :not_found(_) {
      return none
    }

    some(round.wins.map(win => win.winner))
  })
}

fn check_game(deck: Deck<Int>, third_place: Int, turns: [Int], time: Duration) {
  places = [2, 1, 0].map(sooner => on_turn(deck.patterns, third_place - sooner))
  if plan(deck, places, true, time) is none { panic("no third place on turn {third_place}") }
  for one_per_card in [true, false] {
    if plan(deck, line_two_lines_and_card(deck.grid, turns), one_per_card, time) is none {
      panic("no prizes on turns {turns}")
    }
  }

  // Giving up is what takes the time.
  last = deck.items.size
  too_late = line_two_lines_and_card(deck.grid, [turns[0], last - 1, last])
  if plan(deck, too_late, true, time) is not none { panic("two lines were held off to the end") }
}

// A class's search gives up within about 0.4 s, and a hall's within about 2 s.
fn main() {
  for seed in 1..=10 {
    small = dealt(numbers(20), Grid(3, 3), 30, seed)
    check_game(small, third_place: 7, turns: [5, 10, 15], time: 2s)
    medium = dealt(numbers(30), Grid(4, 4), 30, seed)
    check_game(medium, third_place: 14, turns: [12, 17, 25], time: 2s)
    large = dealt(numbers(75), classic(), 30, seed)
    check_game(large, third_place: 44, turns: [40, 49, 70], time: 2s)
  }

  hall = dealt(numbers(75), classic(), 1000, seed: 1)
  check_game(hall, third_place: 20, turns: [19, 30, 62], time: 10s)
  prizes = [
    Prize { patterns: classic().lines(), earliest: 10, latest: 15 },
    Prize { patterns: [classic().corners()], earliest: 16, latest: 25 },
    Prize { patterns: [classic().full_card()], earliest: 55, latest: 62 },
  ]

  if Set.of(plan(hall, prizes, true, time: 3s) else []).size != 3 { panic("no three winners") }
}
