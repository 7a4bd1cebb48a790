// Checks that it's quick to ask who can't win in a large deck, whatever its grid, its patterns and
// its number of items. Each question takes up to about half a second, and is allowed three.

import bingo { Card, Deck, Grid, Pattern }
import random { Rng }
import tasks
import ../tests/games { classic, numbers }

const card_count = 4000

type Goal = line | two_lines | full_card | any_of_several

fn patterns_of(goal: Goal, grid: Grid) -> List<Pattern> {
  match goal {
    :line => grid.lines()
    :two_lines => grid.two_lines()
    :full_card => [grid.full_card()]
    :any_of_several => [grid.full_card()] + grid.two_lines() + [grid.corners()]
  }
}

fn random_cards(item_count: Size, grid: Grid, edit rng: Rng) -> List<Card<Int>> {
  var cards = Set<Card<Int>>()
  while cards.size < card_count {
    var hand = List<Int>()
    while hand.size < grid.items_per_card() { _ = hand.push_unique(rng.below(item_count)) }
    _ = cards.add(grid.is_free.map(is_free => if is_free { none } else { hand.pop() }))
  }

  cards.keys()
}

fn main() -> u8 {
  limits = tasks.Limits { cpu: :total(3s) }
  var rng = random.new(1), code: u8 = 0
  for grid in [Grid(3, 3), Grid(4, 4), classic(), Grid(6, 6)] {
    fewest = grid.items_per_card()
    for item_count in [fewest, fewest + fewest / 4, 3 * fewest, 100_000] {
      items = numbers(item_count)
      cards = random_cards(item_count, grid, edit rng)
      for goal in Goal.all {
        deck = Deck.of(items, grid, patterns_of(goal, grid), copy cards)
        _ = tasks.isolated(limits: limits, () => bingo.cards_that_cannot_win(deck)) catch _ {
          Log.line("stopped: {goal.name} on {grid.rows} rows, from {item_count} items")
          code = 1
        }
      }
    }
  }

  code
}
