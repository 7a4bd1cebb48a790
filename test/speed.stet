// Checks that no call is slow just because a game is large in one way, whether its search succeeds
// or gives up. Each game takes up to about five seconds, and is allowed twenty.

import bingo { Deck, Grid, Pattern, Place, Prize }
import random { Rng }
import tasks
import ../tests/games { numbers }

table Game      | item_count: Size | side: Size | card_count: Size | extra_patterns: Size {
  many_items    | 200_000          | 5          | 5                | 0
  many_squares  | 9800             | 70         | 5                | 0
  many_cards    | 75               | 5          | 500              | 0
  many_patterns | 75               | 5          | 5                | 1000
}

// Returns the usual lines, and some random patterns of the same length.
fn patterns_of(game: Game, grid: Grid, edit rng: Rng) -> List<Pattern> {
  places = List<Place>.filled_by(grid.is_free.size, at => (at / game.side, at % game.side))
  var patterns = grid.lines()
  for at in 0..game.extra_patterns {
    patterns.push(grid.pattern("shape {at}", rng.sample(places, game.side)))
  }

  patterns
}

fn deal_game(game: Game, edit rng: Rng) -> Deck<Int> {
  grid = Grid(game.side, game.side)
  items = numbers(game.item_count)
  patterns = patterns_of(game, grid, edit rng)
  bingo.deal(items, grid, patterns, game.card_count, edit rng, max_trades: 2000)
}

fn play(game: Game) {
  var rng = random.new(1)
  deck = deal_game(game, edit rng)
  items = deck.items
  round = bingo.plan(deck, 1, items.size, edit rng)
  for card in 0..game.card_count {
    _ = deck.check_claim(card, round.calls[..round.winning_turn])
  }

  _ = bingo.plan(deck, items.size, items.size, edit rng) catch :not_found { return }
  panic("the win was held off until the last call")
}

fn play_for_prizes(game: Game) {
  var rng = random.new(1)
  deck = deal_game(game, edit rng)
  last = deck.items.size
  any_time = Prize { patterns: deck.patterns, earliest: 1, latest: last }
  _ = bingo.plan_prizes(deck, [any_time, any_time, any_time], edit rng, one_per_card: true)

  too_late = [any_time, any_time, Prize { ..any_time, earliest: last }]
  _ = bingo.plan_prizes(deck, too_late, edit rng, one_per_card: true) catch :not_found(2) { return }
  panic("third place was held off until the last call")
}

fn main() -> u8 {
  limits = tasks.Limits { cpu: :total(20s) }
  var code: u8 = 0
  for game in Game.all {
    tasks.isolated(limits: limits, () => play(game)) catch tasks.StopReport(_) {
      Log.line("stopped: {game.name}")
      code = 1
    }

    tasks.isolated(limits: limits, () => play_for_prizes(game)) catch tasks.StopReport(_) {
      Log.line("stopped: {game.name}, with prizes")
      code = 1
    }
  }

  code
}
