// Deals and plans games for a large hall, and with a long list of items.

import bingo
import random
import ../tests/games { classic }

// An item of the user's own type.
data Picture { id: Int, file: Text }

fn run_game(item_count: Size, card_count: Int, max_overlap: Int, turn: Int) {
  var rng = random.new(1)
  pictures = List.filled_by(item_count, id => Picture { id, file: "{id}.png" })
  grid = classic()
  deck = bingo.deal(pictures, grid, grid.lines(), card_count, edit rng, max_overlap)
  round = bingo.plan(deck, turn, turn, edit rng)
  for card in 0..card_count {
    has_won = deck.check_claim(card, round.calls[..turn]) is not none
    if has_won != (card == round.winner) { panic("card {card} is misjudged") }
  }
}

fn main() {
  run_game(75, card_count: 5000, max_overlap: 15, turn: 14)
  run_game(100_000, card_count: 500, max_overlap: 0, turn: 20_000)
}
