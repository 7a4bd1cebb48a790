// Deals animal cards for six players, plans a round, and plays it. Give it a number as a seed to
// get the same game again.

import bingo { Card, Deck, Grid, Round }
import random

const animals =
  "ant bear crab deer eel frog goat hare ibis koala lion mole newt owl pig seal toad wolf yak zebra"

fn main() -> u8 {
  seed = read_seed() else {
    Log.line("the only argument is a seed, which is a whole number")
    return 2
  }

  var rng = random.new(seed)
  grid = Grid(3, 3)
  items = animals.words().map(word => Text(word))
  deck = bingo.deal(items, grid, grid.lines(), card_count: 6, edit rng, max_overlap: 4)
  round = bingo.plan(deck, earliest: 8, latest: 10, edit rng)

  for at, card in deck.cards {
    Console.print("Card {at + 1} finishes on turn {round.finishing_turns[at]}")
    print_card(card, grid)
  }

  play(deck, round)
  0
}

fn read_seed() -> Int? {
  match Env.args() {
    [] => Random.below(1_000_000)
    [seed] => seed.to_int()
    else => none
  }
}

fn print_card(card: Card<Text>, grid: Grid) {
  for row in card.chunks(grid.columns) {
    Console.print("  " + row.map(square => (square else "FREE").pad_end(7)).join("").trim_end())
  }

  Console.print("")
}

// Every card is checked after every call, up to the planned win.
fn play(deck: Deck<Text>, round: Round<Text>) {
  for turn in 1..=round.winning_turn {
    Console.print("Turn {turn}: {round.calls[turn - 1]}")
    for card in 0..deck.cards.size {
      if deck.check_claim(card, round.calls[..turn]) is some(pattern) {
        Console.print("Bingo! Card {card + 1} has {pattern.name}.")
      }
    }
  }
}
