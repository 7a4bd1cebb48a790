#!/bin/sh
# Adds the package to a new program, and releases that. A user's release proves the package's guards
# again, for their own types of item and without proofs/found/, so a proof that passes here can
# still fail there. Run this from the project's top after you change a proof.
set -eu

package=$PWD
program=$(mktemp -d)
trap 'rm -rf "$program"' EXIT
cd "$program"
stet new . tool empty > /dev/null

stet add "$package" games/bingo > added.txt 2>&1 || { cat added.txt; exit 1; }
if grep -E 'unproved guard|may not terminate' added.txt; then exit 1; fi

rm -f src/main.tests
cat > src/main.stet <<'END'
import games/bingo { Deck, Grid, Prize }
import random

type Color = red | green | blue
data Picture { id: u8, tags: List<Text> }

// Whatever the package returns can be compared, and kept in a Set.
fn check_is_value<T: Key + Copy + Owned>(value: T) {
  if not Set.of([value]).has(value) { panic("a value differs from its copy") }
}

fn play<Item: Key + Copy + Owned>(items: List<Item>) {
  var rng = random.new(1)
  grid = Grid(1, 2)
  cards = bingo.deal(items, grid, grid.lines(), card_count: 2, edit rng).cards
  deck = Deck.of(items, grid, grid.lines(), cards, max_overlap: 2)
  if bingo.add_cards(deck, 1, edit rng).cards[..2] != cards { panic("a printed card has changed") }
  round = bingo.plan(deck, earliest: 2, latest: 3, edit rng)
  won_by = deck.check_claim(round.winner, round.calls)
  check_is_value((grid, won_by, deck, round, bingo.cards_that_cannot_win(deck)))
  prizes = List.filled(2, Prize { patterns: [grid.pattern("first", [(0, 0)])], earliest: 1, latest: 3 })
  own_deck = Deck.of(items, grid, grid.lines(), [[items[0], items[1]], [items[1], items[2]]])
  prize_round = bingo.plan_prizes(own_deck, prizes, edit rng, one_per_card: true)
  second = bingo.check_prize_claim(own_deck, prizes, 1, prize_round.wins[1].winner, prize_round.calls)
  if second is none { panic("the second prize's claim was turned down") }
  check_is_value((prizes, prize_round, grid.two_lines()))
  Console.print(if won_by == grid.lines()[0] { won_by?.name else "no win" } else { "another line" })
}

fn main() {
  play(copy Color.all)
  play<Text>(["ant", "bear", "crab"])
  play<Int?>([none, 1, 2])
  play<(Int, Bool)>([(1, true), (1, false), (2, true)])
  play(List<Picture>.filled_by(3, id => Picture { id: u8(id), tags: [] }))
}
END

stet release
test "$(out/main | grep -c '^row 1$')" = 5
