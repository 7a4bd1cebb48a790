// Checks how long it takes to add cards, and what that does to the overlap.

import bingo { Deck, Grid }
import random
import tasks

fn deal(item_count: Size, grid: Grid, card_count: Int, max_overlap: Int? = none) -> Deck<Int> {
  var rng = random.new(1)
  items = List<Int>.filled_by(item_count, item => item)
  bingo.deal(items, grid, grid.lines(), card_count, edit rng, max_overlap)
}

fn check_adding(deck: Deck<Int>, count: Int, overlap: Int, time: Duration) {
  larger = tasks.isolated(limits: tasks.Limits { cpu: :total(time) }, () => {
    var rng = random.new(1)
    bingo.add_cards(deck, count, edit rng)
  })

  if larger.cards.size != deck.cards.size + count { panic("{count} cards weren't added") }
  if larger.cards[..deck.cards.size] != deck.cards { panic("a printed card has changed") }
  if larger.overlap > overlap {
    panic("{larger.cards.size} cards share {larger.overlap} items")
  }
}

// A class takes about 0.05 s, and a hall about 0.6 s.
fn main() {
  classic = Grid(5, 5, free: [(2, 2)])
  check_adding(deal(30, Grid(4, 4), 30), count: 2, overlap: 10, time: 1s)
  check_adding(deal(75, classic, 30), count: 5, overlap: 9, time: 1s)
  check_adding(deal(8, Grid(3, 3, free: [(1, 1)]), 30), count: 5, overlap: 8, time: 1s)
  check_adding(deal(75, classic, 1000), count: 50, overlap: 12, time: 4s)

  // Nor is it slow with many items, or when it has to find the last cards that there are.
  check_adding(deal(100_000, classic, 500, max_overlap: 0), count: 50, overlap: 0, time: 5s)
  check_adding(deal(10, Grid(2, 2), 40), count: 5000, overlap: 4, time: 20s)
}
