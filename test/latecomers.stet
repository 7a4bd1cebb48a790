// Checks how long it takes to add cards, and what that does to the overlap.

import bingo { Deck, Grid }
import tasks
import ../tests/games { add, classic, dealt, free_center, numbers }

fn check_adding(deck: Deck<Int>, count: Int, overlap: Int, time: Duration) {
  larger = tasks.isolated(limits: tasks.Limits { cpu: :total(time) }, () => add(deck, count))
  if larger.cards.size != deck.cards.size + count { panic("{count} cards weren't added") }
  if larger.cards[..deck.cards.size] != deck.cards { panic("a printed card has changed") }
  if larger.overlap > overlap {
    panic("{larger.cards.size} cards share {larger.overlap} items")
  }
}

// A class takes about 0.05 s, and a hall about 0.6 s.
fn main() {
  check_adding(dealt(numbers(30), Grid(4, 4), 30), count: 2, overlap: 10, time: 1s)
  check_adding(dealt(numbers(75), classic(), 30), count: 5, overlap: 9, time: 1s)
  check_adding(dealt(numbers(8), free_center(), 30), count: 5, overlap: 8, time: 1s)
  check_adding(dealt(numbers(75), classic(), 1000), count: 50, overlap: 12, time: 4s)

  // Nor is it slow with many items, or when it has to find the last cards that there are.
  roomy = dealt(numbers(100_000), classic(), 500, max_overlap: 0)
  check_adding(roomy, count: 50, overlap: 0, time: 5s)
  check_adding(dealt(numbers(10), Grid(2, 2), 40), count: 5000, overlap: 4, time: 20s)
}
