// Adds one card to classes' decks that have no room in their limits. Each refusal is checked by a
// model that tries every set of items.

import bingo { Deck, Grid }
import tasks
import ../tests/games { add, dealt, numbers }

fn bits_of(card: [Int?]) -> u64 {
  card.filter_map(square => square).sum(item => u64(1) << item)
}

// Returns the next larger number that has as many bits set.
fn next_set(set: u64) -> u64 {
  carried = set + (u64(1) << set.trailing_zeros())
  carried | ((set ^ carried) >> (set.trailing_zeros() + 2))
}

fn is_even(sets: [u64], item_count: Size) -> Bool {
  uses = List.filled_by(item_count, item => sets.count(set => ((set >> item) & 1) == 1)).sorted()
  uses[item_count - 1] - uses[0] <= 1
}

fn has_card(deck: Deck<Int>) -> Bool {
  printed = deck.cards.map(card => bits_of(card))
  may_be_uneven = not is_even(printed, deck.items.size)
  var set = (u64(1) << deck.grid.items_per_card()) - 1
  while set < u64(1) << deck.items.size {
    if printed.all(other => (set & other).count_ones() <= deck.overlap)
        and (may_be_uneven or is_even([set] + copy printed, deck.items.size)) {
      return true
    }

    set = next_set(set)
  }

  false
}

fn is_added(deck: Deck<Int>, seed: Int) -> Bool {
  tasks.isolated(limits: tasks.Limits { cpu: :total(5s) }, () => {
    _ = add(deck, 1, seed) catch :overlap_not_reached(_) { return false }
    true
  })
}

// With a card left out, the rest use the items unevenly.
fn count_misses(item_count: Size, grid: Grid, card_count: Int, seed: Int) -> Int {
  var misses = 0
  whole = dealt(numbers(item_count), grid, card_count, seed)
  for left_out in 0..=1 {
    deck = Deck.of(whole.items, grid, grid.lines(), copy whole.cards[left_out..], whole.overlap)
    if not is_added(deck, seed) and has_card(deck) {
      Log.line("missed a card for {deck.cards.size} from {item_count} items, with seed {seed}")
      misses += 1
    }
  }

  misses
}

fn main() -> u8 {
  var misses = 0
  for seed in 11..=12 {
    for item_count in 26..=30 {
      for card_count in 26..=34 {
        misses += count_misses(item_count, Grid(4, 4), card_count, seed)
        misses += count_misses(item_count, Grid(3, 4), card_count, seed)
      }
    }
  }

  if misses == 0 { 0 } else { 1 }
}
