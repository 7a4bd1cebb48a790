// Pins a seed's cards and rounds by their checksums, so that they can't change unnoticed.

import bingo { Grid, Prize }
import crc
import random
import ./games { classic, free_center, numbers }

// The checksum ends with the generator's next number, which a later deal would begin with.
fn checksum(item_count: Size, grid: Grid, card_count: Int, max_overlap: Int? = none) -> u32 {
  var rng = random.new(1)
  deck = bingo.deal(numbers(item_count), grid, grid.lines(), card_count, edit rng, max_overlap)
  round = bingo.plan(deck, 1, item_count, edit rng)
  prize = Prize { patterns: grid.lines(), earliest: 1, latest: item_count }
  prize_round = bingo.plan_prizes(deck, [prize, prize], edit rng, one_per_card: true)
  crc.crc32(0, "{deck.cards} {round.calls} {prize_round.calls} {rng.next()}")
}

test "a seed gives this very game, with or without an overlap limit" {
  expect checksum(30, Grid(4, 4), 30) == 2609267035
  expect checksum(75, classic(), 30, max_overlap: 9) == 1582149516
}

test "a seed gives this very game, where cards have to be rearranged or would repeat" {
  expect checksum(12, free_center(), 25) == 2617104932
  expect checksum(8, Grid(1, 2), 24) == 586468120
}
