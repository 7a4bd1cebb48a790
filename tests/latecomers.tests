// Adds cards to decks that are already printed.

import bingo { AddError, Deck, Grid, NoSuchCard, Prize }
import random
import ./games { add, classic, dealt, free_center, gap, numbers }

// Each card is a row of two of the first `item_count` letters.
fn own_deck(item_count: Size, spellings: [Str]) -> Deck<Char> {
  cards = spellings.map(spelling => spelling.char_list().map(letter => some(letter)))
  Deck.of("abcdefgh".char_list()[..item_count], Grid(1, 2), Grid(1, 2).lines(), cards)
}

fn gap_in<Item: Key + Copy + Owned>(deck: Deck<Item>) -> Int { gap(deck.cards, deck.items) }

test "two latecomers get the next numbers, and the printed cards are as they were" {
  deck = dealt(numbers(30), Grid(4, 4), 30)
  larger = add(deck, 2)
  expect larger.cards.size == 32 and larger.cards[..30] == deck.cards and gap_in(larger) == 1
  expect (larger.items, larger.grid, larger.patterns) == (deck.items, deck.grid, deck.patterns)
  expect deck.cards.size == 30 and deck == dealt(numbers(30), Grid(4, 4), 30)
}

test "latecomers win some of the planned rounds" {
  larger = add(dealt(numbers(30), Grid(4, 4), 30), 2)
  var rng = random.new(1), winners = Set<Int>()
  for _ in 0..1000 {
    round = bingo.plan(larger, 8, 12, edit rng)
    expect round.finishing_turns.size == 32
    _ = winners.add(round.winner)
  }

  expect winners.has(30) and winners.has(31)
}

test "a latecomer's claim is judged by the larger deck alone" {
  deck = dealt(numbers(30), Grid(4, 4), 30)
  larger = add(deck, 2)
  top_row = larger.cards[31][..4].filter_map(square => square)
  expect larger.check_claim(31, top_row)?.name == "row 1"
  expect larger.check_claim(31, top_row[..3]) is none
  expect larger.check_claim(32, top_row) fails NoSuchCard { card: 32 }
  expect deck.check_claim(31, top_row) fails NoSuchCard { card: 31 }
}

test "a deck can be added to twice, and then played for prizes" {
  once = add(dealt(numbers(75), classic(), 30), 1)
  twice = add(once, 4)
  expect twice.cards.size == 35 and twice.cards[..31] == once.cards
  expect gap_in(once) == 1 and gap_in(twice) == 1

  prizes = [
    Prize { patterns: classic().lines(), earliest: 25, latest: 30 },
    Prize { patterns: classic().two_lines(), earliest: 40, latest: 45 },
    Prize { patterns: [classic().full_card()], earliest: 65, latest: 68 },
  ]

  var rng = random.new(1)
  wins = bingo.plan_prizes(twice, prizes, edit rng, one_per_card: true).wins
  expect Set.of(wins.map(win => win.winner)).size == 3
  for at, win in wins {
    expect prizes[at].earliest <= win.winning_turn <= prizes[at].latest
  }
}

test "a seed adds the same cards again, and another adds others" {
  deck = dealt(numbers(75), classic(), 30)
  added = add(deck, 3, seed: 7).cards[30..]
  expect added == add(deck, 3, seed: 7).cards[30..]
  expect add(deck, 3, seed: 8).cards[30..].all(card => not added.has(card))
}

test "a seed adds these very cards to a dealt deck" {
  expect add(dealt(numbers(20), Grid(3, 3), 30), 2).cards[30..]
    == [[19, 18, 16, 6, 15, 7, 3, 4, 0], [15, 4, 11, 16, 17, 13, 1, 7, 8]]
  expect add(dealt(numbers(12), free_center(), 25, seed: 5), 1, seed: 5).cards[25..]
    == [[5, 11, 10, 8, none, 1, 0, 4, 3]]
}

test "a seed adds this very card to a deck with no room in its limit" {
  expect add(dealt(numbers(30), Grid(4, 4), 30, max_overlap: 9), 1).cards[30..]
    == [[1, 12, 6, 15, 0, 18, 27, 22, 13, 4, 9, 19, 29, 8, 28, 20]]
}

test "a seed adds these very cards to an uneven deck" {
  expect add(with_new_items(max_overlap: none), 2).cards[30..] == [
    [43, 30, 38, 34, 32, 36, 35, 1, 2, 41, 31, 45, 26, 39, 14, 33],
    [43, 37, 30, 45, 0, 7, 44, 41, 33, 3, 42, 39, 35, 36, 31, 40],
  ]
}

test "a card is added to my own, from the items that they leave out" {
  deck = own_deck(8, ["ab", "cd"])
  larger = add(deck, 1)
  expect larger.cards.size == 3 and larger.cards[..2] == deck.cards and larger.overlap == 0
}

test "my own cards can be added to even if they're uneven, or there are none" {
  uneven = own_deck(6, ["ab", "ac", "ad", "ba"])
  expect gap_in(uneven) == 4 and gap_in(add(uneven, 1)) == 3 and gap_in(add(uneven, 8)) == 0
  expect add(own_deck(6, []), 3).cards.size == 3
}

test "where there are cards to spare, adding narrows the gap in an uneven deck of my own" {
  var rng = random.new(each(1..=5))
  items = numbers(30)
  cards = List.filled_by(20, _ => rng.sample(items, 9).map(item => some(item)))
  deck = Deck.of(items, Grid(3, 3), Grid(3, 3).lines(), cards)
  expect gap_in(add(deck, each(1, 3))) < gap_in(deck)
}

// The 30 cards have an overlap of 9, and leave out items 30 to 45, which would fill a card.
fn with_new_items(max_overlap: Int?) -> Deck<Int> {
  grid = Grid(4, 4)
  items = numbers(46)
  Deck.of(items, grid, [grid.full_card()], dealt(numbers(30), grid, 30).cards, max_overlap)
}

test "cards that are added to an uneven deck share out the unused items, and keep the overlap" {
  larger = add(with_new_items(max_overlap: each(none, some(9))), each(2, 3))
  expect larger.overlap == 9 and bingo.cards_that_cannot_win(larger) == []
  for item in 30..46 { expect larger.cards.any(card => card.has(item)) }
}

test "asking for fewer than one card is refused" {
  count = each(0, -1, Int.min_value())
  expect add(dealt(numbers(30), Grid(4, 4), 30), count) fails AddError.no_cards
  expect add(dealt(numbers(75), classic(), 30), count) fails AddError.no_cards
  expect add(own_deck(8, ["ab", "cd"]), count) fails AddError.no_cards
}

test "every card that's left can be added, and no more" {
  deck = dealt(numbers(4), Grid(2, 2), 20)
  expect Set.of(add(deck, 4).cards).size == 24
  expect add(deck, each(5, Int.max_value())) fails AddError.too_many_cards(4)
  expect add(add(deck, 4), 1) fails AddError.too_many_cards(0)
  expect add(dealt(numbers(75), classic(), 2), Int.max_value()) fails AddError.too_many_cards(_)
}

// One more card would have to be a b or b a.
test "adding fails before it makes an even deck uneven" {
  deck = own_deck(6, ["ab", "ba", "cd", "dc", "ef", "fe", "ce", "df"])
  expect add(deck, 1) fails AddError.uneven
  expect gap_in(add(deck, 2)) == 1
}

test "adding fails before it breaks the deck's overlap limit, however often it's added to" {
  larger = add(dealt(numbers(72), classic(), 2, max_overlap: 0), 1)
  expect larger.overlap == 0 and larger.max_overlap == 0
  expect add(larger, 1) fails AddError.overlap_impossible(4)

  unlimited = Deck.of(larger.items, larger.grid, larger.patterns, larger.cards)
  expect add(unlimited, 1).cards.size == 4
}

test "a class's deck takes latecomers within a limit that has a little room" {
  larger =
    add(dealt(numbers(30), Grid(4, 4), 30, seed: each(1..=5), max_overlap: 10), each(2, 3, 10))
  expect larger.overlap <= 10 and gap_in(larger) <= 1
}

// Any 16 of the 30 items keep the use even, and only a few of those 145 million keep the limit.
test "a class's deck with no room in its limit takes a single card if there is one" {
  seed = each(1, 3, 4, 6, 7, 8)
  larger = add(dealt(numbers(30), Grid(4, 4), 30, seed, max_overlap: 9), 1, seed)
  expect larger.cards.size == 31 and larger.overlap == 9 and gap_in(larger) == 1
}

test "a class's deck with no room in its limit refuses a single card if there is none" {
  seed = each(2, 5)
  deck = dealt(numbers(30), Grid(4, 4), 30, seed, max_overlap: 9)
  expect add(deck, 1, seed) fails AddError.overlap_not_reached(10)
}

// Either card leaves out just the items of the other, so the third has to share two with one.
test "a search that can't keep the limit says how near it came" {
  expect add(
    dealt(numbers(6), Grid(1, 3), 2, max_overlap: 1),
    1,
  ) fails AddError.overlap_not_reached(2)
}

test "without a limit, a few latecomers raise a class's overlap by one at most" {
  (item_count, grid) = each((20, Grid(3, 3)), (30, Grid(4, 4)), (75, classic()))
  deck = dealt(numbers(item_count), grid, 30)
  expect add(deck, each(2, 5)).overlap <= deck.overlap + 1
}

test "a failure to add says why" {
  expect "{AddError.no_cards}" == "at least one card has to be added"
  expect "{AddError.too_many_cards(4)}" == "at most 4 cards can be added to this deck"
  expect "{AddError.uneven}"
    == "no new cards that keep the use of items even were found within max_trades"
  expect "{AddError.overlap_impossible(9)}"
    == "two of that many cards must share 9 or more items, which is over the deck's limit"
  expect "{AddError.overlap_not_reached(9)}"
    == "the least overlap found within max_trades was 9, which is over the deck's limit"
}

// As they first fall, five such cards would take the chances of about three, and two would have
// none.
test "in a crowded deck, the latecomers and the printed cards can all win alone" {
  deck = dealt(numbers(15), free_center(), 30, seed: each(1..=10))
  larger = add(deck, each(1, 5))
  expect larger.cards[..30] == deck.cards and bingo.cards_that_cannot_win(larger) == []
}

test "a latecomer takes no printed card's chance, in a class with only twelve items" {
  seed = each(1..=100)
  deck = dealt(numbers(12), free_center(), 25, seed: seed)
  listed = bingo.cards_that_cannot_win(add(deck, 1, seed))
  expect listed.filter(card => card < 25) == bingo.cards_that_cannot_win(deck)
  if seed == 5 { expect listed == [] }
}

test "twenty latecomers take no printed card's chance, even where few of them can have one" {
  (item_count, grid) = each((8, free_center()), (9, Grid(3, 3)), (12, free_center()))
  deck = dealt(numbers(item_count), grid, 30, seed: each(1..=3))
  listed = bingo.cards_that_cannot_win(add(deck, 20))
  expect listed.filter(card => card < 30) == bingo.cards_that_cannot_win(deck)
}

test "a latecomer's card is turned round so that a printed card keeps its chance" {
  grid = Grid(1, 2)
  deck = Deck.of([0, 1, 2], grid, [grid.pattern("first", [(0, 0)])], [[0, 1]])
  expect bingo.cards_that_cannot_win(add(deck, 1, seed: each(1..=30))) == []
}

test "cards are added even where they can't win, and printed cards aren't moved to help" {
  deck = dealt(numbers(8), free_center(), 30, seed: each(1..=5))
  larger = add(deck, 2)
  expect larger.cards[..30] == deck.cards
  expect bingo.cards_that_cannot_win(larger) == bingo.cards_that_cannot_win(deck) + [30, 31]
}
