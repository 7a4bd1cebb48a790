// Deals bingo-style cards over any items, and plans calling orders that have one first winner.
//
// The code in search/ proposes cards and calls, and they're checked here before anyone gets them.

pub module

import random { Rng }
import ./game/balance { has_even_use, is_balanced }
import ./game/card as game_card
import ./game/deck as game_deck
import ./game/grid as game_grid
import ./game/overlap { overlap }
import ./search/trading { lower_overlap, overlap_floor }
import ./search/hands { Hand, count_possible_hands, even_hands }

pub type Grid = game_grid.Grid
pub type Place = game_grid.Place
pub type Pattern = game_grid.Pattern
pub type Card<Item> = game_card.Card<Item>
pub type Deck<Item: Key + Copy + Owned> = game_deck.Deck<Item>

pub type GridError = game_grid.GridError
pub type SetupError = game_deck.SetupError
pub type CardError = game_deck.CardError
pub type NoSuchCard = game_deck.NoSuchCard

pub type DealError =
  | no_cards
  | too_many_cards(most: Int)
  | overlap_impossible(floor: Int)
  | overlap_not_reached(best: Int)

pub DealError is Shown {
  fn text(self) -> Text {
    match self {
      :no_cards => "a deal needs at least one card"
      :too_many_cards(most) =>
        "these items make at most {most.with_noun("card", "different cards")}"
      :overlap_impossible(floor) => "two of these cards must share {floor} or more items"
      :overlap_not_reached(best) => "the least overlap found within max_trades was {best}"
    }
  }
}

// Deals different cards that use the items as evenly as can be. No two share more than
// `max_overlap` items. If there's no such limit, they share as few as the search can manage.
//
// The search lowers the overlap by one at a time, and tries up to `max_trades` trades of items
// between cards for each step.
pub fn deal<Item: Key + Copy + Owned>(
  items: [Item],
  grid: Grid,
  patterns: [Pattern],
  card_count: Int,
  edit rng: Rng,
  max_overlap: Int? = none,
  max_trades: Size = 20_000,
) -> Deck<Item> fails SetupError | DealError {
  claim if succeeds {
    result.items == items
      and result.grid == grid
      and result.patterns == patterns
      and result.cards.size == card_count
  }

  claim if succeeds { has_even_use(result.cards, items) }
  claim if succeeds and max_overlap is some(limit) {
    every a in 0..card_count {
      every b in 0..a { overlap(result.cards[a], result.cards[b]) <= limit }
    }
  }

  game_deck.check_setup(items, grid, patterns)
  hand_size = grid.items_per_card()
  check_card_count(items.size, hand_size, card_count)
  floor = overlap_floor(items.size, hand_size, card_count)
  goal = max_overlap else floor
  if goal < floor { fail DealError.overlap_impossible(floor) }

  var hands = even_hands(items.size, hand_size, card_count, edit rng)
  hands = lower_overlap(hands, items.size, goal, max_trades, edit rng)
  cards = hands.map(hand => lay_out(hand, items, grid))
  deck = Deck.of(items, grid, patterns, cards) catch e { panic("the dealer broke a rule: {e}") }
  if deck.cards.size != card_count or not is_balanced(deck) { panic("the deal is uneven") }
  if max_overlap is some(limit) and deck.overlap > limit {
    fail DealError.overlap_not_reached(deck.overlap)
  }

  deck
}

fn check_card_count(item_count: Size, hand_size: Size, card_count: Int) fails DealError {
  if card_count < 1 { fail :no_cards }

  // All the cards' items together have to be few enough to count as a size.
  var most = (1 << 56) / hand_size
  if count_possible_hands(item_count, hand_size) is some(possible) { most = min(most, possible) }
  if card_count > most { fail :too_many_cards(most) }
}

fn lay_out<Item: Key + Copy + Owned>(hand: Hand, items: [Item], grid: Grid) -> Card<Item> {
  var card = Card<Item>(), placed = 0
  for is_free in grid.is_free {
    if is_free {
      card.push(none)
    } else {
      card.push(items[hand[placed]])
      placed += 1
    }
  }

  card
}
