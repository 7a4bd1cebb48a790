// A set of cards for one game, and the rules that every such set keeps.

import ./card { Card, completed_pattern, completes, finishing_turns, has_won, is_by, stay_within }
import ./grid { Grid, Pattern, is_made_for }
import ./overlap { is_drawn_from, largest_overlap, share_at_most, some_two_share }

// `overlap` is the most items that any two of the cards share. `max_overlap` is the limit that they
// were dealt or given with, if any, which cards that are added have to keep too.
pub type Deck<Item: Key + Copy + Owned> {
  pub readonly items: List<Item>,
  pub readonly grid: Grid,
  pub readonly patterns: List<Pattern>,
  pub readonly cards: List<Card<Item>>,
  pub readonly overlap: Size,
  pub readonly max_overlap: Int? = none,
}
  claim is_good_setup(@items, @grid, @patterns)
  claim stay_within(@patterns, @grid.is_free.size)
  claim every card in @cards { fills(card, @grid) and is_drawn_from(card, @items) }

  // No card has the same item twice, and no two cards are the same.
  claim every card in @cards { has_no_repeat(card) }
  claim @cards.all_distinct(card => card)

  // No two cards share more items than the deck says, and some two share that many.
  claim @overlap == 0 or some_two_share(@cards, @overlap)
  claim share_at_most(@cards, @overlap)

  claim if @max_overlap is some(limit) { @overlap <= limit }

// The items and patterns can't make a game on this grid. A position counts from 0.
pub type SetupError =
  | repeated_item(position: Size)
  | too_few_items(needed: Size)
  | no_patterns
  | pattern_of_other_grid(name: Text)
  | pattern_needs_no_call(name: Text)

pub SetupError is Shown {
  fn text(self) -> Text {
    match self {
      :repeated_item(position) => "the item at position {position} is the same as an earlier one"
      :too_few_items(needed) => "a card needs {needed} different items"
      :no_patterns => "a game needs a winning pattern"
      :pattern_of_other_grid(name) => "the pattern \"{name}\" is for a grid of another size"
      :pattern_needs_no_call(name) => "the pattern \"{name}\" would win before the first call"
    }
  }
}

// `bad_card` and `repeated_card` hold the card's position.
pub type CardError = bad_card(Size) | repeated_card(Size) | over_limit(overlap: Size)

pub CardError is Shown {
  fn text(self) -> Text {
    match self {
      :bad_card(card) => "card {card} doesn't fill the grid with different items from the list"
      :repeated_card(card) => "card {card} is the same as an earlier one"
      :over_limit(shared) => "the cards' overlap is {shared}, which is over the limit"
    }
  }
}

pub data NoSuchCard { card: Int }

pub NoSuchCard is Shown {
  fn text(self) -> Text { "the deck has no card {@card}" }
}

// Returns the deck of cards that you already have, such as ones that were dealt, printed and saved.
// It keeps `max_overlap` as a dealt deck does, and cards that already share more are refused.
pub fn Deck.of(
  items: [Item],
  grid: Grid,
  patterns: [Pattern],
  take cards: List<Card<Item>>,
  max_overlap: Int? = none,
) -> Deck<Item> fails SetupError | CardError {
  claim if succeeds {
    result.items == items
      and result.grid == grid
      and result.patterns == patterns
      and result.cards == old cards
      and result.max_overlap == max_overlap
  }

  // Good input is never refused, and a refusal names a real fault.
  claim succeeds
    == (is_good_setup(items, grid, patterns)
      and are_good_cards(old cards, items, grid)
      and keep_limit(old cards, max_overlap))
  claim if fails SetupError(problem) { is_setup_fault(problem, items, grid, patterns) }
  claim if fails CardError(problem) { is_card_fault(problem, old cards, items, grid, max_overlap) }

  check_setup(items, grid, patterns)
  known = Set.of(items)
  for position, card in cards {
    if not is_good_card(card, grid, known) { fail CardError.bad_card(position) }
  }

  if find_repeat(cards) is some(position) { fail CardError.repeated_card(position) }
  shared = largest_overlap(items, cards)
  if max_overlap is some(limit) and shared > limit { fail CardError.over_limit(shared) }
  Deck { items, grid, patterns, cards, overlap: shared, max_overlap }
}

// Returns a game that has no cards yet.
pub fn empty_deck<Item: Key + Copy + Owned>(
  items: [Item],
  grid: Grid,
  patterns: [Pattern],
) -> Deck<Item> fails SetupError {
  claim if succeeds {
    result.items == items
      and result.grid == grid
      and result.patterns == patterns
      and result.cards == []
  }

  claim if fails problem { is_setup_fault(problem, items, grid, patterns) }

  check_setup(items, grid, patterns)
  Deck { items, grid, patterns, cards: [], overlap: 0 }
}

// Returns the same cards, to be played for other patterns.
pub fn with_patterns<Item: Key + Copy + Owned>(
  deck: Deck<Item>,
  patterns: [Pattern],
) -> Deck<Item> {
  proved require are_good_patterns(patterns, deck.grid)
  claim result.items == deck.items and result.cards == deck.cards and result.patterns == patterns

  Deck { ..deck, patterns }
}

// Returns the same cards, with a limit that they already keep.
pub fn with_limit<Item: Key + Copy + Owned>(
  take deck: Deck<Item>,
  max_overlap: Int?,
) -> Deck<Item> {
  proved require if max_overlap is some(limit) { deck.overlap <= limit }

  Deck { ..deck, max_overlap }
}

// Judges a player's claim to have won. Returns the pattern that the called items complete on their
// card, or none if the claim is wrong. If they complete several, it's the first in `patterns`.
pub fn Deck.check_claim(self, card: Int, called: [Item]) -> Pattern? fails NoSuchCard {
  claim succeeds == (0 <= card < @cards.size)
  claim if succeeds {
    (result is not none) == has_won(@cards[card], @patterns, called)
  }

  claim if succeeds {
    result == @patterns.first_where(pattern => completes(@cards[card], pattern, called))
  }

  completed_pattern(@cards.get(card) else fail NoSuchCard { card }, @patterns, called)
}

// Returns the turn on which each card first completes a pattern, or none if these calls aren't
// enough. The first call is turn 1.
pub fn Deck.finishing_turns(self, calls: [Item]) -> List<Size?> {
  claim result.size == @cards.size
  claim every finish in result {
    if finish is some(turn) { turn <= calls.size }
  }

  claim every i, card in @cards {
    every turn in 0..=calls.size {
      has_won(card, @patterns, calls[..turn]) == is_by(result[i], turn)
    }
  }

  finishing_turns(@cards, @patterns, calls)
}

pub fn check_setup<Item: Key + Copy + Owned>(items: [Item], grid: Grid, patterns: [Pattern])
    fails SetupError {
  claim if succeeds {
    items.all_distinct(item => item) and stay_within(patterns, grid.is_free.size)
  }

  claim succeeds == is_good_setup(items, grid, patterns)
  claim if fails problem { is_setup_fault(problem, items, grid, patterns) }

  if find_repeat(items) is some(position) { fail :repeated_item(position) }
  if items.size < grid.items_per_card() { fail :too_few_items(grid.items_per_card()) }
  check_patterns(grid, patterns)
}

pub fn check_patterns(grid: Grid, patterns: [Pattern]) fails SetupError {
  claim if succeeds { stay_within(patterns, grid.is_free.size) }
  claim succeeds == are_good_patterns(patterns, grid)
  claim if fails problem { is_pattern_fault(problem, patterns, grid) }

  if patterns.is_empty() { fail :no_patterns }
  for pattern in patterns {
    if not grid.fits(pattern) { fail :pattern_of_other_grid(pattern.name) }
    if pattern.squares.all(square => grid.is_free[square]) {
      fail :pattern_needs_no_call(pattern.name)
    }
  }
}

fn is_good_card<Item: Key + Copy + Owned>(card: [Item?], grid: Grid, known: Set<Item>) -> Bool {
  claim result
    == (fills(card, grid) and has_no_repeat(card) and every square in card {
      if square is some(item) { known.has(item) }
    })

  if card.size != grid.is_free.size { return false }
  var seen = Set<Item>()
  for at, square in card {
    invariant every item: Item { seen.has(item) == card[..at].has(some(item)) }

    if (square is none) != grid.is_free[at] { return false }
    item = square else continue
    if not known.has(item) or seen.has(item) { return false }
    _ = seen.add(item)
  }

  true
}

// Returns the position of the first value that equals an earlier one.
pub fn find_repeat<T: Key + Copy + Owned>(values: [T]) -> Size? {
  claim (result is none) == values.all_distinct(value => value)
  claim if result is some(position) { repeats_at(values, position) }

  var seen = Set<T>()
  for position, value in values {
    if not seen.add(value) { return position }
  }

  none
}

pub spec fn is_good_setup<Item: Exact>(items: [Item], grid: Grid, patterns: [Pattern]) -> Bool {
  items.all_distinct(item => item)
    and items.size >= grid.is_free.count_of(false)
    and are_good_patterns(patterns, grid)
}

pub spec fn are_good_patterns(patterns: [Pattern], grid: Grid) -> Bool {
  patterns.size > 0
    and every pattern in patterns { is_made_for(pattern, grid) and needs_call(pattern, grid) }
}

pub spec fn is_setup_fault<Item: Exact>(
  problem: SetupError,
  items: [Item],
  grid: Grid,
  patterns: [Pattern],
) -> Bool {
  match problem {
    :repeated_item(position) => repeats_at(items, position)
    :too_few_items(needed) => items.size < needed and needed == grid.is_free.count_of(false)
    else => is_pattern_fault(problem, patterns, grid)
  }
}

pub spec fn is_pattern_fault(problem: SetupError, patterns: [Pattern], grid: Grid) -> Bool {
  match problem {
    :repeated_item(_) | :too_few_items(_) => false
    :no_patterns => patterns.size == 0
    :pattern_of_other_grid(name) => any pattern in patterns {
      pattern.name == name and not grid.fits(pattern)
    }
    :pattern_needs_no_call(name) => any pattern in patterns {
      pattern.name == name and not needs_call(pattern, grid)
    }
  }
}

spec fn needs_call(pattern: Pattern, grid: Grid) -> Bool {
  any square in pattern.squares { square < grid.is_free.size and not grid.is_free[square] }
}

pub spec fn are_good_cards<Item: Exact>(cards: [List<Item?>], items: [Item], grid: Grid) -> Bool {
  cards.all_distinct(card => card) and every card in cards { is_card_of(card, items, grid) }
}

// Fewer than two cards have an overlap of 0, so no cards keep a limit below that.
spec fn keep_limit<Item: Exact>(cards: [List<Item?>], max_overlap: Int?) -> Bool {
  if max_overlap is some(limit) { limit >= 0 and share_at_most(cards, limit) } else { true }
}

spec fn is_card_fault<Item: Exact>(
  problem: CardError,
  cards: [List<Item?>],
  items: [Item],
  grid: Grid,
  max_overlap: Int?,
) -> Bool {
  match problem {
    :bad_card(position) => position < cards.size and not is_card_of(cards[position], items, grid)
    :repeated_card(position) => repeats_at(cards, position)
    :over_limit(shared) => max_overlap is some(limit)
      and limit < shared
      and share_at_most(cards, shared)
      and (shared == 0 or some_two_share(cards, shared))
  }
}

pub spec fn is_card_of<Item: Exact>(card: [Item?], items: [Item], grid: Grid) -> Bool {
  fills(card, grid) and has_no_repeat(card) and is_drawn_from(card, items)
}

spec fn repeats_at<T: Exact>(values: [T], position: Int) -> Bool {
  0 <= position < values.size and values[..position].has(values[position])
}

// Whether a card has an item on just the squares that aren't free.
pub spec fn fills<Item: Exact>(card: [Item?], grid: Grid) -> Bool {
  card.size == grid.is_free.size
    and every at, square in card { (square is none) == grid.is_free[at] }
}

pub spec fn has_no_repeat<Item: Exact>(card: [Item?]) -> Bool {
  every a in 0..card.size {
    every b in 0..a { card[a] is none or card[a] != card[b] }
  }
}
