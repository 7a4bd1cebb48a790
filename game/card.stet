// When a card wins.

import ./grid { Pattern }

// The item on each square, in reading order. A free square is none.
pub type Card<Item> = List<Item?>

// Returns the first of the patterns that the called items complete on this card.
pub fn completed_pattern<Item: Key + Copy + Owned>(
  card: [Item?],
  patterns: [Pattern],
  called: [Item],
) -> Pattern? {
  proved require stay_within(patterns, card.size)
  claim (result is not none) == has_won(card, patterns, called)
  claim result == patterns.first_where(pattern => completes(card, pattern, called))

  marked = Set.of(called)
  for pattern in patterns {
    if pattern.squares.all(square => card[square] is not some(item) or marked.has(item)) {
      return pattern
    }
  }

  none
}

// Returns the turn on which each card first completes a pattern, or none if these calls aren't
// enough. The first call is turn 1.
pub fn finishing_turns<Item: Key + Copy + Owned>(
  cards: [Card<Item>],
  patterns: [Pattern],
  calls: [Item],
) -> List<Size?> {
  proved require every card in cards { stay_within(patterns, card.size) }
  claim result.size == cards.size
  claim every i, card in cards {
    every turn in 0..=calls.size {
      has_won(card, patterns, calls[..turn]) == is_by(result[i], turn)
    }
  }

  claim every finish in result {
    if finish is some(turn) { turn <= calls.size }
  }

  turn_of = first_turns(calls)
  cards.map(card => finishing_turn(card, patterns, calls, turn_of))
}

fn first_turns<Item: Key + Copy + Owned>(calls: [Item]) -> Map<Item, Size> {
  claim are_first_turns(result, calls)

  var turn_of = Map<Item, Size>()
  for at, item in calls {
    if not turn_of.has(item) { turn_of[item] = at + 1 }
  }

  turn_of
}

fn finishing_turn<Item: Key + Copy + Owned>(
  card: [Item?],
  patterns: [Pattern],
  calls: [Item],
  turn_of: Map<Item, Size>,
) -> Size? {
  proved require stay_within(patterns, card.size) and are_first_turns(turn_of, calls)
  claim if result is some(finish) { finish <= calls.size }
  claim every turn in 0..=calls.size {
    has_won(card, patterns, calls[..turn]) == is_by(result, turn)
  }

  var earliest: Size? = none
  for pattern in patterns {
    finish = completing_turn(card, pattern, calls, turn_of) else continue
    earliest = min(earliest else finish, finish)
  }

  earliest
}

fn completing_turn<Item: Key + Copy + Owned>(
  card: [Item?],
  pattern: Pattern,
  calls: [Item],
  turn_of: Map<Item, Size>,
) -> Size? {
  proved require every square in pattern.squares { square < card.size }
  proved require are_first_turns(turn_of, calls)
  claim if result is some(finish) { finish <= calls.size }
  claim every turn in 0..=calls.size {
    completes(card, pattern, calls[..turn]) == is_by(result, turn)
  }

  var latest: Size = 0
  for square in pattern.squares {
    item = card[square] else continue
    latest = max(latest, try turn_of.get(item))
  }

  latest
}

// If this were an ordinary function, a user's release couldn't prove the guards that rely on it.
pub spec fn stay_within(patterns: [Pattern], square_count: Int) -> Bool {
  every pattern in patterns {
    every square in pattern.squares { square < square_count }
  }
}

// The rule of the game, which the claims here and elsewhere are written in.
pub spec fn has_won<Item: Exact>(card: [Item?], patterns: [Pattern], called: [Item]) -> Bool {
  any pattern in patterns { completes(card, pattern, called) }
}

pub spec fn completes<Item: Exact>(card: [Item?], pattern: Pattern, called: [Item]) -> Bool {
  every square in pattern.squares {
    square < card.size and if card[square] is some(item) { called.has(item) }
  }
}

// Whether something that happens on the turn `finish`, if at all, has happened by `turn`.
pub spec fn is_by(finish: Size?, turn: Int) -> Bool { finish is some(at) and at <= turn }

spec fn are_first_turns<Item: Key + Copy + Owned>(turn_of: Map<Item, Size>, calls: [Item]) -> Bool {
  (every item, turn in turn_of { 1 <= turn <= calls.size and calls[turn - 1] == item })
    and every at, item in calls { is_by(turn_of.get(item), at + 1) }
}
