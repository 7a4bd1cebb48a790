// Plays small random games, as a user would, and compares them with a slow model of the rules.

import bingo { Card, DealError, Deck, Grid, Place }
import random { Rng }

// The model has its own record of each pattern's places, and calls nothing of the package's.
data Game {
  words: List<Text>,
  rows: Int,
  columns: Int,
  free: List<Place>,
  patterns: List<List<Place>>,
}

fn random_game(most_words: Int, edit rng: Rng) -> Game {
  rows = rng.between(1, 2)
  columns = rng.between(2, 3)
  var places = List<Place>()
  for row in 0..rows {
    for column in 0..columns { places.push((row, column)) }
  }

  rng.shuffle(edit places)
  free = copy places[..rng.between(max(places.size - most_words, 0), 1)]

  patterns = random_patterns(places, free, edit rng)
  words = List<Text>.filled_by(rng.between(places.size - free.size, most_words), n => "word {n}")
  Game { words, rows, columns, free, patterns }
}

// Patterns may repeat, or hold one another, but each needs a call.
fn random_patterns(places: [Place], free: [Place], edit rng: Rng) -> List<List<Place>> {
  var patterns = List<List<Place>>()
  for _ in 0..rng.between(1, 3) {
    pattern = rng.sample(places, rng.between(1, places.size))
    patterns.push(if pattern == free { places } else { pattern })
  }

  patterns
}

fn Game.named_patterns(self) -> List<bingo.Pattern> {
  grid = Grid(@rows, @columns, @free)
  var patterns = List<bingo.Pattern>()
  for at, places in @patterns { patterns.push(grid.pattern("{at}", places)) }
  patterns
}

fn Game.deal(self, card_count: Int, max_overlap: Int?, edit rng: Rng) -> Deck<Text> {
  grid = Grid(@rows, @columns, @free)
  bingo.deal(@words, grid, @named_patterns(), card_count, edit rng, max_overlap, max_trades: 50)
}

// Returns a deck of the same game whose cards are left to chance, as a user's own might be.
fn scrambled(deck: Deck<Text>, edit rng: Rng) -> Deck<Text> {
  var cards = Set<Card<Text>>()
  for card in deck.cards {
    var words = rng.sample(deck.items, deck.grid.items_per_card())
    _ = cards.add(card.map(square => if square is none { none } else { words.pop() }))
  }

  Deck.of(deck.items, deck.grid, deck.patterns, cards.keys())
}

// Deals up to `most_cards`, or as many as there are.
fn Game.some_deck(self, most_cards: Int, edit rng: Rng) -> Deck<Text> {
  card_count = rng.between(1, min(most_cards, @count_layouts()))
  @deal(card_count, none, edit rng)
}

fn Game.count_layouts(self) -> Int {
  var count = 1
  for filled in 0..@rows * @columns - @free.size { count *= @words.size - filled }
  count
}

fn Game.has_won(self, card: Card<Text>, called: [Text]) -> Bool {
  @patterns.any(places => places.all(place => {
    @free.has(place) or called.any(word => card[place.0 * @columns + place.1] == word)
  }))
}

fn Game.finishing_turn(self, card: Card<Text>, calls: [Text]) -> Int {
  var turn = 0
  while not @has_won(card, calls[..turn]) { turn += 1 }
  turn
}

data Win { card: Int, turn: Int }

// Returns every card and turn with which some calling order has one first winner.
fn Game.sole_wins(self, cards: [Card<Text>]) -> Set<Win> {
  var wins = Set<Win>()
  for calls in all_orders(@words) {
    finishes = cards.map(card => @finishing_turn(card, calls))
    for card, turn in finishes {
      if finishes.count(finish => finish <= turn) == 1 { _ = wins.add(Win { card, turn }) }
    }
  }

  wins
}

fn all_orders(words: [Text]) -> List<List<Text>> {
  if words.is_empty() { return [[]] }
  words.flat_map(
    first => all_orders(words.filter(word => word != first)).map(rest => [first] + rest)
  )
}

fn words_on(card: Card<Text>) -> Set<Text> { Set.of(card.filter_map(square => square)) }

test "a deal keeps every rule, or says why it can't" (seed: Int) {
  var rng = random.new(seed)
  game = random_game(10, edit rng)
  card_count = rng.between(1, 12)
  card_size = game.rows * game.columns - game.free.size
  limit = rng.between(0, card_size)
  deck = game.deal(card_count, limit, edit rng) catch DealError(problem) {
    match problem {
      :too_many_cards(most) => expect most == game.count_layouts() and most < card_count
      :overlap_impossible(least) | :overlap_not_reached(least) => expect limit < least <= card_size
      :no_cards => expect false
    }

    return
  }

  expect deck.cards.size == card_count and Set.of(deck.cards).size == card_count
  for at, card in deck.cards {
    expect words_on(card).size == card_size and Set.of(game.words).has_all(words_on(card))
    expect game.free.all(((row, column)) => card[row * game.columns + column] is none)
    expect deck.cards[..at].all(other => words_on(card).intersection(words_on(other)).size <= limit)
  }

  uses = game.words.map(word => deck.cards.count(card => words_on(card).has(word))).sorted()
  expect uses[uses.size - 1] - uses[0] <= 1
}

test "a claim is accepted exactly when the calls complete a pattern" (seed: Int) {
  var rng = random.new(seed)
  game = random_game(10, edit rng)
  deck = game.some_deck(4, edit rng)

  // Some calls are repeated, and some aren't in the game at all.
  called = List<Text>.filled_by(rng.below(12), _ => "word {rng.below(11)}")
  for at, card in deck.cards {
    is_winner = game.has_won(card, called)
    expect (deck.check_claim(at, called) is not none) == is_winner
    expect deck.finishing_turns(called)[at]
      == if is_winner { some(game.finishing_turn(card, called)) } else { none }
  }
}

test "in a small game, a plan is found exactly when there is one" (seed: Int) {
  var rng = random.new(seed)
  game = random_game(5, edit rng)
  deck = game.some_deck(5, edit rng)
  earliest = rng.between(1, game.words.size)
  latest = rng.between(earliest, game.words.size)
  possible = game.sole_wins(deck.cards).map(win => win.turn)
  round = bingo.plan(deck, earliest, latest, edit rng) catch problem {
    expect not possible.any(turn => earliest <= turn <= latest)
    expect problem == if possible.any(turn => turn <= latest) { :not_found } else { :impossible }
    return
  }

  finishes = deck.cards.map(card => game.finishing_turn(card, round.calls))
  expect round.calls.sorted() == game.words.sorted()
  expect round.finishing_turns == finishes
  expect earliest <= round.winning_turn <= latest and finishes[round.winner] == round.winning_turn
  expect finishes.count(turn => turn <= round.winning_turn) == 1
}

test "in a small game, each card that can win alone in the stretch does in some round" (seed: Int) {
  var rng = random.new(seed)
  game = random_game(5, edit rng)
  deck = game.some_deck(5, edit rng)
  earliest = rng.between(1, game.words.size)
  latest = rng.between(earliest, game.words.size)
  wins = game.sole_wins(deck.cards).filter(win => earliest <= win.turn <= latest)
  can_win = Set.of(wins.map(win => win.card))

  var have_won = Set<Int>()
  for _ in 0..5000 {
    if have_won == can_win { break }
    _ = have_won.add(bingo.plan(deck, earliest, latest, edit rng).winner)
  }

  expect have_won == can_win
}

test "a card is listed exactly when no calling order makes it the only first winner" (seed: Int) {
  var rng = random.new(seed)
  game = random_game(5, edit rng)
  dealt = game.some_deck(6, edit rng)
  for deck in [scrambled(dealt, edit rng), dealt] {
    wins = game.sole_wins(deck.cards)
    cards = List<Size>.filled_by(deck.cards.size, card => card)
    expect bingo.cards_that_cannot_win(deck)
      == cards.filter(card => not wins.any(win => win.card == card))
  }
}

// No arrangement matters to a full card, so with that pattern `deal` leaves the cards as they fell.
test "giving cards a chance only moves items within a card, and only to help" (seed: Int) {
  var rng = random.new(seed)
  game = random_game(6, edit rng)
  card_count = rng.between(1, min(8, game.count_layouts()))
  limit = rng.choice([none, some(rng.below(7))]) else none
  full_card =
    List<Place>.filled_by(game.rows * game.columns, at => (at / game.columns, at % game.columns))

  var plain_rng = copy rng
  plain_game = Game { ..game, patterns: [full_card] }
  plain = plain_game.deal(card_count, limit, edit plain_rng) catch DealError(problem) {
    expect game.deal(card_count, limit, edit rng) fails DealError(same) and same == problem
    return
  }

  deck = game.deal(card_count, limit, edit rng)
  expect deck.cards.map(card => words_on(card)) == plain.cards.map(card => words_on(card))
  expect deck.overlap == plain.overlap and rng.next() == plain_rng.next()

  could_win = Set.of(game.sole_wins(plain.cards).map(win => win.card))
  can_win = Set.of(game.sole_wins(deck.cards).map(win => win.card))
  expect can_win.has_all(could_win)
  expect (deck.cards == plain.cards) == (can_win == could_win)
}

// A prize is the same game with other patterns.
data ModelPrize { game: Game, earliest: Int, latest: Int }
data Contest { deck: Deck<Text>, prizes: List<ModelPrize>, one_per_card: Bool }

fn random_contest(edit rng: Rng) -> Contest {
  game = random_game(5, edit rng)
  dealt = game.some_deck(4, edit rng)
  places =
    List<Place>.filled_by(game.rows * game.columns, at => (at / game.columns, at % game.columns))
  var prizes = List<ModelPrize>()
  for at in 0..rng.between(1, 3) {
    // Most stretches are ones that rising turns can meet, or few contests would have a round.
    earliest =
      rng.between(1, if rng.chance(0.7) { min(at + 2, game.words.size) } else { game.words.size })
    latest = max(rng.between(earliest, 6), rng.between(earliest, 6))
    patterns = random_patterns(places, game.free, edit rng)
    prizes.push(ModelPrize { game: Game { ..game, patterns }, earliest, latest })
  }

  deck = if rng.chance(0.5) { scrambled(dealt, edit rng) } else { dealt }
  Contest { deck, prizes, one_per_card: rng.chance(0.5) }
}

fn Contest.real_prizes(self) -> List<bingo.Prize> {
  @prizes.map(prize => bingo.Prize {
    patterns: prize.game.named_patterns(),
    earliest: prize.earliest,
    latest: prize.latest,
  })
}

fn Contest.plan(self, edit rng: Rng) -> bingo.PrizeRound<Text> {
  bingo.plan_prizes(@deck, @real_prizes(), edit rng, @one_per_card)
}

// Returns the wins of these calls, up to the first prize that breaks a rule.
fn Contest.wins(self, calls: [Text]) -> List<Win> {
  var wins = List<Win>()
  for prize in @prizes {
    var first = List<Win>()
    for turn in 1..=calls.size {
      for card, squares in @deck.cards {
        is_out = @one_per_card and wins.any(win => win.card == card)
        if not is_out and prize.game.has_won(squares, calls[..turn]) {
          first.push(Win { card, turn })
        }
      }

      if not first.is_empty() { break }
    }

    [win] = first else break
    if not (prize.earliest <= win.turn <= prize.latest) { break }
    if wins.any(earlier => earlier.turn >= win.turn) { break }
    wins.push(win)
  }

  wins
}

// Says whether it's one of the cases in which a search has to say that no order exists.
fn Contest.is_plainly_impossible(self) -> Bool {
  var turn = 0
  for at, prize in @prizes {
    turn += 1
    while turn < prize.earliest { turn += 1 }
    if turn > prize.latest or turn > @deck.items.size { return true }
    if (at == 0 or not @one_per_card)
        and prize.game.sole_wins(@deck.cards).all(win => win.turn > prize.latest) {
      return true
    }
  }

  @one_per_card and @prizes.size > @deck.cards.size
}

fn wins_of(round: bingo.PrizeRound<Text>) -> List<Win> {
  round.wins.map(win => Win { card: win.winner, turn: win.winning_turn })
}

test "in a small game, prizes are planned exactly when they can be" (seed: Int) {
  var rng = random.new(seed)
  contest = random_contest(edit rng)
  most_placed = all_orders(contest.deck.items).map(calls => contest.wins(calls).size).max() else 0
  round = contest.plan(edit rng) catch bingo.PrizeError(problem) {
    match problem {
      :impossible(prize) => expect most_placed <= prize < contest.prizes.size
      :not_found(prize) => expect most_placed == prize and not contest.is_plainly_impossible()
      :no_prizes | :bad_patterns(_, _) | :bad_stretch(_) => expect false
    }

    return
  }

  expect round.calls.sorted() == contest.deck.items.sorted()
  expect round.wins.size == contest.prizes.size and wins_of(round) == contest.wins(round.calls)
  for at, prize in contest.prizes {
    expect round.wins[at].finishing_turns
      == contest.deck.cards.map(card => prize.game.finishing_turn(card, round.calls))
  }
}

test "in a small game, the prizes go every way that they can" (seed: Int) {
  var rng = random.new(seed)
  contest = random_contest(edit rng)
  possible = Set.of(
    all_orders(contest.deck.items)
      .map(calls => contest.wins(calls))
      .filter(wins => wins.size == contest.prizes.size)
  )

  var seen = Set<List<Win>>()
  for _ in 0..20_000 {
    if seen == possible { break }
    _ = seen.add(wins_of(contest.plan(edit rng)))
  }

  expect seen == possible
}

test "a claim for a prize gets the first of its patterns that the calls complete" (seed: Int) {
  var rng = random.new(seed)
  contest = random_contest(edit rng)
  called = List<Text>.filled_by(rng.below(6), _ => "word {rng.below(6)}")
  for at, prize in contest.prizes {
    for card, squares in contest.deck.cards {
      first = prize.game.patterns.find_where(places => {
        Game { ..prize.game, patterns: [places] }.has_won(squares, called)
      })

      expect bingo.check_prize_claim(contest.deck, contest.real_prizes(), at, card, called)?.name
        == first.map(position => "{position}")
    }
  }
}
