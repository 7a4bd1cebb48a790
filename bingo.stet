// Deals bingo-style cards over any items, and plans calling orders that have one first winner.
//
// The code in search/ proposes cards and calls, and they're checked here before anyone gets them.

pub module

must only panic explicitly
must terminate

import random { Rng }
import ./game/balance { has_even_use, is_balanced }
import ./game/card as game_card { completed_pattern, completes, has_won }
import ./game/deck as game_deck
import ./game/grid as game_grid
import ./game/layouts { layouts_run_out, make_at_most }
import ./game/lone_win { can_win_alone, first_winner_can_win_alone }
import ./game/overlap { is_drawn_from, is_numbering, numbering, overlap }
import ./game/prize as game_prize { has_good_stretch, is_good_prize }
import ./game/prize_round as game_prize_round {
  are_finishing_turns, gives_prizes, is_out_of_reach, play_prizes,
}
import ./game/round as game_round {
  calls_each_item_once, has_one_first_winner, has_true_finishing_turns,
}
import ./game/sharing { fills_every_square, floor_is_forced, must_share }
import ./search/arranging { Shape, arrange, is_shape }
import ./search/calling { Stretch, find_calls }
import ./search/chances { cards_without_chance }
import ./search/lines { lines_of, winner_has_usable_line }
import ./search/more_hands { more_hands }
import ./search/one_hand { find_hand }
import ./search/opening { are_openings }
import ./search/prize_calls { find_prize_calls }
import ./search/prize_limits { openings_of }
import ./search/sets { is_hand }
import ./search/sparing { spare_printed }
import ./search/trading { lower_overlap, overlap_floor }
import ./search/uneven { put_overlap_first }
import ./search/hands { Hand, count_possible_hands, even_hands, numbers }

pub type Grid = game_grid.Grid
pub type Place = game_grid.Place
pub type Pattern = game_grid.Pattern
pub type Card<Item> = game_card.Card<Item>
pub type Deck<Item: Key + Copy + Owned> = game_deck.Deck<Item>
pub type Round<Item: Owned> = game_round.Round<Item>
pub type Prize = game_prize.Prize
pub type PrizeRound<Item: Owned> = game_prize_round.PrizeRound<Item>
pub type Win = game_prize_round.Win

pub type GridError = game_grid.GridError
pub type SetupError = game_deck.SetupError
pub type CardError = game_deck.CardError
pub type NoSuchCard = game_deck.NoSuchCard
pub type NoSuchPrize = game_prize.NoSuchPrize

pub type DealError =
  | no_cards
  | too_many_cards(most: Int)
  | overlap_impossible(floor: Int)
  | overlap_not_reached(best: Int)

pub DealError is Shown {
  fn text(self) -> Text {
    match self {
      :no_cards => "a deal needs at least one card"
      :too_many_cards(most) =>
        "at most {most.with_noun("card", "different cards")} can be dealt from these items"
      :overlap_impossible(floor) => "two of these cards must share {floor} or more items"
      :overlap_not_reached(best) => "the least overlap found within max_trades was {best}"
    }
  }
}

// Deals different cards that use the items as evenly as can be. No two share more than
// `max_overlap` items. If there's no such limit, they share as few as the search can manage.
//
// The search lowers the overlap by one at a time, and tries up to `max_trades` trades of items
// between cards for each step. If some cards then can't win alone, it moves items within the cards
// to give a chance to as many as it can. `cards_that_cannot_win` lists any that are left.
pub fn deal<Item: Key + Copy + Owned>(
  items: [Item],
  grid: Grid,
  patterns: [Pattern],
  card_count: Int,
  edit rng: Rng,
  max_overlap: Int? = none,
  max_trades: Size = 20_000,
) -> Deck<Item> fails SetupError | DealError {
  claim if succeeds {
    result.items == items
      and result.grid == grid
      and result.patterns == patterns
      and result.cards.size == card_count
      and result.max_overlap == max_overlap
  }

  claim if succeeds { has_even_use(result.cards, items) }
  claim if succeeds and max_overlap is some(limit) {
    every a in 0..card_count {
      every b in 0..a { overlap(result.cards[a], result.cards[b]) <= limit }
    }
  }

  // Every failure tells the truth. So with good input and no overlap limit, a deal never fails.
  claim if fails SetupError(problem) { game_deck.is_setup_fault(problem, items, grid, patterns) }
  claim if fails DealError.no_cards { card_count < 1 }
  claim if fails DealError.too_many_cards(most) {
    most < card_count and is_most_cards(most, items, grid)
  }

  claim if fails DealError.overlap_impossible(floor) {
    max_overlap is some(limit)
      and limit < floor
      and if card_count == 1 { floor == 0 } else { must_share(items, grid, card_count, floor) }
  }

  claim if fails DealError.overlap_not_reached(best) {
    max_overlap is some(limit) and limit < best and any found: Deck<Item> {
      found.items == items
        and found.grid == grid
        and found.cards.size == card_count
        and has_even_use(found.cards, items)
        and found.overlap == best
    }
  }

  empty = game_deck.empty_deck(items, grid, patterns)
  hand_size = grid.items_per_card()
  proof layouts_run_out(items, grid)
  if card_count < 1 { fail DealError.no_cards }
  most = most_cards(items.size, hand_size)
  if card_count > most { fail DealError.too_many_cards(most) }
  floor = overlap_floor(items.size, hand_size, card_count)
  goal = max_overlap else floor
  if goal < floor {
    prove if card_count > 1 { must_share(items, grid, card_count, floor) } by {
      floor_is_forced(items, grid, card_count, floor, hand_size * card_count / items.size)
    }

    fail DealError.overlap_impossible(floor)
  }

  var hands = even_hands(items.size, hand_size, card_count, edit rng)
  hands = lower_overlap(hands, items.size, goal, max_trades, edit rng)
  deck = checked_deck(empty, hands, card_count)
  if max_overlap is some(limit) and deck.overlap > limit {
    fail DealError.overlap_not_reached(deck.overlap)
  }

  game_deck.with_limit(give_chances(deck, empty, hands, rng), max_overlap)
}

pub type AddError =
  | no_cards
  | too_many_cards(most: Int)
  | uneven
  | overlap_impossible(floor: Int)
  | overlap_not_reached(best: Int)

pub AddError is Shown {
  fn text(self) -> Text {
    match self {
      :no_cards => "at least one card has to be added"
      :too_many_cards(most) => "at most {most.with_noun("card", "cards")} can be added to this deck"
      :uneven => "no new cards that keep the use of items even were found within max_trades"
      :overlap_impossible(floor) =>
        "two of that many cards must share {floor} or more items, which is over the deck's limit"
      :overlap_not_reached(best) =>
        "the least overlap found within max_trades was {best}, which is over the deck's limit"
    }
  }
}

// Returns a larger deck, which has this one's cards as they are, and then `count` new ones. It
// keeps the deck's overlap limit, if it has one, and it uses the items evenly if the deck does.
//
// The new cards favor the least used items, though in an uneven deck only as far as its limit, or
// else its overlap, allows. As in `deal`, the search lowers their overlap. It then changes them,
// at no cost in that or in even use, so that the printed cards keep their chances to win alone, and
// after that so that the new ones have theirs.
pub fn add_cards<Item: Key + Copy + Owned>(
  deck: Deck<Item>,
  count: Int,
  edit rng: Rng,
  max_trades: Size = 20_000,
) -> Deck<Item> fails AddError {
  claim if succeeds {
    grows_from(result, deck) and result.cards.size == deck.cards.size + count
  }

  claim if succeeds and has_even_use(deck.cards, deck.items) {
    has_even_use(result.cards, deck.items)
  }

  // The limit holds for the old cards and the new, and for any that are added later.
  claim if succeeds { result.max_overlap == deck.max_overlap }
  claim if succeeds and deck.max_overlap is some(limit) {
    every a in 0..result.cards.size {
      every b in 0..a { overlap(result.cards[a], result.cards[b]) <= limit }
    }
  }

  // Every failure tells the truth, though a search that gives up may have missed an answer.
  claim fails :no_cards == (count < 1)
  claim if fails :too_many_cards(most) {
    most < count and is_most_cards(deck.cards.size + most, deck.items, deck.grid)
  }

  claim if fails :uneven { has_even_use(deck.cards, deck.items) }
  claim if fails :overlap_impossible(floor) {
    deck.max_overlap is some(limit)
      and limit < floor
      and must_share(deck.items, deck.grid, deck.cards.size + count, floor)
  }

  claim if fails :overlap_not_reached(best) {
    deck.max_overlap is some(limit) and limit < best and any found: Deck<Item> {
      grows_from(found, deck)
        and found.cards.size == deck.cards.size + count
        and found.overlap == best
    }
  }

  if count < 1 { fail :no_cards }
  item_count = deck.items.size
  hand_size = deck.grid.items_per_card()
  proof layouts_run_out(deck.items, deck.grid)
  room = most_cards(item_count, hand_size) - deck.cards.size
  if count > room { fail :too_many_cards(room) }

  card_count = deck.cards.size + count
  floor = overlap_floor(item_count, hand_size, card_count)
  goal = deck.max_overlap else floor
  if goal < floor {
    proof floor_is_forced(
      deck.items,
      deck.grid,
      card_count,
      floor,
      hand_size * card_count / item_count,
    )
    fail :overlap_impossible(floor)
  }

  var hands = hands_of(deck)
  must_be_even = is_balanced(deck)
  hands += more_hands(hands, item_count, hand_size, count, must_be_even, max_trades, edit rng)
    else fail :uneven
  hands = lower_overlap(hands, item_count, goal, max_trades, edit rng, printed: deck.cards.size)
  if not must_be_even {
    allowed = deck.max_overlap else max(deck.overlap, floor)
    hands = put_overlap_first(hands, deck.cards.size, item_count, allowed, max_trades, edit rng)
  }

  var larger = checked_deck(deck, hands, card_count)

  // A single card has few enough choices to try them all before it's refused.
  if count == 1 and deck.max_overlap is some(limit) and larger.overlap > limit {
    printed = hands_of(deck)
    if find_hand(printed, item_count, hand_size, Size(limit), must_be_even, max_trades, edit rng)
        is some(hand) {
      hands = printed + [hand]
      larger = checked_deck(deck, hands, card_count)
    }
  }

  if deck.max_overlap is some(limit) and larger.overlap > limit {
    fail :overlap_not_reached(larger.overlap)
  }

  if adds_unlucky_cards(larger, deck) {
    var own_rng = branch_off(rng)
    hands = spare_printed(
      hands,
      deck.cards.size,
      item_count,
      shapes_of(deck),
      larger.overlap,
      edit own_rng,
    )
    sparing = checked_deck(deck, hands, card_count)
    if sparing.overlap > larger.overlap { panic("sparing the printed cards raised the overlap") }
    larger = sparing
  }

  game_deck.with_limit(give_chances(larger, deck, hands, rng), deck.max_overlap)
}

// Says whether a new card can't win alone, or a printed one no longer can.
fn adds_unlucky_cards<Item: Key + Copy + Owned>(larger: Deck<Item>, printed: Deck<Item>) -> Bool {
  unlucky = cards_that_cannot_win(larger).size
  unlucky > 0 and unlucky > cards_that_cannot_win(printed).size
}

// The caller's generator is left as it is, so what a seed deals next doesn't depend on who can win.
fn branch_off(rng: Rng) -> Rng {
  var spare_rng = copy rng
  random.new(spare_rng.next())
}

// It's the same game, and each printed card is as it was, under its number.
spec fn grows_from<Item: Key + Copy + Owned>(deck: Deck<Item>, printed: Deck<Item>) -> Bool {
  deck.items == printed.items
    and deck.grid == printed.grid
    and deck.patterns == printed.patterns
    and deck.cards.size >= printed.cards.size
    and deck.cards[..printed.cards.size] == printed.cards
}

// Returns the printed cards, and a card for each of the hands that come after theirs.
fn checked_deck<Item: Key + Copy + Owned>(
  printed: Deck<Item>,
  hands: [Hand],
  card_count: Int,
) -> Deck<Item> {
  proved require printed.cards.size <= card_count and are_hands_for(hands, printed)
  claim grows_from(result, printed) and hands.size == card_count and result.cards.size == card_count
  claim if has_even_use(printed.cards, printed.items) { has_even_use(result.cards, result.items) }

  if hands.size != card_count { panic("the dealer miscounted") }
  added = hands[printed.cards.size..].map(hand => lay_out(hand, printed.items, printed.grid))
  deck = Deck.of(printed.items, printed.grid, printed.patterns, printed.cards + added) catch e {
    panic("the dealer broke a rule: {e}")
  }

  if not is_balanced(deck) and is_balanced(printed) { panic("the deal is uneven") }
  deck
}

spec fn are_hands_for<Item: Key + Copy + Owned>(hands: [Hand], deck: Deck<Item>) -> Bool {
  every hand in hands {
    is_hand(hand, deck.items.size, deck.grid.is_free.count_of(false))
  }
}

// Returns the deck with items moved within the cards that aren't printed, if that lets more cards
// win alone.
fn give_chances<Item: Key + Copy + Owned>(
  take deck: Deck<Item>,
  printed: Deck<Item>,
  hands: [Hand],
  rng: Rng,
) -> Deck<Item> {
  spec before = old deck

  proved require hands.size == deck.cards.size and are_hands_for(hands, deck)
  proved require grows_from(deck, printed) and printed.cards.size < deck.cards.size
  claim grows_from(result, printed)

  // It costs no card, no overlap and no evenness, and it can't fail.
  claim result.cards.size == before.cards.size and result.overlap == before.overlap
  claim if has_even_use(printed.cards, printed.items) and has_even_use(before.cards, before.items) {
    has_even_use(result.cards, result.items)
  }

  // Cards that can all win alone are left as they are.
  claim if every card in 0..before.cards.size { can_win_alone(before, card) } {
    result.cards == before.cards
  }

  waiting = cards_that_cannot_win(deck)
  if waiting.is_empty() { return deck }
  prove not can_win_alone(deck, waiting[0])

  var own_rng = branch_off(rng)
  arranged = arrange(
    hands,
    printed.cards.size,
    deck.items.size,
    shapes_of(deck),
    waiting,
    edit own_rng,
  ) else return deck
  helped = checked_deck(printed, arranged, deck.cards.size)
  if helped.overlap != deck.overlap { panic("moving squares changed the overlap") }
  helped
}

fn shapes_of<Item: Key + Copy + Owned>(deck: Deck<Item>) -> List<Shape> {
  claim result.size > 0
  claim every shape in result { is_shape(shape, deck.grid.is_free.count_of(false)) }

  positions = numbers(deck.grid.items_per_card())
  card = lay_out(positions, positions, deck.grid)
  deck.patterns.map(pattern => pattern.squares.filter_map(square => card[square]))
}

spec fn is_most_cards<Item: Key + Copy + Owned>(most: Int, items: [Item], grid: Grid) -> Bool {
  make_at_most(items, grid, most) or (most + 1) * grid.is_free.count_of(false) > 1 << 56
}

fn most_cards(item_count: Size, hand_size: Size) -> Int {
  require hand_size >= 1

  // All the cards' items together have to be few enough to count as a size.
  var most = (1 << 56) / hand_size
  if count_possible_hands(item_count, hand_size) is some(possible) { most = min(most, possible) }
  most
}

fn hands_of<Item: Key + Copy + Owned>(deck: Deck<Item>) -> List<Hand> {
  claim result.size == deck.cards.size and are_hands_for(result, deck)

  number_of = numbering(deck.items)
  deck.cards.map(card => hand_of(card, deck, number_of))
}

fn hand_of<Item: Key + Copy + Owned>(
  card: [Item?],
  deck: Deck<Item>,
  number_of: Map<Item, Size>,
) -> Hand {
  proved require game_deck.is_card_of(card, deck.items, deck.grid)
    and is_numbering(number_of, deck.items)
  claim is_hand(result, deck.items.size, deck.grid.is_free.count_of(false))

  proof fills_every_square(card, deck.grid.is_free)
  card.filter_map(square => square).map(item => number_of[item])
}

fn lay_out<Item: Key + Copy + Owned>(hand: Hand, items: [Item], grid: Grid) -> Card<Item> {
  proved require is_hand(hand, items.size, grid.is_free.count_of(false))
  claim game_deck.fills(result, grid) and is_drawn_from(result, items)

  var card = Card<Item>(), placed = 0
  for is_free in grid.is_free {
    if is_free {
      card.push(none)
    } else {
      card.push(items[hand[placed]])
      placed += 1
    }
  }

  card
}

// Returns, in rising order, the cards that no calling order makes the only first winner.
pub fn cards_that_cannot_win<Item: Key + Copy + Owned>(deck: Deck<Item>) -> List<Size> {
  claim every card in result { card < deck.cards.size }
  claim every card in 0..deck.cards.size { result.has(card) == not can_win_alone(deck, card) }
  claim every at in 1..result.size { result[at - 1] < result[at] }

  cards_without_chance(deck)
}

pub type PlanError = bad_stretch | impossible | not_found

pub PlanError is Shown {
  fn text(self) -> Text {
    match self {
      :bad_stretch =>
        "the earliest turn has to be at least 1, and not after the latest turn or the last call"
      :impossible => "no card can be the only winner by the latest turn"
      :not_found => "no order with one first winner in that stretch was found within max_attempts"
    }
  }
}

// Plans a calling order in which exactly one card wins first, on a turn from `earliest` to
// `latest`. The first call is turn 1. Chance picks the winner from the cards that can win alone,
// which may not be all of them, so each call of `plan` gives a new round for the same cards.
//
// `impossible` means that there's no such order. `not_found` means that there may be one, which an
// earlier stretch or more attempts could find.
pub fn plan<Item: Key + Copy + Owned>(
  deck: Deck<Item>,
  earliest: Int,
  latest: Int,
  edit rng: Rng,
  max_attempts: Size = 200,
) -> Round<Item> fails PlanError {
  claim if succeeds { has_one_first_winner(result, deck) }
  claim if succeeds { earliest <= result.winning_turn <= latest }
  claim if succeeds { calls_each_item_once(result, deck) }
  claim if succeeds { has_true_finishing_turns(result, deck) }

  // So a card that's listed as unable to win is never the winner.
  claim if succeeds { can_win_alone(deck, result.winner) }

  // Every failure tells the truth.
  claim fails :bad_stretch == not (1 <= earliest <= latest and earliest <= deck.items.size)
  claim if fails :impossible {
    every round: Round<Item> {
      if has_one_first_winner(round, deck) { round.winning_turn > latest }
    }
  }

  // It only gives up if it has to hold off the win, so it can't refuse every deck.
  claim if fails :not_found { earliest > 1 or max_attempts == 0 }

  last_turn = min(latest, deck.items.size)
  if not (1 <= earliest <= last_turn) { fail :bad_stretch }
  stretch = Stretch { earliest, latest: last_turn }
  lines = lines_of(deck)
  calls = match find_calls(lines, deck.items.size, stretch, max_attempts, edit rng) {
    :found(numbers) => numbers.map(number => deck.items[number])
    :impossible => {
      prove every round: Round<Item> {
        if has_one_first_winner(round, deck) { round.winning_turn > latest }
      } by {
        winner_has_usable_line(round, deck, lines)
      }

      fail :impossible
    }
    :gave_up => fail :not_found
  }

  round = game_round.play(deck, calls) else panic("the planned calls have no sole winner")
  if not (earliest <= round.winning_turn <= latest) {
    panic("the planned win is outside the stretch")
  }

  proof first_winner_can_win_alone(round, deck)
  round
}

pub type PrizeError =
  | no_prizes
  | bad_patterns(prize: Size, problem: SetupError)
  | bad_stretch(prize: Size)
  | impossible(prize: Size)
  | not_found(prize: Size)

pub PrizeError is Shown {
  fn text(self) -> Text {
    match self {
      :no_prizes => "a round needs at least one prize"
      :bad_patterns(prize, problem) => "prize {prize}: {problem}"
      :bad_stretch(prize) => "prize {prize}: {PlanError.bad_stretch}"
      :impossible(prize) => "no calling order can place prize {prize}"
      :not_found(prize) => "no order that places prize {prize} was found within max_attempts"
    }
  }
}

// Plans a calling order that gives each prize to one card, in the prize's stretch and on a later
// turn than the prize before. A prize goes to the first card in play to complete one of its
// patterns, counting from turn 1. With `one_per_card`, a winner is out of play for the later
// prizes.
//
// `impossible` means that no order gives the prize that it names and those before it. `not_found`
// means that there may be one, which other stretches or more attempts could find.
pub fn plan_prizes<Item: Key + Copy + Owned>(
  deck: Deck<Item>,
  prizes: [Prize],
  edit rng: Rng,
  one_per_card: Bool = false,
  max_attempts: Size = 200,
) -> PrizeRound<Item> fails PrizeError {
  claim if succeeds {
    result.wins.size == prizes.size
      and gives_prizes(result, deck, prizes, prizes.size, one_per_card)
  }

  claim if succeeds {
    result.calls.all_distinct(item => item) and every item in deck.items { result.calls.has(item) }
  }

  claim if succeeds {
    every at, win in result.wins {
      are_finishing_turns(win.finishing_turns, deck, prizes[at].patterns, result.calls)
    }
  }

  // No card takes a second prize from the others, if that was asked for.
  claim if succeeds and one_per_card { result.wins.all_distinct(win => win.winner) }

  // Just bad prizes are refused, and the first is named.
  claim fails :no_prizes == prizes.is_empty()
  claim if fails problem { names_first_fault(problem, deck, prizes) }
  claim if succeeds { are_good_prizes(prizes, deck) }

  // If it says that no order exists, none does.
  claim if fails :impossible(prize) { is_out_of_reach(deck, prizes, prize, one_per_card) }

  check_prizes(deck, prizes)
  var openings = openings_of(deck, prizes, one_per_card) catch e { fail :impossible(e.prize) }

  // The prizes are added one at a time, so that a search that gives up can say which was too much.
  var calls = List<Size>()
  for last in 0..prizes.size {
    calls = find_prize_calls(
      edit openings[..last + 1],
      deck.items.size,
      deck.cards.size,
      one_per_card,
      max_attempts,
      edit rng,
    ) else fail :not_found(last)
  }

  play_prizes(deck, prizes, one_per_card, calls.map(number => deck.items[number]))
    else panic("the planned calls don't give each prize to one card in its stretch")
}

fn check_prizes<Item: Key + Copy + Owned>(deck: Deck<Item>, prizes: [Prize]) fails PrizeError {
  claim succeeds == (prizes.size > 0 and are_good_prizes(prizes, deck))
  claim fails :no_prizes == prizes.is_empty()
  claim if fails problem {
    names_first_fault(problem, deck, prizes) and problem is not :impossible(_) | :not_found(_)
  }

  if prizes.is_empty() { fail :no_prizes }
  for at, prize in prizes {
    game_deck.check_patterns(deck.grid, prize.patterns) catch e { fail :bad_patterns(at, e) }
    if not (1 <= prize.earliest <= min(prize.latest, deck.items.size)) { fail :bad_stretch(at) }
  }
}

spec fn are_good_prizes<Item: Key + Copy + Owned>(prizes: [Prize], deck: Deck<Item>) -> Bool {
  every prize in prizes { is_good_prize(prize, deck.grid, deck.items.size) }
}

spec fn names_first_fault<Item: Key + Copy + Owned>(
  problem: PrizeError,
  deck: Deck<Item>,
  prizes: [Prize],
) -> Bool {
  match problem {
    :no_prizes => prizes.size == 0
    :bad_patterns(at, fault) => at < prizes.size
      and are_good_prizes(prizes[..at], deck)
      and game_deck.is_pattern_fault(fault, prizes[at].patterns, deck.grid)
    :bad_stretch(at) => at < prizes.size
      and are_good_prizes(prizes[..at], deck)
      and not has_good_stretch(prizes[at], deck.items.size)
    :impossible(at) | :not_found(at) => at < prizes.size and are_good_prizes(prizes, deck)
  }
}

// Judges a player's claim for one of the prizes. Returns the first of that prize's patterns that
// the called items complete on their card, or none if the claim is wrong. It doesn't ask whether
// the card is still in play, or whether another has won already.
pub fn check_prize_claim<Item: Key + Copy + Owned>(
  deck: Deck<Item>,
  prizes: [Prize],
  prize: Int,
  card: Int,
  called: [Item],
) -> Pattern? fails NoSuchPrize | NoSuchCard | SetupError {
  claim if succeeds {
    0 <= prize < prizes.size
      and 0 <= card < deck.cards.size
      and game_deck.are_good_patterns(prizes[prize].patterns, deck.grid)
  }

  claim if succeeds {
    (result is not none) == has_won(deck.cards[card], prizes[prize].patterns, called)
  }

  claim if succeeds {
    result
      == prizes[prize].patterns.first_where(pattern => completes(deck.cards[card], pattern, called))
  }

  // Every failure tells the truth.
  claim if fails NoSuchPrize(_) { not (0 <= prize < prizes.size) }
  claim if fails NoSuchCard(_) { not (0 <= card < deck.cards.size) }
  claim if fails SetupError(problem) {
    0 <= prize < prizes.size
      and game_deck.is_pattern_fault(problem, prizes[prize].patterns, deck.grid)
  }

  claimed = prizes.get(prize) else fail NoSuchPrize { prize }
  squares = deck.cards.get(card) else fail NoSuchCard { card }
  game_deck.check_patterns(deck.grid, claimed.patterns)
  completed_pattern(squares, claimed.patterns, called)
}
