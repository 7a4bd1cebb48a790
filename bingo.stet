// Deals bingo-style cards over any items, and plans calling orders that have one first winner.
//
// These are the public calls and their failures. The code in search/ proposes cards and calls, and
// they're checked against the rules in game/ before anyone gets them.

pub module

must only panic explicitly
must terminate

import random { Rng }
import ./dealer/adding { choose_added_hands }
import ./dealer/draft { Draft, grows_from }
import ./dealer/helping { give_chances, protect_printed }
import ./dealer/limits { forced_overlap, is_most_cards, most_cards }
import ./game/balance { has_even_use }
import ./game/card as game_card { completed_pattern, completes, has_won }
import ./game/deck as game_deck
import ./game/grid as game_grid
import ./game/lone_win { can_win_alone, first_winner_can_win_alone }
import ./game/overlap { share_at_most }
import ./game/prize as game_prize { has_good_stretch, is_good_prize }
import ./game/prize_round as game_prize_round { gives_prizes, is_out_of_reach, play_prizes }
import ./game/round as game_round {
  are_finishing_turns, calls_each_item_once, has_one_first_winner,
}
import ./game/sharing { must_share }
import ./search/calls/calling { find_calls }
import ./search/calls/prize_calls { find_prize_calls }
import ./search/calls/prize_limits { openings_of }
import ./search/calls/stretch { Stretch }
import ./search/cards/hands { even_hands }
import ./search/cards/trading { Market, lower_overlap }
import ./search/chances { cards_without_chance }
import ./search/lines { lines_of, winner_has_usable_line }

pub type Grid = game_grid.Grid
pub type Place = game_grid.Place
pub type Pattern = game_grid.Pattern
pub type Card<Item> = game_card.Card<Item>
pub type Deck<Item: Key + Copy + Owned> = game_deck.Deck<Item>
pub type Round<Item: Owned> = game_round.Round<Item>
pub type Prize = game_prize.Prize
pub type PrizeRound<Item: Owned> = game_prize_round.PrizeRound<Item>
pub type Win = game_prize_round.Win

pub type GridError = game_grid.GridError
pub type SetupError = game_deck.SetupError
pub type CardError = game_deck.CardError
pub type NoSuchCard = game_deck.NoSuchCard
pub type NoSuchPrize = game_prize.NoSuchPrize

pub type DealError =
  | no_cards
  | too_many_cards(most: Int)
  | overlap_impossible(floor: Int)
  | overlap_not_reached(best: Int)

pub DealError is Shown {
  fn text(self) -> Text {
    match self {
      :no_cards => "a deal needs at least one card"
      :too_many_cards(most) =>
        "at most {most.with_noun("card", "different cards")} can be dealt from these items"
      :overlap_impossible(floor) => "two of these cards must share {floor} or more items"
      :overlap_not_reached(best) => "the least overlap found within max_trades was {best}"
    }
  }
}

// Deals different cards that use the items as evenly as can be. No two share more than
// `max_overlap` items. If there's no such limit, they share as few as the search can manage.
//
// The search lowers the overlap by one at a time, and tries up to `max_trades` trades of items
// between cards for each step. If some cards then can't win alone, it moves items within the cards
// to give a chance to as many as it can. `cards_that_cannot_win` lists any that are left.
pub fn deal<Item: Key + Copy + Owned>(
  items: [Item],
  grid: Grid,
  patterns: [Pattern],
  card_count: Int,
  edit rng: Rng,
  max_overlap: Int? = none,
  max_trades: Size = 20_000,
) -> Deck<Item> fails SetupError | DealError {
  claim if succeeds {
    result.items == items
      and result.grid == grid
      and result.patterns == patterns
      and result.cards.size == card_count
      and result.max_overlap == max_overlap
  }

  claim if succeeds { has_even_use(result.cards, items) }
  claim if succeeds and max_overlap is some(limit) { share_at_most(result.cards, limit) }

  // Every failure tells the truth. So with good input and no overlap limit, a deal never fails.
  claim if fails SetupError(problem) { game_deck.is_setup_fault(problem, items, grid, patterns) }
  claim if fails DealError.no_cards { card_count < 1 }
  claim if fails DealError.too_many_cards(most) {
    most < card_count and is_most_cards(most, items, grid)
  }

  claim if fails DealError.overlap_impossible(floor) {
    max_overlap is some(limit)
      and limit < floor
      and if card_count == 1 { floor == 0 } else { must_share(items, grid, card_count, floor) }
  }

  claim if fails DealError.overlap_not_reached(best) {
    max_overlap is some(limit) and limit < best and any found: Deck<Item> {
      found.items == items
        and found.grid == grid
        and found.cards.size == card_count
        and has_even_use(found.cards, items)
        and found.overlap == best
    }
  }

  empty = game_deck.empty_deck(items, grid, patterns)
  if card_count < 1 { fail DealError.no_cards }
  most = most_cards(empty)
  if card_count > most { fail DealError.too_many_cards(most) }
  floor = forced_overlap(empty, card_count)
  goal = max_overlap else floor
  if goal < floor { fail DealError.overlap_impossible(floor) }

  var hands = even_hands(items.size, grid.items_per_card(), card_count, edit rng)
  hands = lower_overlap(Market(hands, items.size), goal, max_trades, edit rng)
  draft = Draft(empty, hands, card_count)
  if max_overlap is some(limit) and draft.deck.overlap > limit {
    fail DealError.overlap_not_reached(draft.deck.overlap)
  }

  game_deck.with_limit(give_chances(draft, empty, rng), max_overlap)
}

pub type AddError =
  | no_cards
  | too_many_cards(most: Int)
  | uneven
  | overlap_impossible(floor: Int)
  | overlap_not_reached(best: Int)

pub AddError is Shown {
  fn text(self) -> Text {
    match self {
      :no_cards => "at least one card has to be added"
      :too_many_cards(most) => "at most {most.with_noun("card", "cards")} can be added to this deck"
      :uneven => "no new cards that keep the use of items even were found within max_trades"
      :overlap_impossible(floor) =>
        "two of that many cards must share {floor} or more items, which is over the deck's limit"
      :overlap_not_reached(best) =>
        "the least overlap found within max_trades was {best}, which is over the deck's limit"
    }
  }
}

// Returns a larger deck, which has this one's cards as they are, and then `count` new ones. It
// keeps the deck's overlap limit, if it has one, and it uses the items evenly if the deck does.
//
// Its aims rank in this order, and none is met at the cost of an earlier one:
// 1. An even deck stays even, and the deck's limit is kept, or else adding fails.
// 2. The new cards' overlap is low, as in `deal`. In an uneven deck, they then favor the least used
//    items, as far as its limit, or else its overlap, allows.
// 3. The printed cards keep their chances to win alone.
// 4. The new cards have theirs.
pub fn add_cards<Item: Key + Copy + Owned>(
  deck: Deck<Item>,
  count: Int,
  edit rng: Rng,
  max_trades: Size = 20_000,
) -> Deck<Item> fails AddError {
  claim if succeeds {
    grows_from(result, deck) and result.cards.size == deck.cards.size + count
  }

  claim if succeeds and has_even_use(deck.cards, deck.items) {
    has_even_use(result.cards, deck.items)
  }

  // The limit holds for the old cards and the new, and for any that are added later.
  claim if succeeds { result.max_overlap == deck.max_overlap }
  claim if succeeds and deck.max_overlap is some(limit) { share_at_most(result.cards, limit) }

  // Every failure tells the truth, though a search that gives up may have missed an answer.
  claim fails :no_cards == (count < 1)
  claim if fails :too_many_cards(most) {
    most < count and is_most_cards(deck.cards.size + most, deck.items, deck.grid)
  }

  claim if fails :uneven { has_even_use(deck.cards, deck.items) }
  claim if fails :overlap_impossible(floor) {
    deck.max_overlap is some(limit)
      and limit < floor
      and must_share(deck.items, deck.grid, deck.cards.size + count, floor)
  }

  claim if fails :overlap_not_reached(best) {
    deck.max_overlap is some(limit) and limit < best and any found: Deck<Item> {
      grows_from(found, deck)
        and found.cards.size == deck.cards.size + count
        and found.overlap == best
    }
  }

  // What no cards could do is refused without a search.
  if count < 1 { fail :no_cards }
  room = most_cards(deck) - deck.cards.size
  if count > room { fail :too_many_cards(room) }
  card_count = deck.cards.size + count
  floor = forced_overlap(deck, card_count)
  if deck.max_overlap is some(limit) and limit < floor { fail :overlap_impossible(floor) }

  // The new cards' items are chosen for even use and low overlap.
  hands = choose_added_hands(deck, count, floor, max_trades, edit rng) else fail :uneven
  draft = Draft(deck, hands, card_count)
  if deck.max_overlap is some(limit) and draft.deck.overlap > limit {
    fail :overlap_not_reached(draft.deck.overlap)
  }

  // Chances come last, and can't make it fail.
  protected = protect_printed(draft, deck, rng)
  game_deck.with_limit(give_chances(protected, deck, rng), deck.max_overlap)
}

// Returns, in rising order, the cards that no calling order makes the only first winner.
pub fn cards_that_cannot_win<Item: Key + Copy + Owned>(deck: Deck<Item>) -> List<Size> {
  claim every card in result { card < deck.cards.size }
  claim every card in 0..deck.cards.size { result.has(card) == not can_win_alone(deck, card) }
  claim every at in 1..result.size { result[at - 1] < result[at] }

  cards_without_chance(deck)
}

pub type PlanError = bad_stretch | impossible | not_found

pub PlanError is Shown {
  fn text(self) -> Text {
    match self {
      :bad_stretch =>
        "the earliest turn has to be at least 1, and not after the latest turn or the last call"
      :impossible => "no card can be the only winner by the latest turn"
      :not_found => "no order with one first winner in that stretch was found within max_attempts"
    }
  }
}

// Plans a calling order in which exactly one card wins first, on a turn from `earliest` to
// `latest`. The first call is turn 1. Chance picks the winner from the cards that can win alone,
// which may not be all of them, so each call of `plan` gives a new round for the same cards.
//
// `impossible` means that there's no such order. `not_found` means that there may be one, which an
// earlier stretch or more attempts could find.
pub fn plan<Item: Key + Copy + Owned>(
  deck: Deck<Item>,
  earliest: Int,
  latest: Int,
  edit rng: Rng,
  max_attempts: Size = 200,
) -> Round<Item> fails PlanError {
  claim if succeeds { has_one_first_winner(result, deck) }
  claim if succeeds { earliest <= result.winning_turn <= latest }
  claim if succeeds { calls_each_item_once(result.calls, deck.items) }
  claim if succeeds {
    are_finishing_turns(result.finishing_turns, deck, deck.patterns, result.calls)
  }

  // So a card that's listed as unable to win is never the winner.
  claim if succeeds { can_win_alone(deck, result.winner) }

  // Every failure tells the truth.
  claim fails :bad_stretch == not (1 <= earliest <= latest and earliest <= deck.items.size)
  claim if fails :impossible {
    every round: Round<Item> {
      if has_one_first_winner(round, deck) { round.winning_turn > latest }
    }
  }

  // It only gives up if it has to hold off the win, so it can't refuse every deck.
  claim if fails :not_found { earliest > 1 or max_attempts == 0 }

  last_turn = min(latest, deck.items.size)
  if not (1 <= earliest <= last_turn) { fail :bad_stretch }
  stretch = Stretch { earliest, latest: last_turn }
  lines = lines_of(deck)
  calls = match find_calls(lines, deck.items.size, stretch, max_attempts, edit rng) {
    :found(numbers) => numbers.map(number => deck.items[number])
    :impossible => {
      prove every round: Round<Item> {
        if has_one_first_winner(round, deck) { round.winning_turn > latest }
      } by {
        winner_has_usable_line(round, deck, lines)
      }

      fail :impossible
    }
    :gave_up => fail :not_found
  }

  round = game_round.play(deck, calls) else panic("the planned calls have no sole winner")
  if not (earliest <= round.winning_turn <= latest) {
    panic("the planned win is outside the stretch")
  }

  proof first_winner_can_win_alone(round, deck)
  round
}

pub type PrizeError =
  | no_prizes
  | bad_patterns(prize: Size, problem: SetupError)
  | bad_stretch(prize: Size)
  | impossible(prize: Size)
  | not_found(prize: Size)

pub PrizeError is Shown {
  fn text(self) -> Text {
    match self {
      :no_prizes => "a round needs at least one prize"
      :bad_patterns(prize, problem) => "prize {prize}: {problem}"
      :bad_stretch(prize) => "prize {prize}: {PlanError.bad_stretch}"
      :impossible(prize) => "no calling order can place prize {prize}"
      :not_found(prize) => "no order that places prize {prize} was found within max_attempts"
    }
  }
}

// Plans a calling order that gives each prize to one card, in the prize's stretch and on a later
// turn than the prize before. A prize goes to the first card in play to complete one of its
// patterns, counting from turn 1. With `one_per_card`, a winner is out of play for the later
// prizes.
//
// `impossible` means that no order gives the prize that it names and those before it. `not_found`
// means that there may be one, which other stretches or more attempts could find.
pub fn plan_prizes<Item: Key + Copy + Owned>(
  deck: Deck<Item>,
  prizes: [Prize],
  edit rng: Rng,
  one_per_card: Bool = false,
  max_attempts: Size = 200,
) -> PrizeRound<Item> fails PrizeError {
  claim if succeeds {
    result.wins.size == prizes.size
      and gives_prizes(result, deck, prizes, prizes.size, one_per_card)
  }

  claim if succeeds { calls_each_item_once(result.calls, deck.items) }
  claim if succeeds {
    every at, win in result.wins {
      are_finishing_turns(win.finishing_turns, deck, prizes[at].patterns, result.calls)
    }
  }

  // No card takes a second prize from the others, if that was asked for.
  claim if succeeds and one_per_card { result.wins.all_distinct(win => win.winner) }

  // Just bad prizes are refused, and the first is named.
  claim fails :no_prizes == prizes.is_empty()
  claim if fails problem { names_first_fault(problem, deck, prizes) }
  claim if succeeds { are_good_prizes(prizes, deck) }

  // If it says that no order exists, none does.
  claim if fails :impossible(prize) { is_out_of_reach(deck, prizes, prize, one_per_card) }

  check_prizes(deck, prizes)
  var openings = openings_of(deck, prizes, one_per_card) catch e { fail :impossible(e.prize) }

  // The prizes are added one at a time, so that a search that gives up can say which was too much.
  var calls = List<Size>()
  for last in 0..prizes.size {
    calls = find_prize_calls(
      edit openings[..last + 1],
      deck.items.size,
      deck.cards.size,
      one_per_card,
      max_attempts,
      edit rng,
    ) else fail :not_found(last)
  }

  play_prizes(deck, prizes, one_per_card, calls.map(number => deck.items[number]))
    else panic("the planned calls don't give each prize to one card in its stretch")
}

fn check_prizes<Item: Key + Copy + Owned>(deck: Deck<Item>, prizes: [Prize]) fails PrizeError {
  claim succeeds == (prizes.size > 0 and are_good_prizes(prizes, deck))
  claim fails :no_prizes == prizes.is_empty()
  claim if fails problem {
    names_first_fault(problem, deck, prizes) and problem is not :impossible(_) | :not_found(_)
  }

  if prizes.is_empty() { fail :no_prizes }
  for at, prize in prizes {
    game_deck.check_patterns(deck.grid, prize.patterns) catch e { fail :bad_patterns(at, e) }
    if not (1 <= prize.earliest <= min(prize.latest, deck.items.size)) { fail :bad_stretch(at) }
  }
}

spec fn are_good_prizes<Item: Key + Copy + Owned>(prizes: [Prize], deck: Deck<Item>) -> Bool {
  every prize in prizes { is_good_prize(prize, deck.grid, deck.items.size) }
}

spec fn names_first_fault<Item: Key + Copy + Owned>(
  problem: PrizeError,
  deck: Deck<Item>,
  prizes: [Prize],
) -> Bool {
  match problem {
    :no_prizes => prizes.size == 0
    :bad_patterns(at, fault) => at < prizes.size
      and are_good_prizes(prizes[..at], deck)
      and game_deck.is_pattern_fault(fault, prizes[at].patterns, deck.grid)
    :bad_stretch(at) => at < prizes.size
      and are_good_prizes(prizes[..at], deck)
      and not has_good_stretch(prizes[at], deck.items.size)
    :impossible(at) | :not_found(at) => at < prizes.size and are_good_prizes(prizes, deck)
  }
}

// Judges a player's claim for one of the prizes. Returns the first of that prize's patterns that
// the called items complete on their card, or none if the claim is wrong. It doesn't ask whether
// the card is still in play, or whether another has won already.
pub fn check_prize_claim<Item: Key + Copy + Owned>(
  deck: Deck<Item>,
  prizes: [Prize],
  prize: Int,
  card: Int,
  called: [Item],
) -> Pattern? fails NoSuchPrize | NoSuchCard | SetupError {
  claim if succeeds {
    0 <= prize < prizes.size
      and 0 <= card < deck.cards.size
      and game_deck.are_good_patterns(prizes[prize].patterns, deck.grid)
  }

  claim if succeeds {
    (result is not none) == has_won(deck.cards[card], prizes[prize].patterns, called)
  }

  claim if succeeds {
    result
      == prizes[prize].patterns.first_where(pattern => completes(deck.cards[card], pattern, called))
  }

  // Every failure tells the truth.
  claim if fails NoSuchPrize(_) { not (0 <= prize < prizes.size) }
  claim if fails NoSuchCard(_) { not (0 <= card < deck.cards.size) }
  claim if fails SetupError(problem) {
    0 <= prize < prizes.size
      and game_deck.is_pattern_fault(problem, prizes[prize].patterns, deck.grid)
  }

  claimed = prizes.get(prize) else fail NoSuchPrize { prize }
  squares = deck.cards.get(card) else fail NoSuchCard { card }
  game_deck.check_patterns(deck.grid, claimed.patterns)
  completed_pattern(squares, claimed.patterns, called)
}
