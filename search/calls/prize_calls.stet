// Searches for a calling order that gives each of several prizes to one card.
//
// Each prize has an opening, which is what's been called by its winning turn, and each opening lies
// within the next. An attempt picks a line to win each prize, and then adds calls around those
// until every opening reaches its stretch. A prize's winning call is kept out of the earlier
// openings, so the turns rise.

must not panic

import random { Rng }
import ../sets { numbers }
import ./opening { Opening, Target, are_openings, is_target }

// An attempt forces in at most this many calls, and fewer if they'd take more steps than it has. A
// class gets the least steps, so that giving up takes a fraction of a second, and a hall the most.
const max_exchanges = 600
const steps_per_card = 2000
const least_steps = 400_000
const most_steps = 2_000_000

// Returns all the items in their order, or none if it gives up.
pub fn find_prize_calls(
  edit openings: [Opening],
  item_count: Size,
  card_count: Size,
  one_per_card: Bool,
  max_attempts: Size,
  edit rng: Rng,
) -> List<Size>? {
  proved require openings.size > 0 and are_openings(openings, item_count)
  claim are_openings(openings, item_count)
  claim if result is some(calls) {
    every item in calls { item < item_count }
  }

  steps = max(min(card_count, most_steps / steps_per_card) * steps_per_card, least_steps)
  steps_each = openings.sum(opening => i128(opening.exchange_steps()))
  exchanges = Int(min(max_exchanges, steps / steps_each + 1))
  for _ in 0..max_attempts {
    targets = pick_targets(edit openings, item_count, one_per_card, edit rng) else continue
    fill(edit openings, item_count, edit rng)
    if reach_stretches(edit openings, item_count, exchanges, edit rng) {
      return order_calls(openings, targets, item_count, edit rng)
    }
  }

  none
}

fn pick_targets(
  edit openings: [Opening],
  item_count: Size,
  one_per_card: Bool,
  edit rng: Rng,
) -> List<Target>? {
  proved require are_openings(openings, item_count)
  claim are_openings(openings, item_count)
  claim if result is some(targets) {
    targets.size == openings.size and every target in targets { is_target(target, item_count) }
  }

  var targets = List<Target>()
  for prize in 0..openings.size {
    invariant targets.size == prize and every target in targets { is_target(target, item_count) }

    target = try openings[prize].aim(targets, one_per_card, edit rng)
    if prize > 0 { openings[prize - 1].bar(target.winning_call) }
    targets.push(target)
  }

  targets
}

// Adds safe calls to each opening, up to a random turn of its stretch. The last goes first, and the
// others draw on the next one's calls, so that a winner's items are spread over its whole opening.
fn fill(edit openings: [Opening], item_count: Size, edit rng: Rng) {
  proved require are_openings(openings, item_count)
  claim are_openings(openings, item_count)

  var candidates = numbers(item_count)
  for prize in reverse 0..openings.size {
    invariant every item in candidates { item < item_count }

    edit opening = openings[prize]
    latest = min(opening.stretch.latest, candidates.size - Int(prize + 1 < openings.size))
    wanted = rng.between(min(max(opening.stretch.earliest, opening.turn()), latest), latest)
    rng.shuffle(edit candidates)
    for item in candidates {
      if opening.turn() < wanted and opening.cost(item) == 0 { _ = opening.call(item) }
    }

    candidates.retain(item => opening.has(item))
  }
}

// Forces calls into the openings that are too short, and says whether none is in the end.
fn reach_stretches(
  edit openings: [Opening],
  item_count: Size,
  exchanges: Int,
  edit rng: Rng,
) -> Bool {
  proved require are_openings(openings, item_count)
  claim are_openings(openings, item_count)

  var dropped = List<Size>()
  for _ in 0..exchanges {
    short = openings.find_where(opening => opening.is_short()) else return true
    item = easiest_call(openings[short..], item_count, dropped, edit rng) else return false
    dropped = force_call(edit openings, item_count, short, item, edit rng)
  }

  not openings.any(opening => opening.is_short())
}

// Returns an item that the first opening lacks, with as few obstacles as any.
fn easiest_call(openings: [Opening], item_count: Size, dropped: [Size], edit rng: Rng) -> Size? {
  proved require openings.size > 0 and are_openings(openings, item_count)
  claim if result is some(item) { item < item_count }

  var easiest = List<Size>(), least = i128(Int.max_value())
  for item in 0..item_count {
    if openings[0].has(item) { continue }
    cost = total_cost(openings, item) else continue

    // Forcing an item that was just dropped would only undo the last exchange.
    if cost > least or (cost > 0 and dropped.has(item)) { continue }
    if cost < least { easiest.clear() }
    least = cost
    easiest.push(item)
  }

  rng.choice(easiest)
}

fn total_cost(openings: [Opening], item: Size) -> i128? {
  proved require every opening in openings { item < opening.item_count }

  var total: i128 = 0
  for opening in openings { total += try opening.cost(item) }
  total
}

// Calls the item in the short opening and the later ones, and returns what it dropped to make way.
fn force_call(
  edit openings: [Opening],
  item_count: Size,
  short: Size,
  item: Size,
  edit rng: Rng,
) -> List<Size> {
  proved require are_openings(openings, item_count) and short < openings.size and item < item_count
  claim are_openings(openings, item_count)

  var dropped = List<Size>()
  for prize in reverse short..openings.size {
    invariant are_openings(openings, item_count)

    for _ in 0..(openings[prize].cost(item) else return dropped) {
      other = call_to_drop(openings[prize].obstacle(item), openings[short], edit rng) else break
      for earlier in 0..prize + 1 { openings[earlier].drop_call(other) }
      dropped.push(other)
    }

    if not openings[prize].call(item) { break }
  }

  dropped
}

// Picks a call that the short opening can do without, if there is one.
fn call_to_drop(obstacle: [Size], short: Opening, edit rng: Rng) -> Size? {
  proved require every item in obstacle { item < short.item_count }
  claim if result is some(item) { item < short.item_count }

  rng.choice(obstacle.filter(item => not short.has(item))) else rng.choice(obstacle)
}

// Returns all the items: what each opening adds, ending with its winning call, and then the rest.
fn order_calls(
  openings: [Opening],
  targets: [Target],
  item_count: Size,
  edit rng: Rng,
) -> List<Size> {
  proved require are_openings(openings, item_count) and targets.size == openings.size
  proved require every target in targets { is_target(target, item_count) }
  claim every item in result { item < item_count }

  var calls = List<Size>(), left = numbers(item_count)
  rng.shuffle(edit left)
  for prize, opening in openings {
    invariant every item in left { item < item_count }
    invariant every item in calls { item < item_count }

    winning_call = targets[prize].winning_call
    calls.append(left.filter(item => opening.has(item) and item != winning_call))
    calls.push(winning_call)
    left.retain(item => not opening.has(item))
  }

  calls + left
}
