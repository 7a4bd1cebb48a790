// Searches for a calling order in which one card wins first, within a stretch of turns.

must not panic

import random { Rng }
import ../line_index { LineIndex }
import ../lines { Line, is_line, is_lone, is_usable }
import ../sets { is_set_of, numbers }
import ./safe_calls { choose_safe_calls }
import ./stretch { Stretch }

pub type Outcome = found(List<Size>) | impossible | gave_up

// Most decks have a usable line among their first few, and an index costs about as much as reading
// all the lines this many times.
const misses_before_index = 50

// Each attempt picks a line to win, and calls other items around it that complete no other line.
// The lines take turns in a random order, so that no card is favored for its place in the deck.
pub fn find_calls(
  lines: [Line],
  item_count: Size,
  stretch: Stretch,
  max_attempts: Size,
  edit rng: Rng,
) -> Outcome {
  require 1 <= stretch.earliest <= stretch.latest <= item_count
  proved require every line in lines { is_line(line, item_count) }
  claim if result is :found(calls) {
    every item in calls { item < item_count }
  }

  claim (result is :impossible) == every line in lines {
    line.items.size > stretch.latest or not is_usable(line, lines)
  }

  claim if result is :gave_up { stretch.earliest > 1 or max_attempts == 0 }

  var short_lines = numbers(lines.size).filter(at => lines[at].items.size <= stretch.latest)

  rng.shuffle(edit short_lines)

  var waiting = Deque<Size>(), attempts_left = max_attempts, index: LineIndex? = none
  for done, at in short_lines {
    invariant waiting.items() == short_lines[..done]

    waiting.push_back(at)
  }

  while waiting.pop_front() is some(at) {
    invariant every i in waiting { i < lines.size and lines[i].items.size <= stretch.latest }
    invariant every i, line in lines {
      if line.items.size <= stretch.latest and is_usable(line, lines) { waiting.items().has(i) }
    }

    invariant stretch.earliest > 1 or attempts_left == max_attempts
    invariant if index is some(rivals) {
      every line: Line { rivals.has_rival(line) == not is_lone(line, lines) }
    }

    decreases attempts_left + waiting.size

    if index is none and short_lines.size - waiting.size > misses_before_index {
      index = LineIndex(lines)
    }

    if index is some(rivals) and not rivals.is_lone(lines[at]) { continue }
    if not can_win_first(lines[at], lines, item_count) { continue }
    if attempts_left == 0 { return :gave_up }
    attempts_left -= 1
    if attempt(lines[at], lines, item_count, stretch, edit rng) is some(calls) {
      return :found(calls)
    }

    waiting.push_back(at)
  }

  :impossible
}

fn can_win_first(line: Line, lines: [Line], item_count: Size) -> Bool {
  proved require is_line(line, item_count) and every other in lines { is_line(other, item_count) }
  claim result == is_usable(line, lines)

  is_needed = marks(line.items, item_count)
  not lines.any(other => {
    (other.card != line.card or other.items.size < line.items.size)
      and other.items.all(item => is_needed[item])
  })
}

fn attempt(
  line: Line,
  lines: [Line],
  item_count: Size,
  stretch: Stretch,
  edit rng: Rng,
) -> List<Size>? {
  proved require is_line(line, item_count) and every other in lines { is_line(other, item_count) }
  proved require is_usable(line, lines) and max(stretch.earliest, line.items.size) <= stretch.latest
  claim if stretch.earliest <= 1 { result is not none }
  claim if result is some(calls) {
    every item in calls { item < item_count }
  }

  is_needed = marks(line.items, item_count)
  winning_call = rng.choice(line.items) else panic("every pattern needs a call")

  // No trap is empty, since a line that's within this one and no shorter has all its items.
  prove every other in lines {
    if every item in other.items { line.items.has(item) } { other.items.has(winning_call) }
  } by {
    pigeonhole(other.items, item => item, line.items)
  }

  // The winner may complete several of its lines at once, but only with the winning call.
  traps = lines
    .filter(other => other.card != line.card or not other.items.has(winning_call))
    .map(other => unmarked(other.items, is_needed))

  fewest = max(stretch.earliest - line.items.size, 0)
  wanted = rng.between(fewest, stretch.latest - line.items.size)
  spare_items = unmarked(numbers(item_count), is_needed)
  extras = choose_safe_calls(spare_items, traps, item_count, fewest, wanted, edit rng)
  if extras.size < fewest { return none }
  order_calls(extras + line.items, winning_call, item_count, edit rng)
}

// Returns all the items: those that are called by the winning turn, and then the rest.
fn order_calls(opening: [Size], winning_call: Size, item_count: Size, edit rng: Rng) -> List<Size> {
  proved require winning_call < item_count and every item in opening { item < item_count }
  claim every item in result { item < item_count }

  is_opening = marks(opening, item_count)
  var before = opening.filter(item => item != winning_call)
  var after = unmarked(numbers(item_count), is_opening)
  rng.shuffle(edit before)
  rng.shuffle(edit after)
  before + [winning_call] + after
}

fn marks(items: [Size], item_count: Size) -> List<Bool> {
  proved require every item in items { item < item_count }
  claim result.size == item_count
  claim every item in 0..item_count { result[item] == items.has(item) }

  var is_marked = List.filled(item_count, false)
  for item in items { is_marked[item] = true }
  is_marked
}

fn unmarked(items: [Size], is_marked: [Bool]) -> List<Size> {
  proved require is_set_of(items, is_marked.size)
  claim is_set_of(result, is_marked.size) and result == items.filter(item => not is_marked[item])

  items.filter(item => not is_marked[item])
}
