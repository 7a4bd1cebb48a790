// Builds up the items that are called by one prize's winning turn, without letting a card win that
// isn't meant to.

must not panic

import random { Rng }
import ../lines { Line, is_line }
import ../sets { is_set_of, numbers }
import ./safe_calls { Choice }
import ./stretch { Stretch }

// How many lines are tried as a prize's win. After that, it's better to start again.
const max_tries = 100

// The line that wins a prize, and the call that completes it.
pub data Target { line: Line, winning_call: Size }

// Each line is a trap, which also has a switch: a made-up item that's in no other trap. The switch
// counts as called unless the line is excused. So one Choice, which is slow to build, serves for
// every attempt, whichever cards win or are out of play.
//
// `is_needed` marks the items of this prize's target and the earlier ones, which have to stay.
// `is_barred` marks those that can't be called beside them.
pub type Opening {
  pub readonly item_count: Size,
  pub readonly stretch: Stretch,
  lines: List<Line>,
  choice: Choice,
  excused: List<Size>,
  is_needed: List<Bool>,
  is_barred: List<Bool>,
}
  claim 1 <= @stretch.earliest <= @stretch.latest <= @item_count
  claim @is_needed.size == @item_count and @is_barred.size == @item_count
  claim @choice.is_called.size == @item_count + @lines.size and @choice.traps.size == @lines.size
  claim @item_count <= @choice.danger.size
  claim every line in @lines { is_set_of(line.items, @item_count) }
  claim every line in @excused { line < @lines.size }

pub fn Opening.new(take lines: List<Line>, item_count: Size, stretch: Stretch) -> Opening {
  proved require every line in lines { is_line(line, item_count) }
  proved require 1 <= stretch.earliest <= stretch.latest <= item_count
  proved require item_count <= 1 << 48
  claim result.item_count == item_count

  traps = List.filled_by(lines.size, at => lines[at].items + [Size(item_count + at)])
  choice = Choice(traps, item_count + lines.size)
  Opening {
    item_count,
    stretch,
    excused: numbers(lines.size),
    lines,
    choice,
    is_needed: List.filled(item_count, false),
    is_barred: List.filled(item_count, false),
  }
}

// Returns the number of calls, which is the turn on which the prize would be won.
pub fn Opening.turn(self) -> Int { @choice.call_count - (@lines.size - @excused.size) }

pub fn Opening.is_short(self) -> Bool { @turn() < @stretch.earliest }

// Returns about how many steps it takes to look at each item, and to exchange one for another.
pub fn Opening.exchange_steps(self) -> Int {
  claim result >= 1

  most_lines = @choice.traps_with[..@item_count].map(lines => lines.size).max() else 0
  @item_count + 3 * most_lines
}

pub fn Opening.has(self, item: Size) -> Bool {
  require item < @item_count

  @choice.is_called[item]
}

// Returns false if the item would complete a line.
pub fn Opening.call(edit self, item: Size) -> Bool {
  proved require item < @item_count
  claim @has_lines_of(old self) and @excused == old @excused

  @choice.call_if_safe(item)
}

pub fn Opening.drop_call(edit self, item: Size) {
  proved require item < @item_count
  claim @has_lines_of(old self) and @excused == old @excused

  @choice.drop_if_called(item)
}

// Starts afresh, with just the items of the earlier prizes' targets and of a new one, which is
// picked at random. Returns none if it finds no line that can win alone after those.
pub fn Opening.aim(edit self, earlier: [Target], one_per_card: Bool, edit rng: Rng) -> Target? {
  proved require every target in earlier { is_target(target, @item_count) }
  claim @item_count == old @item_count
  claim if result is some(target) { is_target(target, @item_count) }

  for item in 0..@item_count { @drop_call(item) }
  @stop_excusing(0)

  out_of_play = if one_per_card { earlier.map(target => target.line.card) } else { List<Size>() }
  is_in_play = @lines.map(line => not out_of_play.has(line.card))

  for line in 0..@lines.size {
    if not is_in_play[line] { @excuse(line) }
  }

  for target in earlier {
    if not @call_all(target.line.items) { return none }
  }

  var hopeful = List<Size>()
  for line in 0..@lines.size {
    invariant every at in hopeful { at < @lines.size }

    if is_in_play[line] and @may_win(line) { hopeful.push(line) }
  }

  rng.shuffle(edit hopeful)
  hopeful.truncate(max_tries)
  for line in hopeful {
    target = @try_to_win(line, edit rng) else continue
    @is_needed = List.filled_by(@item_count, item => @has(item))
    @is_barred = List.filled_by(@item_count, item => {
      @choice.danger[item] > 0 or @turn() >= @stretch.latest
    })

    return target
  }

  none
}

// The line has to fit by the latest turn, and only its winning call may complete another.
fn Opening.may_win(self, line: Size) -> Bool {
  proved require line < @lines.size

  @turn() + @choice.uncalled[line] <= @stretch.latest
    and @lines[line].items.count(item => @choice.danger[item] > 0) <= 1
}

// Calls the rest of a line, or changes nothing if another card would win by then.
fn Opening.try_to_win(edit self, at: Size, edit rng: Rng) -> Target? {
  proved require at < @lines.size
  claim @has_lines_of(old self)
  claim if result is some(target) { is_target(target, @item_count) }

  line = copy @lines[at]
  var missing = line.items.filter(item => not @has(item))
  rng.shuffle(edit missing)
  winning_call = try missing.max_by(item => @choice.danger[item])

  // The winner may complete several of its lines at once, but only with the winning call.
  excused_before = @excused.size
  for own in @choice.traps_with[winning_call].filter(other => @lines[other].card == line.card) {
    @excuse(own)
  }

  if @call(winning_call) and @call_all(missing) { return Target { line, winning_call } }
  for item in missing { @drop_call(item) }
  @stop_excusing(excused_before)
  none
}

fn Opening.call_all(edit self, items: [Size]) -> Bool {
  proved require every item in items { item < @item_count }
  claim @has_lines_of(old self) and @excused == old @excused

  for item in items {
    if not @call(item) { return false }
  }

  true
}

fn Opening.excuse(edit self, line: Size) {
  proved require line < @lines.size
  claim @has_lines_of(old self) and @excused.size > old @excused.size

  @choice.drop_if_called(@item_count + line)
  @excused.push(line)
}

// Leaves only the lines that were excused first. None of the others may be complete.
fn Opening.stop_excusing(edit self, kept: Size) {
  proved require kept <= @excused.size
  claim @has_lines_of(old self)

  for line in @excused.split_off(kept) { _ = @choice.call_if_safe(@item_count + line) }
}

// Keeps an item for a later prize's winning call.
pub fn Opening.bar(edit self, item: Size) {
  proved require item < @item_count
  claim @item_count == old @item_count

  @is_barred[item] = true
}

// Returns how many obstacles there are to having the item, or none if it's barred.
pub fn Opening.cost(self, item: Size) -> Int? {
  proved require item < @item_count
  claim if result is some(cost) { 0 <= cost <= 1 << 60 }

  if @has(item) { return 0 }
  if @is_barred[item] { return none }
  @choice.danger[item] + Int(@turn() >= @stretch.latest)
}

// Returns calls of which one has to be dropped to make way for the item. They're those of a line
// that lacks only the item, or all of them if the stretch has no turn left.
pub fn Opening.obstacle(self, item: Size) -> List<Size> {
  proved require item < @item_count
  claim every other in result { other < @item_count }

  if @has(item) { return [] }
  calls = match @choice.traps_with[item].first_where(line => @choice.uncalled[line] == 1) {
    some(line) => @lines[line].items
    none => if @turn() >= @stretch.latest { numbers(@item_count) } else { return [] }
  }

  calls.filter(other => @has(other) and not @is_needed[other])
}

spec fn Opening.has_lines_of(self, other: Opening) -> Bool {
  @item_count == other.item_count and @lines == other.lines
}

pub spec fn is_target(target: Target, item_count: Int) -> Bool {
  target.winning_call < item_count and is_set_of(target.line.items, item_count)
}

pub spec fn are_openings(openings: [Opening], item_count: Int) -> Bool {
  every opening in openings { opening.item_count == item_count }
}
