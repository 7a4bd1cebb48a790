// Builds up the items that are called by one prize's winning turn, without letting a card win that
// isn't meant to.

must not panic

import random { Rng }
import ./calling { Stretch }
import ./hands { numbers }
import ./lines { Line, is_line }
import ./safe_calls { Choice }

// How many lines are tried as a prize's win. After that, it's better to start again.
const max_tries = 100

// The line that wins a prize, and the call that completes it.
pub data Target { line: Line, winning_call: Size }

// Each line is a trap, which also has a switch: a made-up item that's in no other trap. The switch
// counts as called unless the line is excused. So one Choice, which is slow to build, serves for
// every attempt, whichever cards win or are out of play.
//
// `is_needed` marks the items of this prize's target and the earlier ones, which have to stay.
// `is_barred` marks those that can't be called beside them.
pub type Opening {
  pub readonly item_count: Size,
  pub readonly stretch: Stretch,
  lines: List<Line>,
  choice: Choice,
  excused: List<Size>,
  is_needed: List<Bool>,
  is_barred: List<Bool>,
}

pub fn Opening.new(take lines: List<Line>, item_count: Size, stretch: Stretch) -> Opening {
  proved require every line in lines { is_line(line, item_count) }

  traps = List.filled_by(lines.size, at => lines[at].items + [Size(item_count + at)])
  choice = Choice(traps, item_count + lines.size)
  Opening {
    item_count,
    stretch,
    excused: numbers(lines.size),
    lines,
    choice,
    is_needed: List.filled(item_count, false),
    is_barred: List.filled(item_count, false),
  }
}

// Returns the number of calls, which is the turn on which the prize would be won.
pub fn Opening.turn(self) -> Int { @choice.call_count - (@lines.size - @excused.size) }

pub fn Opening.is_short(self) -> Bool { @turn() < @stretch.earliest }

// Returns about how many steps it takes to look at each item, and to exchange one for another.
pub fn Opening.exchange_steps(self) -> Int {
  @item_count + 3 * @choice.traps_with[..@item_count].sum(lines => lines.size) / @item_count
}

pub fn Opening.has(self, item: Size) -> Bool { @choice.is_called[item] }

// Returns false if the item would complete a line.
pub fn Opening.call(edit self, item: Size) -> Bool {
  if @has(item) { return true }
  if @choice.danger[item] != 0 { return false }
  @choice.call(item)
  true
}

pub fn Opening.drop_call(edit self, item: Size) {
  if @has(item) { @choice.drop_call(item) }
}

// Starts afresh, with just the items of the earlier prizes' targets and of a new one, which is
// picked at random. Returns none if it finds no line that can win alone after those.
pub fn Opening.aim(edit self, earlier: [Target], one_per_card: Bool, edit rng: Rng) -> Target? {
  for item in 0..@item_count { @drop_call(item) }
  @stop_excusing(0)

  out_of_play = if one_per_card { earlier.map(target => target.line.card) } else { List<Size>() }
  is_in_play = @lines.map(line => not out_of_play.has(line.card))

  for line in 0..@lines.size {
    if not is_in_play[line] { @excuse(line) }
  }

  for target in earlier {
    if not @call_all(target.line.items) { return none }
  }

  var hopeful = numbers(@lines.size).filter(line => is_in_play[line] and @may_win(line))
  rng.shuffle(edit hopeful)
  for line in hopeful.first_items(max_tries) {
    target = @try_to_win(line, edit rng) else continue
    @is_needed = List.filled_by(@item_count, item => @has(item))
    @is_barred = List.filled_by(@item_count, item => {
      @choice.danger[item] > 0 or @turn() >= @stretch.latest
    })

    return target
  }

  none
}

// The line has to fit by the latest turn, and only its winning call may complete another.
fn Opening.may_win(self, line: Size) -> Bool {
  @turn() + @choice.uncalled[line] <= @stretch.latest
    and @lines[line].items.count(item => @choice.danger[item] > 0) <= 1
}

// Calls the rest of a line, or changes nothing if another card would win by then.
fn Opening.try_to_win(edit self, at: Size, edit rng: Rng) -> Target? {
  line = copy @lines[at]
  var missing = line.items.filter(item => not @has(item))
  rng.shuffle(edit missing)
  winning_call = try missing.max_by(item => @choice.danger[item])

  // The winner may complete several of its lines at once, but only with the winning call.
  excused_before = @excused.size
  for own in @choice.traps_with[winning_call].filter(other => @lines[other].card == line.card) {
    @excuse(own)
  }

  if @call(winning_call) and @call_all(missing) { return Target { line, winning_call } }
  for item in missing { @drop_call(item) }
  @stop_excusing(excused_before)
  none
}

fn Opening.call_all(edit self, items: [Size]) -> Bool {
  for item in items {
    if not @call(item) { return false }
  }

  true
}

fn Opening.excuse(edit self, line: Size) {
  @drop_call(@item_count + line)
  @excused.push(line)
}

// Leaves only the lines that were excused first. None of the others may be complete.
fn Opening.stop_excusing(edit self, kept: Size) {
  for line in @excused.split_off(kept) { _ = @call(@item_count + line) }
}

// Keeps an item for a later prize's winning call.
pub fn Opening.bar(edit self, item: Size) { @is_barred[item] = true }

// Returns how many obstacles there are to having the item, or none if it's barred.
pub fn Opening.cost(self, item: Size) -> Int? {
  if @has(item) { return 0 }
  if @is_barred[item] { return none }
  @choice.danger[item] + Int(@turn() >= @stretch.latest)
}

// Returns calls of which one has to be dropped to make way for the item. They're those of a line
// that lacks only the item, or all of them if the stretch has no turn left.
pub fn Opening.obstacle(self, item: Size) -> List<Size> {
  if @has(item) { return [] }
  calls = match @choice.traps_with[item].first_where(line => @choice.uncalled[line] == 1) {
    some(line) => @lines[line].items
    none => if @turn() >= @stretch.latest { numbers(@item_count) } else { return [] }
  }

  calls.filter(other => @has(other) and not @is_needed[other])
}
