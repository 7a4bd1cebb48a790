// Finds out whether a line's items would win for another card too, without going through every line
// of the deck.

must not panic

import ./lines { Line, is_lone, is_rival }

const lines_per_key = 8

// A line is kept with its items in rising order, and filed under the first few of them: as few as
// make a key that has room. So a key's lines are few or all alike, however many lines have some
// item. A line that lies within another has its key within it too, which says where to look.
pub type LineIndex { filed: Map<List<Size>, List<Line>>, shortest: Size }
  claim every key, _ in @filed {
    key.size > 0 and every size in 1..key.size { @filed.has(key[..size]) }
  }

  claim every key, lines in @filed {
    every line in lines {
      is_rising(line.items) and line.items.starts_with(key) and line.items.size >= @shortest
    }
  }

pub fn LineIndex.new(lines: [Line]) -> LineIndex {
  proved require every line in lines { line.items.size > 0 }
  claim every line: Line { result.has_rival(line) == not is_lone(line, lines) }

  var index = LineIndex { filed: Map(), shortest: Size.max_items() }
  for line in lines { index.add(line) }
  index
}

pub fn LineIndex.add(edit self, line: Line) {
  proved require line.items.size > 0
  claim every other: Line {
    @has_rival(other) == (is_rival(line, other) or (old self).has_rival(other))
  }

  items = rising(line.items)
  key = items[..@key_size(items)]
  @shortest = min(@shortest, items.size)
  @filed.get_or_insert(key, []).push(Line { card: line.card, items })
}

fn LineIndex.key_size(self, items: [Size]) -> Size {
  proved require items.size > 0
  claim 1 <= result <= items.size and every size in 1..result { @filed.has(items[..size]) }

  for size in 1..items.size {
    lines = @filed.get(items[..size]) else return size
    if lines.size < lines_per_key { return size }
  }

  items.size
}

// Removes every line of that card that has those items.
pub fn LineIndex.remove(edit self, line: Line) {
  removed = Line { card: line.card, items: rising(line.items) }
  for size in 1..=removed.items.size {
    edit lines = @filed.get(removed.items[..size]) else return
    lines.retain(other => other != removed)
  }
}

// Says whether no other card has a line within this one.
pub fn LineIndex.is_lone(self, line: Line) -> Bool {
  claim result == not @has_rival(line)

  items = rising(line.items)
  called = Set.of(items)

  // These are the keys of the items so far, apart from those that are too short to lead to a line.
  var keys: List<List<Size>> = [[]]
  prove if @has_rival(line) { @leads_to_rival([], items, line) } by {
    starts_search(self, items, line)
  }

  for done, item in items {
    invariant if @has_rival(line) {
      any key in keys { @leads_to_rival(key, items[done..], line) }
    }

    prove every key in keys {
      if @leads_to_rival(key, items[done..], line) { key.size + items.size - done >= @shortest }
    } by {
      is_long_enough(self, key, items, done, line)
    }

    keys.retain(key => key.size + items.size - done >= @shortest)
    spec count = keys.size
    for at in 0..keys.size {
      invariant keys.size >= count
      invariant if @has_rival(line) {
        (any key in keys { @leads_to_rival(key, items[done + 1..], line) })
          or any i in at..count { @leads_to_rival(keys[i], items[done..], line) }
      }

      proof skips_or_takes(self, keys[at], items, done, line)
      key = keys[at] + [item]
      others = @filed.get(key) else continue
      if others.any(
        other => other.card != line.card and other.items.all(each => called.has(each))
      ) {
        return false
      }

      keys.push(key)
    }
  }

  true
}

fn rising(items: [Size]) -> List<Size> {
  claim is_rising(result) and every item: Size { result.has(item) == items.has(item) }

  var sorted = items.sorted()
  sorted.dedup()
  sorted
}

spec fn is_rising(items: [Size]) -> Bool {
  every a in 0..items.size {
    every b in 0..a { items[b] < items[a] }
  }
}

pub spec fn LineIndex.has_rival(self, line: Line) -> Bool {
  any _, lines in @filed { not is_lone(line, lines) }
}

// A rival's key is `start`, and then more items, of which the first is in `rest`.
spec fn LineIndex.leads_to_rival(self, start: [Size], rest: [Size], line: Line) -> Bool {
  any key, lines in @filed {
    not is_lone(line, lines)
      and start.size < key.size
      and key[..start.size] == start
      and rest.has(key[start.size])
  }
}

spec fn are_items_of(items: [Size], line: Line) -> Bool {
  is_rising(items) and every item in line.items { items.has(item) }
}

proof fn starts_search(index: LineIndex, items: [Size], line: Line) {
  require are_items_of(items, line), index.has_rival(line)
  claim index.leads_to_rival([], items, line)
}

proof fn is_long_enough(index: LineIndex, start: [Size], items: [Size], done: Size, line: Line) {
  require are_items_of(items, line), done < items.size
  require index.leads_to_rival(start, items[done..], line)
  claim start.size + items.size - done >= index.shortest

  prove every key, lines in index.filed {
    every other in lines {
      if is_rival(other, line) and start.size < key.size and items[done..].has(key[start.size]) {
        other.items.size - start.size <= items.size - done
      }
    }
  } by {
    pigeonhole(other.items[start.size..], item => item, items[done..])
  }
}

proof fn skips_or_takes(index: LineIndex, start: [Size], items: [Size], done: Size, line: Line) {
  require are_items_of(items, line), done < items.size
  claim if index.leads_to_rival(start, items[done..], line) {
    index.leads_to_rival(start, items[done + 1..], line)
      or (index.filed.get(start + [items[done]]) is some(lines)
        and (not is_lone(line, lines)
          or index.leads_to_rival(start + [items[done]], items[done + 1..], line)))
  }
}
