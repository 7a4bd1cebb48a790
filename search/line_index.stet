// Finds out whether a line's items would win for another card too, without going through every line
// of the deck.

must not panic

import ./lines { Line, is_rival }

// Each line is filed under its first item and then its last. A line that lies within another has
// both of those in it, so the other's pairs of items say where to look.
pub type LineIndex { filed: Map<Size, Map<Size, List<Line>>> }
  claim every first, by_last in @filed {
    every last, lines in by_last {
      every line in lines { line.items.first() == first and line.items.last() == last }
    }
  }

pub fn LineIndex.new(lines: [Line]) -> LineIndex {
  proved require every line in lines { line.items.size > 0 }
  claim every line: Line { result.holds(line) == lines.has(line) }

  var index = LineIndex { filed: Map() }
  for line in lines { index.add(line) }
  index
}

pub fn LineIndex.add(edit self, line: Line) {
  proved require line.items.size > 0
  claim every other: Line { @holds(other) == (other == line or (old self).holds(other)) }

  (first, last) = ends_of(line)
  @filed.get_or_insert(first, Map()).get_or_insert(last, []).push(line)
}

// Removes every copy of the line.
pub fn LineIndex.remove(edit self, line: Line) {
  proved require line.items.size > 0

  (first, last) = ends_of(line)
  @filed.get_or_insert(first, Map()).get_or_insert(last, []).retain(other => other != line)
}

// Says whether no other card has a line within this one.
pub fn LineIndex.is_lone(self, line: Line) -> Bool {
  claim result == every other: Line {
    if @holds(other) { not is_rival(other, line) }
  }

  called = Set.of(line.items)
  for done, first in line.items {
    invariant every other: Line {
      if @holds(other) and is_rival(other, line) { not line.items[..done].has(other.items[0]) }
    }

    by_last = @filed.get(first) else continue
    for at, last in line.items {
      invariant every other: Line {
        if @holds(other) and is_rival(other, line) and other.items[0] == first {
          not line.items[..at].has(other.items[other.items.size - 1])
        }
      }

      others = by_last.get(last) else continue
      if others.any(
        other => other.card != line.card and other.items.all(item => called.has(item))
      ) {
        return false
      }
    }
  }

  true
}

fn ends_of(line: Line) -> (Size, Size) {
  proved require line.items.size > 0

  (line.items[0], line.items[line.items.size - 1])
}

pub spec fn LineIndex.holds(self, line: Line) -> Bool {
  line.items.size > 0
    and @filed.get(line.items[0]) is some(by_last)
    and by_last.get(line.items[line.items.size - 1]) is some(lines)
    and lines.has(line)
}
