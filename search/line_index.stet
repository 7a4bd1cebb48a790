// Finds out whether a line's items would win for another card too, without going through every line
// of the deck.

must not panic

import ./lines { Line }

// Each line is filed under its first item and then its last. A line that lies within another has
// both of those in it, so the other's pairs of items say where to look.
pub type LineIndex { filed: Map<Size, Map<Size, List<Line>>> }

pub fn LineIndex.new(lines: [Line]) -> LineIndex {
  proved require every line in lines { line.items.size > 0 }

  var index = LineIndex { filed: Map() }
  for line in lines { index.add(line) }
  index
}

pub fn LineIndex.add(edit self, line: Line) {
  proved require line.items.size > 0

  (first, last) = ends_of(line)
  @filed.get_or_insert(first, Map()).get_or_insert(last, []).push(line)
}

// Removes every copy of the line.
pub fn LineIndex.remove(edit self, line: Line) {
  proved require line.items.size > 0

  (first, last) = ends_of(line)
  @filed.get_or_insert(first, Map()).get_or_insert(last, []).retain(other => other != line)
}

// Says whether no other card has a line within this one.
pub fn LineIndex.is_lone(self, line: Line) -> Bool {
  called = Set.of(line.items)
  for first in line.items {
    by_last = @filed.get(first) else continue
    for last in line.items {
      others = by_last.get(last) else continue
      if others.any(
        other => other.card != line.card and other.items.all(item => called.has(item))
      ) {
        return false
      }
    }
  }

  true
}

fn ends_of(line: Line) -> (Size, Size) {
  proved require line.items.size > 0

  (line.items[0], line.items[line.items.size - 1])
}
