import ./grid { Grid }

// a b c
// d * e
// f g h
const letters: Card<Text> = ["a", "b", "c", "d", none, "e", "f", "g", "h"]

fn lines() -> List<Pattern> { Grid(3, 3, free: [(1, 1)]).lines() }

fn win_by(calls: Str) -> Text? {
  called = calls.words().map(word => Text(word))
  completed_pattern(letters, lines(), called)?.name
}

test "a pattern is complete once all its items are called, in any order" {
  expect win_by("c z a b") == "row 1"
  expect win_by("a b") is none
  expect win_by("") is none
}

test "a free square needs no call" { expect win_by("f c") == "rising diagonal" }

test "an item that's called twice marks only its own square" { expect win_by("a a b") is none }

test "a card finishes on the call that completes its first pattern" {
  calls: List<Text> = ["z", "a", "a", "b", "g", "c", "b"]
  expect finishing_turns([letters], lines(), calls) == [5]
  expect finishing_turns([letters], lines(), calls[..4]) == [none]
}
