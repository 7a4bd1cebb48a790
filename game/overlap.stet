// How many items cards have in common.

import ./card { Card }

// Returns the most items that any two of the cards share, or 0 if there are no two.
pub fn largest_overlap<Item: Key + Copy + Owned>(items: [Item], cards: [Card<Item>]) -> Size {
  proved require every card in cards { is_drawn_from(card, items) }
  claim share_at_most(cards, result)
  claim result == 0 or some_two_share(cards, result)

  // Every pair of cards is compared, so the items are numbered first, and not hashed each time.
  number_of = numbering(items)
  numbered = cards.map(card => number_squares(card, items, number_of))
  var largest: Size = 0
  for a, numbers in numbered {
    // The pairs of earlier cards are done.
    invariant share_at_most(cards[..a], largest)

    is_on_card = marks(numbers, items.size)
    for b in 0..a {
      // Those pairs stay done, and so are this card's pairs so far.
      invariant share_at_most(cards[..a], largest)
      invariant every j in 0..b { overlap(cards[a], cards[j]) <= largest }

      shared = count_marked(numbered[b], is_on_card)
      prove shared == overlap(cards[a], cards[b])
      largest = max(largest, shared)
    }
  }

  largest
}

// Returns each item's position in the list.
pub fn numbering<Item: Key + Copy + Owned>(items: [Item]) -> Map<Item, Size> {
  claim is_numbering(result, items)

  var number_of = Map<Item, Size>()
  for number, item in items { number_of[item] = number }
  number_of
}

// A free square gets the number after the last item's.
fn number_squares<Item: Key + Copy + Owned>(
  card: [Item?],
  items: [Item],
  number_of: Map<Item, Size>,
) -> List<Size> {
  proved require is_drawn_from(card, items) and is_numbering(number_of, items)
  claim result.size == card.size
  claim every at, number in result {
    if card[at] is some(item) { number_of.get(item) == number } else { number == items.size }
  }

  var numbers = List<Size>()
  numbers.reserve(card.size)
  for square in card {
    numbers.push(if square is some(item) { number_of[item] } else { items.size })
  }

  numbers
}

// Returns, for each number, whether it's one of these. A free square's number never is.
fn marks(numbers: [Size], item_count: Size) -> List<Bool> {
  proved require every number in numbers { number <= item_count }
  claim result.size == item_count + 1
  claim every number in 0..=item_count {
    result[number] == (number < item_count and numbers.has(number))
  }

  var is_marked = List.filled(item_count + 1, false)
  for number in numbers { is_marked[number] = number < item_count }
  is_marked
}

fn count_marked(numbers: [Size], is_marked: [Bool]) -> Size {
  proved require every number in numbers { number < is_marked.size }
  claim result == numbers.count(number => is_marked[number])

  numbers.count(number => is_marked[number])
}

// How many of the second card's items are also on the first.
pub spec fn overlap<Item: Exact>(first: [Item?], second: [Item?]) -> Int {
  second.count(square => square is not none and first.has(square))
}

// No two of the cards have more than `count` items in common.
pub spec fn share_at_most<Item: Exact>(cards: [List<Item?>], count: Int) -> Bool {
  every a in 0..cards.size {
    every b in 0..a { overlap(cards[a], cards[b]) <= count }
  }
}

pub spec fn some_two_share<Item: Exact>(cards: [List<Item?>], count: Int) -> Bool {
  any a in 0..cards.size {
    any b in 0..a { overlap(cards[a], cards[b]) == count }
  }
}

pub spec fn is_drawn_from<Item: Exact>(card: [Item?], items: [Item]) -> Bool {
  every square in card {
    if square is some(item) { items.has(item) }
  }
}

pub spec fn is_numbering<Item: Key + Copy + Owned>(
  number_of: Map<Item, Size>,
  items: [Item],
) -> Bool {
  (every item in items { number_of.has(item) })
    and every item, number in number_of { number < items.size and items[number] == item }
}
