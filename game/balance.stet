// Whether cards use their items evenly.

must not panic

import ./card { Card }
import ./deck { Deck, has_no_repeat }

pub fn is_balanced<Item: Key + Copy + Owned>(deck: Deck<Item>) -> Bool {
  claim result == has_even_use(deck.cards, deck.items)

  uses = count_uses(deck.cards)
  counts = deck.items.map(item => uses.get(item) else 0)
  fewest = counts.min() else return true
  counts.all(count => count - 1 <= fewest)
}

fn count_uses<Item: Key + Copy + Owned>(cards: [Card<Item>]) -> Map<Item, Int> {
  proved require every card in cards { has_no_repeat(card) }
  claim every item: Item { (result.get(item) else 0) == use_count(cards, item) }

  var uses = Map<Item, Int>()
  for done, card in cards {
    invariant every item: Item { 0 <= use_count(cards[..done], item) <= done }

    for at, square in card {
      invariant every item: Item {
        (uses.get(item) else 0) == use_count(cards[..done], item) + card[..at].count_of(some(item))
      }

      if square is some(item) { uses.get_or_insert(item, 0) += 1 }
    }
  }

  uses
}

// No item is on two more squares than another.
pub spec fn has_even_use<Item: Exact>(cards: [List<Item?>], items: [Item]) -> Bool {
  every a in items {
    every b in items { use_count(cards, a) <= use_count(cards, b) + 1 }
  }
}

spec fn use_count<Item: Exact>(cards: [List<Item?>], item: Item) -> Int {
  cards.sum(card => card.count_of(some(item)))
}
