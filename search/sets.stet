// Sets of numbers, which the searches keep as lists.

must not panic

// Returns the numbers from 0 up to, but not including, `count`.
pub fn numbers(count: Size) -> List<Size> {
  claim result.size == count and every at, number in result { number == at }

  List<Size>.filled_by(count, number => number)
}

// Returns, for each item, the positions of the sets that hold it.
pub fn index_of(sets: [List<Size>], item_count: Size) -> List<List<Size>> {
  proved require every set in sets { is_set_of(set, item_count) }
  claim result.size == item_count and is_index_of(result, sets)

  var holders = List.filled(item_count, List<Size>())
  for position, set in sets {
    spec before = holders
    for done, item in set {
      invariant holders.size == item_count and every each, positions in holders {
        positions == if set[..done].has(each) { before[each] + [position] } else { before[each] }
      }

      holders[item].push(position)
    }
  }

  holders
}

// The numbers are all different, and less than `count`.
pub spec fn is_set_of(members: [Size], count: Int) -> Bool {
  members.all_distinct(member => member) and every member in members { member < count }
}

// `holders` has, for each item, the positions of the sets that hold it.
pub spec fn is_index_of(holders: [List<Size>], sets: [List<Size>]) -> Bool {
  (every position, set in sets {
    is_set_of(set, holders.size) and every item in set { holders[item].has(position) }
  })
    and every item, positions in holders {
      is_set_of(positions, sets.size) and every position in positions { sets[position].has(item) }
    }
}
