import random
import ../sets { numbers }

test "no trap is ever complete, and no more is called than was wanted" (seed: Int) {
  var rng = random.new(seed), traps = List<List<Size>>()
  for _ in 0..rng.below(20) { traps.push(rng.sample(numbers(10), rng.between(1, 4))) }
  wanted = rng.between(0, 10)
  calls = choose_safe_calls(numbers(10), traps, 10, rng.between(0, wanted), wanted, edit rng)
  expect calls.size <= wanted
  expect traps.all(trap => trap.any(item => not calls.has(item)))
}

// Of each three items, the first rules out the other two. Chance alone would avoid all twelve first
// items about once in 130 tries.
test "a call that's in the way of two others is exchanged for them" {
  var rng = random.new(each(1..=5)), traps = List<List<Size>>()
  for first in 0..36 by 3 { traps.append([[first, first + 1], [first, first + 2]]) }
  expect choose_safe_calls(numbers(36), traps, 36, 24, 24, edit rng).size == 24
}
