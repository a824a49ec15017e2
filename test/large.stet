// Puts a million keys in a line, joined in three orders, and asks for the chain from end to end.
// A design that recursed along a chain, or walked one for each answer, wouldn't finish.

import big { Integer }
import offsets { DisjointSets, Offset }
import random
import ./support/timing { timed }

const key_count = 1_000_000

type Order = forward | balanced | shuffled

// The keys that are each related to the one before, in the order that it's done.
fn keys_in(order: Order) -> List<Int> {
  var keys = List.filled_by(key_count - 1, index => index + 1), rng = random.new(1)
  match order {
    :forward => {}
    // Groups of the same size are joined each time, which makes the deepest trees.
    :balanced => keys.sort_by_int(key => key & -key)
    :shuffled => rng.shuffle(edit keys)
  }

  keys
}

fn run(order: Order) {
  var sets = DisjointSets<Int, Offset>()
  keys = keys_in(order)
  timed("{order}: relate", () => for key in keys { sets.relate(key - 1, key, Offset(3)) })

  sets.anchor(0, Integer.from_int(7))
  timed(
    "{order}: value",
    () => for key in keys {
      if sets.value(key) != Integer.from_int(7 + 3 * key) { panic("{key} has the wrong value") }
    },
  )

  timed("{order}: refuse", () => {
    _ = sets.relate(0, key_count - 1, Offset(0)) catch refusal {
      cited = refusal.numbers().map(number => keys[number])
      if cited != keys_in(:forward) { panic("the chain doesn't follow the line") }
      return
    }

    panic("a contradiction was accepted")
  })

  if sets.group(0).size != key_count { panic("the group has lost keys") }
  if sets.groups().map(group => group.size) != [key_count] { panic("there isn't just one group") }
}

fn main() {
  for order in Order.all { run(order) }
}
