// Withdraws from large sets. A design whose withdrawals grew with the other groups, or with what
// was withdrawn before, or that cleared a key one statement at a time, wouldn't finish.

import offsets { DisjointSets, Offset }
import ./support/samples { lines_of_ten }
import ./support/timing { timed }

const line_count = 100_000
const spoke_count = 200_000

fn cut_lines() {
  var sets = lines_of_ten(line_count, Offset(3))
  timed("cutting each line", () => for line in 0..line_count { sets.withdraw(9 * line + 4) })
  timed(
    "rejoining and cutting one",
    () => for _ in 0..100_000 {
      number = sets.relate(4, 5, Offset(1))
      if sets.numbers_naming(4) != [3, number] { panic("the wrong statements are listed") }
      sets.withdraw(number)
      if sets.look_up(number) is not none { panic("#{number} still stands") }
    },
  )

  groups = sets.groups()
  if groups.size != 2 * line_count or groups.any(group => group.size != 5) {
    panic("the lines aren't cut in half")
  }
}

fn clear_hub() {
  hub = -1
  var sets = DisjointSets<Int, Offset>()
  timed("making a wheel", () => {
    for key in 0..spoke_count { sets.relate(hub, key, Offset(3 * key)) }
    for key in 1..spoke_count { sets.relate(key - 1, key, Offset(3)) }
  })

  timed("clearing its hub", () => {
    numbers = sets.clear(hub)
    if numbers.size != spoke_count { panic("{numbers.size} statements were withdrawn") }
    for index, number in numbers {
      if number != index { panic("#{number} is out of place") }
    }
  })

  if sets.groups().map(group => group.size) != [spoke_count] { panic("the rim has come apart") }
  for key in 0..spoke_count {
    if sets.relation(0, key) != Offset(3 * key) { panic("{key} has moved") }
  }
}

// All of these statements are in the other key's list too.
fn clear_repeats() {
  var sets = DisjointSets<Int, Offset>()
  for _ in 0..1_000_000 { sets.relate(0, 1, Offset(3)) }
  timed("clearing a million repeats", () => { sets.clear(0) })
  if not sets.groups().is_empty() { panic("a key is still named") }

  timed(
    "stating and clearing after those",
    () => for _ in 0..100_000 {
      number = sets.relate(0, 1, Offset(4))
      if sets.clear(1) != [number] { panic("the wrong statements were withdrawn") }
    },
  )
}

fn main() {
  cut_lines()
  clear_hub()
  clear_repeats()
}
