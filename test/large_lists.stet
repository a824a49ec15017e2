// Withdraws long lists, and short ones from large sets. A design that rebuilt a group for each
// number, or whose calls grew with the other groups or with what was withdrawn before, wouldn't
// finish.

import big { Integer }
import offsets { DisjointSets, Offset }
import ./support/samples { lines_of_ten }
import ./support/timing { timed }

const line_size = 100_000
const leaf_count = 200_000
const line_count = 100_000

fn measure_again() {
  var sets = DisjointSets<Int, Offset>()
  for key in 0..line_size { sets.relate(key, key + 1, Offset(1)) }
  sets.anchor(0, Integer.from_int(5))

  timed("measuring a line again", () => {
    sets.withdraw_all(List.filled_by(line_size, number => number))
    for key in 0..line_size { sets.relate(key, key + 1, Offset(2)) }
  })

  derivation = sets.explain_value(line_size) else panic("the line has lost its anchor")
  if derivation.value != Integer.from_int(200_005) { panic("its end is {derivation.value}") }
  if derivation.anchor_number != line_size { panic("the anchor has a new number") }
}

fn clear_leaves() {
  hub = 0
  var sets = DisjointSets<Int, Offset>()
  for key in 1..=leaf_count { sets.relate(hub, key, Offset(key)) }

  timed("clearing all but one leaf", () => {
    var numbers = List<Size>()
    for key in 1..leaf_count { numbers.extend(sets.numbers_naming(key)) }
    sets.withdraw_all(numbers)
  })

  if sets.groups() != [[hub, leaf_count]] { panic("the wrong keys are left") }

  timed(
    "stating and withdrawing at the hub after those",
    () => for _ in 0..100_000 { sets.withdraw_all([sets.relate(hub, 1, Offset(1))]) },
  )
}

fn cut_lines() {
  var sets = DisjointSets<Int, Offset>()
  timed("making the lines", () => { sets = lines_of_ten(line_count, Offset(3)) })

  timed(
    "cutting each line twice",
    () => for line in 0..line_count { sets.withdraw_all([9 * line + 2, 9 * line + 5]) },
  )

  if sets.groups().map(group => group.size) != [3, 3, 4].repeat(line_count) {
    panic("the lines aren't cut in three")
  }

  // Each group's numbers are now far apart in the list.
  var rest = List<Int>()
  for index in [8, 7, 6, 4, 3, 1, 0] {
    for line in 0..line_count { rest.push(9 * line + index) }
  }

  timed("withdrawing from every group at once", () => sets.withdraw_all(rest))
  if not sets.groups().is_empty() { panic("a key is still named") }
}

fn main() {
  measure_again()
  clear_leaves()
  cut_lines()
}
