import ../relation { broken_law }
import ../test/support/samples { permutation }

// Any list gives a permutation: the one that sorts it.
fn sorting(items: [u8]) -> Permutation {
  permutation(List.filled_by(items.size, i => i).sorted_by(i => items[i]))
}

expect Permutation.of([0, 0]) is none
expect Permutation.of([1, 2]) is none
expect Permutation.of([-1, 0]) is none
expect permutation([0, 1, 2]) == Permutation.identity()
expect permutation([1, 0, 2, 3]) == permutation([1, 0])
expect permutation([1, 2, 0]).inverse() == permutation([2, 0, 1])
expect "{permutation([1, 2, 0])}" == "[1, 2, 0]"

test "the order of composition matters" {
  expect permutation([1, 0]).then(permutation([0, 2, 1])) == permutation([2, 0, 1])
  expect permutation([0, 2, 1]).then(permutation([1, 0])) == permutation([1, 2, 0])
}

test "other positions stay put" {
  position = each(-1, 2, Int.max_value())
  expect permutation([1, 0]).apply(position) == position
}

test "permutations keep the laws" (a: [u8], b: [u8], c: [u8], position: Int) {
  expect broken_law(sorting(a), sorting(b), sorting(c), position) is none
}
