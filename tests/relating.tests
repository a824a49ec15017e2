import offsets { DisjointSets, Offset, Parity, Permutation }
import ../test/support/samples { permutation }

test "two statements settle how the first and third clocks compare" {
  var clocks = DisjointSets<Text, Offset>()
  clocks.relate("second", "first", Offset(5))
  clocks.relate("third", "second", Offset(-2))
  expect clocks.relation("third", "first") == Offset(3)
  expect clocks.relation("first", "third") == Offset(-3)
  expect clocks.is_connected("first", "third")
}

test "keys in different groups have no relation" {
  var sets = DisjointSets<Int, Parity>()
  sets.relate(1, 2, :same)
  sets.relate(3, 4, :same)
  other = each(3, 9)
  expect sets.relation(1, other) is none and not sets.is_connected(1, other)
}

test "a key relates to itself by the identity alone, even if it's new" {
  var sets = DisjointSets<Int, Parity>()
  expect sets.relation(1, 1) == :same and sets.is_connected(1, 1)
  expect sets.relate(1, 1, :opposite) fails :relation_differs(_, _)
  sets.relate(1, 1, :same)
}

test "an odd cycle of opposites is refused, and an even one is accepted" {
  var sets = DisjointSets<Int, Parity>()
  for key in 0..3 { sets.relate(key, key + 1, :opposite) }
  expect sets.relate(2, 0, :opposite) fails :relation_differs(_, _)
  sets.relate(3, 0, :opposite)
  expect sets.relation(2, 0) == :same
}

test "relations are composed in the order of the path" {
  first = permutation([1, 0])
  second = permutation([0, 2, 1])
  var sets = DisjointSets<Text, Permutation>()
  sets.relate("a", "b", first)
  sets.relate("b", "c", second)
  expect sets.relation("a", "c") == Permutation.of([2, 0, 1])
  expect sets.relate("a", "c", second.then(first)) fails :relation_differs(_, _)
  sets.relate("a", "c", first.then(second))
}
