import big { Integer }
import offsets { DisjointSets, Offset, Permutation }
import ../test/support/samples { permutation }
import ./helpers { groups_of }

test "a list may name relations and anchors of several groups, in any order and twice" {
  var sets = DisjointSets<Text, Offset>()
  sets.relate("a", "b", Offset(1))
  sets.relate("b", "c", Offset(2))
  sets.relate("a", "c", Offset(3))
  sets.relate("x", "y", Offset(7))
  sets.anchor("x", Integer.from_int(10))
  sets.anchor("y", Integer.from_int(17))

  sets.withdraw_all([4, 0, 4])
  expect sets.relation("a", "b") == Offset(1) and sets.explain("a", "b")?.numbers() == [2, 1]
  expect sets.value("x") == Integer.from_int(10) and sets.explain_value("x")?.numbers() == [5, 3]
  expect groups_of(sets) == ["b c a", "x y"] and sets.statement_count == 6
}

test "the first number that doesn't stand is reported, and nothing is withdrawn" {
  var sets = DisjointSets<Text, Offset>()
  sets.relate("a", "b", Offset(1))
  sets.relate("b", "c", Offset(2))
  sets.relate("c", "d", Offset(3))
  sets.withdraw(1)

  expect sets.withdraw_all([0, 7, 1]) fails :not_given_out(7)
  expect sets.withdraw_all([2, 1, 7]) fails :already_withdrawn(1)
  expect sets.withdraw_all([0, -1]) fails :not_given_out(-1)
  expect sets.withdraw_all([0, 0, each(3, Int.min_value(), Int.max_value())]) fails :not_given_out(
    _
  )
  expect sets.withdraw_all([]) succeeds
  expect sets.look_up(0) is not none and sets.look_up(2) is not none
  expect groups_of(sets) == ["a b", "c d"]
}

test "spare permutations take over from those in the list, and a copy is left alone" {
  var sets = DisjointSets<Text, Permutation>()
  sets.relate("a", "b", permutation([1, 0]))
  sets.relate("b", "c", permutation([0, 2, 1]))
  sets.relate("a", "c", permutation([2, 0, 1]))
  sets.relate("c", "d", permutation([1, 0]))
  sets.relate("b", "d", permutation([1, 2, 0]))
  before = sets

  sets.withdraw_all([3, 0])
  expect sets.relation("a", "d") == permutation([2, 1, 0])
  expect sets.explain("a", "d")?.numbers() == [2, 1, 4]
  expect groups_of(sets) == ["b c a d"]
  expect before.explain("a", "d")?.numbers() == [0, 1, 3]
}

test "several keys are cleared by the numbers that name them, even if they share one" {
  var sets = DisjointSets<Text, Offset>()
  sets.relate("a", "b", Offset(1))
  sets.relate("b", "c", Offset(2))
  sets.relate("c", "d", Offset(3))

  keys: List<Text> = ["a", "b"]
  sets.withdraw_all(keys.flat_map(key => sets.numbers_naming(key)))
  expect groups_of(sets) == ["c d"]
  sets.withdraw_all(sets.numbers_naming("d"))
  expect sets.groups().is_empty()
}
