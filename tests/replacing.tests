import big { Integer }
import offsets { DisjointSets, Offset, Permutation, Statement }
import ../test/support/samples { permutation }
import ./helpers { anchor, groups_of, relation }

test "a mistyped reading is replaced under the next number" {
  var clocks = DisjointSets<Text, Offset>()
  clocks.relate("kitchen", "hall", Offset(5))
  clocks.relate("kitchen", "porch", Offset(2))

  expect clocks.replace(1, relation("kitchen", "porch", 1)) == 2
  expect clocks.relation("porch", "hall") == Offset(4)
  expect clocks.explain("porch", "hall")?.numbers() == [2, 0]
  expect clocks.look_up(1) is none and clocks.look_up(2) == relation("kitchen", "porch", 1)
  expect clocks.statement_count == 3
}

test "an anchor is replaced by one of another key, and a copy is left alone" {
  var sets = DisjointSets<Text, Offset>()
  sets.relate("a", "b", Offset(5))
  sets.anchor("a", Integer.from_int(10))
  before = sets

  expect sets.replace(1, anchor("b", 20)) == 2
  expect sets.value("a") == Integer.from_int(15) and sets.explain_value("a")?.numbers() == [2, 0]
  expect sets.numbers_naming("a") == [0] and sets.numbers_naming("b") == [0, 2]
  expect before.value("a") == Integer.from_int(10) and before.explain_value("a")?.numbers() == [1]
}

test "a mistyped key drops out, and the right one is named last" {
  var sets = DisjointSets<Text, Offset>()
  sets.relate("a", "bb", Offset(1))
  sets.relate("b", "c", Offset(2))

  expect sets.replace(0, relation("a", "b", 1)) == 2
  expect sets.relation("a", "c") == Offset(3) and sets.explain("a", "c")?.numbers() == [2, 1]
  expect groups_of(sets) == ["b c a"]
}

test "a statement is replaced by one of the other kind" {
  var sets = DisjointSets<Text, Offset>()
  sets.relate("a", "b", Offset(5))
  sets.anchor("a", Integer.from_int(10))

  expect sets.replace(0, anchor("b", 99)) == 2
  expect sets.relation("a", "b") is none and groups_of(sets) == ["a", "b"]

  expect sets.replace(2, relation("a", "b", 7)) == 3
  expect sets.value("b") == Integer.from_int(17) and sets.explain_value("b")?.numbers() == [1, 3]
}

test "a replaced permutation is composed in its place along the chain" {
  var sets = DisjointSets<Text, Permutation>()
  sets.relate("a", "b", permutation([1, 0]))
  sets.relate("b", "c", permutation([0, 2, 1]))
  expect sets.relation("a", "c") == Permutation.of([2, 0, 1])

  mirror = permutation([2, 1, 0])
  expect sets.replace(0, :relation(Statement { from: "a", to: "b", relation: mirror })) == 2
  expect sets.relation("a", "c") == Permutation.of([1, 2, 0])
  expect sets.explain("a", "c")?.numbers() == [2, 1]
}

test "only a standing statement can be replaced" {
  var sets = DisjointSets<Text, Offset>()
  sets.relate("a", "b", Offset(1))
  expect sets.replace(1, relation("x", "y", 1)) fails :not_given_out(1)
  expect sets.replace(0, relation("a", "b", 1)) == 1
  expect sets.replace(0, relation("x", "y", 1)) fails :already_withdrawn(0)

  // A bad number comes before a contradiction.
  number = each(2, -1, Int.min_value(), Int.max_value())
  expect sets.replace(number, relation("a", "b", 2)) fails :not_given_out(_)

  expect sets.statement_count == 2 and groups_of(sets) == ["a b"]
  expect sets.relation("a", "b") == Offset(1) and sets.explain("a", "b")?.numbers() == [1]
}

test "a statement that's replaced by itself becomes the latest" {
  var sets = DisjointSets<Text, Offset>()
  sets.relate("a", "b", Offset(1))
  sets.relate("b", "a", Offset(-1))

  expect sets.replace(0, sets.look_up(0) else never) == 2
  expect sets.explain("a", "b")?.numbers() == [1] and groups_of(sets) == ["b a"]
}

test "a refused replacement leaves the old relation first, and still cited" {
  var sets = DisjointSets<Text, Offset>()
  sets.relate("a", "b", Offset(1))
  sets.relate("c", "b", Offset(2))
  sets.relate("c", "a", Offset(1))

  expect sets.replace(0, relation("a", "b", 9)) fails :relation_differs(_, known)
    and known.numbers() == [2, 1]
  expect sets.look_up(0) == relation("a", "b", 1) and sets.statement_count == 3
  expect sets.explain("a", "b")?.numbers() == [0] and groups_of(sets) == ["a b c"]
  expect sets.numbers_naming("a") == [0, 2] and sets.numbers_naming("b") == [0, 1]
}

test "a refused replacement leaves the old anchor as its group's earliest" {
  var sets = DisjointSets<Text, Offset>()
  sets.anchor("a", Integer.from_int(10))
  sets.anchor("b", Integer.from_int(15))
  sets.relate("a", "b", Offset(5))
  sets.anchor("c", Integer.from_int(0))

  // The first cuts the group in two, and the last is refused by another group.
  expect sets.replace(2, relation("a", "b", 6)) fails :anchors_disagree(_, _, _)
  expect sets.replace(0, anchor("a", 11)) fails :value_differs(_, known)
    and known.numbers() == [1, 2]
  expect sets.replace(0, anchor("c", 1)) fails :value_differs(_, known) and known.numbers() == [3]
  expect sets.explain_value("b")?.numbers() == [0, 2] and groups_of(sets) == ["a b", "c"]
}

test "replacing in a copy leaves the original alone" {
  var original = DisjointSets<Text, Offset>()
  original.relate("a", "b", Offset(1))
  var trial = copy original
  trial.replace(0, relation("a", "b", 2))
  expect trial.relation("a", "b") == Offset(2)
  expect original.relation("a", "b") == Offset(1) and original.numbers_naming("a") == [0]
}

test "a replacement is refused, and later accepted, just as withdrawing and then stating is" {
  var sets = DisjointSets<Text, Offset>()
  sets.relate("a", "b", Offset(1))
  sets.relate("b", "c", Offset(2))
  sets.relate("a", "c", Offset(3))
  var by_hand = copy sets
  by_hand.withdraw(0)
  expect sets.replace(0, relation("a", "b", 5)) fails :relation_differs(_, known)
    and known.numbers() == [2, 1]
  expect by_hand.relate("a", "b", Offset(5)) fails :relation_differs(_, known)
    and known.numbers() == [2, 1]

  sets.withdraw(2)
  by_hand.withdraw(2)
  expect sets.replace(0, relation("a", "b", 5)) == 3
  expect by_hand.relate("a", "b", Offset(5)) == 3
  for either in [sets, by_hand] {
    expect either.relation("a", "c") == Offset(7) and either.explain("a", "c")?.numbers() == [3, 1]
  }
}

test "empty sets have nothing to replace, though they accept the statement" {
  var sets = DisjointSets<Int, Offset>()
  expect sets.replace(0, :relation(Statement {
    from: 1,
    to: 2,
    relation: Offset(1),
  })) fails :not_given_out(0)

  expect sets.relate(1, 2, Offset(1)) == 0
}
