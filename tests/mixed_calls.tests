// Short stories in which stating, withdrawing, replacing and clearing follow each other.

import big { Integer }
import offsets { Anchor, DisjointSets, Offset, Parity, Permutation }
import ../test/support/samples { permutation }
import ./helpers { groups_of, relation }

test "a group can be withdrawn from and cleared after a refused replacement" {
  var sets = DisjointSets<Text, Offset>()
  sets.relate("a", "b", Offset(1))
  sets.relate("b", "c", Offset(2))
  sets.relate("a", "c", Offset(3))
  sets.anchor("c", Integer.from_int(10))
  expect sets.replace(0, relation("a", "b", 5)) fails :relation_differs(_, known)
    and known.numbers() == [2, 1]

  sets.withdraw(1)
  expect sets.value("b") == Integer.from_int(8) and sets.explain_value("b")?.numbers() == [3, 2, 0]
  expect groups_of(sets) == ["a b c"]

  expect sets.clear("a") == [0, 2]
  expect sets.value("b") is none and groups_of(sets) == ["c"]
}

test "a key's only statement outlasts a replacement that contradicts itself" {
  var sets = DisjointSets<Text, Offset>()
  sets.relate("a", "a", Offset(0))
  sets.relate("b", "c", Offset(1))
  expect sets.replace(0, relation("d", "d", 1)) fails :relation_differs(_, known)
    and known.numbers().is_empty()
  expect groups_of(sets) == ["a", "b c"] and sets.numbers_naming("a") == [0]

  expect sets.replace(0, relation("c", "a", 2)) == 2
  expect sets.relation("b", "a") == Offset(3) and sets.explain("b", "a")?.numbers() == [1, 2]
  expect groups_of(sets) == ["b c a"]
}

test "spare anchors take over once a list has split their group" {
  var sets = DisjointSets<Text, Parity>()
  sets.anchor("a", true)
  sets.relate("a", "b", :opposite)
  sets.relate("b", "c", :opposite)
  sets.anchor("c", true)
  sets.anchor("b", false)

  sets.withdraw_all([2, 0])
  expect sets.value("a") == true and sets.explain_value("a")?.numbers() == [4, 1]
  expect sets.relate("b", "c", :same) fails refusal
    and refusal is :anchors_disagree(_, _, _)
    and refusal.numbers() == [4, 3]
  expect groups_of(sets) == ["a b", "c"]
}

test "a value that a permutation leaves put is replaced by one that it moves" {
  var sets = DisjointSets<Text, Permutation>()
  sets.relate("a", "b", permutation([1, 2, 0]))
  sets.anchor("a", 7)
  expect sets.value("b") == 7
  expect sets.anchor("b", 0) fails refusal and refusal.numbers() == [1, 0]

  expect sets.replace(1, :anchor(Anchor { key: "a", value: 2 })) == 2
  expect sets.value("b") == 0 and sets.explain_value("b")?.numbers() == [2, 0]
}

test "a refused statement is accepted once all that the refusal cites is withdrawn" {
  var sets = DisjointSets<Text, Offset>()
  sets.relate("a", "b", Offset(1))
  sets.anchor("a", Integer.from_int(0))
  sets.anchor("c", Integer.from_int(9))
  sets.relate("c", "d", Offset(1))
  sets.anchor("d", Integer.from_int(10))
  _ = sets.relate("b", "d", Offset(1)) catch refusal {
    expect refusal.numbers() == [1, 0, 2, 3]
    sets.withdraw_all(refusal.numbers())
  }

  expect sets.relate("b", "d", Offset(1)) == 5
  expect sets.value("b") == Integer.from_int(9) and sets.explain_value("b")?.numbers() == [4, 5]
  expect groups_of(sets) == ["d b"]
}

test "sets that have been emptied keep only their count" {
  var sets = DisjointSets<Text, Offset>()
  sets.relate("a", "b", Offset(1))
  sets.anchor("b", Integer.from_int(5))
  sets.withdraw_all([1, 0])
  expect sets.groups().is_empty() and sets.statement_count == 2
  expect sets.withdraw_all([1, 0]) fails error
    and "{error}" == "can't withdraw #1: it's already withdrawn"

  expect sets.relate("b", "a", Offset(9)) == 2
  expect sets.value("a") is none and sets.value("b") is none and groups_of(sets) == ["b a"]
}
