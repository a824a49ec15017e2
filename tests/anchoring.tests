import big { Integer }
import offsets { DisjointSets, Offset, Parity, Permutation }
import ../test/support/samples { permutation }

test "an anchor gives values to its group, including keys that join later" {
  var clocks = DisjointSets<Text, Offset>()
  clocks.relate("a", "b", Offset(5))
  expect clocks.value("a") is none and clocks.explain_value("a") is none
  expect clocks.anchor("b", Integer.from_int(100)) == 1
  clocks.relate("c", "a", Offset(-2))
  expect clocks.value("a") == Integer.from_int(95) and clocks.value("c") == Integer.from_int(97)
  expect clocks.value("d") is none

  derivation = clocks.explain_value("c") else panic("it has a value")
  expect derivation.anchor.key == "b" and derivation.value == Integer.from_int(97)
  expect derivation.numbers() == [1, 0, 2]
}

test "a second anchor has to agree with the first" {
  var sets = DisjointSets<Int, Parity>()
  sets.anchor(1, true)
  sets.relate(1, 2, :opposite)
  expect sets.anchor(2, true) fails :value_differs(stated, known)
    and stated.value
    and not known.value
    and known.numbers() == [0, 1]
  expect sets.anchor(2, false) == 2
}

test "two anchored groups join only if their anchors agree" {
  var sets = DisjointSets<Int, Parity>()
  sets.relate(1, 2, :opposite)
  sets.anchor(4, true)
  sets.relate(3, 4, :same)
  sets.anchor(1, true)
  expect sets.relate(2, 3, :same) fails contradiction
    and contradiction is :anchors_disagree(_, _, _)
    and contradiction.numbers() == [3, 0, 1, 2]
  expect not sets.is_connected(2, 3)

  sets.relate(2, 3, :opposite)
  expect sets.value(2) == false and sets.explain_value(1)?.anchor_number == 1
}

test "values don't settle a relation, and don't excuse a wrong one" {
  swap = permutation([0, 2, 1])
  var sets = DisjointSets<Text, Permutation>()
  sets.anchor("a", 0)
  sets.anchor("b", 0)
  expect sets.relation("a", "b") is none
  sets.relate("a", "b", swap)
  expect sets.relate("a", "b", Permutation.identity()) fails :relation_differs(_, _)
}
