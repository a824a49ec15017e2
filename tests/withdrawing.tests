import big { Integer }
import offsets { DisjointSets, Offset, Permutation }
import ../test/support/samples { permutation }
import ./helpers { groups_of }

test "a refused statement is accepted once the wrong one is withdrawn" {
  var clocks = DisjointSets<Text, Offset>()
  clocks.relate("kitchen", "hall", Offset(5))
  clocks.relate("kitchen", "porch", Offset(2))
  expect clocks.relate("porch", "hall", Offset(4)) fails refusal and refusal.numbers() == [1, 0]

  clocks.withdraw(1)
  expect clocks.relation("porch", "hall") is none and groups_of(clocks) == ["kitchen hall"]
  expect clocks.group("porch") == ["porch"]
  expect clocks.relate("porch", "hall", Offset(4)) == 2
  expect clocks.relation("kitchen", "porch") == Offset(1)
  expect clocks.explain("kitchen", "porch")?.numbers() == [0, 2]
}

test "a statement that only repeated what was known takes over" {
  var sets = DisjointSets<Text, Offset>()
  sets.relate("a", "b", Offset(1))
  sets.relate("b", "c", Offset(2))
  sets.relate("a", "c", Offset(3))
  sets.relate("b", "a", Offset(-1))

  sets.withdraw(0)
  expect sets.relation("a", "b") == Offset(1) and sets.explain("a", "b")?.numbers() == [2, 1]
  expect groups_of(sets) == ["b c a"]

  sets.withdraw(2)
  expect sets.relation("a", "b") == Offset(1) and sets.explain("a", "b")?.numbers() == [3]

  sets.withdraw(3)
  expect sets.relation("a", "b") is none and groups_of(sets) == ["b c"]
}

test "each part of a group takes its values from its own earliest anchor" {
  var sets = DisjointSets<Text, Offset>()
  sets.relate("a", "b", Offset(5))
  sets.anchor("a", Integer.from_int(10))
  sets.anchor("b", Integer.from_int(15))

  sets.withdraw(1)
  expect sets.value("a") == Integer.from_int(10) and sets.explain_value("a")?.numbers() == [2, 0]

  sets.withdraw(0)
  expect sets.value("a") is none
  expect sets.value("b") == Integer.from_int(15) and sets.explain_value("b")?.numbers() == [2]
  expect sets.anchor("a", Integer.from_int(99)) == 3
  expect sets.relate("a", "b", Offset(5)) fails refusal
    and refusal is :anchors_disagree(_, _, _)
    and refusal.numbers() == [3, 2]
}

test "a ring of permutations is walked the other way once it's cut" {
  swap = permutation([0, 2, 1])
  turn = permutation([2, 0, 1])
  var sets = DisjointSets<Text, Permutation>()
  sets.relate("a", "b", permutation([1, 0]))
  sets.relate("b", "c", swap)
  sets.relate("c", "d", turn)
  sets.relate("d", "a", turn)

  sets.withdraw(1)
  chain = sets.explain("b", "c") else panic("they're still connected")
  expect sets.relation("b", "c") == swap and chain.relation == swap
  expect chain.numbers() == [0, 3, 2] and chain.steps.all(step => step.is_reversed)
}

test "only a standing statement can be withdrawn, and its number isn't used again" {
  var sets = DisjointSets<Text, Offset>()
  sets.relate("a", "b", Offset(1))
  sets.relate("b", "a", Offset(-1))
  expect sets.look_up(1).map(fact => "{fact}") == "b to a is -1"
  expect sets.withdraw(2) fails :not_given_out(2)
  expect sets.withdraw(each(-1, Int.min_value(), Int.max_value())) fails :not_given_out(_)

  sets.withdraw(1)
  expect sets.withdraw(1) fails :already_withdrawn(1)
  expect sets.look_up(1) is none and sets.look_up(2) is none and sets.statement_count == 2
  expect sets.relation("a", "b") == Offset(1) and sets.explain("a", "b")?.numbers() == [0]
  expect sets.relate("b", "c", Offset(1)) == 2
}

test "keys and groups are ordered by the standing statements alone" {
  var sets = DisjointSets<Text, Offset>()
  sets.relate("a", "b", Offset(1))
  sets.relate("c", "d", Offset(1))
  sets.relate("b", "a", Offset(-1))
  sets.withdraw(0)
  expect groups_of(sets) == ["c d", "b a"] and sets.group("a") == ["b", "a"]

  // A key that dropped out comes back as a new one.
  sets.withdraw(1)
  sets.relate("e", "c", Offset(1))
  expect groups_of(sets) == ["b a", "e c"]
}

test "clearing a key withdraws all that names it, and leaves a copy alone" {
  var sets = DisjointSets<Text, Offset>()
  sets.relate("a", "hub", Offset(1))
  sets.relate("hub", "b", Offset(2))
  sets.relate("hub", "hub", Offset(0))
  sets.anchor("hub", Integer.from_int(7))
  sets.relate("hub", "c", Offset(4))
  sets.relate("a", "b", Offset(3))
  before = sets
  expect sets.numbers_naming("hub") == [0, 1, 2, 3, 4]
  expect sets.clear("hub") == [0, 1, 2, 3, 4]

  expect sets.relation("a", "b") == Offset(3) and sets.explain("a", "b")?.numbers() == [5]
  expect before.group("hub").all(key => sets.value(key) is none)
  expect groups_of(sets) == ["a b"] and sets.numbers_naming("a") == [5]
  expect sets.clear("hub").is_empty() and sets.clear("stranger").is_empty()
  expect before.value("c") == Integer.from_int(11)
  expect before.explain_value("c")?.numbers() == [3, 4]
}

test "withdrawing from a copy leaves the original alone" {
  var original = DisjointSets<Text, Offset>()
  original.relate("a", "b", Offset(1))
  var trial = copy original
  trial.withdraw(0)
  expect trial.relation("a", "b") is none
  expect original.relation("a", "b") == Offset(1) and original.numbers_naming("a") == [0]
}
