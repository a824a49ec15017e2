import big { Integer }
import offsets { DisjointSets, Offset }

test "a statement is looked up as it was made, even if it only repeated what was known" {
  var sets = DisjointSets<Text, Offset>()
  sets.relate("a", "b", Offset(1))
  sets.relate("b", "a", Offset(-1))
  sets.anchor("a", Integer.from_int(10))
  sets.anchor("b", Integer.from_int(11))
  expect sets.look_up(1) is some(:relation(stated))
    and stated.from == "b"
    and stated.to == "a"
    and stated.relation == Offset(-1)
  expect sets.look_up(3) is some(:anchor(anchor))
    and anchor.key == "b"
    and anchor.value == Integer.from_int(11)
  expect sets.look_up(0).map(fact => "{fact}") == "a to b is +1"
  expect sets.look_up(2).map(fact => "{fact}") == "a is 10"
}

test "a number that hasn't been given out has no statement" {
  var sets = DisjointSets<Text, Offset>()
  sets.relate("a", "b", Offset(1))
  expect sets.relate("a", "b", Offset(2)) fails _
  expect sets.look_up(each(1, -1, Int.min_value(), Int.max_value())) is none
}

test "the statements that name a key are listed lowest first, each once" {
  var sets = DisjointSets<Text, Offset>()
  sets.relate("a", "b", Offset(1))
  sets.relate("b", "b", Offset(0))
  sets.relate("a", "c", Offset(2))
  sets.anchor("b", Integer.from_int(7))
  expect sets.relate("b", "c", Offset(5)) fails _
  sets.relate("b", "c", Offset(1))
  expect sets.numbers_naming("b") == [0, 1, 3, 4]
  expect sets.numbers_naming("c") == [2, 4]
  expect sets.numbers_naming("stranger").is_empty()
}
