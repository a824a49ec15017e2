import offsets { DisjointSets, Parity }
import ./helpers { groups_of }

test "groups list their keys in the order that they were first named" {
  var sets = DisjointSets<Text, Parity>()
  sets.relate("d", "b", :same)
  sets.anchor("alone", true)
  sets.relate("c", "a", :opposite)
  sets.relate("a", "d", :same)
  expect sets.group("c") == ["d", "b", "c", "a"]
  expect sets.group("stranger") == ["stranger"]
  expect groups_of(sets) == ["d b c a", "alone"]
}

test "a refused statement adds no key" {
  var sets = DisjointSets<Int, Parity>()
  expect sets.relate(1, 1, :opposite) fails :relation_differs(_, _)
  expect sets.groups().is_empty()
}

test "groups are listed by their first keys, whatever their sizes" {
  var sets = DisjointSets<Text, Parity>()
  sets.relate("y", "x", :same)
  sets.anchor("z", true)
  sets.relate("c", "b", :same)
  sets.relate("a", "b", :same)
  expect groups_of(sets) == ["y x", "z", "c b a"]
}
