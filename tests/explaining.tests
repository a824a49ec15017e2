import offsets { DisjointSets, Offset, Parity, Statement }

test "a chain has the statements as they were made, in the order of the path" {
  var sets = DisjointSets<Text, Offset>()
  expect sets.relate("c", "d", Offset(100)) == 0
  expect sets.relate("a", "b", Offset(1)) == 1
  expect sets.relate("b", "aside", Offset(7)) == 2
  expect sets.relate("c", "b", Offset(10)) == 3

  chain = sets.explain("a", "d") else panic("they're connected")
  expect chain.relation == Offset(91) and chain.numbers() == [1, 3, 0]
  expect chain.steps.map(step => step.is_reversed) == [false, true, false]
  expect chain.steps[1].statement == Statement { from: "c", to: "b", relation: Offset(10) }
  expect chain.steps[1].start() == "b" and chain.steps[1].end() == "c"
  expect chain.steps[1].relation() == Offset(-10)
  expect sets.explain("d", "a")?.numbers() == [0, 3, 1]
}

test "a key needs no statements to relate to itself, and strangers have no chain" {
  var sets = DisjointSets<Int, Parity>()
  sets.relate(1, 2, :same)
  key = each(1, 9)
  expect sets.explain(key, key) is some(chain) and chain.steps.is_empty()
  expect sets.explain(key, 3) is none
}

test "a refusal has the chain that it contradicts, and takes no number" {
  var sets = DisjointSets<Int, Parity>()
  for key in 0..3 { sets.relate(key, key + 1, :opposite) }
  expect sets.relate(2, 0, :opposite) fails :relation_differs(stated, known)
    and stated == Statement<Int, Parity> { from: 2, to: 0, relation: :opposite }
    and known.relation == :same
    and known.numbers() == [1, 0]
  expect sets.statement_count == 3
}

test "a statement that adds nothing gets a number, and is never cited" {
  var sets = DisjointSets<Int, Parity>()
  sets.relate(1, 2, :opposite)
  sets.relate(2, 3, :opposite)
  expect sets.relate(1, 3, :same) == 2
  expect sets.explain(1, 3)?.numbers() == [0, 1]
}
