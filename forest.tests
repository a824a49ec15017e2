import ./relations/parity { Parity }

fn Forest.depth(self, node: Size) -> Int {
  if @nodes[node].link is some(link) { 1 + @depth(link.parent) } else { 0 }
}

test "a line of nodes makes a shallow tree, whichever way it's joined" {
  is_forward = each(true, false)
  var forest = Forest<Parity>()
  for _ in 0..1000 { forest.add() }
  for node in 1..1000 {
    (from, to) = if is_forward { (node - 1, node) } else { (node, node - 1) }
    forest.join(node, Statement { from, to, relation: :same })
  }

  expect every node in 0..1000 { forest.depth(node) <= 2 }
}

test "a dissolved tree can be joined again by statements that are older than another tree's" {
  var forest = Forest<Parity>()
  for _ in 0..5 { forest.add() }
  forest.join(0, Statement { from: 0, to: 1, relation: :same })
  forest.join(1, Statement { from: 1, to: 2, relation: :opposite })
  forest.join(2, Statement { from: 3, to: 4, relation: :opposite })
  tree = forest.tree(1)
  expect tree.members == [0, 1, 2]
  forest.dissolve(tree, _ => {})
  expect every node in 0..3 { forest.members(node) == [node] and forest.root(node) == node }
  expect forest.members(3) == [3, 4] and forest.relation(3, 4) == Parity.opposite

  forest.join(1, Statement { from: 1, to: 2, relation: :opposite })
  forest.join(3, Statement { from: 2, to: 3, relation: :same })
  expect forest.path(1, 4).map(step => step.number) == [1, 3, 2]
}
