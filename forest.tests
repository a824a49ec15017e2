import ./relations/parity { Parity }

fn Forest.depth(self, node: Size) -> Int {
  if @nodes[node].link is some(link) { 1 + @depth(link.parent) } else { 0 }
}

test "a line of nodes makes a shallow tree, whichever way it's joined" {
  is_forward = each(true, false)
  var forest = Forest<Parity>()
  for _ in 0..1000 { forest.add() }
  for node in 1..1000 {
    (from, to) = if is_forward { (node - 1, node) } else { (node, node - 1) }
    forest.join(node, Statement { from, to, relation: :same })
  }

  expect every node in 0..1000 { forest.depth(node) <= 2 }
}
