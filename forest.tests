import ./relations/parity { Parity }

fn Forest.depth(self, node: Size) -> Int {
  if @nodes[node].link is some(link) { 1 + @depth(link.parent) } else { 0 }
}

test "a line of nodes makes a shallow tree, whichever way it's joined" {
  is_forward = each(true, false)
  var forest = Forest<Parity>()
  for _ in 0..1000 { forest.add() }
  for node in 1..1000 {
    if is_forward { forest.join(node - 1, node, :same) } else { forest.join(node, node - 1, :same) }
  }

  expect every node in 0..1000 { forest.depth(node) <= 2 }
}
