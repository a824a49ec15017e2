// The union-find itself, on nodes that are numbered from 0.
//
// The smaller tree goes under the larger, so no node is more than log2(n) links from its root.
// Paths are never compressed, which lets a question be answered without changing anything.

import ./relation { Relation }

// `to_parent` takes the node's value to its parent's.
type Link<R: Relation> { parent: Size, to_parent: R }

// A root has no link. `size` counts the node and all that are below it.
type Node<R: Relation> { link: Link<R>?, size: Size }

pub type Forest<R: Relation> { nodes: List<Node<R>> }

pub fn Forest.new() -> Forest<R> { Forest { nodes: [] } }

// Adds a node in a tree of its own.
pub fn Forest.add(edit self) { @nodes.push(Node { link: none, size: 1 }) }

pub fn Forest.root(self, node: Size) -> Size {
  var at = node
  while @nodes[at].link is some(link) { at = link.parent }
  at
}

// The relation that takes a node's value to its root's.
fn Forest.to_root(self, node: Size) -> R {
  var at = node, total = R.identity()
  while @nodes[at].link is some(link) {
    total = total.then(link.to_parent)
    at = link.parent
  }

  total
}

// The relation that takes one node's value to another's, if they're in the same tree.
pub fn Forest.relation(self, from: Size, to: Size) -> R? {
  if @root(from) != @root(to) { return none }
  @to_root(from).then(@to_root(to).inverse())
}

// Joins two different trees, so that `relation` takes the value of `from` to that of `to`.
pub fn Forest.join(edit self, from: Size, to: Size, relation: R) {
  (from_root, to_root) = (@root(from), @root(to))
  across = @to_root(from).inverse().then(relation).then(@to_root(to))
  if @nodes[from_root].size <= @nodes[to_root].size {
    @attach(from_root, Link { parent: to_root, to_parent: across })
  } else {
    @attach(to_root, Link { parent: from_root, to_parent: across.inverse() })
  }
}

fn Forest.attach(edit self, child: Size, take link: Link<R>) {
  @nodes[link.parent].size += @nodes[child].size
  @nodes[child].link = link
}
