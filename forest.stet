// The union-find itself, on nodes that are numbered from 0.
//
// The smaller tree goes under the larger, so no node is more than log2(n) links from its root.
// Paths are never compressed, which lets a question be answered without changing anything, and
// keeps each link as a record of the statement that made it.

import ./evidence { Statement, Step }
import ./relation { Relation }

type Link<R: Relation> {
  parent: Size,
  // Takes the node's value to its parent's.
  to_parent: R,
  // The statement that joined the two trees, walked from the node's tree to the parent's. Its ends
  // can be any nodes of those trees.
  cause: Step<Size, R>,
}

// A root has no link. `size` counts the node and all that are below it.
type Node<R: Relation> { link: Link<R>?, size: Size }

pub type Forest<R: Relation> {
  nodes: List<Node<R>>,
  // Following `next` from any node goes once around its tree.
  next: List<Size>,
}

pub fn Forest.new() -> Forest<R> { Forest { nodes: [], next: [] } }

// Adds a node in a tree of its own.
pub fn Forest.add(edit self) {
  @next.push(@nodes.size)
  @nodes.push(Node { link: none, size: 1 })
}

pub fn Forest.root(self, node: Size) -> Size {
  var at = node
  while @nodes[at].link is some(link) { at = link.parent }
  at
}

// All the nodes that are in a tree with this one, in increasing order.
pub fn Forest.members(self, node: Size) -> List<Size> {
  var members: List<Size> = [node], at = @next[node]
  while at != node {
    members.push(at)
    at = @next[at]
  }

  members.sort()
  members
}

// The relation that takes a node's value to its root's.
fn Forest.to_root(self, node: Size) -> R {
  var at = node, total = R.identity()
  while @nodes[at].link is some(link) {
    total = total.then(link.to_parent)
    at = link.parent
  }

  total
}

// The relation that takes one node's value to another's, if they're in the same tree.
pub fn Forest.relation(self, from: Size, to: Size) -> R? {
  if @root(from) != @root(to) { return none }
  @to_root(from).then(@to_root(to).inverse())
}

// Joins the two different trees that a statement connects, and returns their root. Its number has
// to be higher than that of any earlier one.
pub fn Forest.join(edit self, number: Size, take statement: Statement<Size, R>) -> ignorable Size {
  is_reversed = @nodes[@root(statement.from)].size > @nodes[@root(statement.to)].size
  cause = Step { number, statement, is_reversed }
  (child, parent) = (@root(cause.start()), @root(cause.end()))
  to_parent = @to_root(cause.start()).inverse().then(cause.relation()).then(@to_root(cause.end()))
  @nodes[parent].size += @nodes[child].size
  @nodes[child].link = Link { parent, to_parent, cause }
  @next.swap(child, parent)  // This splices the two rings into one.
  parent
}

// The statements that lead from one node to another in the same tree.
//
// The statement that first connected them is on the way, and splits it into two shorter ways: up to
// its start, and on from its end. The second waits on a stack, since a way can be very long.
pub fn Forest.path(self, from: Size, to: Size) -> List<Step<Size, R>> {
  var steps = List<Step<Size, R>>(), postponed = List<Leg<R>>()
  var at = from, goal = to
  loop {
    if at != goal {
      first = @first_connection(at, goal)
      start = first.start()
      postponed.push(Leg { first, goal })
      goal = start
    } else {
      leg = postponed.pop() else return steps
      (at, goal) = (leg.first.end(), leg.goal)
      steps.push(leg.first)
    }
  }
}

// A part of a way, of which only the first step is known.
type Leg<R: Relation> { first: Step<Size, R>, goal: Size }

// The statement that put two different nodes in one tree, walked from the side of `from`.
//
// That's the newest link between them. Links get newer toward the root, so if the older one is
// always climbed first, the two climbs meet just after it.
fn Forest.first_connection(self, from: Size, to: Size) -> Step<Size, R> {
  var near = from, far = to
  loop {
    if @is_linked_earlier(near, far) {
      link = @nodes[near].link else never
      if link.parent == far { return link.cause }
      near = link.parent
    } else {
      link = @nodes[far].link else panic("the two nodes are in one tree")
      if link.parent == near {
        return Step { ..link.cause, is_reversed: not link.cause.is_reversed }
      }

      far = link.parent
    }
  }
}

fn Forest.is_linked_earlier(self, node: Size, other: Size) -> Bool {
  link = @nodes[node].link else return false
  other_link = @nodes[other].link else return true
  link.cause.number < other_link.cause.number
}
