// The union-find itself, on nodes that are numbered from 0.
//
// The smaller tree goes under the larger, so no node is more than log2(n) links from its root.
// Paths are never compressed, which lets a question be answered without changing anything, and
// keeps each link as a record of the statement that made it.

part proofs/forest, proofs/history, proofs/parts, proofs/rings, proofs/stretches

import ./evidence { Statement, Step, ideal_of, leads, visits_once }
import ./ideal { Ideal, ideal, ideal_value }
import ./laws { adds_up }
import ./relation { Relation, is_lawful }

type Link<R: Relation> {
  parent: Size,
  // Takes the node's value to its parent's.
  to_parent: R,
  // The statement that joined the two trees, walked from the node's tree to the parent's. Its ends
  // can be any nodes of those trees.
  cause: Step<Size, R>,
}

// A root has no link. `size` counts the node and all that are below it.
type Node<R: Relation> { link: Link<R>?, size: Size }

pub type Forest<R: Relation> {
  nodes: List<Node<R>>,
  // Following `next` from any node goes once around its tree.
  next: List<Size>,
  // For each root, the number of the statement that made its tree's newest link, or else -1.
  pub readonly newest: ProofOnly<List<Int>>,
  // What climbing from each node would find: its root, and the relation that leads there.
  pub readonly roots: ProofOnly<List<Size>>,
  pub readonly to_roots: ProofOnly<List<Ideal<R>>>,
  rings: ProofOnly<Rings>,
  history: ProofOnly<History>,
}
  claim @roots.size == @nodes.size and @to_roots.size == @nodes.size and @newest.size == @nodes.size
  claim every node in 0..@nodes.size {
    if @nodes[node].link is some(link) {
      link.parent < @nodes.size
        and @roots[node] == @roots[link.parent]
        and adds_up(ideal(link.to_parent), @to_roots[link.parent], @to_roots[node])
    } else {
      @roots[node] == node and identical(@to_roots[node], Ideal<R>.identity())
    }
  }
  claim every root in @roots { root < @nodes.size and @nodes[root].link is none }
  // A root's size counts its tree, and each link leads to at least twice the size.
  claim every node in 0..@nodes.size {
    1 <= @nodes[node].size <= @nodes.size
      and if @nodes[node].link is some(link) {
        2 * @nodes[node].size <= @nodes[link.parent].size
      } else {
        @nodes[node].size == @roots.count_of(node)
      }
  }
  claim @rings.describes(@next, @roots)
  claim @history.is_consistent(@roots, @newest) and @history.explains(@nodes, @roots)

// One tree's nodes, in increasing order.
pub type Tree { pub readonly root: Size, pub readonly members: List<Size> }
  claim has_no_repeats(@members)

// What a node held before its tree was dissolved.
pub type SavedNode<R: Relation> { node: Node<R>, next: Size }

pub fn Forest.new() -> Forest<R> {
  claim result.roots.size == 0

  Forest {
    nodes: [],
    next: [],
    newest: proof_only([]),
    roots: proof_only([]),
    to_roots: proof_only([]),
    rings: proof_only(Rings { positions: [] }),
    history: proof_only(History { times: [] }),
  }
}

// Adds a node in a tree of its own.
pub fn Forest.add(edit self) {
  claim @roots == old @roots + [old @roots.size] and @newest == old @newest + [-1]
  claim identical(@to_roots, old @to_roots + [Ideal<R>.identity()])
  claim every node in 0..@roots.size { identical(@cause(node), (old self).cause(node)) }

  @newest = proof_only(@newest + [-1])
  @rings = proof_only(@rings.added())
  @roots = proof_only(@roots + [@nodes.size])
  @to_roots = proof_only(@to_roots + [Ideal<R>.identity()])
  @next.push(@nodes.size)
  @nodes.push(Node { link: none, size: 1 })
}

pub fn Forest.root(self, node: Size) -> Size {
  require node < @nodes.size
  claim result == @roots[node]

  var at = node
  while @nodes[at].link is some(link) {
    decreases @nodes.size - @nodes[at].size

    at = link.parent
  }

  at
}

// All the nodes that are in a tree with this one, in increasing order.
pub fn Forest.members(self, node: Size) -> List<Size> {
  require node < @nodes.size
  claim every member in result { member < @roots.size and @roots[member] == @roots[node] }
  claim every other, root in @roots {
    if root == @roots[node] { result.has(other) }
  }

  claim every j in 0..result.size {
    every i in 0..j { result[i] < result[j] }
  }

  var members: List<Size> = [node], at = @next[node]
  while at != node {
    spec passed = if at == node {
      @rings.length(@roots, node)
    } else {
      @rings.distance(@roots, node, at)
    }

    invariant at < @roots.size and @roots[at] == @roots[node] and members.size == passed
    invariant every i, member in members {
      member < @roots.size
        and @roots[member] == @roots[node]
        and @rings.distance(@roots, node, member) == i
    }

    decreases @rings.length(@roots, node) - members.size

    // The next node is one further around the ring.
    proof @rings.goes_on(@next, @roots, node, at)
    members.push(at)
    at = @next[at]
  }

  prove every other, root in @roots {
    if root == @roots[node] { members.has(other) }
  } by {
    @rings.distances_differ(
      @next,
      @roots,
      node,
      other,
      members[@rings.distance(@roots, node, other)],
    )
  }

  // No two are at the same distance, so sorting leaves no ties.
  prove every j in 0..members.size {
    every i in 0..j { members[i] != members[j] }
  }

  members.sort()
  members
}

// The tree that a node is in.
pub fn Forest.tree(self, node: Size) -> Tree {
  require node < @nodes.size
  claim result.root == @roots[node] and @has_tree(result)

  Tree { root: @root(node), members: @members(node) }
}

// The relation that takes a node's value to its root's.
fn Forest.to_root(self, node: Size) -> R {
  require node < @nodes.size
  claim if is_lawful<R>() { identical(ideal(result), @to_roots[node]) }

  proof laws.by_identity(@to_roots[node])
  var at = node, total = R.identity()
  while @nodes[at].link is some(link) {
    invariant at < @nodes.size and adds_up(ideal(total), @to_roots[at], @to_roots[node])
    decreases @nodes.size - @nodes[at].size

    // The real composition is the ideal one, if it returns.
    proof laws.real_then(total, link.to_parent)
    proof laws.in_a_row(
      ideal(total),
      ideal(link.to_parent),
      @to_roots[node],
      @to_roots[at],
      @to_roots[link.parent],
    )
    total = total.then(link.to_parent)
    at = link.parent
  }

  proof laws.cancel(ideal(total))
  total
}

// The relation that takes one node's value to another's, if they're in the same tree.
pub fn Forest.relation(self, from: Size, to: Size) -> R? {
  require from < @nodes.size and to < @nodes.size
  claim (result is not none) == (@roots[from] == @roots[to])
  claim if result is some(relation) { @implies(from, to, ideal(relation)) }

  if @root(from) != @root(to) { return none }
  (up, down) = (@to_root(from), @to_root(to))
  proof {
    laws.real_inverse(down)
    laws.real_then(up, down.inverse())
    laws.solved(@to_roots[from].then(@to_roots[to].inverse()), @to_roots[from], @to_roots[to])
  }

  up.then(down.inverse())
}

// Joins the two different trees that a statement connects, and returns their root. Its number has
// to be higher than that of any link in them.
internal fn Forest.join(
  edit self,
  number: Size,
  take statement: Statement<Size, R>,
) -> ignorable Size {
  spec from = (old statement).from
  spec to = (old statement).to
  require statement.from < @nodes.size and statement.to < @nodes.size
  proved require number > @newest[@roots[statement.from]] and number > @newest[@roots[statement.to]]
  proved require every node in 0..@roots.size {
    if @cause(node) is some(step) { step.number != number }
  }

  claim @roots.size == old @roots.size and @newest == (old @newest).with_item_at(result, number)
  claim result == (old @roots)[from] or result == (old @roots)[to]
  claim every node, root in old @roots {
    @roots[node]
      == if root == (old @roots)[from] or root == (old @roots)[to] { result } else { root }
  }

  claim @implies(from, to, ideal((old statement).relation))
  claim @keeps_relations_of(old self)
  claim @keeps_values_of(old self)
  claim (old self).is_part_of(self)
  claim every node, root in old @roots {
    root == (old @roots)[from] or root == (old @roots)[to] or @matches_at(old self, node)
  }

  claim every node in 0..@roots.size {
    identical(@cause(node), (old self).cause(node))
      or (@cause(node) is some(step)
        and step.number == number
        and identical(step.statement, old statement))
  }

  is_reversed = @nodes[@root(statement.from)].size > @nodes[@root(statement.to)].size
  cause = Step { number, statement, is_reversed }
  (child, parent) = (@root(cause.start()), @root(cause.end()))

  // This isn't a `proved require`, which would make each importer's release prove the package again
  // for their own relation, and fail if it couldn't.
  if child == parent { panic("only different trees are joined") }

  to_parent = @bridge(cause)
  spec before = @to_roots
  spec after = rerooted(@roots, @to_roots, child, ideal(to_parent))
  proof @is_part_of_join(child, parent, ideal(to_parent))
  proof rerooting_keeps_answers(@roots, before, child, parent, ideal(to_parent))
  prove adds_up(ideal(to_parent), after[parent], after[child]) by { laws.cancel(ideal(to_parent)) }

  prove every node in 0..@nodes.size {
    if @nodes[node].link is some(link) {
      adds_up(ideal(link.to_parent), after[link.parent], after[node])
    }
  } by {
    if @nodes[node].link is some(link) {
      laws.extended(
        ideal(link.to_parent),
        before[node],
        before[link.parent],
        ideal(to_parent),
        after[node],
        after[link.parent],
      )
    }
  }

  prove adds_up(ideal(cause.statement.relation), after[to], after[from]) by {
    laws.bridged(ideal_of(cause), before[cause.start()], before[cause.end()], after[cause.start()])
    laws.turned_around(ideal(cause.statement.relation), after[from], after[to])
  }

  spec new_cause = cause
  @newest = proof_only(@newest.with_item_at(parent, number))
  @history = proof_only(@history.joined(@roots, number))
  @to_roots = proof_only(after)
  proof @rings.keeps_up_with_join(@next, @roots, child, parent)
  @rings = proof_only(@rings.spliced(@roots, child, parent))
  @roots = proof_only(merged(@roots, child, parent))
  @nodes[parent].size += @nodes[child].size
  @nodes[child].link = Link { parent, to_parent, cause }
  proof {
    (old @history).stays_consistent(old @roots, old @newest, child, parent, number)
    (old @history).keeps_up_with_join(
      old @nodes,
      @nodes,
      old @roots,
      old @newest,
      child,
      parent,
      new_cause,
    )
  }

  @next.swap(child, parent)  // This splices the two rings into one.
  parent
}

// Takes a tree apart, so that each of its members is in a tree of its own. What each one held is
// passed to `keep`, in their order.
internal fn Forest.dissolve(edit self, tree: Tree, keep: fn(take SavedNode<R>)) {
  spec root = tree.root
  proved require @has_tree(tree)
  claim @roots.size == old @roots.size and @is_part_of(old self)
  claim every other, former in old @roots {
    if former == root {
      @roots[other] == other and @newest[other] == -1 and @cause(other) is none
    } else {
      @roots[other] == former
        and @newest[other] == (old @newest)[other]
        and @matches_at(old self, other)
    }
  }

  claim @is_dissolved(old self, root)

  prove @next.size == @nodes.size
  proof @dissolving_leaves_a_part(root)
  members = tree.members
  for done, member in members {
    invariant @nodes.size == old @nodes.size and @next.size == @nodes.size
    invariant every other in 0..@nodes.size {
      if members[..done].has(other) {
        @nodes[other].link is none and @nodes[other].size == 1 and @next[other] == other
      } else {
        identical(@nodes[other], (old @nodes)[other]) and @next[other] == (old @next)[other]
      }
    }

    prove not members[..done].has(member)
    keep(SavedNode {
      node: replace(edit @nodes[member], Node { link: none, size: 1 }),
      next: replace(edit @next[member], member),
    })
  }

  prove identical(@nodes, reset(old @nodes, @roots, root, Node<R> { link: none, size: 1 }))
  prove identical(@next, unlinked(old @next, @roots, root))
  proof @rings.keeps_up_with_dissolve(old @next, @next, @roots, root)
  proof @history.keeps_up_with_dissolve(old @nodes, @nodes, @roots, @newest, root)
  @rings = proof_only(@rings.dissolved(@roots, root))
  @newest = proof_only(reset(@newest, @roots, root, -1))
  @to_roots = proof_only(reset(@to_roots, @roots, root, Ideal<R>.identity()))
  @roots = proof_only(separated(@roots, root))
}

// Moves a dissolved tree back to where it was in `whole`, however its members have been joined to
// each other since.
internal fn Forest.put_back(
  edit self,
  tree: Tree,
  take saved: List<SavedNode<R>>,
  whole: ProofOnly<Forest<R>>,
) {
  proved require whole.has_tree(tree) and whole.is_saved_in(tree.members, saved)
  proved require @matches_outside(whole, tree.root)
  claim identical(self, whole)
  claim never allocates  // So no relation is copied or composed.

  members = tree.members
  for done, former in take saved {
    invariant @nodes.size == whole.nodes.size and @next.size == whole.next.size
    invariant every node, root in whole.roots {
      if root != tree.root or members[..done].has(node) { @matches_at(whole, node) }
    }

    @next[members[done]] = former.next
    @nodes[members[done]] = take former.node
  }

  prove identical(@nodes, whole.nodes) and identical(@next, whole.next)
  @newest = proof_only(whole.newest)
  @roots = proof_only(whole.roots)
  @to_roots = proof_only(whole.to_roots)
  @rings = proof_only(whole.rings)
  @history = proof_only(whole.history)
}

// Takes a statement again after its tree in `whole` was dissolved. It only makes a link if its
// nodes are still apart. `inline` is a workaround (AGENTS.md).
internal inline fn Forest.rejoin(
  edit self,
  number: Size,
  take statement: Statement<Size, R>,
  whole: ProofOnly<Forest<R>>,
) {
  spec stated = old statement
  proved require @is_part_of(whole) and whole.roots.size == @roots.size
  proved require whole.implies(statement.from, statement.to, ideal(statement.relation))
  proved require every node in 0..@roots.size {
    if whole.connects(node, statement.from) { @newest[node] < number }
  }

  proved require every node in 0..@roots.size {
    if @cause(node) is some(step) and step.number == number {
      step.statement.from == statement.from and step.statement.to == statement.to
    }
  }

  claim @roots.size == old @roots.size and @is_part_of(whole) and @connects(stated.from, stated.to)
  claim every a in 0..@roots.size {
    every b in 0..@roots.size {
      if (old self).connects(a, b) { @connects(a, b) }
    }
  }

  claim every node in 0..@roots.size {
    if whole.connects(node, stated.from) {
      @newest[node] <= number
    } else {
      @roots[node] == (old @roots)[node]
        and @newest[node] == (old @newest)[node]
        and @matches_at(old self, node)
    }
  }

  claim every node in 0..@roots.size {
    identical(@cause(node), (old self).cause(node))
      or (@cause(node) is some(step)
        and step.number == number
        and identical(step.statement, stated))
  }

  if @root(statement.from) == @root(statement.to) { return }
  prove every node in 0..@roots.size {
    if @cause(node) is some(step) { step.number != number }
  } by {
    @cause_is_inside(node)
  }

  prove every node, root in @roots { whole.connects(node, root) }
  @join(number, statement)
  proof @stays_part(old self, whole, stated.from, stated.to, ideal(stated.relation))
}

// The relation that a step implies from its start's root to its end's.
fn Forest.bridge(self, step: Step<Size, R>) -> R {
  require step.start() < @nodes.size and step.end() < @nodes.size
  claim if is_lawful<R>() {
    identical(
      ideal(result),
      @to_roots[step.start()].inverse().then(ideal_of(step)).then(@to_roots[step.end()]),
    )
  }

  (down, across, up) = (@to_root(step.start()), step.relation(), @to_root(step.end()))

  // Each real call gives the ideal answer, if it returns.
  proof {
    laws.real_inverse(down)
    laws.real_then(down.inverse(), across)
    laws.real_then(down.inverse().then(across), up)
  }

  down.inverse().then(across).then(up)
}

// The statements that lead from one node to another in the same tree.
//
// The statement that first connected them is on the way, and splits it into two shorter ways: up to
// its start, and on from its end. The second waits on a stack, since a way can be very long.
internal fn Forest.path(self, from: Size, to: Size) -> List<Step<Size, R>> {
  proved require @connects(from, to)
  claim terminates
  claim never panics
  claim leads(result, from, to) and visits_once(result)
  claim every step in result { @has_cause(step) }

  var steps = List<Step<Size, R>>(), postponed = List<Leg<R>>()
  var at = from, goal = to
  loop {
    // The steps so far lead to `at`, and each postponed leg starts where the one above it will end.
    invariant leads(steps, from, at)
    invariant every leg in postponed { @has_cause(leg.first) }
    invariant goal == if postponed.last() is some(leg) { leg.first.start() } else { to }
    invariant every i, leg in postponed {
      leg.goal == if i > 0 { postponed[i - 1].first.start() } else { to }
    }

    invariant every leg in postponed {
      @connects(leg.first.end(), leg.goal) and @connects(leg.first.start(), leg.goal)
    }

    // The stretches of the way share no node, so no step comes back to one.
    invariant visits_once(steps) and @keeps_apart(steps, at, goal, postponed)
    decreases @history.work(at, goal)
      + postponed.sum(leg => @history.work(leg.first.end(), leg.goal))

    if at != goal {
      first = @first_connection(at, goal)
      proof @history.splits(at, first.start(), first.end(), goal)
      proof @postponing_keeps_apart(steps, at, goal, postponed, first)
      start = first.start()
      postponed.push(Leg { first, goal })
      goal = start
    } else {
      proof @stepping_keeps_apart(steps, at, postponed)
      leg = postponed.pop() else return steps
      (at, goal) = (leg.first.end(), leg.goal)
      steps.push(leg.first)
    }
  }
}

// A part of a way, of which only the first step is known.
type Leg<R: Relation> { first: Step<Size, R>, goal: Size }

// The statement that put two different nodes in one tree, walked from the side of `from`.
//
// That's the newest link between them. Links get newer toward the root, so if the older one is
// always climbed first, the two climbs meet just after it.
fn Forest.first_connection(self, from: Size, to: Size) -> Step<Size, R> {
  proved require @connects(from, to) and from != to
  claim terminates
  claim never panics
  claim @has_cause(result)
  claim @connects(from, result.start()) and @connects(from, result.end())
  claim -1 <= @history.time(from, result.start()) < @history.time(from, to)
  claim -1 <= @history.time(result.end(), to) < @history.time(from, to)

  var near = from, far = to
  loop {
    invariant near != far and @connects(from, near) and @connects(from, far)

    // Both climbs have only used links that are older than any they could take next.
    invariant @is_before_links(@history.time(from, near), near, far)
      and @is_before_links(@history.time(to, far), near, far)
    decreases 2 * @nodes.size - @nodes[near].size - @nodes[far].size

    if @is_linked_earlier(near, far) {
      link = @nodes[near].link else never
      proof @climbs(from, near, to, far)
      if link.parent == far { return link.cause }
      near = link.parent
    } else {
      link = @nodes[far].link else panic("the two nodes are in one tree")
      proof @climbs(to, far, from, near)
      proof @history.is_symmetric(@roots, @newest, from, to)
      if link.parent == near {
        return Step { ..link.cause, is_reversed: not link.cause.is_reversed }
      }

      far = link.parent
    }
  }
}

fn Forest.is_linked_earlier(self, node: Size, other: Size) -> Bool {
  link = @nodes[node].link else return false
  other_link = @nodes[other].link else return true
  link.cause.number < other_link.cause.number
}

// No node is more than log2(n) links from its root.
pub proof fn Forest.is_shallow(self, node: Size) {
  require node < @nodes.size
  claim @nodes[node].size * (1 << @links_to_root(node)) <= @nodes.size
  claim 1 << @links_to_root(node) <= @nodes.size
  decreases @nodes.size - @nodes[node].size

  if @nodes[node].link is some(link) { @is_shallow(link.parent) }
}

// The claims are written in these terms.

spec fn Forest.links_to_root(self, node: Size) -> Int {
  require node < @nodes.size
  claim result >= 0
  decreases @nodes.size - @nodes[node].size

  if @nodes[node].link is some(link) { 1 + @links_to_root(link.parent) } else { 0 }
}

pub spec fn Forest.connects(self, a: Int, b: Int) -> Bool { in_one_tree(@roots, a, b) }

pub spec fn Forest.implies(self, from: Int, to: Int, relation: Ideal<R>) -> Bool {
  @view().implies(from, to, relation)
}

pub spec fn Forest.agrees(self, a: Int, a_value: R.Value, b: Int, b_value: R.Value) -> Bool {
  @view().agrees(a, a_value, b, b_value)
}

pub spec fn Forest.keeps_relations_of(self, before: Forest<R>) -> Bool {
  @view().keeps_relations_of(before.view())
}

pub spec fn Forest.keeps_values_of(self, before: Forest<R>) -> Bool {
  @view().keeps_values_of(before.view())
}

pub proof fn Forest.still_agrees(
  self,
  before: Forest<R>,
  a: Int,
  a_value: R.Value,
  b: Int,
  b_value: R.Value,
) {
  require @keeps_values_of(before)
  claim if before.agrees(a, a_value, b, b_value) { @agrees(a, a_value, b, b_value) }
}

spec fn has_no_repeats(nodes: [Size]) -> Bool {
  opaque

  every j in 0..nodes.size {
    every i in 0..j { nodes[i] != nodes[j] }
  }
}

// Whether the tree lists just the nodes that have its root.
pub spec fn Forest.has_tree(self, tree: Tree) -> Bool {
  @roots.get(tree.root) == tree.root
    and every node: Size { tree.members.has(node) == (@roots.get(node) == tree.root) }
}

pub spec fn Forest.holds_at(self, node: Int, saved: SavedNode<R>) -> Bool {
  identical(@nodes.get(node), some(saved.node)) and @next.get(node) == saved.next
}

// Whether `saved` has what each of these nodes holds here, in their order.
pub spec fn Forest.is_saved_in(self, nodes: [Size], saved: [SavedNode<R>]) -> Bool {
  opaque

  saved.size == nodes.size and every i, node in nodes { @holds_at(node, saved[i]) }
}

// Whether a node holds just what it does in the other forest.
pub spec fn Forest.matches_at(self, other: Forest<R>, node: Int) -> Bool {
  identical(@nodes.get(node), other.nodes.get(node)) and @next.get(node) == other.next.get(node)
}

// Whether every node does, except those in the other's tree of `root`.
pub spec fn Forest.matches_outside(self, other: Forest<R>, root: Size) -> Bool {
  @roots.size == other.roots.size
    and every node, former in other.roots { former == root or @matches_at(other, node) }
}

spec fn Forest.view(self) -> View<R> { View { roots: @roots, to_roots: @to_roots } }

pub spec fn Forest.cause(self, node: Int) -> Step<Size, R>? {
  if 0 <= node < @nodes.size and @nodes[node].link is some(link) { link.cause } else { none }
}

// Whether some link was made by this step's statement.
pub spec fn Forest.has_cause(self, step: Step<Size, R>) -> Bool {
  any node in 0..@roots.size {
    @cause(node) is some(cause)
      and cause.number == step.number
      and identical(cause.statement, step.statement)
  }
}
