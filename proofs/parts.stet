// Why a tree that's dissolved, and joined again by some of its statements, says nothing new. At
// each stage the forest is a part of the one that it started as.

part of forest

// Whether the whole has each node's relation to its root here.
spec fn View.is_part_of(self, whole: View<R>) -> Bool {
  opaque

  @to_roots.size == @roots.size
    and whole.roots.size == @roots.size
    and every node, root in @roots { whole.implies(node, root, @to_roots[node]) }
}

pub spec fn Forest.is_part_of(self, whole: Forest<R>) -> Bool { @view().is_part_of(whole.view()) }

// A part says what the whole does about any two nodes that it connects.
pub proof fn Forest.shares_relation(self, whole: Forest<R>, a: Int, b: Int, relation: Ideal<R>) {
  require @is_part_of(whole) and @connects(a, b)
  claim whole.connects(a, b) and @implies(a, b, relation) == whole.implies(a, b, relation)

  prove whole.implies(a, @roots[a], @to_roots[a]) and whole.implies(b, @roots[a], @to_roots[b])

  laws.retracted(
    relation,
    @to_roots[a],
    @to_roots[b],
    whole.to_roots[@roots[a]],
    whole.to_roots[a],
    whole.to_roots[b],
  )
}

pub proof fn Forest.shares_values(
  self,
  whole: Forest<R>,
  a: Int,
  a_value: R.Value,
  b: Int,
  b_value: R.Value,
) {
  require @is_part_of(whole) and @connects(a, b)
  claim whole.connects(a, b)
  claim if whole.agrees(a, a_value, b, b_value) { @agrees(a, a_value, b, b_value) }

  prove whole.implies(a, @roots[a], @to_roots[a]) and whole.implies(b, @roots[a], @to_roots[b])

  onward = whole.to_roots[@roots[a]]
  laws.carried(@to_roots[a], onward, whole.to_roots[a], ideal_value<R>(a_value))
  laws.carried(@to_roots[b], onward, whole.to_roots[b], ideal_value<R>(b_value))
  laws.kept_apart(
    onward,
    @to_roots[a].apply(ideal_value<R>(a_value)),
    @to_roots[b].apply(ideal_value<R>(b_value)),
  )
}

pub proof fn Forest.roots_stay_inside(self, whole: Forest<R>) {
  require @is_part_of(whole)
  claim every node, root in @roots { whole.connects(node, root) }
}

// A part is still one after a join by a relation that the whole implies.
pub proof fn Forest.stays_part(
  self,
  before: Forest<R>,
  whole: Forest<R>,
  from: Int,
  to: Int,
  relation: Ideal<R>,
) {
  require before.is_part_of(whole) and before.is_part_of(self)
  require before.roots.size == @roots.size and whole.roots.size == @roots.size
  require @implies(from, to, relation) and whole.implies(from, to, relation)
  require @roots[from] == before.roots[from] or @roots[from] == before.roots[to]
  require every node, root in before.roots {
    @roots[node]
      == if root == before.roots[from] or root == before.roots[to] { @roots[from] } else { root }
  }

  claim @is_part_of(whole)

  prove every node, root in before.roots { @shifts_alike(whole, node, root) } by {
    prove @implies(node, root, before.to_roots[node])
      and whole.implies(node, root, before.to_roots[node])
  }

  @compare_shifts(whole, from, to, relation)
  prove every node, root in @roots { whole.implies(node, root, @to_roots[node]) } by {
    laws.to_identity(@to_roots[node])
    @compare_shifts(whole, node, root, @to_roots[node])
  }
}

// Whether the whole connects two nodes, and their relations to their roots differ from those here
// by the same shift.
spec fn Forest.shifts_alike(self, whole: Forest<R>, a: Int, b: Int) -> Bool {
  @connects(a, b)
    and whole.connects(a, b)
    and if is_lawful<R>() {
      identical(
        laws.shift(@to_roots[a], whole.to_roots[a]),
        laws.shift(@to_roots[b], whole.to_roots[b]),
      )
    }
}

proof fn Forest.compare_shifts(self, whole: Forest<R>, a: Int, b: Int, relation: Ideal<R>) {
  require @implies(a, b, relation) and whole.roots.size == @roots.size
  claim @shifts_alike(whole, a, b) == whole.implies(a, b, relation)

  laws.same_shift(relation, @to_roots[a], @to_roots[b], whole.to_roots[a], whole.to_roots[b])
}

proof fn Forest.is_part_of_join(self, child: Size, parent: Size, to_parent: Ideal<R>) {
  require child != parent

  spec after = View<R> {
    roots: merged(@roots, child, parent),
    to_roots: rerooted(@roots, @to_roots, child, to_parent),
  }

  claim @view().is_part_of(after)

  prove every node, root in @roots { after.implies(node, root, @to_roots[node]) } by {
    laws.to_identity(@to_roots[node])
    laws.extended(
      @to_roots[node],
      @to_roots[node],
      @to_roots[root],
      to_parent,
      after.to_roots[node],
      after.to_roots[root],
    )
  }
}

proof fn Forest.dissolving_leaves_a_part(self, root: Size) {
  spec after = View<R> {
    roots: separated(@roots, root),
    to_roots: reset(@to_roots, @roots, root, Ideal<R>.identity()),
  }

  claim after.is_part_of(@view())

  prove every node, new_root in after.roots { @implies(node, new_root, after.to_roots[node]) } by {
    laws.to_identity(@to_roots[node])
    laws.by_identity(@to_roots[node])
  }
}

// Whether this is just the forest that dissolving the whole's tree of `root` leaves.
pub spec fn Forest.is_dissolved(self, whole: Forest<R>, root: Size) -> Bool {
  identical(@nodes, reset(whole.nodes, whole.roots, root, Node<R> { link: none, size: 1 }))
    and identical(@next, unlinked(whole.next, whole.roots, root))
    and identical(@newest, reset(whole.newest, whole.roots, root, -1))
    and identical(@roots, separated(whole.roots, root))
    and identical(@to_roots, reset(whole.to_roots, whole.roots, root, Ideal<R>.identity()))
    and identical(@rings, whole.rings.dissolved(whole.roots, root))
    and identical(@history, whole.history)
}

// Each node's next, once the tree of `root` is dissolved.
spec fn unlinked(next: [Size], roots: [Size], root: Size) -> [Int] {
  opaque

  claim result.size == next.size
  claim every node, former in next {
    result[node] == if roots.get(node) == root { node } else { former }
  }

  range_list(0, next.size).map(node => if roots.get(node) == root { node } else { next[node] })
}

// Each node's root, once the tree of `root` is dissolved.
spec fn separated(roots: [Size], root: Size) -> [Size] {
  opaque

  require roots.size <= 1 << 56
  claim result.size == roots.size
  claim every node, former in roots {
    result[node] == if former == root { node } else { former }
  }

  claim every other: Size {
    result.count_of(other)
      == (if other == root { 0 } else { roots.count_of(other) })
        + if roots.get(other) == root { 1 } else { 0 }
  }

  last = roots.last() else return []
  new_root: Size = if last == root { roots.size - 1 } else { last }
  separated(roots[..roots.size - 1], root) + [new_root]
}

// An item for each node, with `fresh` in place of those in the tree of `root`.
spec fn reset<T: Exact>(items: [T], roots: [Size], root: Size, fresh: T) -> [T] {
  opaque

  claim result.size == items.size
  claim every node in 0..items.size {
    identical(result[node], if roots.get(node) == root { fresh } else { items[node] })
  }

  range_list(0, items.size).map(node => if roots.get(node) == root { fresh } else { items[node] })
}
