// Why following `next` goes once around a tree.

part of forest

// Numbers each tree's nodes from 0 in the order of its ring, so that the root is last.
spec data Rings { positions: List<Int> }

spec fn Rings.describes(self, next: [Size], roots: [Size]) -> Bool {
  opaque

  next.size == roots.size
    and @positions.size == roots.size
    and (every node, root in roots {
      root < roots.size
        and roots[root] == root
        and 0 <= @positions[node] <= @positions[root]
        and next[node] < roots.size
        and roots[next[node]] == root
        and @positions[next[node]] == if node == root { 0 } else { @positions[node] + 1 }
    })
    and every a in 0..roots.size {
      every b in 0..roots.size {
        if roots[a] == roots[b] and @positions[a] == @positions[b] { a == b }
      }
    }
}

spec fn Rings.added(self) -> Rings { Rings { positions: @positions + [0] } }

// Swapping two roots' `next` puts the child's whole ring before the parent's.
spec fn Rings.spliced(self, roots: [Size], child: Size, parent: Size) -> Rings {
  opaque

  claim result.positions.size == roots.size
  claim every node, root in roots {
    result.positions[node]
      == @position(node) + if root == parent { @position(child) + 1 } else { 0 }
  }

  Rings {
    positions: range_list(0, roots.size)
      .map(node => @position(node) + if roots[node] == parent { @position(child) + 1 } else { 0 }),
  }
}

proof fn Rings.keeps_up_with_join(self, next: [Size], roots: [Size], child: Size, parent: Size) {
  require @describes(next, roots) and child != parent
  require roots.get(child) == child and roots.get(parent) == parent
  claim next.size == roots.size
    and @spliced(roots, child, parent).describes(
      next.with_item_at(child, next[parent]).with_item_at(parent, next[child]),
      merged(roots, child, parent),
    )
}

spec fn Rings.dissolved(self, roots: [Size], root: Size) -> Rings {
  Rings { positions: reset(@positions, roots, root, 0) }
}

proof fn Rings.keeps_up_with_dissolve(
  self,
  before: [Size],
  after: [Size],
  roots: [Size],
  root: Size,
) {
  require @describes(before, roots) and roots.size <= 1 << 56
  require before.size == roots.size and after.size == roots.size
  require every node, former in roots {
    after[node] == if former == root { node } else { before[node] }
  }

  claim @dissolved(roots, root).describes(after, separated(roots, root))
}

spec fn Rings.position(self, node: Int) -> Int { @positions.get(node) else 0 }

spec fn Rings.length(self, roots: [Size], node: Size) -> Int {
  @position(roots.get(node) else node) + 1
}

// How many times `next` has to be followed to get from one node of a ring to another.
spec fn Rings.distance(self, roots: [Size], from: Size, to: Size) -> Int {
  ahead = @position(to) - @position(from)
  if ahead < 0 { ahead + @length(roots, from) } else { ahead }
}

// The next node is one further from the start, unless the ring has come full circle.
proof fn Rings.goes_on(self, next: [Size], roots: [Size], start: Size, at: Size) {
  require @describes(next, roots) and start < roots.size and roots.get(at) == roots[start]
  claim next.get(at) is some(following)
    and roots.get(following) == roots[start]
    and @distance(roots, start, at) < @length(roots, start)
    and @distance(roots, start, at) + 1
      == if following == start { @length(roots, start) } else { @distance(roots, start, following) }
}

// No two nodes of a ring are the same distance from the start.
proof fn Rings.distances_differ(self, next: [Size], roots: [Size], start: Size, a: Size, b: Size) {
  require @describes(next, roots) and start < roots.size
  require roots.get(a) == roots[start] and roots.get(b) == roots[start]
  claim 0 <= @distance(roots, start, a) < @length(roots, start)
  claim if @distance(roots, start, a) == @distance(roots, start, b) { a == b }
}
