// What a join does to the forest's proof-only fields.

part of forest

// Each node's root, once the root `child` has a parent.
spec fn merged(roots: [Size], child: Size, parent: Size) -> [Size] {
  opaque

  require child != parent
  claim result.size == roots.size
  claim every node, root in roots {
    result[node] == if root == child { parent } else { root }
  }

  claim result.count_of(parent) == roots.count_of(parent) + roots.count_of(child) <= roots.size
  claim every other: Size {
    if other != child and other != parent { result.count_of(other) == roots.count_of(other) }
  }

  last = roots.last() else return []
  merged(roots[..roots.size - 1], child, parent) + [if last == child { parent } else { last }]
}

// The relations to the roots, once the root `child` has a parent.
spec fn rerooted<R: Relation>(
  roots: [Size],
  to_roots: [Ideal<R>],
  child: Size,
  to_parent: Ideal<R>,
) -> [Ideal<R>] {
  opaque

  require roots.size == to_roots.size
  claim result.size == roots.size
  claim every node, root in roots {
    if root == child {
      adds_up(to_roots[node], to_parent, result[node])
    } else {
      identical(result[node], to_roots[node])
    }
  }

  range_list(0, roots.size)
    .map(node => if roots[node] == child { to_roots[node].then(to_parent) } else { to_roots[node] })
}
