// What the forest says about its nodes, and why a join keeps that true.

part of forest

// Each node's root, and the relation that leads there.
spec data View<R: Relation> { roots: List<Size>, to_roots: List<Ideal<R>> }

spec fn View.connects(self, a: Int, b: Int) -> Bool {
  @to_roots.size == @roots.size and in_one_tree(@roots, a, b)
}

spec fn View.implies(self, from: Int, to: Int, relation: Ideal<R>) -> Bool {
  @connects(from, to) and adds_up(relation, @to_roots[to], @to_roots[from])
}

// Whether two nodes are in one tree, and these values of theirs give its root the same value.
spec fn View.agrees(self, a: Int, a_value: R.Value, b: Int, b_value: R.Value) -> Bool {
  @connects(a, b)
    and if is_lawful<R>() {
      identical(
        @to_roots[a].apply(ideal_value<R>(a_value)),
        @to_roots[b].apply(ideal_value<R>(b_value)),
      )
    }
}

spec fn View.keeps_relations_of(self, before: View<R>) -> Bool {
  opaque

  every a in 0..before.roots.size {
    every b in 0..before.roots.size {
      every relation: R {
        if before.implies(a, b, ideal(relation)) { @implies(a, b, ideal(relation)) }
      }
    }
  }
}

spec fn View.keeps_values_of(self, before: View<R>) -> Bool {
  opaque

  every a in 0..before.roots.size {
    every b in 0..before.roots.size {
      every a_value: R.Value {
        every b_value: R.Value {
          if before.agrees(a, a_value, b, b_value) { @agrees(a, a_value, b, b_value) }
        }
      }
    }
  }
}

proof fn rerooting_keeps_answers<R: Relation>(
  roots: [Size],
  to_roots: [Ideal<R>],
  child: Size,
  parent: Size,
  to_parent: Ideal<R>,
) {
  require roots.size == to_roots.size and child != parent

  spec before = View<R> { roots, to_roots }
  spec after = View<R> {
    roots: merged(roots, child, parent),
    to_roots: rerooted(roots, to_roots, child, to_parent),
  }

  claim after.keeps_relations_of(before) and after.keeps_values_of(before)

  prove every a in 0..roots.size {
    every b in 0..roots.size {
      every relation: R {
        if before.implies(a, b, ideal(relation)) { after.implies(a, b, ideal(relation)) }
      }
    }
  } by {
    laws.extended(
      ideal(relation),
      to_roots[a],
      to_roots[b],
      to_parent,
      after.to_roots[a],
      after.to_roots[b],
    )
  }

  prove every a in 0..roots.size {
    every b in 0..roots.size {
      every a_value: R.Value {
        every b_value: R.Value {
          if before.agrees(a, a_value, b, b_value) { after.agrees(a, a_value, b, b_value) }
        }
      }
    }
  } by {
    laws.carried(to_roots[a], to_parent, after.to_roots[a], ideal_value<R>(a_value))
    laws.carried(to_roots[b], to_parent, after.to_roots[b], ideal_value<R>(b_value))
  }
}

// Each node's root, once the root `child` has a parent.
spec fn merged(roots: [Size], child: Size, parent: Size) -> [Size] {
  opaque

  require child != parent
  claim result.size == roots.size
  claim every node, root in roots {
    result[node] == if root == child { parent } else { root }
  }

  claim result.count_of(parent) == roots.count_of(parent) + roots.count_of(child) <= roots.size
  claim every other: Size {
    if other != child and other != parent { result.count_of(other) == roots.count_of(other) }
  }

  last = roots.last() else return []
  merged(roots[..roots.size - 1], child, parent) + [if last == child { parent } else { last }]
}

// The relations to the roots, once the root `child` has a parent.
spec fn rerooted<R: Relation>(
  roots: [Size],
  to_roots: [Ideal<R>],
  child: Size,
  to_parent: Ideal<R>,
) -> [Ideal<R>] {
  opaque

  require roots.size == to_roots.size
  claim result.size == roots.size
  claim every node, root in roots {
    if root == child {
      adds_up(to_roots[node], to_parent, result[node])
    } else {
      identical(result[node], to_roots[node])
    }
  }

  range_list(0, roots.size)
    .map(node => if roots[node] == child { to_roots[node].then(to_parent) } else { to_roots[node] })
}
