// How the fields of DisjointSets stand for the accepted statements.

part of offsets

// The relation that takes a key's value to its root's.
spec fn DisjointSets.to_root(self, key: K) -> R {
  if @keys.position(key) is some(node) { @forest.to_roots[node] } else { R.identity() }
}

spec fn DisjointSets.connects(self, from: K, to: K) -> Bool {
  identical(from, to)
    or (@keys.position(from) is some(start)
      and @keys.position(to) is some(end)
      and @forest.roots[start] == @forest.roots[end])
}

spec fn DisjointSets.implies(self, from: K, to: K, relation: R) -> Bool {
  @connects(from, to) and adds_up(relation, @to_root(to), @to_root(from))
}

// Whether the forest says what an accepted statement does.
spec fn reflects<K: Key + Owned, R: Relation>(
  keys: Set<K>,
  forest: Forest<R>,
  statement: Statement<K, R>,
) -> Bool {
  keys.position(statement.from) is some(start)
    and keys.position(statement.to) is some(end)
    and forest.implies(start, end, statement.relation)
}

// Whether a step between nodes is the accepted statement that has its number.
spec fn cites<K: Key + Owned, R: Relation>(
  keys: Set<K>,
  facts: [Fact<K, R>],
  step: Step<Size, R>,
) -> Bool {
  facts.get(step.number) is some(:relation(statement))
    and keys.position(statement.from) == step.statement.from
    and keys.position(statement.to) == step.statement.to
    and identical(statement.relation, step.statement.relation)
}

// The forest agrees with any chain of accepted statements.
proof fn DisjointSets.follow(self, steps: [Step<K, R>], from: K, to: K) {
  claim if is_lawful<R>()
      and leads(steps, from, to)
      and every step in steps { is_accepted(@accepted, step) } {
    @implies(from, to, composed(steps))
  }

  decreases steps.size

  if is_lawful<R>()
      and leads(steps, from, to)
      and every step in steps { is_accepted(@accepted, step) } {
    unfold composed(steps)
    if steps.last() is some(last) {
      earlier = steps[..steps.size - 1]
      prove leads(earlier, from, last.start())
      @follow(earlier, from, last.start())
      prove is_accepted(@accepted, last)
      prove reflects(@keys, @forest, last.statement)
      laws.turned_around(
        last.statement.relation,
        @to_root(last.statement.from),
        @to_root(last.statement.to),
      )
      prove @implies(last.start(), to, last.relation())
      laws.in_a_row(
        composed(earlier),
        last.relation(),
        @to_root(from),
        @to_root(last.start()),
        @to_root(to),
      )
    } else {
      laws.by_identity(@to_root(from), @to_root(from))
    }
  }
}

// The forest implies only one relation between two keys.
proof fn DisjointSets.implies_one(self, from: K, to: K, a: R, b: R) {
  claim if is_lawful<R>() and @implies(from, to, a) and @implies(from, to, b) { identical(a, b) }

  laws.solved(a, @to_root(from), @to_root(to))
  laws.solved(b, @to_root(from), @to_root(to))
}
