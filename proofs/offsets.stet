// How the fields of DisjointSets represent the standing statements.

part of offsets

// The relation that takes a key's value to its root's.
spec fn DisjointSets.to_root(self, key: K) -> Ideal<R> {
  if @keys.position(key) is some(node) { @forest.to_roots[node] } else { Ideal<R>.identity() }
}

spec fn DisjointSets.connects(self, from: K, to: K) -> Bool {
  identical(from, to)
    or (@keys.position(from) is some(start)
      and @keys.position(to) is some(end)
      and @forest.roots[start] == @forest.roots[end])
}

// Whether the keys are in the order that they're first named, and none is listed twice.
spec fn DisjointSets.is_in_order(self, keys: [K]) -> Bool {
  every j in 0..keys.size {
    every i in 0..j {
      @keys.position(keys[i]) is some(earlier)
        and @keys.position(keys[j]) is some(later)
        and @mentions.is_named_earlier(earlier, later)
    }
  }
}

proof fn DisjointSets.named_keys_are_listed(self, key: K) {
  claim is_named(@standing, key)
    == (@keys.position(key) is some(node) and not @mentions.by_node[node].is_empty())
}

// A key is only connected to another if a standing statement names it.
proof fn DisjointSets.linked_keys_are_listed(self, node: Size, other: Size) {
  claim if @forest.connects(node, other) and node != other {
    not @mentions.by_node[node].is_empty()
  }

  if @forest.connects(node, other) and node != other {
    @forest.is_touched(node, other)
    prove every linked in 0..@keys.size {
      if @forest.cause(linked) is some(step)
          and (step.statement.from == node or step.statement.to == node) {
        not @mentions.by_node[node].is_empty()
      }
    } by {
      if @forest.cause(linked) is some(step) {
        prove names(@standing, step.number, @keys.key_at(node))
      }
    }
  }
}

spec fn DisjointSets.implies(self, from: K, to: K, relation: Ideal<R>) -> Bool {
  @connects(from, to) and adds_up(relation, @to_root(to), @to_root(from))
}

// Whether the forest says what a standing statement does.
spec fn reflects<K: Key + Owned, R: Relation>(
  keys: Set<K>,
  forest: Forest<R>,
  statement: Statement<K, R>,
) -> Bool {
  keys.position(statement.from) is some(start)
    and keys.position(statement.to) is some(end)
    and forest.implies(start, end, ideal(statement.relation))
}

spec fn reflects_all<K: Key + Owned, R: Relation>(
  keys: Set<K>,
  forest: Forest<R>,
  facts: [Fact<K, R>?],
) -> Bool {
  every fact in facts {
    if fact is some(:relation(statement)) { reflects(keys, forest, statement) }
  }
}

// Whether a step between nodes is the standing statement that has its number.
spec fn cites<K: Key + Owned, R: Relation>(
  keys: Set<K>,
  facts: [Fact<K, R>?],
  step: Step<Size, R>,
) -> Bool {
  fact_at(facts, step.number) is some(:relation(statement))
    and keys.position(statement.from) == step.statement.from
    and keys.position(statement.to) == step.statement.to
    and identical(statement.relation, step.statement.relation)
}

spec fn cites_only<K: Key + Owned, R: Relation>(
  keys: Set<K>,
  forest: Forest<R>,
  facts: [Fact<K, R>?],
) -> Bool {
  every node in 0..keys.size {
    if forest.cause(node) is some(step) { cites(keys, facts, step) }
  }
}

// The forest agrees with any chain of standing statements.
proof fn DisjointSets.follow(self, steps: [Step<K, R>], from: K, to: K) {
  claim if is_lawful<R>()
      and leads(steps, from, to)
      and every step in steps { stands(@standing, step) } {
    @implies(from, to, composed(steps))
  }

  decreases steps.size

  if is_lawful<R>() and leads(steps, from, to) and every step in steps { stands(@standing, step) } {
    if steps.last() is some(last) {
      earlier = steps[..steps.size - 1]
      @follow(earlier, from, last.start())
      laws.turned_around(
        ideal(last.statement.relation),
        @to_root(last.statement.from),
        @to_root(last.statement.to),
      )
      laws.in_a_row(
        composed(earlier),
        ideal_of(last),
        @to_root(from),
        @to_root(last.start()),
        @to_root(to),
      )
    }
  }
}

// The forest implies only one relation between two keys.
proof fn DisjointSets.implies_one(self, from: K, to: K, a: R, b: R) {
  claim if is_lawful<R>() and @implies(from, to, ideal(a)) and @implies(from, to, ideal(b)) {
    identical(a, b)
  }

  // Each of them is the one solution of the same equation.
  laws.solved(ideal(a), @to_root(from), @to_root(to))
  laws.solved(ideal(b), @to_root(from), @to_root(to))
}

// Whether the anchor of the key's group gives it this value.
spec fn gives<K: Key + Owned, R: Relation>(
  keys: Set<K>,
  forest: Forest<R>,
  anchors: Map<Size, NumberedAnchor<K, R>>,
  key: K,
  value: R.Value,
) -> Bool {
  keys.position(key) is some(node)
    and forest.roots.get(node) is some(root)
    and anchors.get(root) is some(kept)
    and keys.position(kept.anchor.key) is some(anchored)
    and if is_lawful<R>() { forest.agrees(node, value, anchored, kept.anchor.value) }
}

// Whether the anchor of the key's group has this number, or an earlier one.
spec fn is_anchored_by<K: Key + Owned, R: Relation>(
  keys: Set<K>,
  forest: Forest<R>,
  anchors: Map<Size, NumberedAnchor<K, R>>,
  key: K,
  number: Int,
) -> Bool {
  keys.position(key) is some(node)
    and forest.roots.get(node) is some(root)
    and anchors.get(root) is some(kept)
    and kept.number <= number
}

spec fn are_standing<K: Key + Owned, R: Relation>(
  keys: Set<K>,
  forest: Forest<R>,
  facts: [Fact<K, R>?],
  anchors: Map<Size, NumberedAnchor<K, R>>,
) -> Bool {
  every root, kept in anchors {
    keys.position(kept.anchor.key) is some(node)
      and forest.roots.get(node) == root
      and fact_at(facts, kept.number) is some(:anchor(anchor))
      and identical(anchor, kept.anchor)
  }
}

spec fn are_earliest<K: Key + Owned, R: Relation>(
  keys: Set<K>,
  forest: Forest<R>,
  facts: [Fact<K, R>?],
  anchors: Map<Size, NumberedAnchor<K, R>>,
) -> Bool {
  every number, fact in facts {
    if fact is some(:anchor(anchor)) { is_anchored_by(keys, forest, anchors, anchor.key, number) }
  }
}

spec fn DisjointSets.has_value(self, key: K, value: R.Value) -> Bool {
  gives(@keys, @forest, @anchors, key, value)
}

spec fn DisjointSets.is_anchored(self, key: K) -> Bool {
  @keys.position(key) is some(node) and @anchors.has(@forest.roots[node])
}

// A relation that the forest implies takes one key's value to the other's.
proof fn DisjointSets.carry(self, from: K, to: K, relation: R, value: R.Value, moved: R.Value) {
  claim if is_lawful<R>()
      and @implies(from, to, ideal(relation))
      and @has_value(from, value)
      and takes(relation, value, moved) {
    @has_value(to, moved)
  }

  laws.carried(ideal(relation), @to_root(to), @to_root(from), ideal_value<R>(value))
}

proof fn DisjointSets.has_one_value(self, key: K, a: R.Value, b: R.Value) {
  claim if is_lawful<R>() and @has_value(key, a) and @has_value(key, b) { identical(a, b) }

  laws.kept_apart(@to_root(key), ideal_value<R>(a), ideal_value<R>(b))
}

// The sets agree with any derivation from standing statements.
proof fn DisjointSets.derive(self, derivation: Derivation<K, R>, key: K) {
  claim if is_lawful<R>() and proves_value(@standing, derivation, key) {
    @has_value(key, derivation.value)
  }

  @follow(derivation.chain.steps, derivation.anchor.key, key)
  @carry(
    derivation.anchor.key, key, derivation.chain.relation, derivation.anchor.value,
    derivation.value,
  )
}

// Whether the statement's keys have these values, and it takes the one to the other.
spec fn DisjointSets.fits(
  self,
  statement: Statement<K, R>,
  from_value: R.Value,
  to_value: R.Value,
) -> Bool {
  opaque

  @has_value(statement.from, from_value)
    and @has_value(statement.to, to_value)
    and takes(statement.relation, from_value, to_value)
}

// Whether a statement can be accepted.
spec fn DisjointSets.allows(self, statement: Statement<K, R>) -> Bool {
  Statement { from, to, relation } = statement
  if @connects(from, to) { return @implies(from, to, ideal(relation)) }
  if not (is_lawful<R>() and @is_anchored(from) and @is_anchored(to)) { return true }
  any from_value: R.Value {
    any to_value: R.Value { @fits(statement, from_value, to_value) }
  }
}

// A statement that the sets allow takes the one key's value to the other's, if both have one.
proof fn DisjointSets.allowed_fits(
  self,
  statement: Statement<K, R>,
  from_value: R.Value,
  to_value: R.Value,
) {
  require is_lawful<R>() and @allows(statement)
  require @has_value(statement.from, from_value) and @has_value(statement.to, to_value)
  claim takes(statement.relation, from_value, to_value)

  Statement { from, to, relation } = statement
  if @connects(from, to) {
    (start, end) = (ideal_value<R>(from_value), ideal_value<R>(to_value))
    laws.carried(ideal(relation), @to_root(to), @to_root(from), start)
    laws.kept_apart(@to_root(to), ideal(relation).apply(start), end)
  } else {
    prove every a: R.Value {
      every b: R.Value {
        if @fits(statement, a, b) { takes(relation, from_value, to_value) }
      }
    } by {
      @has_one_value(from, a, from_value)
      @has_one_value(to, b, to_value)
    }
  }
}

// The sets agree with all evidence, so there's none against a relation that they allow.
proof fn DisjointSets.nothing_rules_out_relation(self, statement: Statement<K, R>) {
  require @allows(statement)
  claim if is_lawful<R>() { not rules_out(@standing, :relation(statement)) }

  Statement { from, to, relation } = statement
  prove every refusal: Contradiction<K, R> {
    if is_lawful<R>() { not refutes(@standing, refusal, :relation(statement)) }
  } by {
    if is_lawful<R>() and refutes(@standing, refusal, :relation(statement)) {
      match refusal {
        :relation_differs(_, known) => {
          @follow(known.steps, from, to)
          @implies_one(from, to, known.relation, relation)
        }
        :anchors_disagree(_, start, end) => {
          @derive(start, from)
          @derive(end, to)
          @allowed_fits(statement, start.value, end.value)
        }
        :value_differs(_, _) => {}
      }
    }
  }
}

// Nor is there any against an anchor, if its key has that value or none.
proof fn DisjointSets.nothing_rules_out_anchor(self, anchor: Anchor<K, R>) {
  claim if is_lawful<R>()
      and (not @is_anchored(anchor.key) or @has_value(anchor.key, anchor.value)) {
    not rules_out(@standing, :anchor(anchor))
  }

  Anchor { key, value } = anchor
  prove every known: Derivation<K, R> {
    if is_lawful<R>() and proves_value(@standing, known, key) {
      @is_anchored(key) and if @has_value(key, value) { identical(known.value, value) }
    }
  } by {
    @derive(known, key)
    @has_one_value(key, known.value, value)
  }
}

// Whether the sets relate and anchor every key as the others do, though they may have more keys.
spec fn DisjointSets.answers_like(self, other: DisjointSets<K, R>) -> Bool {
  (every key: K { identical(@to_root(key), other.to_root(key)) })
    and (every a: K {
      every b: K { @connects(a, b) == other.connects(a, b) }
    })
    and (every key: K { @is_anchored(key) == other.is_anchored(key) })
    and every key: K {
      every value: R.Value {
        if other.has_value(key, value) { @has_value(key, value) }
      }
    }
}

proof fn DisjointSets.still_allows(self, before: DisjointSets<K, R>, statement: Statement<K, R>) {
  require @answers_like(before) and before.allows(statement)
  claim @allows(statement)

  prove every from_value: R.Value {
    every to_value: R.Value {
      if before.fits(statement, from_value, to_value) { @fits(statement, from_value, to_value) }
    }
  }
}

spec fn agree<K: Key + Owned, R: Relation>(
  keys: Set<K>,
  forest: Forest<R>,
  a: NumberedAnchor<K, R>,
  b: NumberedAnchor<K, R>,
) -> Bool {
  keys.position(a.anchor.key) is some(a_node)
    and keys.position(b.anchor.key) is some(b_node)
    and if is_lawful<R>() {
      forest.agrees(a_node, a.anchor.value, b_node, b.anchor.value)
    }
}

// Once a statement that fits has joined two groups, their anchors agree.
proof fn DisjointSets.anchors_meet(
  self,
  joined: Forest<R>,
  statement: Statement<K, R>,
  start: Size,
  end: Size,
  from_value: R.Value,
  to_value: R.Value,
) {
  require @keys.position(statement.from) == start and @keys.position(statement.to) == end
  require joined.keeps_values_of(@forest) and joined.implies(start, end, ideal(statement.relation))
  claim if is_lawful<R>() and @fits(statement, from_value, to_value) {
    agree(@keys, joined, @anchors[@forest.roots[start]], @anchors[@forest.roots[end]])
  }

  if is_lawful<R>() and @fits(statement, from_value, to_value) {
    (first, second) = (@anchors[@forest.roots[start]].anchor, @anchors[@forest.roots[end]].anchor)
    prove joined.agrees(start, from_value, @keys.position(first.key) else never, first.value)
    prove joined.agrees(end, to_value, @keys.position(second.key) else never, second.value)
    laws.carried(
      ideal(statement.relation),
      joined.to_roots[end],
      joined.to_roots[start],
      ideal_value<R>(from_value),
    )
  }
}

// A key keeps its value if it still agrees with its former anchor, and that agrees with its new
// one.
proof fn keeps_value<K: Key + Owned, R: Relation>(
  keys: Set<K>,
  before: Forest<R>,
  after: Forest<R>,
  anchors_before: Map<Size, NumberedAnchor<K, R>>,
  anchors_after: Map<Size, NumberedAnchor<K, R>>,
  key: K,
  value: R.Value,
) {
  require after.roots.size == before.roots.size and after.keeps_values_of(before)
  require every node, root in before.roots {
    if anchors_before.get(root) is some(former) {
      anchors_after.get(after.roots[node]) is some(kept) and agree(keys, after, former, kept)
    }
  }

  claim if gives(keys, before, anchors_before, key, value) {
    gives(keys, after, anchors_after, key, value)
  }

  if keys.position(key) is some(node)
      and before.roots.get(node) is some(root)
      and anchors_before.get(root) is some(former)
      and keys.position(former.anchor.key) is some(anchored) {
    after.still_agrees(before, node, value, anchored, former.anchor.value)
  }
}

// Whether `root` has the earlier of the anchors that it and `former_root` had, if they had any,
// `former_root` has none, and the others are as they were.
spec fn are_merged<K: Owned, R: Relation>(
  anchors: Map<Size, NumberedAnchor<K, R>>,
  before: Map<Size, NumberedAnchor<K, R>>,
  root: Size,
  former_root: Size,
) -> Bool {
  (every other: Size {
    other == root or other == former_root or identical(anchors.get(other), before.get(other))
  })
    and not anchors.has(former_root)
    and anchors.has(root) == (before.has(root) or before.has(former_root))
    and (identical(anchors.get(root), before.get(root))
      or identical(anchors.get(root), before.get(former_root)))
    and (if before.get(root) is some(former) { anchors[root].number <= former.number })
    and if before.get(former_root) is some(former) { anchors[root].number <= former.number }
}

// Joining two groups by a statement that they allow, and merging their anchors, keeps every
// relation and value.
proof fn DisjointSets.join_keeps_answers(
  self,
  joined: Forest<R>,
  merged: Map<Size, NumberedAnchor<K, R>>,
  statement: Statement<K, R>,
  start: Size,
  end: Size,
  root: Size,
  former_root: Size,
) {
  require @keys.position(statement.from) == start and @keys.position(statement.to) == end

  spec start_root = @forest.roots[start]
  spec end_root = @forest.roots[end]

  require @allows(statement) and root != former_root
  require (root == start_root and former_root == end_root)
    or (root == end_root and former_root == start_root)
  require joined.roots.size == @keys.size and every node, other in @forest.roots {
    joined.roots[node] == if other == former_root { root } else { other }
  }

  require joined.keeps_relations_of(@forest) and joined.keeps_values_of(@forest)
  require joined.implies(start, end, ideal(statement.relation))
  require are_merged(merged, @anchors, root, former_root)

  claim reflects_all(@keys, joined, @standing)
  claim are_standing(@keys, joined, @standing, merged)
  claim are_earliest(@keys, joined, @standing, merged)
  claim every key: K {
    every value: R.Value {
      if @has_value(key, value) { gives(@keys, joined, merged, key, value) }
    }
  }

  prove every from_value: R.Value {
    every to_value: R.Value {
      if is_lawful<R>() and @fits(statement, from_value, to_value) {
        agree(@keys, joined, @anchors[start_root], @anchors[end_root])
      }
    }
  } by {
    @anchors_meet(joined, statement, start, end, from_value, to_value)
  }

  prove if @anchors.has(start_root) and @anchors.has(end_root) {
    agree(@keys, joined, @anchors[start_root], @anchors[end_root])
  }

  prove every key: K {
    every value: R.Value {
      if @has_value(key, value) { gives(@keys, joined, merged, key, value) }
    }
  } by {
    keeps_value(@keys, @forest, joined, @anchors, merged, key, value)
  }
}

// Whether each statement that stands here does in the other sets too, under the same number.
internal spec fn DisjointSets.stands_in(self, other: DisjointSets<K, R>) -> Bool {
  every number, fact in @standing {
    fact is none or identical(fact, fact_at(other.standing, number))
  }
}

// Whether the statements that stand here are those of the other sets, without these.
internal spec fn DisjointSets.has_withdrawn_just(
  self,
  other: DisjointSets<K, R>,
  numbers: [Int],
) -> Bool {
  is_without(@standing, other.standing, numbers)
}

internal proof fn DisjointSets.shares_chain(
  self,
  other: DisjointSets<K, R>,
  chain: Chain<K, R>,
  from: K,
  to: K,
) {
  claim if @stands_in(other) and proves_relation(@standing, chain, from, to) {
    proves_relation(other.standing, chain, from, to)
  }
}

internal proof fn DisjointSets.shares_derivation(
  self,
  other: DisjointSets<K, R>,
  derivation: Derivation<K, R>,
  key: K,
) {
  claim if @stands_in(other) and proves_value(@standing, derivation, key) {
    proves_value(other.standing, derivation, key)
  }
}
