// Puts a group together again from its standing statements, once some have been withdrawn, or one
// has been put back.
//
// They're taken in their first order, so the same ones are cited as if the others had never been
// made. They agreed before, so they aren't checked again.

part of offsets

// Withdraws statements that all name the key of this node.
fn DisjointSets.withdraw_from(edit self, node: Size, numbers: [Size]) {
  proved require node < @keys.size
  proved require every number in numbers { names(@standing, number, @keys.key_at(node)) }
  claim is_without(@standing, old @standing, numbers)
  claim splits_just(@forest, old @forest, (old @forest).roots[node])

  spec (before, whole, facts) = (self, @forest, @standing)
  root = @forest.root(node)
  prove every number in numbers { tree_of(@keys, whole, facts, number) == root }
  strike_out(edit @standing, numbers)
  prove reflects_all(@keys, whole, @standing)

  members = @forest.dissolve(node)
  @mentions.forget_withdrawn(members, @keys, @standing, proof_only(facts))
  remaining = @mentions.of_any(members)
  proof finds_whole_tree(@keys, whole, @standing, @mentions, root, members, remaining)

  proof before.other_links_stand(@standing, numbers, root)
  restore_links(edit @forest, @keys, @standing, remaining, proof_only(whole), proof_only(root))

  @anchors.swap_remove(root)
  proof before.other_anchors_stand(@forest, @standing, @anchors, numbers, remaining, root)
  restore_anchors(edit @anchors, @keys, @forest, @standing, remaining)
  proof before.anchors_still_agree(@forest, @standing, @anchors, numbers)
}

// Undoes the withdrawal of one statement from the sets `before`, where its group had these members.
fn DisjointSets.put_back(
  edit self,
  number: Size,
  take fact: Fact<K, R>,
  members: [Size],
  before: ProofOnly<DisjointSets<K, R>>,
  root: ProofOnly<Size>,
) {
  proved require identical(@keys, before.keys) and is_without(@standing, before.standing, [number])
  proved require identical(fact_at(before.standing, number), some(fact))
  proved require splits_just(@forest, before.forest, root)
  proved require every node: Size { members.has(node) == (before.forest.roots.get(node) == root) }
  proved require every node in 0..@keys.size {
    if names(before.standing, number, @keys.key_at(node)) { members.has(node) }
  }

  claim identical(@standing, before.standing)

  start = @keys.position(fact.first_key()) else never
  end = @keys.position(fact.last_key()) else never
  spec (split, whole) = (self, before.forest)
  @mentions.put_back(number, start, end)
  proof @mentions.catches_up_with(
    split.mentions, @keys, @standing, before.standing, number, start, end,
  )
  @standing[number] = fact
  prove identical(@standing, before.standing)

  numbers = @mentions.of_any(members)
  proof finds_whole_tree(@keys, whole, @standing, @mentions, root, members, numbers)

  // Later statements may have taken over from it, so joining the parts again isn't enough.
  @forest.dissolve_parts(members, proof_only(whole), root)
  restore_links(edit @forest, @keys, @standing, numbers, proof_only(whole), root)

  drop_anchors(edit @anchors, members)
  proof split.outer_anchors_stand(before, @forest, @anchors, number, numbers, root)
  restore_anchors(edit @anchors, @keys, @forest, @standing, numbers)
  proof before.anchors_still_agree(@forest, @standing, @anchors, [])
}

fn drop_anchors<K: Owned, R: Relation>(
  edit anchors: Map<Size, NumberedAnchor<K, R>>,
  nodes: [Size],
) {
  claim every node: Size {
    if nodes.has(node) {
      not anchors.has(node)
    } else {
      identical(anchors.get(node), (old anchors).get(node))
    }
  }

  for done, dropped in nodes {
    invariant every node: Size {
      if nodes[..done].has(node) {
        not anchors.has(node)
      } else {
        identical(anchors.get(node), (old anchors).get(node))
      }
    }

    _ = anchors.swap_remove(dropped)
  }
}

fn strike_out<K: Owned, R: Relation>(edit facts: List<Fact<K, R>?>, numbers: [Size]) {
  proved require every number in numbers { number < facts.size }
  claim is_without(facts, old facts, numbers)

  for done, number in numbers {
    invariant is_without(facts, old facts, numbers[..done])

    facts[number] = none
  }
}

// Joins a dissolved tree again, by the relations among these statements. It was the tree of `root`
// in `whole`. Without `inline`, `stet prove` reports a gap of its own here.
inline fn restore_links<K: Key + Owned, R: Relation>(
  edit forest: Forest<R>,
  keys: Set<K>,
  facts: [Fact<K, R>?],
  numbers: [Size],
  whole: ProofOnly<Forest<R>>,
  root: ProofOnly<Size>,
) {
  proved require forest.roots.size == keys.size and whole.roots.size == keys.size
  proved require forest.is_part_of(whole) and reflects_all(keys, whole, facts)
  proved require lists_tree(keys, whole, facts, root, numbers) and cites_only(keys, forest, facts)
  proved require every node, former in whole.roots {
    if former == root {
      forest.newest[node] == -1
    } else {
      forest.roots[node] == former and forest.newest[node] < facts.size
    }
  }

  claim forest.roots.size == keys.size and forest.is_part_of(whole)
  claim reflects_all(keys, forest, facts) and cites_only(keys, forest, facts)
  claim every number in forest.newest { number < facts.size }
  claim every node, former in whole.roots { former == root or forest.roots[node] == former }

  for done, number in numbers {
    invariant forest.roots.size == keys.size and forest.is_part_of(whole)
    invariant cites_only(keys, forest, facts)
    invariant every newest in forest.newest { newest < facts.size }
    invariant every node, former in whole.roots {
      if former == root {
        done == numbers.size or forest.newest[node] < numbers[done]
      } else {
        forest.roots[node] == former
      }
    }

    invariant every i in 0..done {
      if fact_at(facts, numbers[i]) is some(:relation(earlier)) { joins(keys, forest, earlier) }
    }

    prove tree_of(keys, whole, facts, number) == root
    some(:relation(statement)) = facts[number] else continue
    from = keys.position(statement.from) else never
    to = keys.position(statement.to) else never
    forest.rejoin(number, Statement<Size, R> { from, to, relation: statement.relation }, whole)
  }

  prove every number, fact in facts {
    if fact is some(:relation(statement)) { reflects(keys, forest, statement) }
  } by {
    if fact is some(:relation(statement)) {
      prove joins(keys, forest, statement) by { cases numbers.has(number) }
      part_reflects(keys, forest, whole, statement)
    }
  }
}

// Keeps the first of these statements that anchors each tree.
fn restore_anchors<K: Key + Owned + Copy, R: Relation>(
  edit anchors: Map<Size, NumberedAnchor<K, R>>,
  keys: Set<K>,
  forest: Forest<R>,
  facts: [Fact<K, R>?],
  numbers: [Size],
) {
  proved require forest.roots.size == keys.size and is_increasing(numbers)
  proved require every number in numbers { number < facts.size }
  proved require are_standing(keys, forest, facts, anchors)
  proved require lacks_just(keys, forest, facts, anchors, numbers)
  claim are_standing(keys, forest, facts, anchors) and are_earliest(keys, forest, facts, anchors)

  for done, number in numbers {
    invariant are_standing(keys, forest, facts, anchors)
    invariant every root, kept in old anchors { identical(anchors.get(root), some(kept)) }
    invariant every root, kept in anchors {
      (old anchors).has(root) or done == numbers.size or kept.number < numbers[done]
    }

    invariant every i in 0..done {
      if facts[numbers[i]] is some(:anchor(earlier)) {
        is_anchored_by(keys, forest, anchors, earlier.key, numbers[i])
      }
    }

    some(:anchor(anchor)) = facts[number] else continue
    root = forest.root(keys.position(anchor.key) else never)
    if not anchors.has(root) { anchors[root] = NumberedAnchor { number, anchor } }
  }
}
