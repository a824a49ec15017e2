// Puts a group together again from its standing statements, once some have been withdrawn.
//
// They're taken in their first order, so the same ones are cited as if the others had never been
// made. They agreed before, so they aren't checked again.

part of offsets

// Withdraws statements that are all about this node's group. The proof that `set_aside` does the
// same has to see it `inline`.
inline fn DisjointSets.withdraw_from(edit self, node: Size, numbers: [Size]) {
  proved require node < @keys.size
  proved require every number in numbers {
    tree_of(@keys, @forest, @standing, number) == @forest.roots[node]
  }

  claim is_without(@standing, old @standing, numbers)
  claim every other, former in (old @forest).roots {
    former == (old @forest).roots[node] or @forest.roots[other] == former
  }

  root = @forest.root(node)
  strike_out(edit @standing, numbers)
  @anchors.swap_remove(root)
  members = @forest.dissolve(node).members
  rebuild(
    edit @forest,
    edit @anchors,
    edit @mentions,
    @keys,
    @standing,
    members,
    proof_only(old self),
    proof_only(root),
    proof_only(numbers),
  )
}

// What one withdrawal took out of the sets. The relations, keys and values in it were moved and not
// copied, since any of them may be far larger than all that the withdrawal works with.
type Withdrawn<K: Owned, R: Relation> {
  number: Size,
  fact: Fact<K, R>,
  root: Size,
  tree: Tree<R>,
  anchor: NumberedAnchor<K, R>?,
  entries: List<Entry>,
}

// Withdraws a statement that names the key of this node, in a way that `put_back` can undo. It's
// `inline` for the same proof.
inline fn DisjointSets.set_aside(edit self, node: Size, number: Size) -> Withdrawn<K, R> {
  proved require node < @keys.size and names(@standing, number, @keys.key_at(node))
  claim identical(@standing, (old @standing).with_item_at(number, none))
  claim result.tells_apart(self, old self)

  root = @forest.root(node)
  prove tree_of(@keys, @forest, @standing, number) == root
  fact = @standing[number].take() else never
  anchor = @anchors.swap_remove(root)
  tree = @forest.dissolve(node, is_kept: true)
  entries = @mentions.entries_with(number, tree.members)
  rebuild(
    edit @forest,
    edit @anchors,
    edit @mentions,
    @keys,
    @standing,
    tree.members,
    proof_only(old self),
    proof_only(root),
    proof_only([number]),
  )
  prove every other in 0..@keys.size {
    (old @mentions).by_node[other].has(number) or @mentions.matches_at(old @mentions, other)
  } by {
    prove every named in (old @mentions).by_node[other] {
      names(old @standing, named, @keys.key_at(other))
    }
  }

  prove @mentions.matches_apart_from(old @mentions, number)
  Withdrawn { number, fact, root, tree, anchor, entries }
}

// Makes the sets `before` again.
fn DisjointSets.put_back(
  edit self,
  take withdrawn: Withdrawn<K, R>,
  before: ProofOnly<DisjointSets<K, R>>,
) {
  proved require withdrawn.tells_apart(self, before)
  claim @is_just_as(before)

  Withdrawn { number, fact, root, tree, anchor, entries } = take withdrawn
  @standing[number] = fact
  prove identical(@standing, before.standing)
  drop_anchors(edit @anchors, tree.members)
  if take anchor is some(kept) { @anchors[root] = kept }
  prove every node: Size { identical(@anchors.get(node), before.anchors.get(node)) }
  prove are_standing(before.keys, before.forest, before.standing, @anchors)
  @mentions.put_back(entries, proof_only(before.mentions), proof_only(number))
  @forest.put_back(tree, proof_only(before.forest), proof_only(root))
}

// Puts the group of `root` in the sets `before` together again, once its tree has been dissolved,
// its anchor dropped, and some of its statements struck out.
fn rebuild<K: Key + Owned + Copy, R: Relation>(
  edit forest: Forest<R>,
  edit anchors: Map<Size, NumberedAnchor<K, R>>,
  edit mentions: Mentions,
  keys: Set<K>,
  facts: [Fact<K, R>?],
  members: [Size],
  before: ProofOnly<DisjointSets<K, R>>,
  root: ProofOnly<Size>,
  withdrawn: ProofOnly<List<Size>>,
) {
  spec whole = before.forest
  proved require identical(keys, before.keys) and identical(mentions, before.mentions)
  proved require is_without(facts, before.standing, withdrawn)
  proved require every number in withdrawn { tree_of(keys, whole, before.standing, number) == root }
  proved require every node: Size { members.has(node) == (whole.roots.get(node) == root) }
  proved require forest.roots.size == keys.size and forest.is_part_of(whole)
  proved require every node, former in whole.roots {
    if former == root {
      forest.newest[node] == -1 and forest.cause(node) is none
    } else {
      forest.roots[node] == former
        and forest.newest[node] == whole.newest[node]
        and forest.matches_at(whole, node)
    }
  }

  proved require not anchors.has(root)
  proved require every node: Size {
    node == root or identical(anchors.get(node), before.anchors.get(node))
  }

  // These are the claims of DisjointSets.
  claim forest.roots.size == keys.size
    and mentions.by_node.size == keys.size
    and mentions.describes(keys, facts)
  claim every number in forest.newest { number < facts.size }
  claim reflects_all(keys, forest, facts) and cites_only(keys, forest, facts)
  claim every fact in facts {
    if fact is some(:anchor(anchor)) { gives(keys, forest, anchors, anchor.key, anchor.value) }
  }

  claim are_standing(keys, forest, facts, anchors) and are_earliest(keys, forest, facts, anchors)

  // The rest is left alone.
  claim every node, former in whole.roots {
    former == root or (forest.roots[node] == former and forest.matches_at(whole, node))
  }

  claim every node: Size {
    members.has(node) or identical(anchors.get(node), (old anchors).get(node))
  }

  claim every node, numbers in before.mentions.by_node {
    if every number in numbers { fact_at(facts, number) is not none } {
      mentions.matches_at(before.mentions, node)
    }
  }

  prove reflects_all(keys, whole, facts)
  mentions.forget_withdrawn(members, keys, facts, proof_only(before.standing))
  remaining = mentions.of_any(members)
  proof finds_whole_tree(keys, whole, facts, mentions, root, members, remaining)

  proof before.other_links_stand(facts, withdrawn, root)
  restore_links(edit forest, keys, facts, remaining, proof_only(whole), root)

  proof before.other_anchors_stand(forest, facts, anchors, withdrawn, remaining, root)
  restore_anchors(edit anchors, keys, forest, facts, remaining)
  proof before.anchors_still_agree(forest, facts, anchors, withdrawn)
  proof forest.roots_stay_inside(whole)
  prove every node, kept in anchors {
    if remaining.has(kept.number) { members.has(node) }
  }
}

fn drop_anchors<K: Owned, R: Relation>(
  edit anchors: Map<Size, NumberedAnchor<K, R>>,
  nodes: [Size],
) {
  claim every node: Size {
    if nodes.has(node) {
      not anchors.has(node)
    } else {
      identical(anchors.get(node), (old anchors).get(node))
    }
  }

  for done, dropped in nodes {
    invariant every node: Size {
      if nodes[..done].has(node) {
        not anchors.has(node)
      } else {
        identical(anchors.get(node), (old anchors).get(node))
      }
    }

    _ = anchors.swap_remove(dropped)
  }
}

fn strike_out<K: Owned, R: Relation>(edit facts: List<Fact<K, R>?>, numbers: [Size]) {
  proved require every number in numbers { number < facts.size }
  claim is_without(facts, old facts, numbers)

  for done, number in numbers {
    invariant is_without(facts, old facts, numbers[..done])

    facts[number] = none
  }
}

// Joins a dissolved tree again, by the relations among these statements. It was the tree of `root`
// in `whole`. Without `inline`, `stet prove` reports a gap of its own here.
inline fn restore_links<K: Key + Owned, R: Relation>(
  edit forest: Forest<R>,
  keys: Set<K>,
  facts: [Fact<K, R>?],
  numbers: [Size],
  whole: ProofOnly<Forest<R>>,
  root: ProofOnly<Size>,
) {
  proved require forest.roots.size == keys.size and whole.roots.size == keys.size
  proved require forest.is_part_of(whole) and reflects_all(keys, whole, facts)
  proved require lists_tree(keys, whole, facts, root, numbers) and cites_only(keys, forest, facts)
  proved require every node, former in whole.roots {
    if former == root {
      forest.newest[node] == -1
    } else {
      forest.roots[node] == former
        and forest.newest[node] < facts.size
        and forest.matches_at(whole, node)
    }
  }

  claim forest.roots.size == keys.size and forest.is_part_of(whole)
  claim reflects_all(keys, forest, facts) and cites_only(keys, forest, facts)
  claim every number in forest.newest { number < facts.size }
  claim every node, former in whole.roots {
    former == root or (forest.roots[node] == former and forest.matches_at(whole, node))
  }

  for done, number in numbers {
    invariant forest.roots.size == keys.size and forest.is_part_of(whole)
    invariant cites_only(keys, forest, facts)
    invariant every newest in forest.newest { newest < facts.size }
    invariant every node, former in whole.roots {
      if former == root {
        done == numbers.size or forest.newest[node] < numbers[done]
      } else {
        forest.roots[node] == former and forest.matches_at(whole, node)
      }
    }

    invariant every i in 0..done {
      if fact_at(facts, numbers[i]) is some(:relation(earlier)) { joins(keys, forest, earlier) }
    }

    prove tree_of(keys, whole, facts, number) == root
    some(:relation(statement)) = facts[number] else continue
    from = keys.position(statement.from) else never
    to = keys.position(statement.to) else never
    forest.rejoin(number, Statement<Size, R> { from, to, relation: statement.relation }, whole)
  }

  prove every number, fact in facts {
    if fact is some(:relation(statement)) { reflects(keys, forest, statement) }
  } by {
    if fact is some(:relation(statement)) {
      prove joins(keys, forest, statement) by { cases numbers.has(number) }
      part_reflects(keys, forest, whole, statement)
    }
  }
}

// Keeps the first of these statements that anchors each tree.
fn restore_anchors<K: Key + Owned + Copy, R: Relation>(
  edit anchors: Map<Size, NumberedAnchor<K, R>>,
  keys: Set<K>,
  forest: Forest<R>,
  facts: [Fact<K, R>?],
  numbers: [Size],
) {
  proved require forest.roots.size == keys.size and is_increasing(numbers)
  proved require every number in numbers { number < facts.size }
  proved require are_standing(keys, forest, facts, anchors)
  proved require lacks_just(keys, forest, facts, anchors, numbers)
  claim are_standing(keys, forest, facts, anchors) and are_earliest(keys, forest, facts, anchors)
  claim every root, kept in old anchors { identical(anchors.get(root), some(kept)) }
  claim every root, kept in anchors { (old anchors).has(root) or numbers.has(kept.number) }

  for done, number in numbers {
    invariant every root, kept in anchors { (old anchors).has(root) or numbers.has(kept.number) }
    invariant are_standing(keys, forest, facts, anchors)
    invariant every root, kept in old anchors { identical(anchors.get(root), some(kept)) }
    invariant every root, kept in anchors {
      (old anchors).has(root) or done == numbers.size or kept.number < numbers[done]
    }

    invariant every i in 0..done {
      if facts[numbers[i]] is some(:anchor(earlier)) {
        is_anchored_by(keys, forest, anchors, earlier.key, numbers[i])
      }
    }

    some(:anchor(anchor)) = facts[number] else continue
    root = forest.root(keys.position(anchor.key) else never)
    if not anchors.has(root) { anchors[root] = NumberedAnchor { number, anchor } }
  }
}
