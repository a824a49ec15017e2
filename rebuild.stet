// Withdraws statements, by taking their group apart and putting it together again from those that
// still stand.
//
// They're taken in their first order, so the same ones are cited as if the others had never been
// made. They agreed before, so they aren't checked again.

part of offsets

// Something that a withdrawal takes out of the sets.
type Piece<K: Owned, R: Relation> =
  | statement(Fact<K, R>?)
  | anchor(NumberedAnchor<K, R>?)
  | node(SavedNode<R>)

// Withdraws statements that are all about this tree, and passes each piece that it takes out to
// `keep`. Every withdrawal goes through here, and only `set_aside` keeps the pieces.
fn DisjointSets.withdraw_from(edit self, tree: Tree, numbers: [Size], keep: fn(take Piece<K, R>)) {
  proved require @forest.has_tree(tree)
  proved require every number in numbers { tree_of(@keys, @forest, @standing, number) == tree.root }
  claim is_without(@standing, old @standing, numbers)
  claim every node, root in (old @forest).roots { root == tree.root or @forest.roots[node] == root }

  strike_out(edit @standing, numbers, fact => keep(:statement(fact)))
  keep(:anchor(@anchors.swap_remove(tree.root)))
  @forest.dissolve(tree, saved => keep(:node(saved)))
  rebuild(
    edit @forest,
    edit @anchors,
    edit @mentions,
    @keys,
    @standing,
    tree,
    proof_only(old self),
    proof_only(numbers),
  )
}

fn strike_out<K: Owned, R: Relation>(
  edit facts: List<Fact<K, R>?>,
  numbers: [Size],
  keep: fn(take Fact<K, R>?),
) {
  proved require every number in numbers { number < facts.size }
  claim is_without(facts, old facts, numbers)

  for done, number in numbers {
    invariant is_without(facts, old facts, numbers[..done])

    keep(facts[number].take())
  }
}

// Puts a group of the sets `before` together again, once its tree has been dissolved, its
// anchor dropped, and some of its statements struck out.
fn rebuild<K: Key + Owned + Copy, R: Relation>(
  edit forest: Forest<R>,
  edit anchors: Map<Size, NumberedAnchor<K, R>>,
  edit mentions: Mentions,
  keys: Set<K>,
  facts: [Fact<K, R>?],
  tree: Tree,
  before: ProofOnly<DisjointSets<K, R>>,
  withdrawn: ProofOnly<List<Size>>,
) {
  spec whole = before.forest
  spec root = tree.root
  proved require identical(keys, before.keys) and identical(mentions, before.mentions)
  proved require is_without(facts, before.standing, withdrawn)
  proved require every number in withdrawn { tree_of(keys, whole, before.standing, number) == root }
  proved require whole.has_tree(tree)
    and forest.roots.size == keys.size
    and forest.is_part_of(whole)
  proved require every node, former in whole.roots {
    if former == root {
      forest.newest[node] == -1 and forest.cause(node) is none
    } else {
      forest.roots[node] == former
        and forest.newest[node] == whole.newest[node]
        and forest.matches_at(whole, node)
    }
  }

  proved require not anchors.has(root)
  proved require every node: Size {
    node == root or identical(anchors.get(node), before.anchors.get(node))
  }

  // These are the claims of DisjointSets.
  claim forest.roots.size == keys.size
    and mentions.by_node.size == keys.size
    and mentions.describes(keys, facts)
  claim every number in forest.newest { number < facts.size }
  claim reflects_all(keys, forest, facts) and cites_only(keys, forest, facts)
  claim every fact in facts {
    if fact is some(:anchor(anchor)) { gives(keys, forest, anchors, anchor.key, anchor.value) }
  }

  claim are_standing(keys, forest, facts, anchors) and are_earliest(keys, forest, facts, anchors)

  // The rest is left alone.
  claim every node, former in whole.roots {
    former == root or (forest.roots[node] == former and forest.matches_at(whole, node))
  }

  claim every node: Size {
    tree.members.has(node) or identical(anchors.get(node), (old anchors).get(node))
  }

  claim every node, numbers in before.mentions.by_node {
    if every number in numbers { fact_at(facts, number) is not none } {
      mentions.matches_at(before.mentions, node)
    }
  }

  members = tree.members
  prove reflects_all(keys, whole, facts)
  proof before.only_members_are_named(facts, withdrawn, tree)
  mentions.forget_withdrawn(members, keys, facts, proof_only(before.standing))
  remaining = mentions.of_any(members)
  proof finds_whole_tree(keys, whole, facts, mentions, root, members, remaining)

  proof before.other_links_stand(facts, withdrawn, root)
  restore_links(edit forest, keys, facts, remaining, proof_only(whole), proof_only(root))

  proof before.other_anchors_stand(forest, facts, anchors, withdrawn, remaining, root)
  restore_anchors(edit anchors, keys, forest, facts, remaining)
  proof before.anchors_still_agree(forest, facts, anchors, withdrawn)
  proof forest.roots_stay_inside(whole)
  prove every node, kept in anchors {
    if remaining.has(kept.number) { members.has(node) }
  }
}

// Joins a dissolved tree again, by the relations among these statements. It was the tree of `root`
// in `whole`. `inline` is a workaround (AGENTS.md).
inline fn restore_links<K: Key + Owned, R: Relation>(
  edit forest: Forest<R>,
  keys: Set<K>,
  facts: [Fact<K, R>?],
  numbers: [Size],
  whole: ProofOnly<Forest<R>>,
  root: ProofOnly<Size>,
) {
  proved require forest.roots.size == keys.size and whole.roots.size == keys.size
  proved require forest.is_part_of(whole) and reflects_all(keys, whole, facts)
  proved require lists_tree(keys, whole, facts, root, numbers) and cites_only(keys, forest, facts)
  proved require every node, former in whole.roots {
    if former == root {
      forest.newest[node] == -1
    } else {
      forest.roots[node] == former
        and forest.newest[node] < facts.size
        and forest.matches_at(whole, node)
    }
  }

  claim forest.roots.size == keys.size and forest.is_part_of(whole)
  claim reflects_all(keys, forest, facts) and cites_only(keys, forest, facts)
  claim every number in forest.newest { number < facts.size }
  claim every node, former in whole.roots {
    former == root or (forest.roots[node] == former and forest.matches_at(whole, node))
  }

  for done, number in numbers {
    invariant forest.roots.size == keys.size and forest.is_part_of(whole)
    invariant cites_only(keys, forest, facts)
    invariant every newest in forest.newest { newest < facts.size }
    invariant every node, former in whole.roots {
      if former == root {
        done == numbers.size or forest.newest[node] < numbers[done]
      } else {
        forest.roots[node] == former and forest.matches_at(whole, node)
      }
    }

    invariant every i in 0..done {
      if fact_at(facts, numbers[i]) is some(:relation(earlier)) { joins(keys, forest, earlier) }
    }

    prove tree_of(keys, whole, facts, number) == root
    some(:relation(statement)) = facts[number] else continue
    from = keys.position(statement.from) else never
    to = keys.position(statement.to) else never
    forest.rejoin(number, Statement<Size, R> { from, to, relation: statement.relation }, whole)
  }

  prove every number, fact in facts {
    if fact is some(:relation(statement)) { reflects(keys, forest, statement) }
  } by {
    if fact is some(:relation(statement)) {
      prove joins(keys, forest, statement) by { cases numbers.has(number) }
      part_reflects(keys, forest, whole, statement)
    }
  }
}

// Keeps the first of these statements that anchors each tree.
fn restore_anchors<K: Key + Owned + Copy, R: Relation>(
  edit anchors: Map<Size, NumberedAnchor<K, R>>,
  keys: Set<K>,
  forest: Forest<R>,
  facts: [Fact<K, R>?],
  numbers: [Size],
) {
  proved require forest.roots.size == keys.size and is_increasing(numbers)
  proved require every number in numbers { number < facts.size }
  proved require are_standing(keys, forest, facts, anchors)
  proved require lacks_anchors_only_for(keys, forest, facts, anchors, numbers)
  claim are_standing(keys, forest, facts, anchors) and are_earliest(keys, forest, facts, anchors)
  claim every root, kept in old anchors { identical(anchors.get(root), some(kept)) }
  claim every root, kept in anchors { (old anchors).has(root) or numbers.has(kept.number) }

  for done, number in numbers {
    invariant every root, kept in anchors { (old anchors).has(root) or numbers.has(kept.number) }
    invariant are_standing(keys, forest, facts, anchors)
    invariant every root, kept in old anchors { identical(anchors.get(root), some(kept)) }
    invariant every root, kept in anchors {
      (old anchors).has(root) or done == numbers.size or kept.number < numbers[done]
    }

    invariant every i in 0..done {
      if facts[numbers[i]] is some(:anchor(earlier)) {
        is_anchored_by(keys, forest, anchors, earlier.key, numbers[i])
      }
    }

    some(:anchor(anchor)) = facts[number] else continue
    root = forest.root(keys.position(anchor.key) else never)
    if not anchors.has(root) { anchors[root] = NumberedAnchor { number, anchor } }
  }
}
