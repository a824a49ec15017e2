// Why rebuilding one group is enough, and why its statements needn't be checked again.

part of offsets

// The root of the tree that a standing statement is about.
spec fn tree_of<K: Key + Owned, R: Relation>(
  keys: Set<K>,
  forest: Forest<R>,
  facts: [Fact<K, R>?],
  number: Int,
) -> Size? {
  fact = try fact_at(facts, number)
  forest.roots.get(try keys.position(fact.first_key()))
}

// Whether these are the numbers of just the standing statements about one tree, in order.
spec fn lists_tree<K: Key + Owned, R: Relation>(
  keys: Set<K>,
  forest: Forest<R>,
  facts: [Fact<K, R>?],
  root: Size,
  numbers: [Size],
) -> Bool {
  is_increasing(numbers)
    and (every number in numbers { tree_of(keys, forest, facts, number) == root })
    and every number in 0..facts.size {
      if tree_of(keys, forest, facts, number) == root { numbers.has(number) }
    }
}

spec fn joins<K: Key + Owned, R: Relation>(
  keys: Set<K>,
  forest: Forest<R>,
  statement: Statement<K, R>,
) -> Bool {
  keys.position(statement.from) is some(start)
    and keys.position(statement.to) is some(end)
    and forest.connects(start, end)
}

// Whether these statements' trees have no anchors yet, and every other tree has its earliest.
spec fn lacks_anchors_only_for<K: Key + Owned, R: Relation>(
  keys: Set<K>,
  forest: Forest<R>,
  facts: [Fact<K, R>?],
  anchors: Map<Size, NumberedAnchor<K, R>>,
  numbers: [Size],
) -> Bool {
  every number, fact in facts {
    if fact is some(:anchor(anchor)) {
      if numbers.has(number) {
        keys.position(anchor.key) is some(node)
          and forest.roots.get(node) is some(root)
          and not anchors.has(root)
      } else {
        is_anchored_by(keys, forest, anchors, anchor.key, number)
      }
    }
  }
}

proof fn part_reflects<K: Key + Owned, R: Relation>(
  keys: Set<K>,
  forest: Forest<R>,
  whole: Forest<R>,
  statement: Statement<K, R>,
) {
  require forest.is_part_of(whole)
    and reflects(keys, whole, statement)
    and joins(keys, forest, statement)
  claim reflects(keys, forest, statement)

  start = keys.position(statement.from) else never
  end = keys.position(statement.to) else never
  forest.shares_relation(whole, start, end, ideal(statement.relation))
}

// The statements that name a tree's members are the ones about that tree.
proof fn finds_whole_tree<K: Key + Owned, R: Relation>(
  keys: Set<K>,
  forest: Forest<R>,
  facts: [Fact<K, R>?],
  mentions: Mentions,
  root: Size,
  members: [Size],
  numbers: [Size],
) {
  require forest.roots.size == keys.size and mentions.by_node.size == keys.size
  require mentions.describes(keys, facts) and reflects_all(keys, forest, facts)
  require every node: Size { members.has(node) == (forest.roots.get(node) == root) }
  require is_increasing(numbers) and mentions.add_up_to(members, numbers)
  claim lists_tree(keys, forest, facts, root, numbers)

  prove every node in members {
    every number in mentions.by_node[node] { tree_of(keys, forest, facts, number) == root }
  } by {
    prove names(facts, number, keys.key_at(node))
  }

  prove every number in 0..facts.size {
    if tree_of(keys, forest, facts, number) == root { numbers.has(number) }
  } by {
    if facts[number] is some(fact) and keys.position(fact.first_key()) is some(node) {
      prove mentions.by_node[node].has(number)
    }
  }
}

// The statements that are withdrawn from a tree name only its members.
proof fn DisjointSets.only_members_are_named(
  self,
  facts: [Fact<K, R>?],
  withdrawn: [Size],
  tree: Tree,
) {
  require is_without(facts, @standing, withdrawn) and @forest.has_tree(tree)
  require every number in withdrawn { tree_of(@keys, @forest, @standing, number) == tree.root }
  claim every node in 0..@keys.size {
    every number, fact in facts {
      if fact is none and names(@standing, number, @keys.key_at(node)) { tree.members.has(node) }
    }
  } by {
    if fact is none and names(@standing, number, @keys.key_at(node)) {
      prove tree_of(@keys, @forest, @standing, number) == tree.root
      prove @forest.roots[node] == tree.root
    }
  }
}

// Withdrawing from one tree leaves the statements behind the other trees' links.
proof fn DisjointSets.other_links_stand(self, facts: [Fact<K, R>?], withdrawn: [Size], root: Size) {
  require is_without(facts, @standing, withdrawn)
  require every number in withdrawn { tree_of(@keys, @forest, @standing, number) == root }
  claim every node, other in @forest.roots {
    if other != root and @forest.cause(node) is some(step) { cites(@keys, facts, step) }
  } by {
    if @forest.cause(node) is some(step) {
      prove tree_of(@keys, @forest, @standing, step.number) == other
    }
  }
}

// It leaves their anchors too.
proof fn DisjointSets.other_anchors_stand(
  self,
  forest: Forest<R>,
  facts: [Fact<K, R>?],
  anchors: Map<Size, NumberedAnchor<K, R>>,
  withdrawn: [Size],
  remaining: [Size],
  root: Size,
) {
  require is_without(facts, @standing, withdrawn)
  require every number in withdrawn { tree_of(@keys, @forest, @standing, number) == root }
  require lists_tree(@keys, @forest, facts, root, remaining)
  require forest.roots.size == @keys.size and forest.is_part_of(@forest)
  require every node, former in @forest.roots { former == root or forest.roots[node] == former }
  require not anchors.has(root)
  require every other: Size {
    other == root or identical(anchors.get(other), @anchors.get(other))
  }

  claim are_standing(@keys, forest, facts, anchors)
  claim lacks_anchors_only_for(@keys, forest, facts, anchors, remaining)

  prove every other, kept in anchors { tree_of(@keys, @forest, @standing, kept.number) == other }
  prove every node, former in @forest.roots {
    if former == root { not anchors.has(forest.roots[node]) }
  } by {
    forest.shares_relation(@forest, node, forest.roots[node], forest.to_roots[node])
  }
}

// Any two anchors in a new group agreed with the one that the old group kept.
proof fn DisjointSets.anchors_still_agree(
  self,
  forest: Forest<R>,
  facts: [Fact<K, R>?],
  anchors: Map<Size, NumberedAnchor<K, R>>,
  withdrawn: [Size],
) {
  require is_without(facts, @standing, withdrawn)
  require forest.roots.size == @keys.size and forest.is_part_of(@forest)
  require are_standing(@keys, forest, facts, anchors)
    and are_earliest(@keys, forest, facts, anchors)
  claim every fact in facts {
    if fact is some(:anchor(anchor)) { gives(@keys, forest, anchors, anchor.key, anchor.value) }
  } by {
    if fact is some(:anchor(anchor))
        and @keys.position(anchor.key) is some(node)
        and anchors.get(forest.roots[node]) is some(kept)
        and @keys.position(kept.anchor.key) is some(anchored) {
      prove @has_value(anchor.key, anchor.value) and @has_value(kept.anchor.key, kept.anchor.value)
      forest.shares_values(@forest, node, anchor.value, anchored, kept.anchor.value)
    }
  }
}
