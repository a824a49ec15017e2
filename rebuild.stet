// Puts a group together again from its standing statements, once some have been withdrawn.
//
// They're taken in their first order, so the same ones are cited as if the others had never been
// made. They agreed before, so they aren't checked again.

part of offsets

// Withdraws statements that all name the key of this node.
fn DisjointSets.withdraw_from(edit self, node: Size, numbers: [Size]) {
  for number in numbers { @standing[number] = none }
  @anchors.swap_remove(@forest.root(node))
  members = @forest.dissolve(node)
  @mentions.forget_withdrawn(members, @keys, @standing)
  remaining = @mentions.of_any(members)
  restore_links(edit @forest, @keys, @standing, remaining)
  restore_anchors(edit @anchors, @keys, @forest, @standing, remaining)
}

// Makes a link for each of these statements that's a relation between two different trees.
fn restore_links<K: Key + Owned, R: Relation>(
  edit forest: Forest<R>,
  keys: Set<K>,
  facts: [Fact<K, R>?],
  numbers: [Size],
) {
  for number in numbers {
    some(:relation(statement)) = facts[number] else continue
    from = keys.position(statement.from) else never
    to = keys.position(statement.to) else never
    if forest.root(from) != forest.root(to) {
      forest.join(number, Statement<Size, R> { from, to, relation: statement.relation })
    }
  }
}

// Keeps the first of these statements that anchors each tree.
fn restore_anchors<K: Key + Owned + Copy, R: Relation>(
  edit anchors: Map<Size, NumberedAnchor<K, R>>,
  keys: Set<K>,
  forest: Forest<R>,
  facts: [Fact<K, R>?],
  numbers: [Size],
) {
  for number in numbers {
    some(:anchor(anchor)) = facts[number] else continue
    root = forest.root(keys.position(anchor.key) else never)
    if not anchors.has(root) { anchors[root] = NumberedAnchor { number, anchor } }
  }
}
