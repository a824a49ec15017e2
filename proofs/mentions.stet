// What the lists of `Mentions` say about the standing statements, and how each change keeps that
// true. After the terms for what they hold, the file follows the order of mentions.stet.

part of mentions

// Whether each key's list has just the statements that name it.
pub spec fn Mentions.describes<K: Key + Owned, R: Relation>(
  self,
  keys: Set<K>,
  facts: [Fact<K, R>?],
) -> Bool {
  opaque

  @by_node.size == keys.size
    and every node, numbers in @by_node { lists(numbers, facts, keys.key_at(node)) }
}

// Whether the numbers are those of just the standing statements that name the key.
spec fn lists<K: Owned, R: Relation>(numbers: [Size], facts: [Fact<K, R>?], key: K) -> Bool {
  (every number in numbers { names(facts, number, key) }) and every number in 0..facts.size {
    if names(facts, number, key) { numbers.has(number) }
  }
}

// Whether both have the same entry for this node.
pub spec fn Mentions.matches_at(self, other: Mentions, node: Int) -> Bool {
  identical(@by_node.get(node), other.by_node.get(node))
    and @first_ranks.get(node) == other.first_ranks.get(node)
}

// Adding a statement.

// Whether both nodes have lists, and the number is higher than any that's listed.
pub spec fn Mentions.can_add(self, number: Size, start: Size, end: Size) -> Bool {
  start < @by_node.size and end < @by_node.size and every numbers in @by_node {
    every earlier in numbers { earlier < number }
  }
}

// The next number is higher than any that's listed.
pub proof fn Mentions.are_given_out<K: Key + Owned, R: Relation>(
  self,
  keys: Set<K>,
  facts: [Fact<K, R>?],
) {
  require @describes(keys, facts)
  claim every numbers in @by_node {
    every number in numbers { number < facts.size }
  }
}

// Whether these are the nodes of the statement's first and last keys.
pub spec fn has_nodes<K: Key + Owned, R: Relation>(
  keys: Set<K>,
  fact: Fact<K, R>,
  start: Size,
  end: Size,
) -> Bool {
  match fact {
    :relation(statement) =>
      keys.position(statement.from) == start and keys.position(statement.to) == end
    :anchor(anchor) => keys.position(anchor.key) == start and end == start
  }
}

// Whether the number has been added to the lists of these two nodes.
pub spec fn Mentions.has_gained(
  self,
  before: Mentions,
  number: Size,
  start: Size,
  end: Size,
) -> Bool {
  opaque

  @by_node.size == before.by_node.size and every node, numbers in before.by_node {
    @by_node[node] == if node == start or node == end { numbers + [number] } else { numbers }
  }
}

// The lists describe one more statement once they have gained its number.
pub proof fn Mentions.keeps_up_with<K: Key + Owned, R: Relation>(
  self,
  before: Mentions,
  keys: Set<K>,
  facts: [Fact<K, R>?],
  fact: Fact<K, R>,
  number: Size,
  start: Size,
  end: Size,
) {
  require before.describes(keys, facts)
    and number == facts.size
    and @has_gained(before, number, start, end)
  require has_nodes(keys, fact, start, end)
  claim @by_node.size == keys.size and @describes(keys, facts + [some(fact)])
}

// Undoing a withdrawal.

spec fn Mentions.has_entry(self, entry: Entry) -> Bool {
  identical(@by_node.get(entry.node), some(entry.numbers))
    and @first_ranks.get(entry.node) == entry.first_rank
}

// Whether these are entries here, and include each one that has the number.
pub spec fn Mentions.are_entries_with(self, number: Size, entries: [Entry]) -> Bool {
  opaque

  (every entry in entries { @has_entry(entry) }) and every node, numbers in @by_node {
    if numbers.has(number) {
      any entry in entries { entry.node == node }
    }
  }
}

// Whether both have the same entries, except for those that have the number in the other.
pub spec fn Mentions.matches_apart_from(self, other: Mentions, number: Size) -> Bool {
  opaque

  @by_node.size == other.by_node.size
    and every node, numbers in other.by_node { numbers.has(number) or @matches_at(other, node) }
}

// Listing statements and keys.

// Whether the numbers are just those in these nodes' lists.
pub spec fn Mentions.add_up_to(self, nodes: [Size], numbers: [Size]) -> Bool {
  (every node in nodes {
    node < @by_node.size and every number in @by_node[node] { numbers.has(number) }
  })
    and every number in numbers {
      any node in nodes { @by_node[node].has(number) }
    }
}

// Whether these are different nodes, and `a` is first named no later than `b`.
pub spec fn Mentions.is_named_earlier(self, a: Int, b: Int) -> Bool {
  a != b
    and @first_ranks.get(a) is some(earlier)
    and @first_ranks.get(b) is some(later)
    and earlier <= later
}
