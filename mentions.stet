// Finds the standing statements that name a key, without a search.

part proofs/mentions

import ./evidence { Fact }
import ./meaning { fact_at, is_increasing, names }
import ./relation { Relation }

pub type Mentions {
  // For each key's node, the numbers of those statements, lowest first. A key keeps its node when
  // it has none left.
  pub readonly by_node: List<List<Size>>,
  // The `rank` of each key's first mention. It's kept so that putting keys in order doesn't have to
  // read any statements.
  first_ranks: List<Int>,
}
  claim @first_ranks.size == @by_node.size
  claim every numbers in @by_node { is_increasing(numbers) }

// What's noted of one node.
pub type Entry { node: Size, numbers: List<Size>, first_rank: Int }

// Orders the mentions of keys by their statements' numbers, with a relation's `from` before its
// `to`. It's a single Int, since those sort fastest.
fn rank(number: Size, is_first_key: Bool) -> Int {
  2 * number + if is_first_key { 0 } else { 1 }
}

pub fn Mentions.new() -> Mentions { Mentions { by_node: [], first_ranks: [] } }

pub fn Mentions.add_node(edit self) {
  @by_node.push([])
  @first_ranks.push(0)
}

// Notes the newest statement under its two nodes, or just once if they're the same.
internal fn Mentions.add(edit self, number: Size, start: Size, end: Size) {
  proved require @can_add(number, start, end)
  claim @has_gained(old self, number, start, end)

  if @by_node[start].is_empty() { @first_ranks[start] = rank(number, is_first_key: true) }
  @by_node[start].push(number)
  if end == start { return }

  if @by_node[end].is_empty() { @first_ranks[end] = rank(number, is_first_key: false) }
  @by_node[end].push(number)
}

// Copies the entries that have this number, which are all among these nodes'. Finding them by the
// statement's keys would take as long as hashing those.
internal fn Mentions.entries_with(self, number: Size, nodes: [Size]) -> List<Entry> {
  proved require every node in nodes { node < @by_node.size }
  proved require every node, numbers in @by_node {
    if numbers.has(number) { nodes.has(node) }
  }

  claim @are_entries_with(number, result)

  var entries = List<Entry>()
  for node in nodes {
    if not @by_node[node].has(number) { continue }
    entries.push(Entry { node, numbers: @by_node[node], first_rank: @first_ranks[node] })
  }

  entries
}

// Undoes forgetting one statement, given the entries that had its number `before`.
internal fn Mentions.put_back(
  edit self,
  entries: [Entry],
  before: ProofOnly<Mentions>,
  number: ProofOnly<Size>,
) {
  proved require before.are_entries_with(number, entries) and @matches_apart_from(before, number)
  claim identical(self, before)

  for entry in entries {
    @by_node[entry.node] = entry.numbers
    @first_ranks[entry.node] = entry.first_rank
  }
}

// Drops the statements that no longer stand from these nodes' lists.
internal fn Mentions.forget_withdrawn<K: Key + Owned, R: Relation>(
  edit self,
  nodes: [Size],
  keys: Set<K>,
  facts: [Fact<K, R>?],
  before: ProofOnly<List<Fact<K, R>?>>,
) {
  proved require @describes(keys, before) and every node in nodes { node < keys.size }
  proved require facts.size == before.size
    and every number, fact in facts { fact is none or identical(fact, before[number]) }
  proved require every node in 0..keys.size {
    every number, fact in facts {
      if fact is none and names(before, number, keys.key_at(node)) { nodes.has(node) }
    }
  }

  claim @by_node.size == keys.size and @describes(keys, facts)
  claim every node, numbers in old @by_node {
    if every number in numbers { fact_at(facts, number) is not none } {
      @matches_at(old self, node)
    }
  }

  for done, node in nodes {
    invariant every other, numbers in old @by_node {
      if every number in numbers { fact_at(facts, number) is not none } {
        @matches_at(old self, other)
      }
    }

    invariant @by_node.size == keys.size and @first_ranks.size == keys.size
    invariant every numbers in @by_node { is_increasing(numbers) }
    invariant every other, numbers in @by_node {
      lists(numbers, facts, keys.key_at(other))
        or (not nodes[..done].has(other) and lists(numbers, before, keys.key_at(other)))
    }

    if @by_node[node].all(number => facts[number] is not none) { continue }
    @by_node[node].retain(number => facts[number] is not none)
    prove lists(@by_node[node], facts, keys.key_at(node)) and is_increasing(@by_node[node])
    first = @by_node[node].first() else continue
    fact = facts[first] else never
    @first_ranks[node] = rank(first, is_first_key: fact.first_key() == keys.key_at(node))
  }
}

// The statements that name any of these nodes, lowest first, each once.
internal fn Mentions.of_any(self, nodes: [Size]) -> List<Size> {
  proved require every node in nodes { node < @by_node.size }
  claim is_increasing(result) and @add_up_to(nodes, result)

  var numbers = List<Size>()
  for done, node in nodes {
    invariant @add_up_to(nodes[..done], numbers)

    numbers.extend(@by_node[node])
  }

  numbers.sort()
  numbers.dedup()
  numbers
}

// The nodes that some statement names.
internal fn Mentions.named_nodes(self) -> List<Size> {
  claim every node: Size {
    result.has(node) == (node < @by_node.size and not @by_node[node].is_empty())
  }

  claim is_increasing(result)

  var nodes = List<Size>()
  nodes.reserve(@by_node.size)
  for node, numbers in @by_node {
    if not numbers.is_empty() { nodes.push(node) }
  }

  nodes
}

// Sorts nodes by where they're first named. Until something is withdrawn, that's their own order.
internal fn Mentions.in_order(self, take nodes: List<Size>) -> List<Size> {
  proved require is_increasing(nodes) and every node in nodes { node < @by_node.size }
  claim every node: Size { result.has(node) == (old nodes).has(node) }
  claim every j in 0..result.size {
    every i in 0..j { @is_named_earlier(result[i], result[j]) }
  }

  is_sorted = every i in 1..nodes.size { @first_ranks[nodes[i - 1]] <= @first_ranks[nodes[i]] }
  if not is_sorted { nodes.sort_by_int(node => @first_ranks[node]) }
  nodes
}
