// Finds the standing statements that name a key, without a search.

import ./evidence { Fact }
import ./meaning { names }
import ./relation { Relation }

pub type Mentions {
  // For each key's node, the numbers of those statements, lowest first. A key keeps its node when
  // it has none left.
  pub readonly by_node: List<List<Size>>,
  // Where the first of them names the key, counting two places for each statement. It's kept so
  // that putting keys in order doesn't have to read any statements.
  first_places: List<Int>,
}
  claim @first_places.size == @by_node.size
  claim every numbers in @by_node { is_increasing(numbers) }

pub fn Mentions.new() -> Mentions { Mentions { by_node: [], first_places: [] } }

pub fn Mentions.add_node(edit self) {
  @by_node.push([])
  @first_places.push(0)
}

// Notes the newest statement under its two nodes, or just once if they're the same.
internal fn Mentions.add(edit self, number: Size, start: Size, end: Size) {
  proved require start < @by_node.size and end < @by_node.size
  proved require every numbers in @by_node {
    every earlier in numbers { earlier < number }
  }

  if @by_node[start].is_empty() { @first_places[start] = 2 * number }
  @by_node[start].push(number)
  if end == start { return }

  if @by_node[end].is_empty() { @first_places[end] = 2 * number + 1 }
  @by_node[end].push(number)
}

// Drops the statements that no longer stand from these nodes' lists.
internal fn Mentions.forget_withdrawn<K: Key + Owned, R: Relation>(
  edit self,
  nodes: [Size],
  keys: Set<K>,
  facts: [Fact<K, R>?],
) {
  for node in nodes {
    @by_node[node].retain(number => facts[number] is not none)
    first = @by_node[node].first() else continue
    fact = facts[first] else never
    @first_places[node] = 2 * first + if fact.first_key() == keys.key_at(node) { 0 } else { 1 }
  }
}

// The statements that name any of these nodes, lowest first, each once.
internal fn Mentions.of_any(self, nodes: [Size]) -> List<Size> {
  var numbers = List<Size>()
  for node in nodes { numbers.extend(@by_node[node]) }
  numbers.sort()
  numbers.dedup()
  numbers
}

// The nodes that some statement names.
internal fn Mentions.named_nodes(self) -> List<Size> {
  var nodes = List<Size>()
  nodes.reserve(@by_node.size)
  for node, numbers in @by_node {
    if not numbers.is_empty() { nodes.push(node) }
  }

  nodes
}

// Sorts nodes by where they're first named. Until something is withdrawn, that's their own order.
internal fn Mentions.in_order(self, take nodes: List<Size>) -> List<Size> {
  is_sorted = every i in 1..nodes.size { @first_places[nodes[i - 1]] <= @first_places[nodes[i]] }
  if not is_sorted { nodes.sort_by_int(node => @first_places[node]) }
  nodes
}

// Whether each key's list has just the statements that name it.
pub spec fn Mentions.describes<K: Key + Owned, R: Relation>(
  self,
  keys: Set<K>,
  facts: [Fact<K, R>?],
) -> Bool {
  opaque

  @by_node.size == keys.size and every node, numbers in @by_node {
    every number: Size {
      numbers.has(number) == names(facts, number, keys.key_at(node))
    }
  }
}

pub spec fn is_increasing(numbers: [Size]) -> Bool {
  every j in 0..numbers.size {
    every i in 0..j { numbers[i] < numbers[j] }
  }
}
