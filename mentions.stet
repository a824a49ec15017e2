// Finds the standing statements that name a key, without a search.

import ./evidence { Fact }
import ./meaning { names }
import ./relation { Relation }

// For each key's node, the numbers of those statements, lowest first.
pub type Mentions { pub readonly by_node: List<List<Size>> }
  claim every numbers in @by_node { is_increasing(numbers) }

pub fn Mentions.new() -> Mentions { Mentions { by_node: [] } }

pub fn Mentions.add_node(edit self) { @by_node.push([]) }

// Notes the newest statement under its two nodes, or just once if they're the same.
internal fn Mentions.add(edit self, number: Size, start: Size, end: Size) {
  proved require start < @by_node.size and end < @by_node.size
  proved require every numbers in @by_node {
    every earlier in numbers { earlier < number }
  }

  @by_node[start].push(number)
  if end != start { @by_node[end].push(number) }
}

// Drops the statements that no longer stand from these nodes' lists.
internal fn Mentions.forget_withdrawn<K: Owned, R: Relation>(
  edit self,
  nodes: [Size],
  facts: [Fact<K, R>?],
) {
  for node in nodes { @by_node[node].retain(number => facts[number] is not none) }
}

// The statements that name any of these nodes, lowest first, each once.
internal fn Mentions.of_any(self, nodes: [Size]) -> List<Size> {
  var numbers = List<Size>()
  for node in nodes { numbers.extend(@by_node[node]) }
  numbers.sort()
  numbers.dedup()
  numbers
}

// Whether each key's list has just the statements that name it.
pub spec fn Mentions.describes<K: Key + Owned, R: Relation>(
  self,
  keys: Set<K>,
  facts: [Fact<K, R>?],
) -> Bool {
  opaque

  @by_node.size == keys.size and every node, numbers in @by_node {
    every number: Size {
      numbers.has(number) == names(facts, number, keys.key_at(node))
    }
  }
}

pub spec fn is_increasing(numbers: [Size]) -> Bool {
  every j in 0..numbers.size {
    every i in 0..j { numbers[i] < numbers[j] }
  }
}
