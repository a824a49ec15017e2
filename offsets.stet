// Disjoint sets that record how their keys relate, and explain a contradiction with the statements
// behind it.

pub module

import ./evidence
import ./forest { Forest }
import ./relation { Relation }
import ./relations/offset
import ./relations/parity
import ./relations/permutation

pub type Offset = offset.Offset
pub type Parity = parity.Parity
pub type Permutation = permutation.Permutation

pub type Statement<K: Owned, R: Relation> = evidence.Statement<K, R>
pub type Step<K: Owned, R: Relation> = evidence.Step<K, R>
pub type Chain<K: Owned, R: Relation> = evidence.Chain<K, R>
pub type Contradiction<K: Owned, R: Relation> = evidence.Contradiction<K, R>

// Keys of type K, in groups whose members are related by Rs. Keys needn't be added: one that no
// accepted statement names is in a group of its own.
pub type DisjointSets<K: Key + Owned + Copy, R: Relation> {
  // A key's position here is its node in the forest.
  keys: Set<K>,
  forest: Forest<R>,
  // How many statements have been accepted, which is the number that the next one gets.
  pub readonly statement_count: Size,
}

pub fn DisjointSets.new() -> DisjointSets<K, R> {
  DisjointSets { keys: Set(), forest: Forest(), statement_count: 0 }
}

// States that `relation` takes the value of `from` to the value of `to`, and returns the number by
// which chains will cite that. If it contradicts what has been accepted, it fails and changes
// nothing.
pub fn DisjointSets.relate(edit self, from: read K, to: read K, relation: R) -> ignorable Size
    fails Contradiction<K, R> {
  if @relation(from, to) is some(known) and known != relation {
    fail :relation_differs(Statement { from, to, relation }, @explain(from, to) else never)
  }

  number = @statement_count
  @statement_count += 1
  (start, end) = (@add_key(from), @add_key(to))
  if @forest.root(start) != @forest.root(end) {
    @forest.join(number, Statement<Size, R> { from: start, to: end, relation })
  }

  number
}

// Returns the key's node, which is made if the key is new.
fn DisjointSets.add_key(edit self, key: read K) -> Size {
  if @keys.position(key) is some(node) { return node }
  @keys.add(key)
  @forest.add()
  @keys.size - 1
}

// The relation that takes the value of `from` to the value of `to`, or none if they aren't
// connected.
pub fn DisjointSets.relation(self, from: read K, to: read K) -> R? {
  if from == to { return R.identity() }
  @forest.relation(try @keys.position(from), try @keys.position(to))
}

// The same answer as `relation`, with the statements that prove it.
pub fn DisjointSets.explain(self, from: read K, to: read K) -> Chain<K, R>? {
  relation = try @relation(from, to)
  if from == to { return Chain { from, to, relation, steps: [] } }
  path = @forest.path(@keys.position(from) else never, @keys.position(to) else never)
  Chain { from, to, relation, steps: path.map(step => @with_keys(step)) }
}

fn DisjointSets.with_keys(self, step: Step<Size, R>) -> Step<K, R> {
  statement = Statement<K, R> {
    from: @keys.key_at(step.statement.from),
    to: @keys.key_at(step.statement.to),
    relation: step.statement.relation,
  }

  Step { number: step.number, statement, is_reversed: step.is_reversed }
}

// Whether a chain of accepted statements leads from one key to the other.
pub fn DisjointSets.is_connected(self, from: read K, to: read K) -> Bool {
  if from == to { return true }
  start = @keys.position(from) else return false
  end = @keys.position(to) else return false
  @forest.root(start) == @forest.root(end)
}
