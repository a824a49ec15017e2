// Disjoint sets that record how their keys relate, and explain a contradiction with the statements
// behind it.

pub module

part rebuild, undo, proofs/offsets, proofs/rebuild, proofs/undo

import ./evidence { ideal_of, leads, visits_once }
import ./forest { Forest, SavedNode, Tree }
import ./ideal { Ideal, ideal, ideal_value, takes }
import ./laws { adds_up }
import ./meaning {
  composed, fact_at, is_error_for, is_increasing, is_named, is_without, names, stands,
  proves_relation, proves_value, refutes, rules_out,
}
import ./mentions { Entry, Mentions, has_nodes }
import ./relation { Relation, is_lawful }
import ./relations/offset
import ./relations/parity
import ./relations/permutation

pub type Offset = offset.Offset
pub type Parity = parity.Parity
pub type Permutation = permutation.Permutation

pub type Statement<K: Owned, R: Relation> = evidence.Statement<K, R>
pub type Anchor<K: Owned, R: Relation> = evidence.Anchor<K, R>
pub type Fact<K: Owned, R: Relation> = evidence.Fact<K, R>
pub type Step<K: Owned, R: Relation> = evidence.Step<K, R>
pub type Chain<K: Owned, R: Relation> = evidence.Chain<K, R>
pub type Derivation<K: Owned, R: Relation> = evidence.Derivation<K, R>
pub type Contradiction<K: Owned, R: Relation> = evidence.Contradiction<K, R>
pub type WithdrawalError = evidence.WithdrawalError

// Keys of type K, in groups whose members are related by Rs. Keys needn't be added: one that no
// standing statement names is in a group of its own.
pub type DisjointSets<K: Key + Owned + Copy, R: Relation> {
  // A key's position here is its node in the forest.
  keys: Set<K>,
  forest: Forest<R>,
  // One anchor for each group that has any, by the group's root. The others agree with it.
  anchors: Map<Size, NumberedAnchor<K, R>>,
  // How many relations and anchors have been accepted, which is the next one's number.
  pub readonly statement_count: Size,
  // Every accepted statement, at its number, for as long as it stands.
  standing: List<Fact<K, R>?>,
  mentions: Mentions,
}
  claim @standing.size == @statement_count and @forest.roots.size == @keys.size
  claim @mentions.by_node.size == @keys.size and @mentions.describes(@keys, @standing)
  claim every number in @forest.newest { number < @statement_count }
  // The forest implies each standing relation, and each of its links was made by one.
  claim reflects_all(@keys, @forest, @standing)
  claim cites_only(@keys, @forest, @standing)
  // Each standing anchor agrees with the one that its group keeps, which stands too.
  claim every fact in @standing {
    if fact is some(:anchor(anchor)) { gives(@keys, @forest, @anchors, anchor.key, anchor.value) }
  }
  claim are_standing(@keys, @forest, @standing, @anchors)
  // The one that's kept is the earliest.
  claim are_earliest(@keys, @forest, @standing, @anchors)

type NumberedAnchor<K: Owned, R: Relation> { number: Size, anchor: Anchor<K, R> }

pub fn DisjointSets.new() -> DisjointSets<K, R> {
  claim terminates
  claim never panics
  claim result.standing.size == 0 and result.keys.size == 0

  DisjointSets {
    keys: Set(),
    forest: Forest(),
    anchors: Map(),
    statement_count: 0,
    standing: [],
    mentions: Mentions(),
  }
}

// States that `relation` takes the value of `from` to the value of `to`, and returns the number by
// which chains will cite that. If it contradicts the standing statements, it fails and changes
// nothing.
pub fn DisjointSets.relate(edit self, from: read K, to: read K, relation: R) -> ignorable Size
    fails Contradiction<K, R> {
  spec statement = Statement<K, R> { from, to, relation }
  claim if succeeds {
    result == old @standing.size and identical(@standing, old @standing + [:relation(statement)])
  }

  claim if succeeds {
    every other: K {
      @keys.has(other) == ((old @keys).has(other) or other == from or other == to)
    }
  }

  claim if fails { identical(self, old self) }
  claim if is_lawful<R>() { fails == rules_out(old @standing, :relation(statement)) }
  claim if fails contradiction and is_lawful<R>() {
    refutes(@standing, contradiction, :relation(statement))
  }

  stated = Statement<K, R> { from, to, relation }
  if @contradiction_of(stated) is some(contradiction) { fail contradiction }

  proof @nothing_rules_out_relation(stated)
  (start, end) = (@add_key(from), @add_key(to))
  spec before = self
  proof before.still_allows(old self, stated)
  (start_root, end_root) = (@forest.root(start), @forest.root(end))
  if start_root != end_root {
    root = @forest.join(@statement_count, Statement<Size, R> { from: start, to: end, relation })
    former_root = if root == start_root { end_root } else { start_root }
    merge_anchors(edit @anchors, root, former_root)
    proof before.join_keeps_answers(@forest, @anchors, stated, start, end, root, former_root)
  }

  proof @mentions.are_given_out(@keys, @standing)
  record(
    edit @standing,
    edit @statement_count,
    edit @mentions,
    :relation(stated),
    start,
    end,
    proof_only(@keys),
  )
}

// Gives an accepted statement the next number, and returns that. `start` and `end` are the nodes of
// its keys, which for an anchor are the same. It's `inline` for speed.
inline fn record<K: Key + Owned, R: Relation>(
  edit standing: List<Fact<K, R>?>,
  edit count: Size,
  edit mentions: Mentions,
  take fact: Fact<K, R>,
  start: Size,
  end: Size,
  keys: ProofOnly<Set<K>>,
) -> Size {
  proved require count == standing.size and mentions.can_add(count, start, end)
  claim result == old count and count == old count + 1
  claim identical(standing, old standing + [some(old fact)])

  // If this were a `proved require`, no program that says `must not panic` could call `anchor`.
  spec is_in_step =
    (old mentions).describes(keys, old standing) and has_nodes(keys, old fact, start, end)
  claim if is_in_step {
    mentions.by_node.size == keys.size and mentions.describes(keys, standing)
  }

  number = count
  mentions.add(number, start, end)

  // The lists have gained just this statement's number, so they still describe what stands.
  proof if is_in_step {
    mentions.keeps_up_with(old mentions, keys, standing, fact, number, start, end)
  }

  count_statement(edit count)
  standing.push(fact)
  number
}

// This overflows after 2^56 statements.
fn count_statement(edit count: Size) {
  claim count == old count + 1

  count += 1
}

// Leaves the earlier anchor of two joined groups at their root.
fn merge_anchors<K: Owned, R: Relation>(
  edit anchors: Map<Size, NumberedAnchor<K, R>>,
  root: Size,
  former_root: Size,
) {
  require root != former_root
  claim are_merged(anchors, old anchors, root, former_root)

  moving = anchors.swap_remove(former_root) else return
  if anchors.get(root) is some(kept) and kept.number < moving.number { return }
  anchors[root] = moving
}

fn DisjointSets.contradiction_of(self, stated: Statement<K, R>) -> Contradiction<K, R>? {
  claim if result is none { @allows(stated) }
  claim if result is some(contradiction) and is_lawful<R>() {
    refutes(@standing, contradiction, :relation(stated))
  }

  Statement { from, to, relation } = stated
  if @relation(from, to) is some(known) {
    // A lawful type's `==` tells apart any two relations that differ.
    proof laws.same_relations(known, relation)
    if known == relation { return none }
    return :relation_differs(stated, @explain(from, to) else never)
  }

  // A group that has no anchor can be joined to any other.
  from_value = try @value(from)
  to_value = try @value(to)
  proof laws.real_apply(relation, from_value)
  carried = relation.apply(from_value)
  proof laws.same_values<R>(carried, to_value)
  if carried == to_value { return none }
  :anchors_disagree(stated, @explain_value(from) else never, @explain_value(to) else never)
}

// States a key's value, which gives values to its whole group, and returns the number by which
// derivations will cite that. If the key has another value, it fails and changes nothing.
pub fn DisjointSets.anchor(edit self, key: read K, value: R.Value) -> ignorable Size
    fails Contradiction<K, R> {
  spec stated = Anchor<K, R> { key, value }
  claim if succeeds {
    result == old @standing.size and identical(@standing, old @standing + [:anchor(stated)])
  }

  claim if succeeds {
    every other: K { @keys.has(other) == ((old @keys).has(other) or other == key) }
  }

  claim if fails { identical(self, old self) }
  claim if is_lawful<R>() { fails == rules_out(old @standing, :anchor(stated)) }
  claim if fails contradiction and is_lawful<R>() {
    refutes(@standing, contradiction, :anchor(stated))
  }

  anchor = Anchor<K, R> { key, value }
  if @value(key) is some(known) {
    proof laws.same_values<R>(known, value)
    if known != value { fail :value_differs(anchor, @explain_value(key) else never) }
  }

  proof @nothing_rules_out_anchor(anchor)
  node = @add_key(key)
  root = @forest.root(node)
  if not @anchors.has(root) {
    @anchors[root] = NumberedAnchor { number: @statement_count, anchor }
  }

  proof @mentions.are_given_out(@keys, @standing)
  record(
    edit @standing,
    edit @statement_count,
    edit @mentions,
    :anchor(anchor),
    node,
    node,
    proof_only(@keys),
  )
}

// Takes back the relation or anchor that has this number. The sets are then as if it had never been
// stated, except that every number stays as it is. If no such statement stands, it fails and
// changes nothing.
pub fn DisjointSets.withdraw(edit self, number: Int) fails WithdrawalError {
  claim succeeds == (fact_at(old @standing, number) is not none)
  claim if succeeds {
    identical(@standing, (old @standing).with_item_at(number, none))
  }

  claim if fails { identical(self, old self) }
  claim if fails error { is_error_for(old @standing, error, number) }

  _unused: ProofOnly<Bool> = proof_only(true)  // A workaround (AGENTS.md).
  @withdraw_from(@forest.tree(@first_node(number)), [number], _ => {})
}

// Withdraws the statements that have these numbers, which may be in any order and may repeat, and
// rebuilds each of their groups just once. If any of them doesn't stand, it fails as `withdraw`
// would for the first, and changes nothing.
pub fn DisjointSets.withdraw_all(edit self, numbers: [Int]) fails WithdrawalError {
  spec facts = old @standing
  claim succeeds == every number in numbers { fact_at(facts, number) is not none }
  claim if succeeds { is_without(@standing, facts, numbers) }
  claim if fails { identical(self, old self) }
  claim if fails error {
    numbers.first_where(number => fact_at(facts, number) is none) is some(first)
      and is_error_for(facts, error, first)
  }

  spec whole = @forest
  var by_root = Map<Size, List<Size>>()
  for done, number in numbers {
    invariant every earlier in numbers[..done] {
      tree_of(@keys, whole, facts, earlier) is some(root)
        and by_root.get(root) is some(listed)
        and listed.has(earlier)
    }

    invariant every root, listed in by_root {
      whole.roots.get(root) == root and every earlier in listed {
        numbers.has(earlier) and tree_of(@keys, whole, facts, earlier) == root
      }
    }

    root = @forest.root(@first_node(number))
    by_root.get_or_insert(root, []).push(number)
  }

  // Rebuilding one group leaves the others' roots as they were.
  for root, listed in by_root {
    invariant identical(@keys, old @keys) and @standing.size == facts.size
    invariant every node, former in whole.roots {
      if _rest.has(former) { @forest.roots[node] == former }
    }

    invariant every number, fact in @standing {
      if numbers.has(number)
          and tree_of(@keys, whole, facts, number) is some(former)
          and not _rest.has(former) {
        fact is none
      } else {
        identical(fact, facts[number])
      }
    }

    @withdraw_from(@forest.tree(root), listed, _ => {})
  }
}

// Withdraws every standing statement that names the key, and returns their numbers, lowest first.
pub fn DisjointSets.clear(edit self, key: read K) -> ignorable List<Size> {
  claim every number: Size { result.has(number) == names(old @standing, number, key) }
  claim is_increasing(result) and is_without(@standing, old @standing, result)

  numbers = @numbers_naming(key)
  if @keys.position(key) is some(node) {
    @withdraw_from(@forest.tree(node), numbers, _ => {})
  }

  numbers
}

// Withdraws the statement that has this number, states `fact`, and returns its new number. If no
// such statement stands, or `fact` contradicts the others that do, it fails and changes nothing.
pub fn DisjointSets.replace(edit self, number: Int, fact: Fact<K, R>) -> ignorable Size
    fails WithdrawalError | Contradiction<K, R> {
  spec others = (old @standing).with_item_at(number, none)
  claim if succeeds {
    fact_at(old @standing, number) is not none
      and result == old @standing.size
      and identical(@standing, others + [some(fact)])
  }

  claim if fails { @is_identical_but_for_anchor_order(old self) }
  claim (fails WithdrawalError) == (fact_at(old @standing, number) is none)
  claim if fails WithdrawalError(error) {
    identical(self, old self) and is_error_for(old @standing, error, number)
  }

  claim if is_lawful<R>() and fact_at(old @standing, number) is not none {
    fails == rules_out(others, fact)
  }

  claim if fails evidence.Contradiction(refusal) and is_lawful<R>() {
    refutes(others, refusal, fact)
  }

  undo = @set_aside(number)
  match fact {
    :relation(statement) => @relate(statement.from, statement.to, statement.relation)
    :anchor(anchor) => @anchor(anchor.key, anchor.value)
  } catch refusal {
    @put_back(undo, proof_only(old self))
    fail refusal
  }
}

// The node of the first key that this statement names. It fails if no such statement stands. It's
// `inline` for speed.
inline fn DisjointSets.first_node(self, number: Int) -> Size fails WithdrawalError {
  claim succeeds == (fact_at(@standing, number) is not none)
  claim if fails error { is_error_for(@standing, error, number) }
  claim if succeeds {
    names(@standing, number, @keys.key_at(result))
      and tree_of(@keys, @forest, @standing, number) == @forest.roots[result]
  }

  match @standing.get(number) {
    none => fail :not_given_out(number)
    some(none) => fail :already_withdrawn(number)
    some(some(fact)) => @keys.position(fact.first_key()) else never
  }
}

// Returns the key's node, which is made if the key is new. `inline` is a workaround (AGENTS.md).
inline fn DisjointSets.add_key(edit self, key: read K) -> Size {
  claim @keys.position(key) == result
  claim every other: K { @keys.has(other) == ((old @keys).has(other) or other == key) }
  claim identical(@standing, old @standing) and identical(@anchors, old @anchors)
  claim every other: K {
    if (old @keys).position(other) is some(node) { @keys.position(other) == node }
  }

  claim @answers_like(old self)

  if @keys.position(key) is some(node) { return node }
  @keys.add(key)
  @forest.add()
  @mentions.add_node()
  @keys.size - 1
}

// The statement that has this number, as it was made, or none if no such statement stands.
pub fn DisjointSets.look_up(self, number: Int) -> Fact<K, R>? {
  claim terminates
  claim never panics
  claim identical(result, fact_at(@standing, number))

  try @standing.get(number)
}

// The numbers of the standing relations and anchors that name the key, lowest first.
pub fn DisjointSets.numbers_naming(self, key: read K) -> List<Size> {
  claim terminates
  claim never panics
  claim every number: Size { result.has(number) == names(@standing, number, key) }
  claim is_increasing(result)

  node = @keys.position(key) else return []
  @mentions.by_node[node]
}

// The relation that takes the value of `from` to the value of `to`, or none if they aren't
// connected.
pub fn DisjointSets.relation(self, from: read K, to: read K) -> R? {
  claim terminates
  claim never panics

  // What stands stays true.
  claim every fact in @standing {
    if is_lawful<R>()
        and fact is some(:relation(statement))
        and statement.from == from
        and statement.to == to {
      identical(result, some(statement.relation))
    }
  } by {
    if result is some(known) and fact is some(:relation(statement)) {
      @implies_one(from, to, known, statement.relation)
    }
  }

  // Every chain of standing statements between the keys gives this answer.
  claim every chain: Chain<K, R> {
    if is_lawful<R>() and proves_relation(@standing, chain, from, to) {
      identical(result, some(chain.relation))
    }
  } by {
    @follow(chain.steps, from, to)
    if result is some(known) { @implies_one(from, to, known, chain.relation) }
  }

  claim (result is not none) == @connects(from, to)
  claim if result is some(known) { @implies(from, to, ideal(known)) }

  proof laws.real_identity<R>()
  proof laws.by_identity(@to_root(from))
  if from == to { return R.identity() }
  @forest.relation(try @keys.position(from), try @keys.position(to))
}

// The same answer as `relation`, with the statements that prove it.
pub fn DisjointSets.explain(self, from: read K, to: read K) -> Chain<K, R>? {
  claim terminates
  claim never panics
  claim (result is not none) == @connects(from, to)
  claim if result is some(chain) { identical(@relation(from, to), some(chain.relation)) }
  claim if result is some(chain) and is_lawful<R>() { proves_relation(@standing, chain, from, to) }
  claim if result is some(chain) { visits_once(chain.steps) }

  relation = try @relation(from, to)

  if from == to { return Chain { from, to, relation, steps: [] } }
  path = @forest.path(@keys.position(from) else never, @keys.position(to) else never)
  prove every step in path { cites(@keys, @standing, step) }
  steps = path.map(step => @with_keys(step))
  prove every step in steps { stands(@standing, step) }
  proof @follow(steps, from, to)
  proof laws.solved(ideal(relation), @to_root(from), @to_root(to))
  proof laws.solved(composed(steps), @to_root(from), @to_root(to))
  Chain { from, to, relation, steps }
}

fn DisjointSets.with_keys(self, step: Step<Size, R>) -> Step<K, R> {
  claim if cites(@keys, @standing, step) { stands(@standing, result) }
  claim identical(result.start(), @keys.key_at(step.start()))
    and identical(result.end(), @keys.key_at(step.end()))

  statement = Statement<K, R> {
    from: @keys.key_at(step.statement.from),
    to: @keys.key_at(step.statement.to),
    relation: step.statement.relation,
  }

  Step { number: step.number, statement, is_reversed: step.is_reversed }
}

// Whether a chain of standing statements leads from one key to the other.
pub fn DisjointSets.is_connected(self, from: read K, to: read K) -> Bool {
  claim terminates
  claim never panics
  claim result == @connects(from, to)

  // This follows from the claim above, but an importer's proof may not find that by itself.
  claim every fact in @standing {
    if fact is some(:relation(statement)) and statement.from == from and statement.to == to {
      result
    }
  }

  if from == to { return true }
  start = @keys.position(from) else return false
  end = @keys.position(to) else return false
  @forest.root(start) == @forest.root(end)
}

// The keys that are connected to this one, itself included, in the order that standing statements
// first name them.
pub fn DisjointSets.group(self, key: read K) -> List<K> {
  claim terminates
  claim never panics
  claim every other: K { result.has(other) == @connects(key, other) }
  claim @is_in_order(result)

  node = @keys.position(key) else return [key]
  members = @mentions.in_order(@forest.members(node))
  prove every other: K {
    if @connects(key, other) { @keys.position(other) is some(at) and members.has(at) }
  }

  members.map(member => @keys.key_at(member))
}

// The group of every key that a standing statement names, ordered by their first keys.
pub fn DisjointSets.groups(self) -> List<List<K>> {
  claim terminates
  claim never panics

  // Each list is one whole group, and each key is in just one list, once.
  claim every group in result {
    not group.is_empty() and @is_in_order(group) and every key in group {
      is_named(@standing, key) and every other: K { group.has(other) == @connects(key, other) }
    }
  }

  claim every key: K {
    if is_named(@standing, key) {
      any group in result { group.has(key) }
    }
  }

  claim every j in 0..result.size {
    every i in 0..j {
      every key in result[i] { not result[j].has(key) }
    }
  }

  ordered = @mentions.in_order(@mentions.named_nodes())
  prove every key: K {
    is_named(@standing, key) == (@keys.position(key) is some(node) and ordered.has(node))
  } by {
    @named_keys_are_listed(key)
  }

  prove every node in ordered {
    every other in 0..@keys.size {
      if @forest.connects(node, other) { ordered.has(other) }
    }
  } by {
    @linked_keys_are_listed(other, node)
  }

  var by_root = Map<Size, List<K>>()
  for done, node in ordered {
    invariant every earlier in ordered[..done] { by_root.has(@forest.roots[earlier]) }
    invariant every root, group in by_root {
      not group.is_empty() and @is_in_order(group) and every key: K {
        group.has(key)
          == (@keys.position(key) is some(at)
            and ordered[..done].has(at)
            and @forest.roots[at] == root)
      }
    }

    by_root.get_or_insert(@forest.root(node), []).push(@keys.key_at(node))
  }

  by_root.values()
}

// The key's value, or none if its group has no anchor.
pub fn DisjointSets.value(self, key: read K) -> R.Value? {
  claim terminates
  claim never panics

  // A standing anchor stays true.
  claim every fact in @standing {
    if is_lawful<R>() and fact is some(:anchor(anchor)) and anchor.key == key {
      identical(result, some(anchor.value))
    }
  } by {
    if result is some(known) and fact is some(:anchor(anchor)) {
      @has_one_value(key, known, anchor.value)
    }
  }

  // Every derivation from standing statements gives this answer.
  claim every derivation: Derivation<K, R> {
    if is_lawful<R>() and proves_value(@standing, derivation, key) {
      identical(result, some(derivation.value))
    }
  } by {
    @derive(derivation, key)
    if result is some(known) { @has_one_value(key, known, derivation.value) }
  }

  claim (result is not none) == @is_anchored(key)
  claim if result is some(known) { @has_value(key, known) }

  anchor = (try @anchor_of(key)).anchor
  relation = @relation(anchor.key, key) else never
  proof laws.real_apply(relation, anchor.value)
  value = relation.apply(anchor.value)
  proof @carry(anchor.key, key, relation, anchor.value, value)
  value
}

// The same answer as `value`, with the statements that prove it. They start from the earliest
// anchor in the key's group.
pub fn DisjointSets.explain_value(self, key: read K) -> Derivation<K, R>? {
  claim terminates
  claim never panics
  claim (result is not none) == @is_anchored(key)
  claim if @value(key) returns known { identical(result?.value, known) }
  claim if result is some(derivation) and is_lawful<R>() {
    proves_value(@standing, derivation, key)
  }

  claim if result is some(derivation) { visits_once(derivation.chain.steps) }
  claim every number, fact in @standing {
    if fact is some(:anchor(anchor)) and @connects(anchor.key, key) {
      result is some(derivation) and derivation.anchor_number <= number
    }
  }

  NumberedAnchor { number, anchor } = try @anchor_of(key)
  chain = @explain(anchor.key, key) else never
  proof laws.real_apply(chain.relation, anchor.value)
  Derivation { anchor_number: number, anchor, value: chain.relation.apply(anchor.value), chain }
}

fn DisjointSets.anchor_of(self, key: read K) -> read NumberedAnchor<K, R>? {
  @anchors.get(@forest.root(try @keys.position(key)))
}
