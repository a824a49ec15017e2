// The package's claims are made for relations that keep the laws. Its own three do, and so the
// claims hold of them with no condition.

import big { Integer }
import ./offsets { DisjointSets, Fact }
import ./relation { Relation, broken_law, is_lawful }
import ./relations/offset { Offset, equal_by_value }
import ./relations/parity { Parity }
import ./relations/permutation { Permutation }

pub proof fn offsets_keep_the_laws(a: Offset, b: Offset, c: Offset, value: Integer) {
  claim broken_law(a, b, c, value) is none

  equal_by_value()
}

// Stet proves a generic claim only for the types in use, unless it's reached from a `pub` function
// that has no claim. This is that function, so the calls' claims are proved for every K and R.
// Don't give it a claim, and add any new call to it.
pub fn make_every_call<K: Key + Owned + Copy, R: Relation>(
  edit sets: DisjointSets<K, R>,
  from: K,
  to: K,
  relation: R,
  value: R.Value,
  number: Int,
  numbers: [Int],
  fact: Fact<K, R>,
) {
  _ = sets.relate(from, to, relation) catch _ {}
  _ = sets.anchor(from, value) catch _ {}
  _ = (sets.relation(from, to), sets.is_connected(from, to), sets.explain(from, to))
  _ = (sets.value(from), sets.explain_value(from), sets.group(from), sets.groups())
  _ = (sets.look_up(number), sets.numbers_naming(from))
  sets.withdraw(number) catch _ {}
  sets.withdraw_all(numbers) catch _ {}
  sets.clear(from)
  _ = sets.replace(number, fact) catch _ {}
  _ = sets.after_replacing(number, fact)
}

// Arguments for the checks to pass. The claims are proved whatever these are.
pub data Inputs<R: Relation> {
  from: Int,
  to: Int,
  relation: R,
  key: Int,
  value: R.Value,
  number: Int,
  numbers: List<Int>,
  fact: Fact<Int, R>,
}

pub fn offsets_keep_their_word(sets: DisjointSets<Int, Offset>, inputs: Inputs<Offset>) -> Bool {
  claim result
  claim terminates
  claim never panics except [offsets.count_statement]

  proof Offset.is_lawful()
  keeps_its_word(sets, inputs)
}

pub fn parities_keep_their_word(sets: DisjointSets<Int, Parity>, inputs: Inputs<Parity>) -> Bool {
  claim result
  claim terminates
  claim never panics except [offsets.count_statement]

  // This meets the condition of each claim.
  proof Parity.is_lawful()
  keeps_its_word(sets, inputs)
}

pub fn permutations_keep_their_word(
  sets: DisjointSets<Int, Permutation>,
  inputs: Inputs<Permutation>,
) -> Bool {
  claim result
  claim terminates
  claim never panics except [offsets.count_statement]

  proof Permutation.is_lawful()
  keeps_its_word(sets, inputs)
}

// Runs every check below. Between them they make every call, so that each one is proved to end
// without a panic on the package's own relations. Add the check of any new call here.
fn keeps_its_word<R: Relation>(sets: DisjointSets<Int, R>, inputs: Inputs<R>) -> Bool {
  claim if is_lawful<R>() { result }

  Inputs { from, to, relation, key, value, number, numbers, fact } = inputs
  remembers_what_it_accepts(sets, from, to, relation, key, value)
    and keeps_the_rest(sets, from, to, relation, key, number)
    and leaves_no_trace(sets, from, to, relation, key)
    and withdraws_as_one_by_one(sets, numbers, from, to)
    and replaces_all_or_nothing(sets, number, fact, from, to)
}

// Returns whether a relation and an anchor that were accepted are then given back as answers. It
// also asks the questions whose answers no check needs, so that their claims are proved for R.
fn remembers_what_it_accepts<R: Relation>(
  take sets: DisjointSets<Int, R>,
  from: Int,
  to: Int,
  relation: R,
  key: Int,
  value: R.Value,
) -> Bool {
  claim if is_lawful<R>() { result }

  var is_related = true, is_anchored = true
  _ = sets.relate(from, to, relation) catch _ { is_related = false }
  _ = sets.anchor(key, value) catch _ { is_anchored = false }
  _ = (sets.is_connected(from, to), sets.explain(from, to), sets.explain_value(key))
  _ = (sets.group(key), sets.groups())
  (not is_related or sets.relation(from, to) == relation)
    and (not is_anchored or sets.value(key) == value)
}

// Returns whether a relation is still given back after some other statement is withdrawn, and some
// other key is cleared.
fn keeps_the_rest<R: Relation>(
  take sets: DisjointSets<Int, R>,
  from: Int,
  to: Int,
  relation: R,
  key: Int,
  number: Int,
) -> Bool {
  claim if is_lawful<R>() { result }

  kept = sets.relate(from, to, relation) catch _ { return true }
  sets.withdraw(number) catch _ {}
  sets.clear(key)
  if number == kept or key == from or key == to { return sets.look_up(kept) is none }
  sets.look_up(kept) is not none
    and sets.numbers_naming(to).has(kept)
    and sets.relation(from, to) == relation
}

// Returns whether a relation that's stated and then withdrawn leaves the answers as they were.
fn leaves_no_trace<R: Relation>(
  take sets: DisjointSets<Int, R>,
  from: Int,
  to: Int,
  relation: R,
  key: Int,
) -> Bool {
  claim if is_lawful<R>() { result }

  original = sets
  number = sets.relate(from, to, relation) catch _ { return true }
  sets.withdraw(number) catch _ { return false }
  knows_no_more(sets, original, from, key) and knows_no_more(original, sets, from, key)
}

// Returns whether withdrawing a list gives the answers that withdrawing each number would, or else
// fails and loses nothing.
fn withdraws_as_one_by_one<R: Relation>(
  take sets: DisjointSets<Int, R>,
  numbers: [Int],
  from: Int,
  to: Int,
) -> Bool {
  claim if is_lawful<R>() { result }

  spec original = sets
  var by_hand = copy sets
  sets.withdraw_all(numbers) catch _ {
    return knows_no_more(sets, by_hand, from, to) and knows_no_more(by_hand, sets, from, to)
  }

  for done, number in numbers {
    invariant by_hand.has_withdrawn_just(original, numbers[..done])

    // Only a repeat can fail.
    by_hand.withdraw(number) catch _ {
      if not numbers[..done].has(number) { return false }
    }
  }

  knows_no_more(sets, by_hand, from, to) and knows_no_more(by_hand, sets, from, to)
}

// Returns whether a replacement either takes the old statement's place, or fails and loses nothing.
fn replaces_all_or_nothing<R: Relation>(
  take sets: DisjointSets<Int, R>,
  number: Int,
  fact: Fact<Int, R>,
  from: Int,
  to: Int,
) -> Bool {
  claim if is_lawful<R>() { result }

  original = sets
  new_number = sets.replace(number, fact) catch _ {
    return knows_no_more(sets, original, from, to) and knows_no_more(original, sets, from, to)
  }

  if sets.look_up(number) is not none or sets.look_up(new_number) is none { return false }
  match fact {
    :relation(stated) => sets.relation(stated.from, stated.to) == stated.relation
    :anchor(stated) => sets.value(stated.key) == stated.value
  }
}

// Returns whether the other sets have the same relation and value, wherever the first have any.
// They do if each statement that stands in the first stands in them, whatever either one once held.
fn knows_no_more<R: Relation>(
  sets: DisjointSets<Int, R>,
  other: DisjointSets<Int, R>,
  from: Int,
  to: Int,
) -> Bool {
  claim if is_lawful<R>() and sets.stands_in(other) { result }

  if sets.explain(from, to) is some(chain) {
    proof sets.shares_chain(other, chain, from, to)
    if other.relation(from, to) != chain.relation { return false }
  }

  derivation = sets.explain_value(to) else return true
  proof sets.shares_derivation(other, derivation, to)
  other.value(to) == derivation.value
}
