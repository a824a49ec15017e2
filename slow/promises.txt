// This is Stet, for promises.sh. The release has to prove these claims of the importer's own from
// the package's, for each kind of relation.

import big { Integer }
import local/offsets { Anchor, DisjointSets, Fact, Offset, Parity, Permutation }
import local/offsets/relation { Relation, is_lawful }

data Toggle { switches: u8 }

Toggle is Relation {
  Value = u8

  fn identity() -> Toggle { Toggle { switches: 0 } }
  fn then(self, next: Toggle) -> Toggle { Toggle { switches: @switches ^ next.switches } }
  fn inverse(self) -> Toggle { self }
  fn apply(self, value: u8) -> u8 { value ^ @switches }
}

proof fn Toggle.is_lawful() { claim is_lawful<Toggle>() }

// Makes every call, and returns whether what was accepted is then given back, with its evidence.
fn is_remembered<R: Relation>(
  edit sets: DisjointSets<Text, R>,
  from: Text,
  to: Text,
  relation: R,
  value: R.Value,
) -> Bool {
  claim terminates
  claim never panics except [offsets.count_statement]
  claim if is_lawful<R>() { result }

  sets.clear(from)
  number = sets.relate(from, to, relation) catch _ { return true }
  _ = sets.anchor(to, value) catch _ { return true }
  sets.withdraw(number - 1) catch _ {}
  sets.withdraw_all([number - 2, number - 3]) catch _ {}
  _ = sets.replace(number + 1, :anchor(Anchor { key: to, value })) catch _ {}
  _ = (sets.groups(), sets.look_up(number), sets.look_up(number + 1), sets.numbers_naming(from))
  sets.is_connected(from, to)
    and sets.group(from).has(to)
    and sets.relation(from, to) == relation
    and sets.explain(from, to)?.relation == relation
    and sets.value(to) == value
    and sets.explain_value(to)?.value == value
}

// Returns whether a statement of either kind would be accepted.
fn accepts<R: Relation>(take sets: DisjointSets<Text, R>, fact: Fact<Text, R>) -> Bool {
  _ = match fact {
    :relation(stated) => sets.relate(stated.from, stated.to, stated.relation)
    :anchor(stated) => sets.anchor(stated.key, stated.value)
  } catch _ {
    return false
  }

  true
}

// Returns whether a replacement succeeds just when the two calls would, and whether one that fails
// makes no difference to what's accepted next.
fn accepts_alike<R: Relation>(
  take sets: DisjointSets<Text, R>,
  number: Int,
  fact: Fact<Text, R>,
  next: Fact<Text, R>,
) -> Bool {
  claim if is_lawful<R>() { result }

  var by_hand = copy sets, is_replaced = true
  _ = sets.replace(number, fact) catch _ { is_replaced = false }
  if not is_replaced and accepts(sets, next) != accepts(by_hand, next) { return false }
  by_hand.withdraw(number) catch _ { return not is_replaced }
  is_replaced == accepts(by_hand, fact)
}

// A proof knows a helper by its claims, so each function on the way up needs one of its own.
fn rely_on<R: Relation>(relation: R, value: R.Value) -> Bool {
  claim if is_lawful<R>() { result }

  var sets = DisjointSets<Text, R>()
  fact: Fact<Text, R> = :anchor(Anchor { key: "a", value })
  is_remembered(edit sets, "a", "b", relation, value) and accepts_alike(sets, 0, fact, fact)
}

fn rely_on_all() -> Bool {
  claim result

  proof Offset.is_lawful()
  proof Parity.is_lawful()
  proof Permutation.is_lawful()
  proof Toggle.is_lawful()
  rely_on(Offset(5), Integer.from_int(100))
    and rely_on(Parity.opposite, true)
    and rely_on(Permutation.identity(), 0)
    and rely_on(Toggle { switches: 3 }, 1)
}

fn main() { _ = rely_on_all() }
