// What a type needs in order to say how two keys relate.

pub module

// A reversible transformation that takes one key's value to another's. It has to be exact, and keep
// the laws that `broken_law` tests. Floats don't, since they round.
pub trait Relation: Owned + Copy + Equal {
  // What a key can be anchored to. If there's no natural choice, use the relation's own type, and
  // have `apply` return `value.then(self)`.
  type Value: Owned + Copy + Equal

  // The relation that changes nothing.
  identity() -> Self uses nothing

  // The relation that does this one first, and `next` second.
  then(self, next: Self) -> Self uses nothing

  // The relation that undoes this one.
  inverse(self) -> Self uses nothing

  apply(self, value: Self.Value) -> Self.Value uses nothing
}

pub type Law =
  | identity_changes_no_relation
  | inverse_undoes
  | grouping_is_ignored
  | identity_changes_no_value
  | then_applies_in_order

// Returns a law that these samples show to be broken, if there is one. Call it from a test of your
// own relation, with generated samples.
pub fn broken_law<R: Relation>(a: R, b: R, c: R, value: R.Value) -> Law? {
  identity = R.identity()
  if identity.then(a) != a or a.then(identity) != a { return :identity_changes_no_relation }
  if a.then(a.inverse()) != identity or a.inverse().then(a) != identity { return :inverse_undoes }
  if a.then(b).then(c) != a.then(b.then(c)) { return :grouping_is_ignored }
  if identity.apply(value) != value { return :identity_changes_no_value }
  if a.then(b).apply(value) != b.apply(a.apply(value)) { return :then_applies_in_order }
  none
}
