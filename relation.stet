// What a type needs in order to say how two keys relate.

pub module

// A reversible transformation that takes one key's value to another's. It has to be exact, and keep
// the laws that `broken_law` tests. Floats don't, since they round.
pub trait Relation: Owned + Copy + Equal {
  // What a key can be anchored to. If there's no natural choice, use the relation's own type, and
  // have `apply` return `value.then(self)`.
  type Value: Owned + Copy + Equal

  // The relation that changes nothing.
  identity() -> Self uses nothing

  // The relation that does this one first, and `next` second.
  then(self, next: Self) -> Self uses nothing

  // The relation that undoes this one.
  inverse(self) -> Self uses nothing

  apply(self, value: Self.Value) -> Self.Value uses nothing

  // These are only for proofs. Leave them out, unless the type adds numbers as `Offset` does.
  spec whole_amount(self) -> Int { 0 }
  spec whole_value(_value: Self.Value) -> Int { 0 }
}

pub type Law =
  | identity_changes_no_relation
  | inverse_undoes
  | grouping_is_ignored
  | identity_changes_no_value
  | then_applies_in_order

// Returns a law that these samples show to be broken, if there is one. Call it from a test of your
// own relation, with generated samples.
pub fn broken_law<R: Relation>(a: R, b: R, c: R, value: R.Value) -> Law? {
  identity = R.identity()
  if identity.then(a) != a or a.then(identity) != a { return :identity_changes_no_relation }
  if a.then(a.inverse()) != identity or a.inverse().then(a) != identity { return :inverse_undoes }
  if a.then(b).then(c) != a.then(b.then(c)) { return :grouping_is_ignored }
  if identity.apply(value) != value { return :identity_changes_no_value }
  if a.then(b).apply(value) != b.apply(a.apply(value)) { return :then_applies_in_order }
  none
}

// The package's claims are made for lawful types. That's a condition, and not a claim on the trait,
// so that nobody has to prove the laws in order to use the package.
pub spec fn is_lawful<R: Relation>() -> Bool {
  opaque

  always_keeps_laws<R>() or adds_whole_numbers<R>()
}

// Whether a type's relations and values stand for whole numbers, one for one, and each call that
// returns has added or negated those. Such a type can't always return, since the sum of the two
// largest numbers wouldn't fit in memory.
pub spec fn adds_whole_numbers<R: Relation>() -> Bool {
  opaque

  (if R.identity() returns identity { identity.whole_amount() == 0 })
    and (every a: R {
      if a.inverse() returns inverse { inverse.whole_amount() == -a.whole_amount() }
    })
    and (every a: R {
      every b: R {
        if a.then(b) returns sum { sum.whole_amount() == a.whole_amount() + b.whole_amount() }
      }
    })
    and (every a: R {
      every value: R.Value {
        if a.apply(value) returns sum {
          R.whole_value(sum) == R.whole_value(value) + a.whole_amount()
        }
      }
    })
    and (every a: R {
      every b: R {
        (a == b) == identical(a, b) and (a == b) == (a.whole_amount() == b.whole_amount())
      }
    })
    and (every a: R.Value {
      every b: R.Value {
        (a == b) == identical(a, b) and (a == b) == (R.whole_value(a) == R.whole_value(b))
      }
    })
}

// Whether a type's functions always return and keep the laws, and `==` tells apart any two values
// that differ.
pub spec fn always_keeps_laws<R: Relation>() -> Bool {
  opaque

  (R.identity() returns _)
    and (every a: R { a.inverse() returns _ })
    and (every a: R {
      every b: R { a.then(b) returns _ }
    })
    and (every a: R {
      every value: R.Value { a.apply(value) returns _ }
    })
    and (every a: R {
      every b: R { (a == b) == identical(a, b) }
    })
    and (every a: R.Value {
      every b: R.Value { (a == b) == identical(a, b) }
    })
    and (every a: R {
      if R.identity() returns identity
          and identity.then(a) returns left
          and a.then(identity) returns right {
        identical(left, a) and identical(right, a)
      }
    })
    and (every a: R {
      if R.identity() returns identity
          and a.inverse() returns inverse
          and inverse.then(a) returns left
          and a.then(inverse) returns right {
        identical(left, identity) and identical(right, identity)
      }
    })
    and (every a: R {
      every b: R {
        every c: R {
          if a.then(b) returns ab
              and b.then(c) returns bc
              and ab.then(c) returns left
              and a.then(bc) returns right {
            identical(left, right)
          }
        }
      }
    })
    and (every value: R.Value {
      if R.identity() returns identity and identity.apply(value) returns moved {
        identical(moved, value)
      }
    })
    and (every a: R {
      every b: R {
        every value: R.Value {
          if a.then(b) returns ab
              and ab.apply(value) returns at_once
              and a.apply(value) returns halfway
              and b.apply(halfway) returns in_turn {
            identical(at_once, in_turn)
          }
        }
      }
    })
}
