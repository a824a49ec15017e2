// Relations and values as proofs see them, where no composition is too large to exist. If a type's
// functions always return, these are just those functions. Otherwise they add whole numbers.
//
// They're opaque, so that proofs use the lemmas in laws.stet, and don't get lost in some type's own
// arithmetic.

import ./relation { Relation, always_keeps_laws }

pub spec type Form<T: Owned> = stored(T) | whole(Int)

pub spec type Ideal<R: Relation> { pub readonly form: Form<R> }
  claim (@form is :stored(_)) == always_keeps_laws<R>()

pub spec fn ideal<R: Relation>(relation: R) -> Ideal<R> {
  opaque

  Ideal {
    form: if always_keeps_laws<R>() { :stored(relation) } else { :whole(relation.whole_amount()) },
  }
}

pub spec fn ideal_value<R: Relation>(value: R.Value) -> Form<R.Value> {
  opaque

  if always_keeps_laws<R>() { :stored(value) } else { :whole(R.whole_value(value)) }
}

pub spec fn Ideal.identity() -> Ideal<R> {
  opaque

  if always_keeps_laws<R>() and R.identity() returns identity {
    return Ideal { form: :stored(identity) }
  }

  Ideal { form: :whole(0) }
}

pub spec fn Ideal.then(self, next: Ideal<R>) -> Ideal<R> {
  opaque

  if @form is :stored(a) and next.form is :stored(b) and a.then(b) returns both {
    return Ideal { form: :stored(both) }
  }

  if @form is :whole(a) and next.form is :whole(b) { Ideal { form: :whole(a + b) } } else { never }
}

pub spec fn Ideal.inverse(self) -> Ideal<R> {
  opaque

  if @form is :stored(relation) and relation.inverse() returns inverse {
    return Ideal { form: :stored(inverse) }
  }

  if @form is :whole(amount) { Ideal { form: :whole(-amount) } } else { never }
}

pub spec fn Ideal.apply(self, value: Form<R.Value>) -> Form<R.Value> {
  opaque

  if @form is :stored(relation)
      and value is :stored(stored)
      and relation.apply(stored) returns moved {
    return :stored(moved)
  }

  if @form is :whole(amount) and value is :whole(number) { :whole(number + amount) } else { value }
}

// Whether the relation takes the one value to the other.
pub spec fn takes<R: Relation>(relation: R, from: R.Value, to: R.Value) -> Bool {
  identical(ideal(relation).apply(ideal_value<R>(from)), ideal_value<R>(to))
}
