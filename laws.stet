// What follows from the laws of a Relation, for the proofs to cite.

import ./relation { Relation, is_lawful }

// Whether going by `first` and then by `rest` is the same as going by `whole`. It's opaque so that
// the other proofs use the lemmas below, and don't get lost in some type's own arithmetic.
pub spec fn adds_up<R: Relation>(first: R, rest: R, whole: R) -> Bool {
  opaque

  if is_lawful<R>() { identical(first.then(rest), whole) }
}

proof fn regroup<R: Relation>(a: R, b: R, c: R) {
  claim if is_lawful<R>() { identical(a.then(b).then(c), a.then(b.then(c))) }
}

proof fn cancel<R: Relation>(a: R) {
  claim if is_lawful<R>() {
    identical(R.identity().then(a), a)
      and identical(a.then(R.identity()), a)
      and identical(a.then(a.inverse()), R.identity())
      and identical(a.inverse().then(a), R.identity())
  }
}

pub proof fn by_identity<R: Relation>(a: R) { claim adds_up(R.identity(), a, a) }

// Two relations in a row do what their composition does.
pub proof fn in_a_row<R: Relation>(first: R, second: R, start: R, middle: R, end: R) {
  claim if is_lawful<R>() and adds_up(first, middle, start) and adds_up(second, end, middle) {
    adds_up(first.then(second), end, start)
  }

  regroup(first, second, end)
}

pub proof fn turned_around<R: Relation>(relation: R, start: R, end: R) {
  claim if is_lawful<R>() {
    adds_up(relation, end, start) == adds_up(relation.inverse(), start, end)
  }

  cancel(relation)
}

// Exactly one relation makes up the difference between two others.
pub proof fn solved<R: Relation>(relation: R, start: R, end: R) {
  claim if is_lawful<R>() {
    adds_up(relation, end, start) == identical(relation, start.then(end.inverse()))
  }

  regroup(start, end.inverse(), end)
  cancel(relation)
}

// Moving the root keeps the relation between two nodes.
pub proof fn extended<R: Relation>(
  relation: R,
  start: R,
  end: R,
  more: R,
  new_start: R,
  new_end: R,
) {
  claim if adds_up(relation, end, start)
      and adds_up(start, more, new_start)
      and adds_up(end, more, new_end) {
    adds_up(relation, new_end, new_start)
  }
}

// The link between two roots that gives two of their nodes the stated relation.
pub proof fn bridged<R: Relation>(relation: R, start: R, end: R, new_start: R) {
  claim if is_lawful<R>() and adds_up(start, start.inverse().then(relation).then(end), new_start) {
    adds_up(relation, end, new_start)
  }

  regroup(start.inverse(), relation, end)
  regroup(start, start.inverse(), relation.then(end))
  cancel(start)
}

// What `apply` gives, hidden from the proofs as `then` is by `adds_up`.
pub spec fn moved<R: Relation>(relation: R, value: R.Value) -> R.Value {
  opaque

  if is_lawful<R>() { relation.apply(value) } else { value }
}

pub proof fn applied<R: Relation>(relation: R, value: R.Value) {
  claim if is_lawful<R>() { identical(moved(relation, value), relation.apply(value)) }
}

pub proof fn carried<R: Relation>(first: R, rest: R, whole: R, value: R.Value) {
  claim if adds_up(first, rest, whole) {
    identical(moved(whole, value), moved(rest, moved(first, value)))
  }
}

// A relation keeps different values apart, and so does `==`.
pub proof fn kept_apart<R: Relation>(relation: R, a: R.Value, b: R.Value) {
  claim identical(moved(relation, a), moved(relation, b)) == identical(a, b)
  claim if is_lawful<R>() { (a == b) == identical(a, b) }

  if is_lawful<R>() { carried(relation, relation.inverse(), R.identity(), b) }
}
