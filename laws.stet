// What follows from the laws of a Relation, for the proofs to cite.

import ./ideal { Form, Ideal, ideal, ideal_value, takes }
import ./relation { Relation, is_lawful }

// Whether going by `first` and then by `rest` is the same as going by `whole`.
pub spec fn adds_up<R: Relation>(first: Ideal<R>, rest: Ideal<R>, whole: Ideal<R>) -> Bool {
  opaque

  if is_lawful<R>() { identical(first.then(rest), whole) }
}

proof fn regroup<R: Relation>(a: Ideal<R>, b: Ideal<R>, c: Ideal<R>) {
  claim if is_lawful<R>() { identical(a.then(b).then(c), a.then(b.then(c))) }
}

pub proof fn cancel<R: Relation>(a: Ideal<R>) {
  claim if is_lawful<R>() {
    identical(Ideal<R>.identity().then(a), a)
      and identical(a.then(Ideal<R>.identity()), a)
      and identical(a.then(a.inverse()), Ideal<R>.identity())
      and identical(a.inverse().then(a), Ideal<R>.identity())
  }
}

pub proof fn by_identity<R: Relation>(a: Ideal<R>) { claim adds_up(Ideal<R>.identity(), a, a) }

pub proof fn to_identity<R: Relation>(a: Ideal<R>) { claim adds_up(a, Ideal<R>.identity(), a) }

// Two relations in a row do what their composition does.
pub proof fn in_a_row<R: Relation>(
  first: Ideal<R>,
  second: Ideal<R>,
  start: Ideal<R>,
  middle: Ideal<R>,
  end: Ideal<R>,
) {
  claim if is_lawful<R>() and adds_up(first, middle, start) and adds_up(second, end, middle) {
    adds_up(first.then(second), end, start)
  }

  // The two ways differ only in their grouping.
  regroup(first, second, end)
}

pub proof fn turned_around<R: Relation>(relation: Ideal<R>, start: Ideal<R>, end: Ideal<R>) {
  claim if is_lawful<R>() {
    adds_up(relation, end, start) == adds_up(relation.inverse(), start, end)
  }

  // Each side is the other, with the relation or its inverse done first.
  regroup(relation.inverse(), relation, end)
  regroup(relation, relation.inverse(), start)
  cancel(relation)
  cancel(start)
  cancel(end)
}

// Exactly one relation makes up the difference between two others.
pub proof fn solved<R: Relation>(relation: Ideal<R>, start: Ideal<R>, end: Ideal<R>) {
  claim if is_lawful<R>() {
    adds_up(relation, end, start) == identical(relation, start.then(end.inverse()))
  }

  // Each side is the other, with `end` or its inverse done last.
  regroup(start, end.inverse(), end)
  regroup(relation, end, end.inverse())
  cancel(relation)
  cancel(start)
  cancel(end)
}

// Moving the root keeps the relation between two nodes.
pub proof fn extended<R: Relation>(
  relation: Ideal<R>,
  start: Ideal<R>,
  end: Ideal<R>,
  more: Ideal<R>,
  new_start: Ideal<R>,
  new_end: Ideal<R>,
) {
  claim if adds_up(relation, end, start)
      and adds_up(start, more, new_start)
      and adds_up(end, more, new_end) {
    adds_up(relation, new_end, new_start)
  }
}

// Nor does moving the root give them any other relation.
pub proof fn retracted<R: Relation>(
  relation: Ideal<R>,
  start: Ideal<R>,
  end: Ideal<R>,
  more: Ideal<R>,
  new_start: Ideal<R>,
  new_end: Ideal<R>,
) {
  claim if adds_up(start, more, new_start) and adds_up(end, more, new_end) {
    adds_up(relation, end, start) == adds_up(relation, new_end, new_start)
  }

  // Only one relation leads to `new_start` by way of `more`.
  regroup(relation, end, more)
  solved(start, new_start, more)
  solved(relation.then(end), new_start, more)
}

// What has to be done after `start` in order to do `whole`.
pub spec fn shift<R: Relation>(start: Ideal<R>, whole: Ideal<R>) -> Ideal<R> {
  opaque

  start.inverse().then(whole)
}

proof fn shifted<R: Relation>(start: Ideal<R>, more: Ideal<R>, whole: Ideal<R>) {
  claim if is_lawful<R>() {
    adds_up(start, more, whole) == identical(more, shift(start, whole))
  }

  // Each side is the other, with `start` or its inverse done first.
  turned_around(start, whole, more)
}

// Two nodes keep their relation exactly when their relations to the root shift alike.
pub proof fn same_shift<R: Relation>(
  relation: Ideal<R>,
  start: Ideal<R>,
  end: Ideal<R>,
  new_start: Ideal<R>,
  new_end: Ideal<R>,
) {
  claim if is_lawful<R>() and adds_up(relation, end, start) {
    adds_up(relation, new_end, new_start) == identical(shift(start, new_start), shift(end, new_end))
  }

  shifted(end, shift(end, new_end), new_end)
  shifted(start, shift(end, new_end), new_start)
}

// The link between two roots that gives two of their nodes the stated relation.
pub proof fn bridged<R: Relation>(
  relation: Ideal<R>,
  start: Ideal<R>,
  end: Ideal<R>,
  new_start: Ideal<R>,
) {
  claim if is_lawful<R>() and adds_up(start, start.inverse().then(relation).then(end), new_start) {
    adds_up(relation, end, new_start)
  }

  // Once they are grouped together, `start` and its inverse cancel.
  regroup(start.inverse(), relation, end)
  regroup(start, start.inverse(), relation.then(end))
  cancel(start)
  cancel(relation.then(end))
}

pub proof fn carried<R: Relation>(
  first: Ideal<R>,
  rest: Ideal<R>,
  whole: Ideal<R>,
  value: Form<R.Value>,
) {
  claim if is_lawful<R>() and adds_up(first, rest, whole) {
    identical(whole.apply(value), rest.apply(first.apply(value)))
  }
}

// A relation keeps different values apart.
pub proof fn kept_apart<R: Relation>(relation: Ideal<R>, a: Form<R.Value>, b: Form<R.Value>) {
  claim if is_lawful<R>() {
    identical(relation.apply(a), relation.apply(b)) == identical(a, b)
  }

  cancel(relation)
  carried(relation, relation.inverse(), Ideal<R>.identity(), a)
  carried(relation, relation.inverse(), Ideal<R>.identity(), b)
}

// The rest say that a relation's own code does what its ideal does.

pub proof fn real_identity<R: Relation>() {
  claim if is_lawful<R>() and R.identity() returns identity {
    identical(ideal(identity), Ideal<R>.identity())
  }
}

pub proof fn real_then<R: Relation>(a: R, b: R) {
  claim if is_lawful<R>() and a.then(b) returns both {
    identical(ideal(both), ideal(a).then(ideal(b)))
  }
}

pub proof fn real_inverse<R: Relation>(a: R) {
  claim if is_lawful<R>() and a.inverse() returns inverse {
    identical(ideal(inverse), ideal(a).inverse())
  }
}

pub proof fn real_apply<R: Relation>(relation: R, value: R.Value) {
  claim if is_lawful<R>() and relation.apply(value) returns moved { takes(relation, value, moved) }
}

pub proof fn same_relations<R: Relation>(a: R, b: R) {
  claim if is_lawful<R>() {
    (a == b) == identical(a, b) and identical(ideal(a), ideal(b)) == identical(a, b)
  }
}

pub proof fn same_values<R: Relation>(a: R.Value, b: R.Value) {
  claim if is_lawful<R>() {
    (a == b) == identical(a, b)
      and identical(ideal_value<R>(a), ideal_value<R>(b)) == identical(a, b)
  }
}
