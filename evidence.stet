// What a user states, and what the sets give back to justify an answer or a refusal.

import ./ideal { Ideal, ideal }
import ./laws
import ./relation { Relation, is_lawful }

// Says that `relation` takes the value of `from` to the value of `to`.
pub data Statement<K: Owned, R: Relation> { from: K, to: K, relation: R }

// Says that a key has a known value.
pub data Anchor<K: Owned, R: Relation> { key: K, value: R.Value }

// A statement of either kind.
pub type Fact<K: Owned, R: Relation> = relation(Statement<K, R>) | anchor(Anchor<K, R>)

// The key that the statement names first.
internal fn Fact.first_key(self) -> read K {
  match self {
    :relation(statement) => statement.from
    :anchor(anchor) => anchor.key
  }
}

// An accepted statement, as it was made, with the number that it was given. A reversed step walks
// it from `to` back to `from`.
pub data Step<K: Owned, R: Relation> { number: Size, statement: Statement<K, R>, is_reversed: Bool }

pub fn Step.start(self) -> read K {
  if @is_reversed { @statement.to } else { @statement.from }
}

pub fn Step.end(self) -> read K {
  if @is_reversed { @statement.from } else { @statement.to }
}

// The relation that takes the value at the step's start to the value at its end.
pub fn Step.relation(self) -> R {
  claim if is_lawful<R>() { identical(ideal(result), ideal_of(self)) }

  // The real inverse is the ideal one, if it returns.
  proof laws.real_inverse(@statement.relation)
  if @is_reversed { @statement.relation.inverse() } else { @statement.relation }
}

pub spec fn ideal_of<K: Owned, R: Relation>(step: Step<K, R>) -> Ideal<R> {
  stated = ideal(step.statement.relation)
  if step.is_reversed { stated.inverse() } else { stated }
}

// Proves how two keys relate. The steps lead from `from` to `to`, and their relations, composed in
// that order, give `relation`. No key is visited twice.
pub data Chain<K: Owned, R: Relation> { from: K, to: K, relation: R, steps: List<Step<K, R>> }

// Whether the steps go from one key to the other, each starting where the one before it ended.
pub spec fn leads<K: Owned, R: Relation>(steps: [Step<K, R>], from: K, to: K) -> Bool {
  (every i, step in steps {
    identical(step.start(), if i > 0 { steps[i - 1].end() } else { from })
  }) and identical(to, if steps.last() is some(last) { last.end() } else { from })
}

// Whether no step ends where it or an earlier one started.
pub spec fn visits_once<K: Owned, R: Relation>(steps: [Step<K, R>]) -> Bool {
  every j in 0..steps.size {
    every i in 0..=j { not identical(steps[i].start(), steps[j].end()) }
  }
}

// The numbers of the chain's statements, in its order.
pub fn Chain.numbers(self) -> List<Size> { @steps.map(step => step.number) }

// Proves a key's value. The chain leads to that key from a standing anchor's, and its relation
// takes the anchor's value to `value`.
pub data Derivation<K: Owned, R: Relation> {
  anchor_number: Size,
  anchor: Anchor<K, R>,
  chain: Chain<K, R>,
  value: R.Value,
}

// The number of the anchor, and then those of the chain.
pub fn Derivation.numbers(self) -> List<Size> { [@anchor_number].list() + @chain.numbers() }

// Why a statement was refused.
pub type Contradiction<K: Owned, R: Relation> =
  // The keys already relate in another way.
  | relation_differs(stated: Statement<K, R>, known: Chain<K, R>)
  // The statement would join two groups, but doesn't take the one key's value to the other's.
  | anchors_disagree(stated: Statement<K, R>, from: Derivation<K, R>, to: Derivation<K, R>)
  // The key already has another value.
  | value_differs(stated: Anchor<K, R>, known: Derivation<K, R>)

// The numbers of the standing statements that rule out the refused one. There are none if it
// contradicts itself, by saying that a key differs from that same key.
pub fn Contradiction.numbers(self) -> List<Size> {
  match self {
    :relation_differs(_, known) => known.numbers()
    :anchors_disagree(_, from, to) => from.numbers() + to.numbers()
    :value_differs(_, known) => known.numbers()
  }
}

// Why a number couldn't be withdrawn.
pub type WithdrawalError = not_given_out(number: Int) | already_withdrawn(number: Int)

pub WithdrawalError is Shown {
  fn text(self) -> Text {
    match self {
      :not_given_out(number) => "can't withdraw #{number}: that number hasn't been given out"
      :already_withdrawn(number) => "can't withdraw #{number}: it's already withdrawn"
    }
  }
}

// Evidence can be printed if its keys, relations and values can.

pub Statement<K: Owned + Shown, R: Relation + Shown> is Shown {
  fn text(self) -> Text { "{@from} to {@to} is {@relation}" }
}

pub Anchor<K: Owned + Shown, R: Relation of Shown> is Shown {
  fn text(self) -> Text { "{@key} is {@value}" }
}

pub Fact<K: Owned + Shown, R: Shown + Relation of Shown> is Shown {
  fn text(self) -> Text {
    match self {
      :relation(statement) => "{statement}"
      :anchor(anchor) => "{anchor}"
    }
  }
}

pub Step<K: Owned + Shown, R: Relation + Shown> is Shown {
  fn text(self) -> Text {
    if not @is_reversed { return "#{@number}: {@statement}" }
    "#{@number}: {@statement}, so {@start()} to {@end()} is {@relation()}"
  }
}

pub Chain<K: Owned + Shown, R: Relation + Shown> is Shown {
  fn text(self) -> Text {
    reasons = if @steps.is_empty() { " they're the same key" } else { @step_lines() }
    "{@from} to {@to} is {@relation}, because{reasons}"
  }
}

fn Chain.step_lines<K: Owned + Shown, R: Relation + Shown>(self) -> Text {
  @steps.map(step => "\n  {step}").join("")
}

pub Derivation<K: Owned + Shown, R: Shown + Relation of Shown> is Shown {
  fn text(self) -> Text {
    "{@chain.to} is {@value}, because\n  #{@anchor_number}: {@anchor}{@chain.step_lines()}"
  }
}

pub Contradiction<K: Owned + Shown, R: Shown + Relation of Shown> is Shown {
  fn text(self) -> Text {
    match self {
      :relation_differs(stated, known) => "can't accept that {stated}:\n{known}"
      :anchors_disagree(stated, from, to) => "can't accept that {stated}:\n{from}\n{to}"
      :value_differs(stated, known) => "can't accept that {stated}:\n{known}"
    }
  }
}
