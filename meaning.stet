// What it takes for evidence to be right. The package's claims are written in these terms, which
// know only the list of standing statements, and nothing of how the sets work.

import ./evidence {
  Anchor, Chain, Contradiction, Derivation, Fact, Step, WithdrawalError, ideal_of, leads,
}
import ./ideal { Ideal, ideal, takes }
import ./relation { Relation }

// The statement that stands under this number, if one does.
pub spec fn fact_at<K: Owned, R: Relation>(facts: [Fact<K, R>?], number: Int) -> Fact<K, R>? {
  if 0 <= number < facts.size { facts[number] } else { none }
}

// Whether the error names this number, under which nothing stands, and gives the right reason.
pub spec fn is_error_for<K: Owned, R: Relation>(
  facts: [Fact<K, R>?],
  error: WithdrawalError,
  number: Int,
) -> Bool {
  match error {
    :already_withdrawn(named) => named == number and 0 <= number < facts.size
    :not_given_out(named) => named == number and not 0 <= number < facts.size
  }
}

// Whether the statements with these numbers have been withdrawn, and nothing else has changed.
pub spec fn is_without<K: Owned, R: Relation>(
  facts: [Fact<K, R>?],
  before: [Fact<K, R>?],
  numbers: [Int],
) -> Bool {
  facts.size == before.size and every number, fact in facts {
    if numbers.has(number) { fact is none } else { identical(fact, before[number]) }
  }
}

// Whether the statement with this number stands, and names the key.
pub spec fn names<K: Owned, R: Relation>(facts: [Fact<K, R>?], number: Int, key: K) -> Bool {
  fact = fact_at(facts, number) else return false
  match fact {
    :relation(statement) => identical(statement.from, key) or identical(statement.to, key)
    :anchor(anchor) => identical(anchor.key, key)
  }
}

// Whether the numbers are lowest first, each once.
pub spec fn is_increasing(numbers: [Size]) -> Bool {
  every j in 0..numbers.size {
    every i in 0..j { numbers[i] < numbers[j] }
  }
}

pub spec fn is_named<K: Owned, R: Relation>(facts: [Fact<K, R>?], key: K) -> Bool {
  opaque

  any number in 0..facts.size { names(facts, number, key) }
}

pub spec fn stands<K: Owned, R: Relation>(facts: [Fact<K, R>?], step: Step<K, R>) -> Bool {
  fact_at(facts, step.number) is some(:relation(statement)) and identical(statement, step.statement)
}

// The steps' relations, composed from first to last.
pub spec fn composed<K: Owned, R: Relation>(steps: [Step<K, R>]) -> Ideal<R> {
  opaque

  last = steps.last() else return Ideal<R>.identity()
  composed(steps[..steps.size - 1]).then(ideal_of(last))
}

// Whether the chain has only standing statements, leads from `from` to `to`, and adds up.
pub spec fn proves_relation<K: Owned, R: Relation>(
  facts: [Fact<K, R>?],
  chain: Chain<K, R>,
  from: K,
  to: K,
) -> Bool {
  identical(chain.from, from)
    and identical(chain.to, to)
    and (every step in chain.steps { stands(facts, step) })
    and leads(chain.steps, from, to)
    and identical(ideal(chain.relation), composed(chain.steps))
}

// Whether the derivation starts at a standing anchor, and carries its value to `key`.
pub spec fn proves_value<K: Owned, R: Relation>(
  facts: [Fact<K, R>?],
  derivation: Derivation<K, R>,
  key: K,
) -> Bool {
  fact_at(facts, derivation.anchor_number) is some(:anchor(anchor))
    and identical(anchor, derivation.anchor)
    and proves_relation(facts, derivation.chain, anchor.key, key)
    and takes(derivation.chain.relation, anchor.value, derivation.value)
}

// Whether the contradiction is about this statement, and proves that it can't be true.
pub spec fn refutes<K: Owned, R: Relation>(
  facts: [Fact<K, R>?],
  contradiction: Contradiction<K, R>,
  refused: Fact<K, R>,
) -> Bool {
  match contradiction {
    :relation_differs(stated, known) => identical(refused, :relation(stated))
      and proves_relation(facts, known, stated.from, stated.to)
      and not identical(known.relation, stated.relation)
    :anchors_disagree(stated, from, to) => identical(refused, :relation(stated))
      and proves_value(facts, from, stated.from)
      and proves_value(facts, to, stated.to)
      and not takes(stated.relation, from.value, to.value)
    :value_differs(stated, known) => identical(refused, :anchor(stated))
      and proves_value(facts, known, stated.key)
      and not identical(known.value, stated.value)
  }
}

// Whether any contradiction at all proves, from these statements, that the fact can't be true.
pub spec fn rules_out<K: Owned, R: Relation>(facts: [Fact<K, R>?], fact: Fact<K, R>) -> Bool {
  opaque

  any contradiction: Contradiction<K, R> { refutes(facts, contradiction, fact) }
}
