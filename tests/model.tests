// Compares the sets with a plain list of what was accepted, which is searched for every answer.
// The relations shuffle three positions: their order matters, and two that differ can still agree
// on a value. The model does its own arithmetic.

import offsets { Chain, Contradiction, Derivation, DisjointSets, Permutation }
import random

type Shuffle = [Int; 3]

const shuffles: [Shuffle; 6] = [[0, 1, 2], [0, 2, 1], [1, 0, 2], [1, 2, 0], [2, 0, 1], [2, 1, 0]]

fn composed(first: Shuffle, second: Shuffle) -> Shuffle {
  [second[first[0]], second[first[1]], second[first[2]]]
}

fn undone(shuffle: Shuffle) -> Shuffle {
  shuffles.first_where(other => composed(shuffle, other) == shuffles[0]) else never
}

fn permutation(shuffle: Shuffle) -> Permutation { Permutation.of(shuffle) else never }

type Said = relates(Int, Int, Shuffle) | equals(Int, Int)

// How a key relates to each key that the statements connect it to.
fn reach(facts: [Said], start: Int) -> Map<Int, Shuffle> {
  var found = Map.of_pairs([(start, shuffles[0])])
  loop {
    size = found.size
    for fact in facts {
      :relates(from, to, shuffle) = fact else continue
      if found.has(from) and not found.has(to) { found[to] = composed(found[from], shuffle) }
      if found.has(to) and not found.has(from) {
        found[from] = composed(found[to], undone(shuffle))
      }
    }

    if found.size == size { return found }
  }
}

// The value that each anchor gives to a key.
fn values(facts: [Said], key: Int) -> List<Int> {
  found = reach(facts, key)
  facts.filter_map(fact => {
    :equals(anchored, value) = fact else return none
    undone(try found.get(anchored))[value]
  })
}

fn is_consistent(facts: [Said]) -> Bool {
  facts.all(fact => match fact {
    :relates(from, to, shuffle) => {
      // Both ends are measured from one key, which is the same for every fact in the group.
      found = reach(facts, reach(facts, from).keys().min() else never)
      composed(found[from], shuffle) == found[to]
    }
    :equals(key, value) => values(facts, key).all(other => other == value)
  })
}

// The keys in the order that the statements first name them.
fn named_keys(facts: [Said]) -> List<Int> {
  var keys = List<Int>()
  for fact in facts {
    match fact {
      :relates(from, to, _) => {
        keys.push_unique(from)
        keys.push_unique(to)
      }
      :equals(key, _) => keys.push_unique(key)
    }
  }

  keys
}

fn group_of(facts: [Said], key: Int) -> List<Int> {
  (named, found) = (named_keys(facts), reach(facts, key))
  if named.has(key) { named.filter(other => found.has(other)) } else { [key] }
}

fn groups_of(facts: [Said]) -> List<List<Int>> {
  var groups = List<List<Int>>()
  for key in named_keys(facts) { groups.push_unique(group_of(facts, key)) }
  groups
}

fn check_chain(facts: [Said], chain: Chain<Int, Permutation>, from: Int, to: Int) {
  var at = from, total = shuffles[0], visited = Set.of([from])
  for step in chain.steps {
    :relates(first, second, shuffle) = facts[step.number] else panic("a step cites an anchor")
    expect step.statement.from == first and step.statement.to == second
    expect step.statement.relation == permutation(shuffle)
    expect at == if step.is_reversed { second } else { first }
    at = if step.is_reversed { first } else { second }
    total = composed(total, if step.is_reversed { undone(shuffle) } else { shuffle })
    expect visited.add(at)

    // A statement that only repeated what was known is never cited.
    expect not reach(facts[..step.number], first).has(second)
  }

  expect chain.from == from and chain.to == to and at == to
  expect chain.relation == permutation(total)
}

fn check_derivation(facts: [Said], derivation: Derivation<Int, Permutation>, key: Int) {
  expect facts[derivation.anchor_number] == :equals(derivation.anchor.key, derivation.anchor.value)
  check_chain(facts, derivation.chain, derivation.anchor.key, key)
  expect values(facts, key).first() == derivation.value

  found = reach(facts, key)
  earliest = facts.find_where(fact => fact is :equals(anchored, _) and found.has(anchored))
  expect derivation.anchor_number == earliest
}

fn check_refusal(facts: [Said], said: Said, contradiction: Contradiction<Int, Permutation>) {
  match contradiction {
    :relation_differs(stated, known) => check_chain(facts, known, stated.from, stated.to)
    :value_differs(stated, known) => check_derivation(facts, known, stated.key)
    :anchors_disagree(stated, from, to) => {
      check_derivation(facts, from, stated.from)
      check_derivation(facts, to, stated.to)
    }
  }

  // The cited statements are enough to rule it out, and each of them is needed.
  cited = contradiction.numbers().map(number => facts[number])
  expect not is_consistent(cited + [said])
  for index in 0..cited.size {
    expect is_consistent(cited[..index] + cited[index + 1..] + [said])
  }
}

// The sets, and the statements that they've accepted.
type Trial { sets: DisjointSets<Int, Permutation> = DisjointSets(), facts: List<Said> = [] }

fn Trial.state(edit self, said: Said) {
  number = match said {
    :relates(from, to, shuffle) => @sets.relate(from, to, permutation(shuffle))
    :equals(key, value) => @sets.anchor(key, value)
  } catch contradiction {
    check_refusal(@facts, said, contradiction)
    return
  }

  expect number == @facts.size
  @facts.push(said)
  expect is_consistent(@facts)
}

fn Trial.check_answers(self, key_count: Int) {
  expect @sets.statement_count == @facts.size
  expect @sets.groups() == groups_of(@facts)
  for from in 0..key_count {
    found = reach(@facts, from)
    for to in 0..key_count {
      expect @sets.relation(from, to) == found.get(to).map(permutation)
      expect @sets.is_connected(from, to) == found.has(to)
      chain = @sets.explain(from, to)
      expect (chain is not none) == found.has(to)
      if chain is some(known) { check_chain(@facts, known, from, to) }
    }

    expect @sets.group(from) == group_of(@facts, from)
    expect @sets.value(from) == values(@facts, from).first()
    derivation = @sets.explain_value(from)
    expect derivation?.value == @sets.value(from)
    if derivation is some(known) { check_derivation(@facts, known, from) }
  }
}

type SmallKey = Int where 0 <= it < 6
type Move = relate(SmallKey, SmallKey, u8) | anchor(SmallKey, u8)

test "the sets agree with the model after each statement" (moves: List<Move>) {
  var trial = Trial {}
  for move in moves {
    trial.state(match move {
      :relate(from, to, pick) => :relates(from, to, shuffles[pick % 6])
      :anchor(key, pick) => :equals(key, pick % 3)
    })

    trial.check_answers(6)
  }
}

// Generated lists are too short to build deep trees, or to join two large anchored groups.
test "the sets agree with the model on longer runs" {
  var rng = random.new(each(0..20)), trial = Trial {}
  for _ in 0..4 {
    for _ in 0..12 {
      (key, other) = (rng.below(32), rng.below(32))
      is_anchor = rng.below(8) == 0
      trial.state(
        if is_anchor {
          :equals(key, rng.below(3))
        } else {
          :relates(key, other, shuffles[rng.below(6)])
        }
      )
    }

    trial.check_answers(32)
  }
}
