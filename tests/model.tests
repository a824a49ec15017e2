// Compares the sets with a plain list of what was accepted, which is searched for every answer.
// Each test runs on permutations, offsets, parities, and a relation that has its own `==`.

import offsets {
  Chain, Contradiction, Derivation, DisjointSets, Anchor, Fact, Statement, WithdrawalError,
}
import random { Rng }
import ./arithmetic { Arithmetic, Flip, Notch, Shift, Shuffle }

// A withdrawn statement keeps its place in the list, and says nothing.
type Said<A: Arithmetic> = relates(Int, Int, A) | equals(Int, i128) | withdrawn

fn Said.real(self) -> Fact<Int, A.Real>? {
  match self {
    :relates(from, to, relation) => :relation(Statement { from, to, relation: relation.real() })
    :equals(key, value) => :anchor(Anchor { key, value: A.real_value(value) })
    :withdrawn => none
  }
}

fn Said.names(self, key: Int) -> Bool {
  match self {
    :relates(from, to, _) => from == key or to == key
    :equals(anchored, _) => anchored == key
    :withdrawn => false
  }
}

fn numbers_naming<A: Arithmetic>(facts: [Said<A>], key: Int) -> List<Size> {
  var numbers = List<Size>()
  for number, fact in facts {
    if fact.names(key) { numbers.push(number) }
  }

  numbers
}

// How a key relates to each key that the statements connect it to.
fn reach<A: Arithmetic>(facts: [Said<A>], start: Int) -> Map<Int, A> {
  var found = Map.of_pairs([(start, A.unchanged())])
  loop {
    size = found.size
    for fact in facts {
      :relates(from, to, relation) = fact else continue
      if found.has(from) and not found.has(to) { found[to] = found[from].followed_by(relation) }
      if found.has(to) and not found.has(from) {
        found[from] = found[to].followed_by(relation.undone())
      }
    }

    if found.size == size { return found }
  }
}

// The value that each anchor gives to a key.
fn values<A: Arithmetic>(facts: [Said<A>], key: Int) -> List<i128> {
  found = reach(facts, key)
  facts.filter_map(fact => {
    :equals(anchored, value) = fact else return none
    (try found.get(anchored)).undone().moved(value)
  })
}

fn is_consistent<A: Arithmetic>(facts: [Said<A>]) -> Bool {
  facts.all(fact => match fact {
    :relates(from, to, relation) => {
      // Both ends are measured from one key, which is the same for every fact in the group.
      found = reach(facts, reach(facts, from).keys().min() else never)
      found[from].followed_by(relation) == found[to]
    }
    :equals(key, value) => values(facts, key).all(other => other == value)
    :withdrawn => true
  })
}

// The keys in the order that the statements first name them.
fn named_keys<A: Arithmetic>(facts: [Said<A>]) -> List<Int> {
  var keys = List<Int>()
  for fact in facts {
    match fact {
      :relates(from, to, _) => {
        keys.push_unique(from)
        keys.push_unique(to)
      }
      :equals(key, _) => keys.push_unique(key)
      :withdrawn => {}
    }
  }

  keys
}

fn group_of<A: Arithmetic>(facts: [Said<A>], key: Int) -> List<Int> {
  (named, found) = (named_keys(facts), reach(facts, key))
  if named.has(key) { named.filter(other => found.has(other)) } else { [key] }
}

fn groups_of<A: Arithmetic>(facts: [Said<A>]) -> List<List<Int>> {
  var groups = List<List<Int>>()
  for key in named_keys(facts) { groups.push_unique(group_of(facts, key)) }
  groups
}

fn check_chain<A: Arithmetic>(facts: [Said<A>], chain: Chain<Int, A.Real>, from: Int, to: Int) {
  var at = from, total = A.unchanged(), visited = Set.of([from])
  for step in chain.steps {
    :relates(first, second, relation) = facts[step.number] else panic("a step cites an anchor")
    expect step.statement.from == first and step.statement.to == second
    expect step.statement.relation == relation.real()
    expect at == if step.is_reversed { second } else { first }
    at = if step.is_reversed { first } else { second }
    total = total.followed_by(if step.is_reversed { relation.undone() } else { relation })
    expect visited.add(at)

    // A statement that only repeated what was known is never cited.
    expect not reach(facts[..step.number], first).has(second)
  }

  expect chain.from == from and chain.to == to and at == to
  expect chain.relation == total.real()
}

fn check_derivation<A: Arithmetic>(
  facts: [Said<A>],
  derivation: Derivation<Int, A.Real>,
  key: Int,
) {
  :equals(first, value) = facts[derivation.anchor_number] else panic("it cites a relation")
  expect derivation.anchor.key == first and derivation.anchor.value == A.real_value(value)
  check_chain(facts, derivation.chain, derivation.anchor.key, key)
  expect values(facts, key).first().map(known => A.real_value(known)) == derivation.value

  found = reach(facts, key)
  earliest = facts.find_where(fact => fact is :equals(anchored, _) and found.has(anchored))
  expect derivation.anchor_number == earliest
}

fn check_refusal<A: Arithmetic>(
  facts: [Said<A>],
  said: Said<A>,
  contradiction: Contradiction<Int, A.Real>,
) {
  match contradiction {
    :relation_differs(stated, known) => check_chain(facts, known, stated.from, stated.to)
    :value_differs(stated, known) => check_derivation(facts, known, stated.key)
    :anchors_disagree(stated, from, to) => {
      check_derivation(facts, from, stated.from)
      check_derivation(facts, to, stated.to)
    }
  }

  // The cited statements are enough to rule it out, and each of them is needed.
  cited = contradiction.numbers().map(number => facts[number])
  expect not is_consistent(cited + [said])
  for index in 0..cited.size {
    expect is_consistent(cited[..index] + cited[index + 1..] + [said])
  }
}

// The sets, and the statements that they've accepted.
type Trial<A: Arithmetic> {
  sets: DisjointSets<Int, A.Real> = DisjointSets(),
  facts: List<Said<A>> = [],
}

fn Trial.state(edit self, said: Said<A>) {
  number = match said {
    :relates(from, to, relation) => @sets.relate(from, to, relation.real())
    :equals(key, value) => @sets.anchor(key, A.real_value(value))
    :withdrawn => panic("that can't be stated")
  } catch contradiction {
    check_refusal(@facts, said, contradiction)
    return
  }

  expect number == @facts.size
  @facts.push(said)
  expect is_consistent(@facts)
}

// How a call has to fail if it's given this number, or none if a statement stands under it.
fn Trial.expected_error(self, number: Int) -> WithdrawalError? {
  match @facts.get(number) {
    none => :not_given_out(number)
    some(:withdrawn) => :already_withdrawn(number)
    some(_) => none
  }
}

fn Trial.withdraw(edit self, number: Int) {
  if @expected_error(number) is some(expected) {
    expect @sets.withdraw(number) fails error and error == expected
    return
  }

  @sets.withdraw(number) catch error { panic("{error}") }
  @facts[number] = :withdrawn
}

fn Trial.withdraw_all(edit self, numbers: [Int]) {
  if numbers.filter_map(number => @expected_error(number)).first() is some(expected) {
    expect @sets.withdraw_all(numbers) fails error and error == expected
    return
  }

  @sets.withdraw_all(numbers) catch error { panic("{error}") }
  for number in numbers { @facts[number] = :withdrawn }
}

// A replacement that fails leaves the list as it was, which `check_answers` then holds the sets to.
fn Trial.replace(edit self, number: Int, said: Said<A>) {
  fact = said.real() else panic("that can't be stated")
  if @expected_error(number) is some(expected) {
    expect @sets.replace(number, fact) fails WithdrawalError(error) and error == expected
    return
  }

  var others = copy @facts
  others[number] = :withdrawn
  new_number = {
    @sets.replace(number, fact) catch WithdrawalError { panic("#{number} stands") }
  } catch contradiction {
    check_refusal(others, said, contradiction)
    return
  }

  expect new_number == @facts.size
  @facts = others + [said]
  expect is_consistent(@facts)
}

fn Trial.clear(edit self, key: Int) {
  numbers = numbers_naming(@facts, key)
  expect @sets.clear(key) == numbers
  for number in numbers { @facts[number] = :withdrawn }
}

fn Trial.check_answers(self, key_count: Int) {
  expect @sets.statement_count == @facts.size
  expect @sets.groups() == groups_of(@facts)
  for number, fact in @facts { expect @sets.look_up(number) == fact.real() }
  for from in 0..key_count {
    found = reach(@facts, from)
    for to in 0..key_count {
      expect @sets.relation(from, to) == found.get(to).map(known => known.real())
      expect @sets.is_connected(from, to) == found.has(to)
      chain = @sets.explain(from, to)
      expect (chain is not none) == found.has(to)
      if chain is some(known) { check_chain(@facts, known, from, to) }
    }

    expect @sets.group(from) == group_of(@facts, from)
    expect @sets.numbers_naming(from) == numbers_naming(@facts, from)
    expect @sets.value(from) == values(@facts, from).first().map(known => A.real_value(known))
    derivation = @sets.explain_value(from)
    expect derivation?.value == @sets.value(from)
    if derivation is some(known) { check_derivation(@facts, known, from) }
  }
}

type SmallKey = Int where 0 <= it < 6

type Move =
  | relate(SmallKey, SmallKey, u8)
  | anchor(SmallKey, u8)
  | withdraw(u8)
  | withdraw_all(List<u8>)
  | clear(SmallKey)
  | replace_by_relation(u8, SmallKey, SmallKey, u8)
  | replace_by_anchor(u8, SmallKey, u8)

// This reaches one past each end of the numbers that have been given out.
fn Trial.pick_number(self, pick: u8) -> Int { pick % (@facts.size + 2) - 1 }

fn try_moves<A: Arithmetic>(moves: [Move]) {
  var trial = Trial<A> {}
  for move in moves {
    match move {
      :relate(from, to, pick) => trial.state(:relates(from, to, A.sample(pick)))
      :anchor(key, pick) => trial.state(:equals(key, A.sample_value(pick)))
      :withdraw(pick) => trial.withdraw(trial.pick_number(pick))
      :withdraw_all(picks) => trial.withdraw_all(picks.map(pick => trial.pick_number(pick)))
      :clear(key) => trial.clear(key)
      :replace_by_relation(which, from, to, pick) =>
        trial.replace(trial.pick_number(which), :relates(from, to, A.sample(pick)))
      :replace_by_anchor(which, key, pick) =>
        trial.replace(trial.pick_number(which), :equals(key, A.sample_value(pick)))
    }

    trial.check_answers(6)
  }
}

test "the sets agree with the model after each call" (moves: List<Move>) {
  try_moves<Shuffle>(moves)
  try_moves<Shift>(moves)
  try_moves<Flip>(moves)
  try_moves<Notch>(moves)
}

// Generated lists are too short to build deep trees, or to join two large anchored groups.
fn try_long_run<A: Arithmetic>(seed: Int) {
  var rng = random.new(seed), trial = Trial<A> {}
  for _ in 0..4 {
    for _ in 0..12 {
      (key, other) = (rng.below(32), rng.below(32))
      is_anchor = rng.below(8) == 0
      trial.state(
        if is_anchor {
          :equals(key, A.sample_value(rng.below(6)))
        } else {
          :relates(key, other, A.sample(rng.below(6)))
        }
      )
    }

    trial.check_answers(32)
  }
}

test "the sets agree with the model on longer runs" {
  seed = each(0..20)
  try_long_run<Shuffle>(seed)
  try_long_run<Shift>(seed)
  try_long_run<Flip>(seed)
  try_long_run<Notch>(seed)
}

// A hidden world, in which each key is some way from one origin. Random statements seldom close a
// long cycle, or join two groups whose anchors agree, but those that are true of a world often do.
type World<A: Arithmetic> { ways: List<A>, origin: i128 }

fn World.draw(edit rng: Rng, key_count: Size) -> World<A> {
  ways = List.filled_by(key_count, _ => A.sample(rng.below(6)))
  World { ways, origin: A.sample_value(rng.below(6)) }
}

fn World.anchor(self, key: Int) -> Said<A> { :equals(key, @ways[key].moved(@origin)) }

fn World.relation(self, from: Int, to: Int) -> Said<A> {
  :relates(from, to, @ways[from].undone().followed_by(@ways[to]))
}

// A true statement about the key. One in four is an anchor, and the rest relate it to the other.
fn World.draw_truth(self, edit rng: Rng, key: Int, other: Int) -> Said<A> {
  if rng.below(4) == 0 { @anchor(key) } else { @relation(key, other) }
}

fn try_true_run<A: Arithmetic>(seed: Int) {
  var rng = random.new(seed), trial = Trial<A> {}
  world = World<A>.draw(edit rng, 16)
  for _ in 0..32 {
    (key, other) = (rng.below(16), rng.below(16))
    trial.state(world.draw_truth(edit rng, key, other))
  }

  expect trial.facts.size == 32
  trial.check_answers(16)
}

test "statements that are all true are all accepted" {
  seed = each(0..10)
  try_true_run<Shuffle>(seed)
  try_true_run<Shift>(seed)
  try_true_run<Flip>(seed)
  try_true_run<Notch>(seed)
}

// Most of these statements are true of a hidden world, so a withdrawn one often has another to take
// over. The rest are guesses, which can be accepted once a withdrawal has made room for them.
fn try_withdrawals<A: Arithmetic>(seed: Int) {
  var rng = random.new(seed), trial = Trial<A> {}
  world = World<A>.draw(edit rng, 10)
  for _ in 0..4 {
    for _ in 0..8 {
      (key, other) = (rng.below(10), rng.below(10))
      trial.state(match rng.below(8) {
        0 | 1 => world.anchor(key)
        2 => :relates(key, other, A.sample(rng.below(6)))
        else => world.relation(key, other)
      })
    }

    for _ in 0..4 {
      trial.withdraw(rng.below(trial.facts.size))
      trial.check_answers(10)
    }

    trial.clear(rng.below(10))
    trial.check_answers(10)
  }
}

test "the sets agree with the model as groups split and join again" {
  seed = each(0..20)
  try_withdrawals<Shuffle>(seed)
  try_withdrawals<Shift>(seed)
  try_withdrawals<Flip>(seed)
  try_withdrawals<Notch>(seed)
}

// A generated list seldom has only standing numbers. Most of these do, from several groups that
// have cycles and spare anchors, and they often repeat one.
fn try_lists<A: Arithmetic>(seed: Int) {
  var rng = random.new(seed), trial = Trial<A> {}
  world = World<A>.draw(edit rng, 12)
  for _ in 0..6 {
    for _ in 0..10 {
      // Keys are only related if they're a multiple of three apart.
      key = rng.below(12)
      other = (key + 3 * rng.below(4)) % 12
      trial.state(world.draw_truth(edit rng, key, other))
    }

    var numbers = List<Int>()
    for _ in 0..rng.below(20) {
      number = rng.below(trial.facts.size + 2) - 1
      stands = trial.facts.get(number) is some(said) and said is not :withdrawn
      if stands or rng.below(12) == 0 { numbers.push(number) }
    }

    trial.withdraw_all(numbers)
    trial.check_answers(12)
  }
}

test "the sets agree with the model as lists of statements are withdrawn" {
  seed = each(0..20)
  try_lists<Shuffle>(seed)
  try_lists<Shift>(seed)
  try_lists<Flip>(seed)
  try_lists<Notch>(seed)
}

// The sets start with cycles and spare anchors, all true of a hidden world. So a guess that
// replaces one is often refused, after some other statement has taken over from it.
fn try_replacements<A: Arithmetic>(seed: Int) {
  var rng = random.new(seed), trial = Trial<A> {}
  world = World<A>.draw(edit rng, 8)
  for round in 0..30 {
    (key, other) = (rng.below(8), rng.below(8))
    is_guess = round >= 10 and rng.below(3) > 0
    said: Said<A> = match (rng.below(4) == 0, is_guess) {
      (true, true) => :equals(key, A.sample_value(rng.below(6)))
      (true, false) => world.anchor(key)
      (false, true) => :relates(key, other, A.sample(rng.below(6)))
      (false, false) => world.relation(key, other)
    }

    if round < 10 {
      trial.state(said)
    } else {
      trial.replace(rng.below(trial.facts.size), said)
      trial.check_answers(8)
    }
  }
}

test "the sets agree with the model as replacements are accepted and refused" {
  seed = each(0..20)
  try_replacements<Shuffle>(seed)
  try_replacements<Shift>(seed)
  try_replacements<Flip>(seed)
  try_replacements<Notch>(seed)
}
