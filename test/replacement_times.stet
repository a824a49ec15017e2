// Times replacements against withdrawing and then stating, which they may take a few times as long
// as, even if they're refused.

import big { Integer }
import offsets { Anchor, Contradiction, DisjointSets, Fact, Offset, Permutation, Statement }
import random { Rng }
import ./support/samples { permutation }

const few = 5

// A call of a few microseconds can't be timed more closely than this.
const jitter = 20us

type Refusal = Contradiction<Int, Permutation>

// Swaps this position with the next.
fn swap_at(position: Size) -> Permutation {
  var images = List.filled_by(position + 2, image => image)
  images.swap(position, position + 1)
  permutation(images)
}

// The first statement makes every link of the hub large, and none is large without it.
fn refuse_in_a_hub() {
  large = swap_at(10_000)
  var sets = DisjointSets<Int, Permutation>()
  sets.relate(0, -1, large)
  for key in 1..=2000 { sets.relate(0, key, swap_at(0)) }

  wrong = permutation([0, 2, 1])
  fact: Fact<Int, Permutation> = :relation(Statement { from: 0, to: 1, relation: wrong })
  two_calls = shortest(5, () => {
    var trial = copy sets
    time_of(() => {
      trial.withdraw(0) catch error { panic("{error}") }
      _ = trial.relate(0, 1, wrong) catch _ {}
    })
  })

  refusing = shortest(1000, () => time_of(() => {
    _ = sets.replace(0, fact) catch error {
      if error is Refusal(refusal) and refusal.numbers() == [1] { return }
    }

    panic("it wasn't refused because of #1")
  }))

  if sets.relation(0, -1) != large or sets.explain(0, -1)?.numbers() != [0] { panic("#0 is lost") }
  if sets.statement_count != 2001 { panic("a refusal took a number") }
  Console.print("refusing in a hub took {refusing}, and the two calls took {two_calls}")
  if refusing > two_calls * few { panic("refusing took too long") }
}

// One in `rarity` of the amounts, values and keys that are drawn has this many bytes.
type Draw { rng: Rng, rarity: Size, bytes: Size }

fn Draw.size(edit self) -> Size {
  if @rng.below(@rarity) == 0 { @bytes } else { 0 }
}

fn Draw.amount(edit self) -> Integer { Integer.from_int(1 + @rng.below(9)).shl(8 * @size()) }

fn Draw.fact(edit self, keys: [Text]) -> Fact<Text, Offset> {
  (from, to) = (keys[@rng.below(keys.size)], keys[@rng.below(keys.size)])
  if @rng.below(4) == 0 { return :anchor(Anchor { key: from, value: @amount() }) }
  :relation(Statement { from, to, relation: Offset { amount: @amount() } })
}

fn state(edit sets: DisjointSets<Text, Offset>, fact: Fact<Text, Offset>) {
  _ = match fact {
    :relation(stated) => sets.relate(stated.from, stated.to, stated.relation)
    :anchor(stated) => sets.anchor(stated.key, stated.value)
  } catch _ {}
}

// Replaces each statement of some random sets, of either kind, by one that may be refused. Returns
// how many of them took too long.
fn count_slow_replacements(seed: Int) -> Int {
  key_count = [2, 4, 8, 40][seed % 4]
  var draw = Draw { rng: random.new(seed), rarity: key_count, bytes: 4_000_000 / key_count }
  keys = List.filled_by(key_count, index => "{index}" + " ".repeat(draw.size()))
  var sets = DisjointSets<Text, Offset>()
  for _ in 0..2 * key_count { state(edit sets, draw.fact(keys)) }

  var slow_count = 0
  for number in 0..sets.statement_count {
    fact = draw.fact(keys)
    if not is_quick(sets, number, fact) {
      Console.print("with the seed {seed}, replacing #{number} took too long")
      slow_count += 1
    }
  }

  slow_count
}

// A busy machine can slow any one try, so it's only too slow if every try is.
fn is_quick(sets: DisjointSets<Text, Offset>, number: Int, fact: Fact<Text, Offset>) -> Bool {
  var two_calls = List<Duration>(), replacing = List<Duration>()
  for round in 1..=20 {
    var trial = copy sets
    two_calls.push(time_of(() => {
      trial.withdraw(number) catch error { panic("{error}") }
      state(edit trial, fact)
    }))

    trial = copy sets
    replacing.push(time_of(() => {
      _ = trial.replace(number, fact) catch _ {}
    }))

    limit = (two_calls.min() else never) * few + jitter
    if round >= 2 and replacing.any(time => time <= limit) { return true }
  }

  false
}

fn time_of(work: fn()) -> Duration {
  start = Clock.monotonic()
  work()
  Clock.monotonic() - start
}

// The shortest of several tries is the one that a busy machine has disturbed least.
fn shortest(tries: Size, measure: fn() -> Duration) -> Duration {
  List.filled_by(tries, _ => measure()).min() else panic("nothing was tried")
}

fn main() {
  var slow_count = 0
  for seed in 0..80 { slow_count += count_slow_replacements(seed) }
  if slow_count > 0 { panic("{slow_count} replacements took too long") }

  refuse_in_a_hub()
}
