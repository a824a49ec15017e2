// Times replacements against withdrawing and then stating, which they may take a few times as long
// as, even if they're refused.

import offsets { Contradiction, DisjointSets, Fact, Permutation, Statement }

const few = 5

type Refusal = Contradiction<Int, Permutation>

fn permutation(images: [Int]) -> Permutation {
  Permutation.of(images) else panic("that isn't a permutation")
}

// Swaps this position with the next.
fn swap_at(position: Size) -> Permutation {
  var images = List.filled_by(position + 2, image => image)
  images.swap(position, position + 1)
  permutation(images)
}

// The first statement makes every link of the hub large, and none is large without it.
fn refuse_in_a_hub() {
  large = swap_at(10_000)
  var sets = DisjointSets<Int, Permutation>()
  sets.relate(0, -1, large)
  for key in 1..=2000 { sets.relate(0, key, swap_at(0)) }

  wrong = permutation([0, 2, 1])
  fact: Fact<Int, Permutation> = :relation(Statement { from: 0, to: 1, relation: wrong })
  two_calls = shortest(5, () => {
    var trial = copy sets
    time_of(() => {
      trial.withdraw(0) catch error { panic("{error}") }
      _ = trial.relate(0, 1, wrong) catch _ {}
    })
  })

  refusing = shortest(1000, () => time_of(() => {
    _ = sets.replace(0, fact) catch error {
      if error is Refusal(refusal) and refusal.numbers() == [1] { return }
    }

    panic("it wasn't refused because of #1")
  }))

  if sets.relation(0, -1) != large or sets.explain(0, -1)?.numbers() != [0] { panic("#0 is lost") }
  if sets.statement_count != 2001 { panic("a refusal took a number") }
  Console.print("refusing in a hub took {refusing}, and the two calls took {two_calls}")
  if refusing > two_calls * few { panic("refusing took too long") }
}

fn time_of(work: fn()) -> Duration {
  start = Clock.monotonic()
  work()
  Clock.monotonic() - start
}

// The shortest of several tries is the one that a busy machine has disturbed least.
fn shortest(tries: Size, measure: fn() -> Duration) -> Duration {
  List.filled_by(tries, _ => measure()).min() else panic("nothing was tried")
}

fn main() { refuse_in_a_hub() }
