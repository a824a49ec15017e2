// Replaces statements in large sets. A design that copied the sets in case of a refusal, or that
// rebuilt a group that only the new statement names, wouldn't finish.

import offsets { Contradiction, DisjointSets, Fact, Offset, Statement }
import ./support/samples { lines_of_ten }
import ./support/timing { timed }

const line_count = 100_000
const ring_size = 1_000_000

type Refusal = Contradiction<Int, Offset>

fn relation(from: Int, to: Int, amount: Int) -> Fact<Int, Offset> {
  :relation(Statement { from, to, relation: Offset(amount) })
}

fn expect_refusal(edit sets: DisjointSets<Int, Offset>, number: Int, fact: Fact<Int, Offset>) {
  _ = sets.replace(number, fact) catch Refusal { return }
  panic("a contradiction was accepted")
}

fn mend_lines() {
  var sets = lines_of_ten(line_count, Offset(1))
  timed(
    "refusing a replacement in each line",
    () => for line in 0..line_count {
      expect_refusal(edit sets, 9 * line + 4, relation(10 * line, 10 * line + 1, 2))
    },
  )

  timed(
    "replacing the middle of each line",
    () => for line in 0..line_count {
      sets.replace(9 * line + 4, relation(10 * line + 4, 10 * line + 5, 2))
    },
  )

  for line in 0..line_count {
    if sets.relation(10 * line, 10 * line + 9) != Offset(10) { panic("line {line} is wrong") }
  }
}

fn mend_ring() {
  var sets = DisjointSets<Int, Offset>()
  timed("making a ring", () => {
    for key in 1..ring_size { sets.relate(key - 1, key, Offset(1)) }
    sets.relate(0, ring_size - 1, Offset(ring_size - 1))
  })

  timed(
    "refusing to replace strays, because of the ring",
    () => for _ in 0..100_000 {
      stray = sets.relate(-1, -2, Offset(1))
      expect_refusal(edit sets, stray, relation(0, 1, 2))
      sets.withdraw(stray)
    },
  )

  timed("refusing a replacement in the ring", () => expect_refusal(edit sets, 0, relation(1, 2, 5)))
  if sets.explain(0, 1)?.numbers() != [0] { panic("#0 wasn't put back") }

  timed("replacing in the ring", () => { sets.replace(0, relation(0, 2, 2)) })
  if sets.explain(0, 1)?.steps.size != ring_size - 1 { panic("#0 is still cited") }

  timed(
    "replacing strays by new keys of the ring",
    () => for key in ring_size..ring_size + 100_000 {
      sets.replace(sets.relate(-1, -2, Offset(1)), relation(0, key, key))
    },
  )

  if sets.groups().map(group => group.size) != [ring_size + 100_000] { panic("a key is astray") }
}

fn main() {
  mend_lines()
  mend_ring()
}
