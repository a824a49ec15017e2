// This is Stet, for importer.sh and slow/promises.sh, which also tries it with other types. The
// release has to prove that replacing succeeds exactly when withdrawing and then stating would.

import local/offsets { DisjointSets, Offset, Statement }

fn agrees(take sets: DisjointSets<Int, Offset>, number: Int, from: Int, to: Int, relation: Offset) -> Bool {
  claim result

  proof Offset.is_lawful()
  var by_hand = copy sets
  var is_replaced = true
  _ = sets.replace(number, :relation(Statement { from, to, relation })) catch _ { is_replaced = false }
  by_hand.withdraw(number) catch _ { return not is_replaced }
  _ = by_hand.relate(from, to, relation) catch _ { return not is_replaced }
  is_replaced
}

fn main() { _ = agrees(DisjointSets<Int, Offset>(), 0, 1, 2, Offset(1)) }
