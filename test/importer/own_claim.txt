// This is Stet, for importer.sh. slow/promises.sh does the same for every call and kind of relation.

import local/offsets { DisjointSets, Offset }

// The release has to prove these claims of the importer's own, from the package's.
fn is_remembered(from: Int, to: Int, offset: Offset) -> Bool {
  claim result
  claim never panics except [offsets.count_statement]

  proof Offset.is_lawful()
  var sets = DisjointSets<Int, Offset>()
  _ = sets.relate(from, to, offset) catch _ { return true }
  sets.relation(from, to) == offset
}

fn main() { _ = is_remembered(1, 2, Offset(5)) }
