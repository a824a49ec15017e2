// This is Stet, for importer.sh. README.md says that such a program can anchor, under a claim.

must not panic

import local/offsets { DisjointSets, Parity }

fn is_anchored(key: Int) -> Bool {
  claim never panics

  proof Parity.is_lawful()
  var sets = DisjointSets<Int, Parity>()
  _ = sets.anchor(key, true) catch _ { return false }
  sets.value(key) == true
}

fn main() { _ = is_anchored(1) }
