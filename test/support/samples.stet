// Sets and relations that several scripts and tests start from.

import offsets { DisjointSets, Offset, Permutation }

pub fn permutation(images: [Int]) -> Permutation {
  Permutation.of(images) else panic("{images} isn't a permutation")
}

// Lines of ten keys, in which each key is `step` on from the one before. Line n has the ten keys
// from 10n up, and the nine statements from 9n up.
pub fn lines_of_ten(line_count: Size, step: Offset) -> DisjointSets<Int, Offset> {
  var sets = DisjointSets<Int, Offset>()
  for key in 0..10 * line_count {
    if key % 10 != 0 { sets.relate(key - 1, key, step) }
  }

  sets
}
