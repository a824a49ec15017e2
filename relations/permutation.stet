import ../relation { Relation }

// A rearrangement of positions, which are counted from 0. It leaves alone every position that it
// wasn't told about, so permutations of different sizes can be composed.
pub type Permutation {
  // Where each position goes. It never ends with one that stays put, so `==` compares meanings.
  images: List<Int>,
}

Permutation is Equal

// The permutation that takes each position i to images[i]. It's none unless images has each number
// from 0 up to its size exactly once.
pub fn Permutation.of(images: [Int]) -> Permutation? {
  var is_taken = List.filled(images.size, false)
  for image in images {
    if not 0 <= image < images.size or is_taken[image] { return none }
    is_taken[image] = true
  }

  trimmed(images)
}

fn trimmed(take images: List<Int>) -> Permutation {
  while images.last() == images.size - 1 { _ = images.pop() }
  Permutation { images }
}

pub Permutation is Relation {
  Value = Int

  fn identity() -> Permutation { Permutation { images: [] } }

  fn then(self, next: Permutation) -> Permutation {
    size = max(@images.size, next.images.size)
    trimmed(List.filled_by(size, position => next.apply(@apply(position))))
  }

  fn inverse(self) -> Permutation {
    var images = List.filled(@images.size, 0)
    for position, image in @images { images[image] = position }
    Permutation { images }
  }

  fn apply(self, position: Int) -> Int { @images.get(position) else position }
}

pub Permutation is Shown {
  fn text(self) -> Text { "{@images}" }
}
