import ../relation { Relation, is_lawful }

// A rearrangement of positions, which are counted from 0. It leaves alone every position that it
// wasn't told about, so permutations of different sizes can be composed.
pub type Permutation {
  // Where each position goes. It never ends with one that stays put, so `==` compares meanings.
  images: List<Int>,
}
  claim rearranges(@images) and @images.last() != @images.size - 1

Permutation is Equal

// The permutation that takes each position i to images[i]. It's none unless images has each number
// from 0 up to its size exactly once.
pub fn Permutation.of(images: [Int]) -> Permutation? {
  claim (result is not none) == rearranges(images)
  claim if result is some(permutation) {
    every position: Int {
      image_of(permutation.images, position) == image_of(images, position)
    }
  }

  var is_taken = List.filled(images.size, false)
  for image in images {
    if not 0 <= image < images.size or is_taken[image] { return none }
    is_taken[image] = true
  }

  trimmed(images)
}

fn trimmed(take images: List<Int>) -> Permutation {
  proved require rearranges(images)
  claim every position: Int {
    image_of(result.images, position) == image_of(images, position)
  }

  while images.last() == images.size - 1 { _ = images.pop() }

  Permutation { images }
}

pub Permutation is Relation {
  Value = Int

  fn identity() -> Permutation { Permutation { images: [] } }

  fn then(self, next: Permutation) -> Permutation {
    claim every position: Int {
      image_of(result.images, position) == image_of(next.images, image_of(@images, position))
    }

    size = max(@images.size, next.images.size)
    trimmed(List.filled_by(size, position => next.apply(@apply(position))))
  }

  fn inverse(self) -> Permutation {
    claim every position: Int {
      image_of(result.images, image_of(@images, position)) == position
        and image_of(@images, image_of(result.images, position)) == position
    }

    var images = List.filled(@images.size, 0)
    for position, image in @images { images[image] = position }

    prove every image in 0..images.size {
      0 <= images[image] < images.size and @images[images[image]] == image
    } by {
      reaches(@images, image)
    }

    Permutation { images }
  }

  fn apply(self, position: Int) -> Int {
    claim result == image_of(@images, position)

    @images.get(position) else position
  }
}

pub Permutation is Shown {
  fn text(self) -> Text { "{@images}" }
}

// The claims are written in these terms.

// Whether the list has each number from 0 up to its size exactly once.
spec fn rearranges(images: [Int]) -> Bool {
  (every image in images { 0 <= image < images.size }) and every j in 0..images.size {
    every i in 0..j { images[i] != images[j] }
  }
}

spec fn image_of(images: [Int], position: Int) -> Int {
  if 0 <= position < images.size { images[position] } else { position }
}

// If a position were left out, there'd be more different numbers than there's room for.
proof fn reaches(images: [Int], position: Int) {
  require rearranges(images) and 0 <= position < images.size
  claim images.has(position)

  if not images.has(position) {
    pigeonhole_in_range(images + [position], image => image, 0, images.size)
  }
}

// Permutations that move every position alike are the same list.
proof fn same_images(a: Permutation, b: Permutation) {
  claim if every position: Int { image_of(a.images, position) == image_of(b.images, position) } {
    identical(a, b)
  }
}

pub proof fn Permutation.is_lawful() {
  claim is_lawful<Permutation>()

  prove every a: Permutation {
    identical(Permutation.identity().then(a), a) and identical(a.then(Permutation.identity()), a)
  }

  prove every a: Permutation {
    identical(a.inverse().then(a), Permutation.identity())
      and identical(a.then(a.inverse()), Permutation.identity())
  }

  prove every a: Permutation {
    every b: Permutation {
      every c: Permutation { identical(a.then(b).then(c), a.then(b.then(c))) }
    }
  } by {
    same_images(a.then(b).then(c), a.then(b.then(c)))
  }
}
