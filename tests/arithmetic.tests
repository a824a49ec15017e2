// The model's own arithmetic for each relation that's tested. It shares no code with them.

import big { Integer }
import offsets { Offset, Parity, Permutation }
import offsets/relation { Relation }

pub type ValueOf<R: Relation> = R.Value

// Stands for the relation `Real`, with numbers for values. There are only a few samples of each, so
// that generated statements often agree.
pub trait Arithmetic: Owned + Copy + Equal {
  type Real: Relation

  sample(pick: Int) -> Self
  sample_value(pick: Int) -> i128
  unchanged() -> Self
  followed_by(self, next: Self) -> Self
  undone(self) -> Self
  moved(self, value: i128) -> i128
  real(self) -> Self.Real
  real_value(value: i128) -> ValueOf<Self.Real>
}

// Shuffles three positions. Their order matters, and two that differ can still agree on a value.
pub data Shuffle { images: [Int; 3] }

const orders: [[Int; 3]; 6] = [[0, 1, 2], [0, 2, 1], [1, 0, 2], [1, 2, 0], [2, 0, 1], [2, 1, 0]]

pub Shuffle is Arithmetic {
  Real = Permutation

  fn sample(pick: Int) -> Shuffle { Shuffle { images: orders[pick % 6] } }
  fn sample_value(pick: Int) -> i128 { pick % 3 }
  fn unchanged() -> Shuffle { Shuffle { images: [0, 1, 2] } }

  fn followed_by(self, next: Shuffle) -> Shuffle {
    Shuffle { images: [next.images[@images[0]], next.images[@images[1]], next.images[@images[2]]] }
  }

  fn undone(self) -> Shuffle {
    images =
      orders.first_where(order => @followed_by(Shuffle { images: order }).images == [0, 1, 2])
    Shuffle { images: images else never }
  }

  fn moved(self, value: i128) -> i128 { @images[Int(value)] }
  fn real(self) -> Permutation { Permutation.of(@images) else never }
  fn real_value(value: i128) -> Int { Int(value) }
}

pub data Shift { amount: i128 }

// Sums of these carry and borrow across 64 bits.
const two_to_the_64: i128 = i128(1) << 64
const amounts: [i128; 6] = [0, 1, -1, two_to_the_64 - 1, two_to_the_64, -two_to_the_64]

pub Shift is Arithmetic {
  Real = Offset

  fn sample(pick: Int) -> Shift { Shift { amount: amounts[pick % 6] } }
  fn sample_value(pick: Int) -> i128 { amounts[pick % 6] }
  fn unchanged() -> Shift { Shift { amount: 0 } }
  fn followed_by(self, next: Shift) -> Shift { Shift { amount: @amount + next.amount } }
  fn undone(self) -> Shift { Shift { amount: -@amount } }
  fn moved(self, value: i128) -> i128 { value + @amount }
  fn real(self) -> Offset { Offset { amount: Integer.from_i128(@amount) } }
  fn real_value(value: i128) -> Integer { Integer.from_i128(value) }
}

// Counts flips, modulo 2.
pub data Flip { count: Int }

pub Flip is Arithmetic {
  Real = Parity

  fn sample(pick: Int) -> Flip { Flip { count: pick % 2 } }
  fn sample_value(pick: Int) -> i128 { pick % 2 }
  fn unchanged() -> Flip { Flip { count: 0 } }
  fn followed_by(self, next: Flip) -> Flip { Flip { count: (@count + next.count) % 2 } }
  fn undone(self) -> Flip { self }
  fn moved(self, value: i128) -> i128 { (value + @count) % 2 }

  fn real(self) -> Parity {
    if @count == 0 { :same } else { :opposite }
  }

  fn real_value(value: i128) -> Bool { value == 1 }
}

// A user's relation with its own `==`, which is outside the proofs. It turns a dial of five
// notches, and remembers whole turns that `==` ignores. It's its own value, as the trait suggests.
pub type Dial { notches: Int }

Dial is Equal {
  fn equals(self, other: Dial) -> Bool { (@notches - other.notches) % 5 == 0 }
}

pub Dial is Relation {
  Value = Dial

  fn identity() -> Dial { Dial { notches: 0 } }
  fn then(self, next: Dial) -> Dial { Dial { notches: @notches + next.notches } }
  fn inverse(self) -> Dial { Dial { notches: -@notches } }
  fn apply(self, value: Dial) -> Dial { value.then(self) }
}

// Counts a dial's notches, modulo 5.
pub data Notch { count: Int }

pub Notch is Arithmetic {
  Real = Dial

  fn sample(pick: Int) -> Notch { Notch { count: pick % 5 } }
  fn sample_value(pick: Int) -> i128 { pick % 5 }
  fn unchanged() -> Notch { Notch { count: 0 } }
  fn followed_by(self, next: Notch) -> Notch { Notch { count: (@count + next.count) % 5 } }
  fn undone(self) -> Notch { Notch { count: (5 - @count) % 5 } }
  fn moved(self, value: i128) -> i128 { (value + @count) % 5 }
  fn real(self) -> Dial { Dial { notches: @count } }
  fn real_value(value: i128) -> Dial { Dial { notches: Int(value) } }
}
