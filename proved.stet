// The package's claims are made for relations that keep the laws. These two of its own do, and
// relations/permutation.stet shows it for the third.

import big { Integer }
import ./relation { broken_law, is_lawful }
import ./relations/offset { Offset }
import ./relations/parity { Parity }

pub proof fn parities_are_lawful() { claim is_lawful<Parity>() }

pub proof fn offsets_are_lawful() {
  claim is_lawful<Offset>()

  equal_by_value()
}

pub proof fn offsets_keep_the_laws(a: Offset, b: Offset, c: Offset, value: Integer) {
  claim broken_law(a, b, c, value) is none

  equal_by_value()
}

proof fn equal_by_value() {
  claim every x: Integer {
    every y: Integer { (x == y) == (x.value() == y.value()) }
  } by {
    x.equals_by_value(y)
  }
}
