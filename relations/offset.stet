import big { Integer }
import ../relation { Relation, adds_whole_numbers, is_lawful }

// A difference between whole numbers: the second key is the first plus `amount`. Amounts and values
// can be of any size, so no chain of offsets overflows.
pub data Offset { amount: Integer }

pub fn Offset.new(amount: Int) -> Offset { Offset { amount: Integer.from_int(amount) } }

pub Offset is Relation {
  Value = Integer

  fn identity() -> Offset { Offset(0) }
  fn then(self, next: Offset) -> Offset { Offset { amount: @amount.add(next.amount) } }
  fn inverse(self) -> Offset { Offset { amount: @amount.neg() } }
  fn apply(self, value: Integer) -> Integer { value.add(@amount) }

  spec fn whole_amount(self) -> Int { @amount.value() }
  spec fn whole_value(value: Integer) -> Int { value.value() }
}

pub Offset is Shown {
  fn text(self) -> Text {
    if @amount.negative { "{@amount}" } else { "+{@amount}" }
  }
}

pub proof fn Offset.is_lawful() {
  claim adds_whole_numbers<Offset>() and is_lawful<Offset>()

  equal_by_value()
}

pub proof fn equal_by_value() {
  claim every x: Integer {
    every y: Integer { (x == y) == (x.value() == y.value()) }
  } by {
    x.equals_by_value(y)
  }
}
