import ../relation { Relation, is_lawful }

// Whether two keys that are each true or false have the same value.
pub type Parity = same | opposite

pub Parity is Relation {
  Value = Bool

  fn identity() -> Parity { :same }

  fn then(self, next: Parity) -> Parity {
    if self == next { :same } else { :opposite }
  }

  fn inverse(self) -> Parity { self }
  fn apply(self, value: Bool) -> Bool {
    if self is :same { value } else { not value }
  }
}

pub proof fn Parity.is_lawful() { claim is_lawful<Parity>() }
