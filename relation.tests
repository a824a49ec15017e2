// Turns of a clock's hand, which break the law that the flaw names.
data Turn<flaw> { hours: Int }

// The two turns that a flaw adds up wrongly. One wrong sum breaks just one side of a law.
table wrong_sum(flaw: Int) -> (Int, Int)? {
  3    => (2, 3)
  6    => (0, 2)
  7    => (2, 0)
  8    => (2, 10)
  9    => (10, 2)
  else => none
}

Turn<flaw> is Relation {
  Value = Int

  fn identity() -> Turn<flaw> {
    Turn { hours: if flaw == 1 { 1 } else { 0 } }
  }

  fn then(self, next: Turn<flaw>) -> Turn<flaw> {
    slip = if wrong_sum(flaw) == (@hours, next.hours) { 1 } else { 0 }
    Turn { hours: (@hours + next.hours + slip) % 12 }
  }

  fn inverse(self) -> Turn<flaw> {
    Turn { hours: if flaw == 2 { @hours } else { (12 - @hours) % 12 } }
  }

  fn apply(self, hour: Int) -> Int {
    if flaw == 4 { 0 } else if flaw == 5 { hour + @hours * @hours } else { (hour + @hours) % 12 }
  }
}

fn law_broken_by<flaw>() -> Law? {
  broken_law(Turn<flaw> { hours: 2 }, Turn<flaw> { hours: 3 }, Turn<flaw> { hours: 4 }, 9)
}

expect law_broken_by<0>() is none
expect law_broken_by<1>() == :identity_changes_no_relation
expect law_broken_by<2>() == :inverse_undoes
expect law_broken_by<3>() == :grouping_is_ignored
expect law_broken_by<4>() == :identity_changes_no_value
expect law_broken_by<5>() == :then_applies_in_order

test "a law that's broken on one side only is caught" {
  expect law_broken_by<6>() == :identity_changes_no_relation
  expect law_broken_by<7>() == :identity_changes_no_relation
  expect law_broken_by<8>() == :inverse_undoes
  expect law_broken_by<9>() == :inverse_undoes
}
