import ../relation { broken_law }

expect Parity.opposite.then(:opposite) == :same
expect Parity.opposite.apply(false) and not Parity.same.apply(false)

test "parities keep the laws" {
  expect broken_law(each(Parity.all), each(Parity.all), each(Parity.all), each(true, false)) is none
}
