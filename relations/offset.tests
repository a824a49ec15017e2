import ../relation { broken_law }

expect Offset(5).then(Offset(-2)) == Offset(3)
expect Offset(5).apply(Integer.from_int(100)) == Integer.from_int(105)
expect "{Offset(5)} {Offset(0)} {Offset(-2)}" == "+5 +0 -2"

test "offsets keep the laws" (a: Int, b: Int, c: Int, value: Int) {
  expect broken_law(Offset(a), Offset(b), Offset(c), Integer.from_int(value)) is none
}

test "offsets don't overflow" {
  lowest = Offset(Int.min_value())
  expect "{lowest.inverse()}" == "+9223372036854775808"
  expect "{lowest.then(lowest)}" == "-18446744073709551616"
}
