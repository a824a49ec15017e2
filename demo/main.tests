import system { FakeLog, FakeStdout }
import offsets/relation { broken_law }

test "moves keep the laws" (a: Move, b: Move, c: Move, side: Side) {
  expect broken_law(a, b, c, side) is none
}

test "the demo prints its answers and refusals" {
  var stdout = FakeStdout.new()
  with Console = edit stdout, Log = FakeLog.new() { main() }
  expect stdout.out.utf8_lossy() == """
    porch to hall is +3, because
      #1: porch to kitchen is -2
      #0: kitchen to hall is +5

    porch is 97, because
      #2: hall is 100
      #0: kitchen to hall is +5, so hall to kitchen is -5
      #1: porch to kitchen is -2, so kitchen to porch is +2

    can't accept that tower to kitchen is +4:
    tower is 90, because
      #3: tower is 90
    kitchen is 95, because
      #2: hall is 100
      #0: kitchen to hall is +5, so hall to kitchen is -5

    There are 2 groups, and the porch's has kitchen, hall, porch.

    In the scan, the sky is on the left.

    can't accept that negative to scan is mirror and turn 90:
    negative to scan is mirror and turn 270, because
      #0: negative to print is turn 90
      #1: print to scan is mirror and turn 0

    """
}
