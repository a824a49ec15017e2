// Does the work, and prints how long it took.
pub fn timed<E>(label: Str, work: fn() fails E) fails E {
  start = Clock.monotonic()
  work()
  Console.print("{label} took {(Clock.monotonic() - start).ms()} ms")
}
