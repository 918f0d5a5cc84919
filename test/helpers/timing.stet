// Prints how long some work takes, and stops the script if that's far too long.

pub fn timed<E>(title: Str, work: fn() fails E) fails E {
  start = Clock.monotonic()
  work()
  taken = Clock.monotonic() - start
  Console.print("{title}: {taken}")
  if taken > 30s { panic("that took too long") }
}
