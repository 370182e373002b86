// What the scripts use in place of `expect`, which only a test can write.

pub fn confirm(holds: Bool, rule: Str) {
  if not holds { panic("it isn't true that {rule}") }
}

// Does some work, prints how long it took, and checks that against a limit. The usual one suits
// work that should take about a second. It leaves room for a slow machine, but not for changes or
// searches that visit every lot.
pub fn timed<T, E>(name: Str, limit: Duration = 10s, work: fn() -> T fails E) -> T fails E {
  start = Clock.monotonic()
  answer = work()
  taken = Clock.monotonic() - start
  Console.print("{name}: {taken.ms()} ms")
  confirm(taken < limit, "it's quick to {name}")
  answer
}
