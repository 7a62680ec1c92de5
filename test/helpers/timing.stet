// Times the scripts' work.

// A clustering of 10,000 items takes a few seconds. One whose time grew with the cube of the count
// would take minutes.
pub const clustering_limit = 60s

// Prints how long some work takes, and panics if that's over the limit.
pub fn within_limit<R: Owned, E>(name: Str, limit: Duration, work: fn() -> R fails E) -> R fails E {
  started = Clock.monotonic()
  answer = work()
  elapsed = Clock.monotonic() - started
  Console.print("{name}: {elapsed}")
  if elapsed > limit { panic("that's too slow") }
  answer
}
