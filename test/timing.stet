// How the scripts beside this file time a call and report a failure. It has no main, so it isn't
// run itself.

pub data WrongAnswer { task: Text }
pub data TooSlow { task: Text }

// Prints how long the work took, and fails if that's over the limit, if there is one.
pub fn timed<R: Owned, E>(task: Str, limit: Duration?, work: fn() -> R fails E) -> R
    fails E | TooSlow {
  start = Clock.monotonic()
  value = work()
  elapsed = Clock.monotonic() - start
  Console.print("{task}: {elapsed.ms()} ms")
  if limit is some(longest) and elapsed > longest { fail TooSlow { task } }
  value
}

// For work that checks its own answer.
pub fn check<E>(task: Str, limit: Duration, is_right: fn() -> Bool fails E) {
  if not timed(task, limit, is_right) { fail WrongAnswer { task } }
}
