// Repeats small calls beside a map of a million fragments. Each batch takes well under a second,
// and would take most of an hour if each call copied the large value or read all of it.

import sourcemap { Builder, Origin, Output, Position }

const line_count = 1_000_000
const call_count = 100_000
const time_limit = 20s

data WrongAnswer { label: Text, call: Int }
data TooSlow { label: Text, calls_made: Int }

fn origin_of(n: Size) -> Origin { Origin { source: "large.calc", line: n, column: 4 } }
fn start_of(line: Size) -> Position { Position { line, column: 0 } }

// A later stage's output, which has one line of the large text.
fn chunk(line: Size) -> Output {
  var out = Builder()
  out.add("x", Origin { source: "large.js", line, column: 0 })
  out.finish()
}

fn repeat(label: Str, is_right: fn(Size) -> Bool) {
  start = Clock.monotonic()
  for call in 0..call_count {
    if not is_right(call) { fail WrongAnswer { label, call } }
    if Clock.monotonic() - start > time_limit { fail TooSlow { label, calls_made: call + 1 } }
  }

  Console.print("{label}: {(Clock.monotonic() - start).ms()} ms")
}

fn main() {
  var out = Builder()
  for n in 0..line_count { out.add_line("x", origin_of(n)) }
  large = out.finish().map

  repeat("through", n => {
    chunk(n).map.through("large.js", large).origin_at(start_of(0)) == origin_of(n)
  })
}
