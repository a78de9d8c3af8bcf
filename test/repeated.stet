// Repeats small calls beside a map of a million fragments. Each batch takes well under a second,
// and would take most of an hour if each call copied the large value or read all of it.

import sourcemap { Builder, Origin, Output, Position, SourceMap }
import ./samples { built, origin, start_of }
import ./timing { TooSlow, WrongAnswer, timed }

const line_count = 1_000_000
const call_count = 100_000
const time_limit = 20s

fn origin_of(n: Size) -> Origin { origin("large.calc", n, 4) }
fn starts_from(map: SourceMap, n: Size) -> Bool { map.origin_at(start_of(0)) == origin_of(n) }

// A later stage's output, which has one line of the large text.
fn chunk(line: Size) -> Output { built((edit out) => out.add("x", origin("large.js", line))) }

// The time is checked after each call, so that a slow batch stops at the limit.
fn repeat(task: Str, is_right: fn(Size) -> Bool) {
  deadline = Clock.monotonic() + time_limit
  timed(task, time_limit, () => {
    for call in 0..call_count {
      if not is_right(call) { fail WrongAnswer { task: "{task}, call {call}" } }
      if Clock.monotonic() > deadline { fail TooSlow { task: "{task}, by call {call}" } }
    }
  })
}

fn use_a_large_map(large: SourceMap) {
  repeat("origin_at", n => large.origin_at(start_of(n)) == origin_of(n))
  repeat("spans_from", n => large.spans_from("large.calc", origin_of(n).position()).size == 1)
  repeat("spans_from_line", n => large.spans_from_line("large.calc", n).size == 1)
  repeat("through", n => starts_from(chunk(n).map.through("large.js", large), n))

  stages = Map<Text, SourceMap>.of_pairs([("large.js", large)])
  repeat("through_all", n => starts_from(chunk(n).map.through_all(stages), n))

  excerpt = Output { text: "x", map: large }
  repeat("Output.indented", _ => starts_from(excerpt.indented("").map, 0))
  repeat("Output.wrapped", _ => starts_from(excerpt.wrapped("", ";").map, 0))
}

fn add_to_a_large_builder(edit out: Builder) {
  repeat("each Builder method", n => {
    out.indented("  ", (edit body) => {
      body.add("x", origin_of(n))
      body.space_or_break("x", 80)
      body.append(chunk(n))
      body.add_copied("x", origin_of(n))
      body.add_copied_lines("x", origin_of(n))
      body.add_line()
    })

    true
  })
}

fn main() {
  var out = Builder()
  for n in 0..line_count { out.add_line("x", origin_of(n)) }
  large = (copy out).finish().map
  add_to_a_large_builder(edit out)
  use_a_large_map(large)
}
