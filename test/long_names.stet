// Takes sources and names of a million letters through each call. A call takes well under a second,
// and would take many if it read one of them for each segment.

import sourcemap { Builder, Origin, Output, Position, SourceMap }
import ./samples { built, origin }
import ./timing { WrongAnswer, timed }

const segment_count = 100_000
const letter_count = 1_000_000

fn spelled(size: Size, last: Str) -> Text { "l".repeat(size - 1) + last }

// Expects the first and the last "x", which follow this margin, to have these origins.
fn check_ends(task: Str, ends: [Origin], margin: Size, call: fn() -> SourceMap) {
  map = timed(task, 1s, call)
  for at, column in [margin, margin + segment_count - 1] {
    if map.origin_at(Position { line: 0, column }) != ends[at] { fail WrongAnswer { task } }
  }
}

// The columns of one line go by turns to two sources, and have two names.
fn alternate_on_one_line() {
  (a, b) = (spelled(letter_count, "a"), spelled(letter_count, "b"))
  (m, n) = (spelled(letter_count, "m"), spelled(letter_count, "n"))
  lists = "\"sources\":[\"{a}\",\"{b}\"],\"names\":[\"{m}\",\"{n}\"]"
  mappings = "AAAAA,CCACC" + ",CDACD,CCACC".repeat(segment_count / 2 - 1)
  map = SourceMap.decode("\{\"version\":3,{lists},\"mappings\":\"{mappings}\"}")
  output = Output { text: "x".repeat(segment_count), map }
  ends = [origin(a, 0, 0, m), origin(b, 0, segment_count - 1, n)]

  check_ends("append", ends, 0, () => built((edit out) => out.append(output)).map)
  check_ends("indent", ends, 2, () => output.indented("  ").map)
  check_ends("wrap", ends, 1, () => output.wrapped("(", ")").map)
  check_ends("link", ends, 0, () => output.linked_to("m").map)
  check_ends("link inline", ends, 0, () => output.linked_inline().map)

  renamed = ends.map(end => Origin { ..end, source: "lib/{end.source}" })
  check_ends("rename", renamed, 0, () => map.with_sources_renamed(name => "lib/{name}"))

  copied = built((edit out) => out.add_copied(output.text, origin("middle"))).map
  check_ends("chain a copy", ends, 0, () => copied.through("middle", map))
  check_ends("chain through an unused stage", ends, 0, () => map.through("unused", copied))
  check_ends("copy", [origin(a), origin(a, 0, segment_count - 1)], 0, () => {
    built((edit out) => out.add_copied(output.text, origin(a))).map
  })
}

fn main() { alternate_on_one_line() }
