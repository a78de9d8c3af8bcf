// Takes sources and names of a million letters through each call. A call takes well under a second,
// and would take many if it read one of them for each segment.

import sourcemap { Builder, Origin, Output, Position, SourceMap }

const segment_count = 100_000
const letter_count = 1_000_000

data WrongAnswer { label: Text }
data TooSlow { label: Text }

fn origin(source: Str, column: Size = 0, name: Str? = none) -> Origin {
  Origin { source, line: 0, column, name }
}

fn built(write: fn(edit Builder)) -> Output {
  var out = Builder()
  write(edit out)
  out.finish()
}

fn spelled(size: Size, last: Str) -> Text { "l".repeat(size - 1) + last }

// Expects the first and the last "x", which follow this margin, to have these origins.
fn check(label: Str, ends: [Origin], margin: Size, call: fn() -> SourceMap) {
  start = Clock.monotonic()
  map = call()
  elapsed = Clock.monotonic() - start
  Console.print("{label}: {elapsed.ms()} ms")
  for at, column in [margin, margin + segment_count - 1] {
    if map.origin_at(Position { line: 0, column }) != ends[at] { fail WrongAnswer { label } }
  }

  if elapsed > 1s { fail TooSlow { label } }
}

// The columns of one line go by turns to two sources, and have two names.
fn alternate_on_one_line() {
  (a, b) = (spelled(letter_count, "a"), spelled(letter_count, "b"))
  (m, n) = (spelled(letter_count, "m"), spelled(letter_count, "n"))
  lists = "\"sources\":[\"{a}\",\"{b}\"],\"names\":[\"{m}\",\"{n}\"]"
  mappings = "AAAAA,CCACC" + ",CDACD,CCACC".repeat(segment_count / 2 - 1)
  map = SourceMap.decode("\{\"version\":3,{lists},\"mappings\":\"{mappings}\"}")
  output = Output { text: "x".repeat(segment_count), map }
  ends = [origin(a, 0, m), origin(b, segment_count - 1, n)]

  check("append", ends, 0, () => built((edit out) => out.append(output)).map)
  check("indent", ends, 2, () => output.indented("  ").map)
  check("wrap", ends, 1, () => output.wrapped("(", ")").map)
  check("link", ends, 0, () => output.linked_to("m").map)
  check("link inline", ends, 0, () => output.linked_inline().map)

  renamed = ends.map(end => Origin { ..end, source: "lib/{end.source}" })
  check("rename", renamed, 0, () => map.with_sources_renamed(name => "lib/{name}"))

  copied = built((edit out) => out.add_copied(output.text, origin("middle"))).map
  check("chain a copy", ends, 0, () => copied.through("middle", map))
  check("chain through an unused stage", ends, 0, () => map.through("unused", copied))
  check("copy", [origin(a), origin(a, segment_count - 1)], 0, () => {
    built((edit out) => out.add_copied(output.text, origin(a))).map
  })
}

fn main() { alternate_on_one_line() }
