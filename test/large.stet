// Takes a million fragments through each call, on many lines and then on one. Work that's quadratic
// in either shape would take hours.

import sourcemap { Builder, Origin, Output, Position, SourceMap }
import ./samples { origin }
import ./timing { WrongAnswer, timed }

const fragment_count = 1_000_000
const source_count = 1000

data TooLarge { bytes: Int }

fn origin_of(n: Size) -> Origin {
  origin("src/{n % source_count}.calc", n / source_count, 4, "v{n % 77}")
}

// Each fragment takes four columns, with the untagged space that follows it.
fn position_of(n: Size, per_line: Size, margin: Size) -> Position {
  Position { line: n / per_line, column: margin + 4 * (n % per_line) }
}

fn stage(per_line: Size, origin_for: fn(Size) -> Origin) -> Output {
  var out = Builder()
  for n in 0..fragment_count {
    out.add("a😀", origin_for(n))
    out.add(if (n + 1) % per_line == 0 { "\n" } else { " " })
  }

  out.finish()
}

fn check_lookups(map: SourceMap, per_line: Size) {
  for n in 0..fragment_count {
    (expected, start) = (origin_of(n), position_of(n, per_line, 2))
    spans = map.spans_from(expected.source, expected.position())
    is_right = map.origin_at(start) == expected
      and map.origin_at(Position { ..start, column: start.column + 3 }) is none
      and spans.map(span => span.start) == [start]
    if not is_right { fail WrongAnswer { task: "look up fragment {n}" } }
  }
}

fn check_copying_lines() {
  var out = Builder()
  out.add_copied_lines("a😀\n".repeat(fragment_count), origin_of(0))
  last = fragment_count - 1
  found = out.finish().map.origin_at(Position { line: last, column: 1 })
  if found?.line != last { fail WrongAnswer { task: "copy lines" } }
}

// Copies a million characters, in lines of this length.
fn check_copying(per_line: Size) -> SourceMap {
  var out = Builder()
  line = "x".repeat(per_line - 1) + "\n"
  out.add_copied(line.repeat(fragment_count / per_line), origin("s"))
  map = out.finish().map
  last = Position { line: fragment_count / per_line - 1, column: per_line - 2 }
  if map.origin_at(last) != origin("s", last.line, last.column) {
    fail WrongAnswer { task: "copy characters" }
  }

  map
}

fn main() {
  Console.print("{fragment_count} copied lines")
  timed("  copy", none, check_copying_lines)

  for per_line in [40, fragment_count] {
    Console.print("{per_line} copied characters to a line")
    copied = timed("  copy", none, () => check_copying(per_line))
    bytes = timed("  encode", none, () => copied.encode()).size
    if bytes >= 5_500_000 { fail TooLarge { bytes } }
  }

  for per_line in [10, fragment_count] {
    Console.print("{per_line} fragments to a line")
    first = timed("  build", none, () => stage(per_line, origin_of))
    second = stage(per_line, n => {
      position = position_of(n, per_line, 0)
      origin("middle", position.line, position.column)
    })

    indented = timed("  indent", none, () => second.indented("  "))
    composed = timed("  compose", none, () => indented.map.through("middle", first.map))
    encoded = timed("  encode", none, () => composed.encode())
    decoded = timed("  decode", none, () => SourceMap.decode(encoded))
    timed("  look up", none, () => check_lookups(decoded, per_line))
  }
}
