// Takes a text of 10 MB through each call, and then many sources that each have a text. Each part
// takes about a second at most, and would take minutes if a call read a whole text for each line,
// fragment or source.

import sourcemap { Builder, Origin, Output, Position, SourceMap }
import ./samples { origin, start_of }
import ./timing { check }

const line_count = 250_000
const time_limit = 20s

fn line_text(line: Size) -> Text { "{line}".pad_end(39) }

fn shows_each_line(map: SourceMap) -> Bool {
  for line in 0..line_count {
    if map.source_line_at(start_of(line)) != line_text(line) { return false }
  }

  true
}

// Each call makes a text of its own, which has to be read to find that it equals another.
fn copied_source() -> Output {
  text = List.filled_by(line_count, line => line_text(line) + "\n").join("")
  var out = Builder()
  out.add_copied_lines(text, origin("large"))
  out.add_source_text("large", text)
  out.finish()
}

// A later stage's output, with one line for each of these lines of the sources that `name` gives.
fn lines_from(first: Size, end: Size, name: fn(Size) -> Text) -> Output {
  var out = Builder()
  for line in first..end { out.add_line("x", origin(name(line), line)) }
  out.finish()
}

fn use_a_large_text() {
  check("encode, decode and show", time_limit, () => {
    shows_each_line(SourceMap.decode(copied_source().map.encode()))
  })

  (one, other) = (copied_source(), copied_source())
  check("wrap an equal text", time_limit, () => {
    var out = Builder()
    out.append(one)
    out.append(other)
    shows_each_line(out.finish().wrapped("", ";").map)
  })

  check("chain through two equal texts by turns", time_limit, () => {
    stages = Map<Text, SourceMap>.of_pairs([("0", one.map), ("1", other.map)])
    shows_each_line(lines_from(0, line_count, line => "{line % 2}").map.through_all(stages))
  })

  check("chain, rename and append a line at a time", time_limit, () => {
    var out = Builder()
    out.add_source_text("large", other.text)
    for line in 0..line_count {
      piece = lines_from(line, line + 1, _ => "middle")
      map = piece.map.through("middle", one.map).with_sources_renamed(name => name)
      out.append(Output { text: piece.text, map })
    }

    shows_each_line(out.finish().map)
  })
}

fn use_many_sources() {
  check("a text and a mark for each of many sources", time_limit, () => {
    var out = Builder()
    for line in 0..line_count { out.add_line("x", origin("{line}")) }
    var map = out.finish().map
    for line in 0..line_count {
      map = map.with_source_text("{line}", line_text(line)).with_source_ignored("{line}")
    }

    decoded = SourceMap.decode(map.with_sources_renamed(name => "src/{name}").encode())
    shows_each_line(decoded)
      and decoded.without_texts().sources().count(source => source.is_ignored) == line_count
  })

  check("one long name that's marked many times", time_limit, () => {
    indexes = List.filled(line_count, "0").join(",")
    name = "n".repeat(1_000_000)
    fields = "\"sources\":[\"{name}\"],\"ignoreList\":[{indexes}]"
    SourceMap.decode("\{\"version\":3,\"mappings\":\"AAAA\",{fields}}").sources()[0].is_ignored
  })
}

fn main() {
  use_a_large_text()
  use_many_sources()
}
