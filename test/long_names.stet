// Checks that no call reads a long source or name once for each segment. The first half gives each
// call a second and checks its answer, and the second half compares its time with that for short
// names, on maps of more shapes.

import sourcemap { Origin, Output, Position, SourceMap }
import ./samples { built, origin }
import ./timing { TooSlow, WrongAnswer, timed }

const long_size = 1_000_000
const alternating_count = 100_000

fn main() {
  check_answers_and_times()
  compare_with_short_names()
}

fn long_name(last: Str) -> Text { "l".repeat(long_size - 1) + last }

// Expects the first and the last "x", which follow this margin, to have these origins.
fn check_ends(task: Str, ends: [Origin], margin: Size, call: fn() -> SourceMap) {
  map = timed(task, 1s, call)
  for at, column in [margin, margin + alternating_count - 1] {
    if map.origin_at(Position { line: 0, column }) != ends[at] { fail WrongAnswer { task } }
  }
}

// The columns of one line go by turns to two sources, and have two names.
fn check_answers_and_times() {
  (a, b) = (long_name("a"), long_name("b"))
  (m, n) = (long_name("m"), long_name("n"))
  lists = "\"sources\":[\"{a}\",\"{b}\"],\"names\":[\"{m}\",\"{n}\"]"
  mappings = "AAAAA,CCACC" + ",CDACD,CCACC".repeat(alternating_count / 2 - 1)
  map = SourceMap.decode("\{\"version\":3,{lists},\"mappings\":\"{mappings}\"}")
  output = Output { text: "x".repeat(alternating_count), map }
  ends = [origin(a, 0, 0, m), origin(b, 0, alternating_count - 1, n)]

  check_ends("append", ends, 0, () => built((edit out) => out.append(output)).map)
  check_ends("indent", ends, 2, () => output.indented("  ").map)
  check_ends("wrap", ends, 1, () => output.wrapped("(", ")").map)
  check_ends("link", ends, 0, () => output.linked_to("m").map)
  check_ends("link inline", ends, 0, () => output.linked_inline().map)

  renamed = ends.map(end => Origin { ..end, source: "lib/{end.source}" })
  check_ends("rename", renamed, 0, () => map.with_sources_renamed(name => "lib/{name}"))

  copied = built((edit out) => out.add_copied(output.text, origin("middle"))).map
  check_ends("chain a copy", ends, 0, () => copied.through("middle", map))
  check_ends("chain through an unused stage", ends, 0, () => map.through("unused", copied))
  check_ends("copy", [origin(a), origin(a, 0, alternating_count - 1)], 0, () => {
    built((edit out) => out.add_copied(output.text, origin(a))).map
  })
}

// Each call is made twice, with short sources and names and with long ones. The long ones may add
// the time to read them a few times, but nothing for each segment.

const segment_count = 50_000

// Between them, these show a long name that's read again for each segment, line, source or name.
type Spread = two_sources_and_names | a_source_for_each | a_name_for_each
type Layout = one_line | a_line_each | old_links_between

type Call =
  | append
  | indent
  | wrap
  | link
  | link_inline
  | rename
  | chain_a_copy
  | chain_copies_by_turns
  | chain_unused
  | chain_all_unused
  | chain_own_source
  | show_each_line
  | add
  | copy_characters
  | copy_lines

// `word` is what each source or name that's shared starts with.
data Sample { word: Text, output: Output, starts: List<Position> }

fn Spread.sample(self, layout: Layout, word_size: Size) -> Sample {
  word = "w".repeat(word_size)
  (source_count, name_count) = match self {
    :two_sources_and_names => (2, 2)
    :a_source_for_each => (segment_count, 1)
    :a_name_for_each => (1, segment_count)
  }

  (piece, separator, line_step) = match layout {
    :one_line => ("x", ",", 0)
    :a_line_each => ("x\n", ";", 1)
    :old_links_between => ("x\n//# sourceMappingURL=old\n", ";;", 2)
  }

  // Segment n comes from column n of its source.
  var mappings = "AAAAA"
  for n in 1..segment_count {
    column = if line_step == 0 { "C" } else { "A" }
    mappings.add("{separator}{column}{index_step(n, source_count)}AC{index_step(n, name_count)}")
  }

  fields = [
    "\"sources\":{listed(source_count, word)}",
    "\"sourcesContent\":{listed(source_count, "text")}",
    "\"ignoreList\":[0]",
    "\"names\":{listed(name_count, word)}",
    "\"mappings\":\"{mappings}\"",
  ]

  map = SourceMap.decode("\{\"version\":3,{fields.join(",")}}")
  starts = List.filled_by(segment_count, n => {
    Position { line: n * line_step, column: if line_step == 0 { n } else { 0 } }
  })

  Sample { word, output: Output { text: piece.repeat(segment_count), map }, starts }
}

// How segment n's index differs from the one before, in a list of one, of two or of one for each.
fn index_step(n: Size, count: Size) -> Str {
  if count == 1 { "A" } else if n % count == 0 { "D" } else { "C" }
}

// A JSON list of different texts. They start with the word unless there's one for each segment.
fn listed(count: Size, word: Str) -> Text {
  start = if count == segment_count { "" } else { word }
  "[{List.filled_by(count, n => "\"{start}{n}\"").join(",")}]"
}

// A later stage's map, in which segment n comes from the sample's own, in the source that's given.
fn Sample.later_stage(self, source: fn(Size) -> Text) -> SourceMap {
  built((edit out) => {
    for n, start in @starts { out.add("x", origin(source(n), start.line, start.column)) }
  }).map
}

fn Sample.time_of(self, call: Call) -> Duration {
  (text, map) = (@output.text[..], @output.map)
  first = origin("{@word}0", name: @word)
  start = Clock.monotonic()
  match call {
    :append => _ = built((edit out) => out.append(@output))
    :indent => _ = @output.indented("  ")
    :wrap => _ = @output.wrapped(text, text, first)
    :link => _ = @output.linked_to("new")
    :link_inline => _ = @output.linked_inline()
    :rename => _ = map.with_sources_renamed(name => "lib/{name}")
    :chain_a_copy => _ = @later_stage(_ => "0").through("0", map)
    :chain_copies_by_turns => {
      stages = Map<Text, SourceMap>.of_pairs([("0", map), ("1", map)])
      _ = @later_stage(n => "{n % 2}").through_all(stages)
    }
    :chain_unused => _ = map.through("{@word}9", map)
    :chain_all_unused => _ = map.through_all(Map<Text, SourceMap>.of_pairs([("{@word}9", map)]))
    :chain_own_source => _ = map.through("{@word}0", map)
    :show_each_line => for position in @starts { _ = map.source_line_at(position) }
    :add => _ = built((edit out) => out.add(text, first))
    :copy_characters => _ = built((edit out) => out.add_copied(text[..segment_count], first))
    :copy_lines => _ = built((edit out) => out.add_copied_lines(text, first))
  }

  Clock.monotonic() - start
}

fn Sample.is_slower_than(self, other: Sample, call: Call) -> Bool {
  @time_of(call) > other.time_of(call) * 2 + 300ms
}

fn compare_with_short_names() {
  for spread in Spread.all {
    for layout in Layout.all {
      (short, long) = (spread.sample(layout, 1), spread.sample(layout, long_size))
      for call in Call.all {
        // The second try is for a machine that was busy during the first.
        if long.is_slower_than(short, call) and long.is_slower_than(short, call) {
          fail TooSlow { task: "{call.name}, with {spread.name} and {layout.name}" }
        }
      }
    }
  }
}
