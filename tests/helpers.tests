import sourcemap { Builder, Origin, Output, Position, Source, SourceMap, SourceText }

pub fn at(line: Size, column: Size) -> Position { Position { line, column } }

// An origin in a source whose name is one letter, which `picture` can show.
pub fn origin(source: Str, line: Size = 0, column: Size = 0, name: Str? = none) -> Origin {
  Origin { source, line, column, name }
}

pub fn built(write: fn(edit Builder)) -> Output {
  var out = Builder()
  write(edit out)
  out.finish()
}

// An output that's "x\n" from the start of this source.
pub fn from_source(name: Str, text: Str? = none, is_ignored: Bool = false) -> Output {
  built((edit out) => {
    out.add("x\n", origin(name))
    if text is some(known) { out.add_source_text(name, known) }
    if is_ignored { out.ignore_source(name) }
  })
}

pub fn joined(outputs: [Output]) -> Output {
  built((edit out) => for output in outputs { out.append(output) })
}

pub fn listed(name: Str, text: SourceText = :missing, is_ignored: Bool = false) -> Source {
  Source { name, text, is_ignored }
}

// The original lines for the first columns of the output's first line.
pub fn shown(map: SourceMap, column_count: Size) -> List<Text?> {
  List.filled_by(column_count, column => map.source_line_at(at(0, column)))
}

// Shows the source of each column of the text, or a dot if it has none. Line breaks are left out.
pub fn picture(output: Output) -> List<Text> {
  lines = output.text.lines()
  List.filled_by(lines.size, line => {
    List
      .filled_by(lines[line].utf16_size(), column => {
        output.map.origin_at(at(line, column))?.source else "."
      })
      .join("")
  })
}

// Writes a map's JSON as another tool might, without the fields that are none. Nothing is escaped,
// so a test can spell its own escapes, and `more` is any further fields.
pub fn map_json(
  sources: [Text]? = none,
  mappings: Str? = none,
  names: [Text]? = none,
  root: Str? = none,
  version: Int = 3,
  more: Str? = none,
) -> Text {
  fields: List<Text?> = [
    root.map(text => "\"sourceRoot\":\"{text}\""),
    "\"version\":{version}",
    sources.map(texts => "\"sources\":{quoted(texts)}"),
    names.map(texts => "\"names\":{quoted(texts)}"),
    mappings.map(text => "\"mappings\":\"{text}\""),
    more,
  ]

  "\{{fields.filter_map(field => field).join(",")}}"
}

fn quoted(texts: [Text]) -> Text { "[{texts.map(text => "\"{text}\"").join(",")}]" }

// Texts that a writer or a reader might drop, tidy, merge or escape wrongly.
pub const odd_texts: List<Text> = [
  "",
  "a",
  "A",
  " a ",
  "a/b",
  `a\b`,
  `C:\a\`,
  "./a",
  "b/../a",
  "/a",
  "a/",
  "a//b",
  "file:///a",
  "a%20b",
  "a b",
  "a?b#c",
  `"`,
  "a,b;c",
  "\n",
  "\t",
  "\u{0}",
  "\u{7f}",
  "\u{e9}",
  "e\u{301}",
  "\u{2028}",
  "\u{feff}",
  "\u{fffd}",
  "😀",
  "null",
  "0",
  "__proto__",
  "</script>",
]
