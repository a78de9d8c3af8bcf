import sourcemap { Builder, Origin, Output, Position }

pub fn at(line: Size, column: Size) -> Position { Position { line, column } }

// An origin in a source whose name is one letter, which `picture` can show.
pub fn origin(source: Str, line: Size = 0, column: Size = 0, name: Str? = none) -> Origin {
  Origin { source, line, column, name }
}

pub fn built(write: fn(edit Builder)) -> Output {
  var out = Builder()
  write(edit out)
  out.finish()
}

// Shows the source of each column of the text, or a dot if it has none. Line breaks are left out.
pub fn picture(output: Output) -> List<Text> {
  lines = output.text.lines()
  List.filled_by(lines.size, line => {
    List
      .filled_by(lines[line].utf16_size(), column => {
        output.map.origin_at(at(line, column))?.source else "."
      })
      .join("")
  })
}
