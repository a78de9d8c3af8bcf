// Joins fragments into a text and its map.

import ./maps { SourceMap }
import ./positions { Origin, Position, width }
import ./segments { Segments }

pub data Output { text: Text, map: SourceMap }

// What one level of indentation adds to a line, such as spaces, a tab or "// ".
pub type Indent = Text where not it.has('\n')

pub type Builder { text: Text, end: Position, segments: Segments, indentation: Indent }

pub fn Builder.new() -> Builder {
  Builder { text: "", end: Position { line: 0, column: 0 }, segments: Segments(), indentation: "" }
}

// Appends a fragment, which may have several lines. All of it maps to `origin`.
pub fn Builder.add(edit self, fragment: Str, origin: Origin? = none) {
  var rest = fragment
  while not rest.is_empty() {
    line = first_line(rest)
    if @needs_indentation(line[0]) { @write(@indentation, none) }
    @write(line, origin)
    rest = rest[line.size..]
  }
}

// Appends a fragment, and then an untagged line break.
pub fn Builder.add_line(edit self, fragment: Str = "", origin: Origin? = none) {
  @add(fragment, origin)
  @add("\n")
}

// Indents each line that `body` starts, apart from empty ones. Calls can be nested. If `body`
// fails, what it has added stays, and the indentation ends.
pub fn Builder.indented<E>(edit self, indent: Indent, body: fn(edit Builder) fails E) fails E {
  outer = @indentation
  @indentation = outer + indent
  body(edit self) catch problem {
    @indentation = outer
    fail problem
  }

  @indentation = outer
}

pub fn Builder.finish(take self) -> Output {
  // Text that someone appends later, such as a link to the map, mustn't inherit the last origin.
  @segments.mark(@end, none)
  Output { text: @text, map: SourceMap.of(@segments) }
}

// Indentation waits for a line's first byte, so that an empty line gets no trailing spaces.
fn Builder.needs_indentation(self, next: u8) -> Bool {
  @end.column == 0 and not @indentation.is_empty() and next != '\n' and next != '\r'
}

// Only the last byte of `run` may be a line break.
fn Builder.write(edit self, run: Str, origin: Origin?) {
  @segments.mark(@end, origin)
  @text.add(run)
  @end = if run.ends_with("\n") {
    Position { line: @end.line + 1, column: 0 }
  } else {
    Position { line: @end.line, column: @end.column + width(run) }
  }
}

// The line includes its line break, if it has one.
fn first_line(text: Str) -> Str {
  if text.find('\n') is some(at) { text[..at + 1] } else { text }
}
