// Joins fragments into a text and its map.

import ./maps { SourceMap }
import ./positions { Origin, Position, columns_for, width }
import ./segments { Segments }

pub data Output { text: Text, map: SourceMap }

// What one level of indentation adds to a line, such as spaces, a tab or "// ".
pub type Indent = Text where not it.has('\n')

pub type Builder { text: Text, end: Position, segments: Segments, indentation: Indent }

pub fn Builder.new() -> Builder {
  Builder { text: "", end: Position { line: 0, column: 0 }, segments: Segments(), indentation: "" }
}

// Appends a fragment, which may have several lines. All of it maps to `origin`.
pub fn Builder.add(edit self, fragment: Str, origin: Origin? = none) {
  var rest = fragment
  while not rest.is_empty() {
    line = first_line(rest)
    if @needs_indentation(line[0]) { @write(@indentation, none) }
    @write(line, origin)
    rest = rest[line.size..]
  }
}

// Appends a fragment, and then an untagged line break.
pub fn Builder.add_line(edit self, fragment: Str = "", origin: Origin? = none) {
  @add(fragment, origin)
  @add("\n")
}

// Appends text that was copied unchanged from `start` in a source. Its first line maps to `start`,
// and each later one to the beginning of its own line there.
pub fn Builder.add_copied(edit self, text: Str, start: Origin) {
  for index, line in text.split_inclusive('\n') {
    if index == 0 {
      @add(line, start)
    } else {
      @add(line, Origin { source: start.source, line: start.line + index, column: 0 })
    }
  }
}

// Appends an untagged space, or a line break if the first line of `next` would then reach past
// `line_width` columns. It appends nothing at the start of a line, and never appends `next` itself.
pub fn Builder.space_or_break(edit self, next: Str, line_width: Size) {
  if @end.column == 0 { return }
  needed = 1 + width(next.cut('\n').0.trim_suffix("\r"))
  @add(if @end.column + needed <= line_width { " " } else { "\n" })
}

// Appends a text that already has a map, and keeps its origins.
pub fn Builder.append(edit self, output: Output) {
  var rest: Str = output.text, position = Position { line: 0, column: 0 }
  while not rest.is_empty() {
    run = first_run(rest, position.column, output.map.segments.next_column(position))
    @add(run, output.map.origin_at(position))
    position = position.after(run)
    rest = rest[run.size..]
  }
}

// Indents each line that `body` starts, apart from empty ones. Calls can be nested. If `body`
// fails, what it has added stays, and the indentation ends.
pub fn Builder.indented<E>(edit self, indent: Indent, body: fn(edit Builder) fails E) fails E {
  outer = @indentation
  @indentation = outer + indent
  body(edit self) catch problem {
    @indentation = outer
    fail problem
  }

  @indentation = outer
}

pub fn Builder.finish(take self) -> Output {
  // Text that someone appends later, such as a link to the map, mustn't inherit the last origin.
  @segments.mark(@end, none)
  Output { text: @text, map: SourceMap.of(@segments) }
}

// Returns this output with all of its lines indented, apart from empty ones.
pub fn Output.indented(self, indent: Indent) -> Output {
  var out = Builder()
  out.indented(indent, (edit body) => body.append(self))
  out.finish()
}

// Returns this output between two fragments, which both map to `origin`.
pub fn Output.wrapped(self, opening: Str, closing: Str, origin: Origin? = none) -> Output {
  var out = Builder()
  out.add(opening, origin)
  out.append(self)
  out.add(closing, origin)
  out.finish()
}

// Indentation waits for a line's first byte, so that an empty line gets no trailing spaces.
fn Builder.needs_indentation(self, next: u8) -> Bool {
  @end.column == 0 and not @indentation.is_empty() and next != '\n' and next != '\r'
}

// Only the last byte of `run` may be a line break.
fn Builder.write(edit self, run: Str, origin: Origin?) {
  @segments.mark(@end, origin)
  @text.add(run)
  @end = @end.after(run)
}

// The line includes its line break, if it has one.
fn first_line(text: Str) -> Str {
  if text.find('\n') is some(at) { text[..at + 1] } else { text }
}

// For a text that starts at column `start`, returns the characters of its first line that start
// before column `end`.
fn first_run(text: Str, start: Size, end: Size?) -> Str {
  limit = end else return first_line(text)
  var column = start
  for at, byte in text.bytes {
    if column >= limit and text.is_boundary(at) { return text[..at] }
    if byte == '\n' { return text[..at + 1] }
    column += columns_for(byte)
  }

  text
}
