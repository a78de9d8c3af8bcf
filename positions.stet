// Places in a text, counted as source maps count them.

// Lines and columns start at 0. A line ends after an LF, and a column is a UTF-16 code unit.
pub data Position { line: Size, column: Size }

pub fn Position.is_before(self, other: Position) -> Bool {
  @line < other.line or (@line == other.line and @column < other.column)
}

// Returns the position that follows `run`, of which only the last byte may be a line break.
internal fn Position.after(self, run: [u8]) -> Position {
  if run.last() == '\n' { return Position { line: @line + 1, column: 0 } }
  Position { line: @line, column: @column + width(run) }
}

// Part of one line of output. It stops before `end_column`, or takes the rest of the line if that's
// none.
pub data Span { start: Position, end_column: Size? }

pub fn Span.has(self, position: Position) -> Bool {
  position.line == @start.line
    and position.column >= @start.column
    and (@end_column is not some(end) or position.column < end)
}

// Where a fragment came from. The name is what the source calls it, such as a variable's name.
pub data Origin { source: Text, line: Size, column: Size, name: Text? = none }

pub fn Origin.position(self) -> Position { Position { line: @line, column: @column } }

// Returns how many columns a text without line breaks takes.
pub fn width(text: [u8]) -> Int { text.sum(byte => columns_for(byte)) }

// A character's columns are all counted at its first byte.
pub table columns_for(byte: u8) -> Int {
  0x80..=0xbf => 0
  0xf0..=0xff => 2
  else        => 1
}

test "a width is a count of UTF-16 code units" (text: Text) {
  expect width(text) == text.utf16_size()
}

expect width("aé€😀") == 5
