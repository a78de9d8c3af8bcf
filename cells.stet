// What a text and its map mean, for the builder's claims: a list of bytes, each with its origin.

part proofs/cells

import ./positions { Origin, Position, columns_for, width }
import ./runs { is_run }
import ./segments { Segments }

pub data Cell { byte: u8, origin: Origin? }

// A character's origin is kept with its first byte.
pub spec fn cell(byte: u8, origin: Origin?) -> Cell {
  Cell { byte, origin: if columns_for(byte) > 0 { origin } else { none } }
}

// A fragment, as its author meant it.
pub spec fn stamped(fragment: [u8], origin: Origin?) -> [Cell] {
  fragment.map(byte => cell(byte, origin))
}

// Text that was copied from `start`. Each character belongs to the place that it had there.
pub spec fn copied(text: [u8], start: Origin) -> [Cell] {
  require text.size <= 1 << 48
  claim result.size == text.size
  claim every at in 0..text.size { result[at] == cell(text[at], place_after(start, text[..at])) }

  last = text.last() else return []
  before = text[..text.size - 1]
  copied(before, start) + [cell(last, place_after(start, before))]
}

// Where a source has got to once this text has followed `start`. The name stays behind.
pub spec fn place_after(start: Origin, text: [u8]) -> Origin? {
  require text.size <= 1 << 48

  if text.size == 0 { return start }
  end = end_of(text)
  column = if end.line == 0 { start.column + end.column } else { end.column }
  Origin {
    source: start.source,
    line: try Size.of(start.line + end.line),
    column: try Size.of(column),
  }
}

// Text that was copied by lines. Each byte belongs to the line that it was on there.
pub spec fn copied_lines(text: [u8], start: Origin) -> [Cell] {
  claim result.size == text.size
  claim every at in 0..text.size {
    result[at] == cell(text[at], lines_below(start, text[..at].count(byte => byte == '\n')))
  }

  last = text.last() else return []
  before = text[..text.size - 1]
  copied_lines(before, start) + [cell(last, lines_below(start, before.count(byte => byte == '\n')))]
}

pub spec fn lines_below(start: Origin, count: Int) -> Origin? {
  if count == 0 { return start }
  Origin { source: start.source, line: try Size.of(start.line + count), column: 0 }
}

// A text, with what the map says at the position of each character.
pub spec fn cells_of(text: [u8], segments: Segments) -> [Cell] {
  require text.size <= 1 << 48
  claim result.size == text.size
  claim every at in 0..text.size {
    result[at] == cell(text[at], segments.lookup(end_of(text[..at])))
  }

  last = text.last() else return []
  before = text[..text.size - 1]
  cells_of(before, segments) + [cell(last, segments.lookup(end_of(before)))]
}

// The position of whatever comes after this text.
pub spec fn end_of(text: [u8]) -> Position {
  require text.size <= 1 << 48
  claim result.line <= text.size and result.column <= 2 * text.size

  last = text.last() else return Position { line: 0, column: 0 }
  before = end_of(text[..text.size - 1])
  if last == '\n' { return Position { line: before.line + 1, column: 0 } }
  Position { line: before.line, column: before.column + columns_for(last) }
}

// The page with these cells added, and with untagged indentation before each line that isn't empty.
pub spec fn placed(page: [Cell], indentation: [u8], cells: [Cell]) -> [Cell] {
  claim page.is_prefix_of(result)

  last = cells.last() else return page
  before = placed(page, indentation, cells[..cells.size - 1])
  before + margin(before, indentation, last.byte) + [last]
}

pub spec fn margin(page: [Cell], indentation: [u8], next: u8) -> [Cell] {
  starts_line = page.size == 0 or page[page.size - 1].byte == '\n'
  if starts_line and next != '\n' and next != '\r' { stamped(indentation, none) } else { [] }
}

// What goes between a text and the fragment that will follow it.
pub spec fn separator(text: [u8], next: [u8], line_width: Int) -> [u8] {
  require text.size <= 1 << 48

  if text.size == 0 or text[text.size - 1] == '\n' { return [] }
  line = next[..next.find_where(byte => byte == '\n') else next.size]
  shown = if line.last() == '\r' { line[..line.size - 1] } else { line }
  reach = end_of(text).column + 1 + shown.sum(byte => columns_for(byte))
  if reach <= line_width { [' '] } else { ['\n'] }
}

pub spec fn tagged(cells: [Cell]) -> [Cell] { cells.filter(each => each.origin is not none) }

pub spec fn any_comes_from(cells: [Cell], source: Str) -> Bool {
  any each in cells { each.origin is some(origin) and origin.source == source }
}
