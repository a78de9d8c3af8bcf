// Steps in the builder's proofs.

part of cells

// Placing cells loses no tag, moves none to another character, and makes none up.
pub proof fn placing_keeps_tags(page: [Cell], indentation: [u8], cells: [Cell]) {
  claim tagged(placed(page, indentation, cells)) == tagged(page) + tagged(cells)

  if cells.size > 0 {
    placing_keeps_tags(page, indentation, cells[..cells.size - 1])
    prove tagged(stamped(indentation, none)) == []
  }
}

pub proof fn placing_in_parts(
  page: [Cell],
  indentation: [u8],
  cells: [Cell],
  middle: Int,
  end: Int,
) {
  require 0 <= middle <= end <= cells.size
  decreases end
  claim placed(page, indentation, cells[..end])
    == placed(placed(page, indentation, cells[..middle]), indentation, cells[middle..end])

  if end > middle { placing_in_parts(page, indentation, cells, middle, end - 1) }
}

pub proof fn placing_a_run(page: [Cell], indentation: [u8], run: [Cell]) {
  require run.size > 0, every at in 0..run.size - 1 { run[at].byte != '\n' }
  claim placed(page, indentation, run) == page + margin(page, indentation, run[0].byte) + run

  if run.size > 1 { placing_a_run(page, indentation, run[..run.size - 1]) }
}

pub proof fn copying_a_run(text: [u8], origin: Origin, start: Int, end: Int) {
  require 0 <= start < end <= text.size, is_run(text[start..end])

  spec index = text[..start].count(byte => byte == '\n')
  claim copied_lines(text, origin)[start..end]
    == stamped(text[start..end], lines_below(origin, index))
  claim text[..end].count(byte => byte == '\n') == index + Int(text[end - 1] == '\n')

  prove every at in start..end { text[..at].count(byte => byte == '\n') == index }
}

pub proof fn end_on_same_line(text: [u8], start: Int, end: Int) {
  require text.size <= 1 << 48, 0 <= start <= end <= text.size
  require every at in start..end { text[at] != '\n' }
  decreases end
  claim end_of(text[..end]).line == end_of(text[..start]).line
  claim end_of(text[..end]).column
    == end_of(text[..start]).column + text[start..end].sum(byte => columns_for(byte))
  claim end_of(text[..end]).column >= end_of(text[..start]).column

  if end > start { end_on_same_line(text, start, end - 1) }
}

pub proof fn characters_advance(text: [u8], at: Int) {
  require text.size <= 1 << 48, 0 <= at < text.size, columns_for(text[at]) > 0
  claim end_of(text[..at]).is_before(end_of(text))

  if at < text.size - 1 { characters_advance(text[..text.size - 1], at) }
}

pub proof fn end_after_run(text: [u8], start: Int, end: Int) {
  require text.size <= 1 << 48, 0 <= start < end <= text.size, is_run(text[start..end])
  claim end_of(text[..end]) == end_of(text[..start]).after(text[start..end])
}

pub proof fn placing_plainly(page: [Cell], cells: [Cell]) {
  claim placed(page, "", cells) == page + cells

  if cells.size > 0 { placing_plainly(page, cells[..cells.size - 1]) }
}
