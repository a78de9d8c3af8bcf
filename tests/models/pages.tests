// What the models share. A page is a text as a list of cells, each a character with its origin.

import sourcemap { Origin, Position }
import ../helpers { at }

pub type Small = Int where 0 <= it <= 2

// There are few of each, so that origins often repeat and fragments often hold line breaks.
pub table Letter  | char: Char {
  plain           | 'x'
  accented        | 'é'
  astral          | '😀'
  line_feed       | '\n'
  carriage_return | '\r'
}

pub fn spelled(letters: [Letter]) -> Text { letters.map(letter => "{letter.char}").join("") }

pub data Cell { char: Char, origin: Origin? }

pub fn cells_of(text: Str, tag: Origin? = none) -> List<Cell> {
  text.char_list().map(char => Cell { char, origin: tag })
}

pub fn text_of(page: [Cell]) -> Text { page.map(cell => "{cell.char}").join("") }

// Lists every position in the text, with the origin that it should have.
pub fn columns_of(page: [Cell]) -> List<(Position, Origin?)> {
  var columns = List<(Position, Origin?)>(), line = 0, column = 0
  for cell in page {
    for _ in 0..(if Int(cell.char) > 0xffff { 2 } else { 1 }) {
      columns.push((at(line, column), cell.origin))
      column += 1
    }

    if cell.char == '\n' { (line, column) = (line + 1, 0) }
  }

  columns
}
