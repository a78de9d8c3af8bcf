// A slow, plain model of linking, which keeps an origin beside every character. It calls nothing of
// the package's.

import sourcemap { Output }
import ./helpers { built, origin }
import ./models/pages { Cell, Small, cells_of, columns_of, text_of }

// Links, near misses and line ends, which a few fragments combine in every way.
table Piece | text: Str {
  link      | "//# sourceMappingURL="
  legacy    | "//@ sourceMappingURL="
  link_line | "\n//# sourceMappingURL=x\n"
  opening   | "//#"
  rest      | " sourceMappingURL="
  space     | " "
  tab       | "\t"
  astral    | "😀"
  line_feed | "\n"
  crlf      | "\r\n"
  lone_cr   | "\r"
  open_link | "\n//# sourceMappingURL=x"
  separator | "\u{2028}"
  paragraph | "\u{2029}"
  single    | "'"
  double    | "\""
  backtick  | "`"
  star      | "*"
  slash     | "/"
  comment   | "/*"
  uncomment | "*/"
  call      | "f();"
}

data Fragment { piece: Piece, source: Small? }

fn page_of(fragments: [Fragment]) -> List<Cell> {
  fragments.flat_map(fragment => {
    tag = fragment.source.map(source => origin("{source}", source, name: fragment.piece.name))
    cells_of(fragment.piece.text, tag)
  })
}

fn output_of(page: [Cell]) -> Output {
  built((edit out) => {
    for cell in page { out.add("{cell.char}", cell.origin) }
    out.add_source_text("0", "zero")
    out.add_source_text("1", "one")
    out.add_source_text("1", "a clash")
    out.ignore_source("2")
  })
}

fn is_link(line: Str) -> Bool {
  if line.starts_with(" ") or line.starts_with("\t") { return is_link(line[1..]) }
  words = line.trim_suffix("\n").trim_suffix("\r")
  ["#", "@"].any(sign => line.starts_with("//{sign} sourceMappingURL="))
    and not ["\r", "\u{2028}", "\u{2029}", "'", "\"", "`", "*/"].any(part => words.contains(part))
}

fn escaped(url: Str) -> Text {
  digits = "0123456789ABCDEF"
  url.bytes
    .map(byte => {
      if byte < 33 or byte > 126 or "'\"`*".bytes.has(byte) {
        "%{Char(digits[byte / 16])}{Char(digits[byte % 16])}"
      } else {
        "{Char(byte)}"
      }
    })
    .join("")
}

fn linked(page: [Cell], url: Str) -> List<Cell> {
  var kept = List<Cell>(), start = 0
  for at, cell in page {
    if cell.char == '\n' or at == page.size - 1 {
      if not is_link(text_of(page[start..at + 1])) { kept.extend(page[start..at + 1]) }
      start = at + 1
    }
  }

  gap = if (kept.last()?.char else '\n') == '\n' { "" } else { "\n" }
  added = "{gap}//# sourceMappingURL={escaped(url)}\n"
  kept + cells_of(added)
}

test "a linked copy has the model's text, origins and sources" (
  fragments: List<Fragment>,
  url: Text,
) {
  page = page_of(fragments)
  (output, expected) = (output_of(page).linked_to(url), linked(page, url))
  expect output.text == text_of(expected)
  for (position, tag) in columns_of(expected) { expect output.map.origin_at(position) == tag }
  expect output.map.sources() == output_of(expected).map.sources()
}

fn link_either_way(output: Output, url: Text?) -> Output {
  if url is some(given) { output.linked_to(given) } else { output.linked_inline() }
}

// Another text's map has segments inside characters, and past the ends of lines and of the text.
test "only the last line is a link, and an earlier link leaves no trace" (
  fragments: List<Fragment>,
  others: List<Fragment>?,
  first: Text?,
  second: Text?,
) {
  text = text_of(page_of(fragments))
  output = Output { text, map: output_of(page_of(others else fragments)).map }
  once = link_either_way(output, second)
  lines = once.text.split_inclusive('\n')
  expect lines.find_where(is_link) == lines.size - 1 and once.text.ends_with("\n")
  expect link_either_way(link_either_way(output, first), second).text == once.text
}

// The rest knows nothing of links. It reads a text roughly as an engine would.

type Place = code | line_comment | block_comment | string(Char)

// Returns what's outside comments and strings, without its spacing, and where the text ends up.
fn code_in(text: Str) -> (Text, Place) {
  chars = text.char_list()
  var code = "", place = Place.code, at = 0
  while at < chars.size {
    (char, next) = (chars[at], chars.get(at + 1))
    ends_line = char is '\n' | '\r' | '\u{2028}' | '\u{2029}'
    at += 1
    match place {
      :code if char == '/' and next == '/' => place = :line_comment
      :code if char == '/' and next == '*' => (place, at) = (:block_comment, at + 1)
      :code if char is '\'' | '"' | '`' => place = :string(char)
      :code => if not ends_line and not char.is_space() { code.push_char(char) }
      :line_comment => if ends_line { place = :code }
      :block_comment => if char == '*' and next == '/' { (place, at) = (:code, at + 1) }
      :string(quote) => if char == quote { place = :code }
    }
  }

  (code, place)
}

fn spelled(pieces: [Piece]) -> Text { pieces.map(piece => piece.text).join("") }

test "linking changes no code, and opens or closes no comment or string" (
  before: List<Piece>,
  inside: List<Piece>,
  url: List<Piece>?,
) {
  opening = each("", "/*", "'", "\"", "`")
  text = "{spelled(before)}{opening}\n//# sourceMappingURL={spelled(inside)}"
  output = link_either_way(built((edit out) => out.add(text)), url.map(pieces => spelled(pieces)))
  expect code_in(output.text) == code_in("{text}\n")
}
