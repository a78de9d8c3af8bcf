// Links drawn texts, and compares the results with a model's.

import sourcemap { Output }
import ./helpers { built, origin }
import ./models/javascript { code_in }
import ./models/links { is_link, linked }
import ./models/pages { Cell, Small, cells_of, columns_of, text_of }

// Links, near misses and line ends, which a few fragments combine in every way.
table Piece | text: Str {
  link      | "//# sourceMappingURL="
  legacy    | "//@ sourceMappingURL="
  link_line | "\n//# sourceMappingURL=x\n"
  opening   | "//#"
  rest      | " sourceMappingURL="
  space     | " "
  tab       | "\t"
  astral    | "😀"
  line_feed | "\n"
  crlf      | "\r\n"
  lone_cr   | "\r"
  open_link | "\n//# sourceMappingURL=x"
  separator | "\u{2028}"
  paragraph | "\u{2029}"
  single    | "'"
  double    | "\""
  backtick  | "`"
  star      | "*"
  slash     | "/"
  comment   | "/*"
  uncomment | "*/"
  call      | "f();"
}

data Fragment { piece: Piece, source: Small? }

fn page_of(fragments: [Fragment]) -> List<Cell> {
  fragments.flat_map(fragment => {
    tag = fragment.source.map(source => origin("{source}", source, name: fragment.piece.name))
    cells_of(fragment.piece.text, tag)
  })
}

fn output_of(page: [Cell]) -> Output {
  built((edit out) => {
    for cell in page { out.add("{cell.char}", cell.origin) }
    out.add_source_text("0", "zero")
    out.add_source_text("1", "one")
    out.add_source_text("1", "a clash")
    out.ignore_source("2")
  })
}

test "a linked copy has the model's text, origins and sources" (
  fragments: List<Fragment>,
  url: Text,
) {
  page = page_of(fragments)
  (output, expected) = (output_of(page).linked_to(url), linked(page, url))
  expect output.text == text_of(expected)
  for (position, tag) in columns_of(expected) { expect output.map.origin_at(position) == tag }
  expect output.map.sources() == output_of(expected).map.sources()
}

fn link_either_way(output: Output, url: Text?) -> Output {
  if url is some(given) { output.linked_to(given) } else { output.linked_inline() }
}

// Another text's map has segments inside characters, and past the ends of lines and of the text.
test "only the last line is a link, and an earlier link leaves no trace" (
  fragments: List<Fragment>,
  others: List<Fragment>?,
  first: Text?,
  second: Text?,
) {
  text = text_of(page_of(fragments))
  output = Output { text, map: output_of(page_of(others else fragments)).map }
  once = link_either_way(output, second)
  lines = once.text.split_inclusive('\n')
  expect lines.find_where(is_link) == lines.size - 1 and once.text.ends_with("\n")
  expect link_either_way(link_either_way(output, first), second).text == once.text
}

fn text_from(pieces: [Piece]) -> Text { pieces.map(piece => piece.text).join("") }

test "linking changes no code, and opens or closes no comment or string" (
  before: List<Piece>,
  inside: List<Piece>,
  url: List<Piece>?,
) {
  opening = each("", "/*", "'", "\"", "`")
  text = "{text_from(before)}{opening}\n//# sourceMappingURL={text_from(inside)}"
  output = link_either_way(built((edit out) => out.add(text)), url.map(pieces => text_from(pieces)))
  expect code_in(output.text) == code_in("{text}\n")
}
