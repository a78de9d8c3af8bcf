import sourcemap { SourceMap }
import ./helpers { at, built, from_source, listed, origin, shown }
import ./models/pages { Letter, spelled }

// Each column of the output comes from the line with its number.
fn lines_shown(text: Str, count: Size) -> List<Text?> {
  map = built((edit out) => for line in 0..count { out.add("x", origin("a", line, 7)) }).map
  shown(map.with_source_text("a", text), count)
}

fn bill() -> SourceMap {
  built((edit out) => {
    out.add_source_text("bill.calc", "net = 1\r\ntotal = net\n")
    out.add_source_text("unused.calc", "unused")
    out.ignore_source("unused.calc")
    out.indented("  ", (edit body) => {
      for line, fragment in ["a", "b", "c", "d"] { body.add(fragment, origin("bill.calc", line)) }
      body.add(";")
    })
  }).map
}

test "a position shows its origin's line, if the text has one" {
  expect shown(bill(), 7) == [none, none, "net = 1", "total = net", "", none, none]
  expect bill().origin_at(at(0, 5)) == origin("bill.calc", 3)
  expect bill().sources() == [listed("bill.calc", :known("net = 1\r\ntotal = net\n"))]
}

test "an unused source's text and mark aren't shipped" {
  expect bill().encode()
    == `{"version":3,"sources":["bill.calc"],"sourcesContent":["net = 1\r\ntotal = net\n"],`
      + `"names":[],"mappings":"EAAA,CACA,CACA,CACA,C;"}`
}

test "only an LF ends a line, and only a CR just before it is left out" {
  expect lines_shown("", 2) == ["", none]
  expect lines_shown("\n\r\n", 4) == ["", "", "", none]
  expect lines_shown("a\r\r\n\rb\u{2028}c\rd\ne\r", 4) == ["a\r", "\rb\u{2028}c\rd", "e\r", none]
}

test "a source with no text, or a clash, shows nothing" {
  expect shown(from_source("a").map, 1) == [none]
  expect shown(from_source("a", "A").map.with_source_text("a", "B"), 1) == [none]
  expect shown(from_source("a", "A").map.without_texts(), 1) == [none]
}

test "the largest line is past the end of a text" {
  map = built((edit out) => out.add("x", origin("a", Size.largest()))).map
  expect shown(map.with_source_text("a", "A\n"), 1) == [none]
}

test "any text's lines are those that splitting it gives" (letters: List<Letter>) {
  text = spelled(letters)
  expected = text.replace("\r\n", "\n").split('\n').map(line => some(Text(line)))
  expect lines_shown(text, expected.size + 1) == expected + [none]
}
