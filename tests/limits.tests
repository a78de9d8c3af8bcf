// The limits that README.md warns of. Each may surprise a user, and each is meant.

import codec
import sourcemap { Output, SourceMap }
import ./helpers { at, built, from_source, joined, listed, origin, shown }

test "chaining needs the source's exact spelling, and keeps only the earlier stage's names" {
  earlier = built((edit out) => out.add("total", origin("a.ts", 3, 1))).map
  later = built((edit out) => out.add("t", origin("./a.js", name: "total"))).map
  expect later.through("a.js", earlier).origin_at(at(0, 0)) == origin("./a.js", name: "total")

  chained = later.through("./a.js", earlier)
  expect chained.origin_at(at(0, 0)) == origin("a.ts", 3, 1)
  expect chained.encode().contains(`"names":[]`)
}

test "a clash that was encoded and decoded takes the next text that it meets" {
  clashing = joined([from_source("index.ts", "A"), from_source("index.ts", "B")])
  saved = Output { ..clashing, map: SourceMap.decode(clashing.map.encode()) }
  third = from_source("index.ts", "C")
  (forgotten, kept) = (joined([saved, third]).map, joined([clashing, third]).map)
  expect forgotten.sources() == [listed("index.ts", :known("C"))]
  expect kept.sources() == [listed("index.ts", :clash)]
  for line in 0..3 {
    expect forgotten.source_line_at(at(line, 0)) == "C"
    expect kept.source_line_at(at(line, 0)) is none
  }
}

// The JSON in the inline link that ends this text.
fn last_inline_map(text: Str) -> Text {
  base64 = text.cut_last(',').1 else panic("no inline link")
  codec.from_base64(base64)?.utf8() else panic("not base64 of text")
}

test "an inline link keeps the texts that its map has lost, until it's linked again" {
  linked = built((edit out) => {
    out.add("x", origin("s"))
    out.add_source_text("s", "SECRET")
  }).linked_inline()

  published = joined([Output { ..linked, map: linked.map.without_texts() }])
  expect published.text == linked.text and last_inline_map(published.text).contains("SECRET")
  expect shown(published.map, 1) == [none]

  again = published.linked_inline().text
  expect again.count("sourceMappingURL") == 1
  expect not last_inline_map(again).contains("sourcesContent")
}

test "a byte-order mark is a column, and U+2028 doesn't end a line of a source's text" {
  library = SourceMap.decode(`{"version":3,"sources":["s"],"mappings":"AAAA,EACA"}`)
    .with_source_text("s", "one\u{2028}two\nthree")
  map = Output { text: "\u{feff}a;b;", map: library }.wrapped("(", ")").map
  for column in 1..=2 { expect map.origin_at(at(0, column)) == origin("s", 0) }
  for column in 3..=5 { expect map.origin_at(at(0, column)) == origin("s", 1) }
  for column in [0, 6] { expect map.origin_at(at(0, column)) is none }

  first = "one\u{2028}two"
  expect shown(map, 7) == [none, first, first, "three", "three", "three", none]
}

test "a line is broken wherever it's asked to be, even after `return`" {
  (width, text, total) = each((12, "return total", at(0, 7)), (11, "return\ntotal", at(1, 0)))
  output = built((edit out) => {
    out.add("return", origin("s"))
    out.space_or_break("total", width)
    out.add("total", origin("s", 0, 7))
  })

  expect output.text == text and output.map.origin_at(total) == origin("s", 0, 7)
  expect output.map.origin_at(at(0, 6)) is none
}

test "a Windows drive counts as a scheme, so it gets no root" {
  map = SourceMap.decode(`{"version":3,"sourceRoot":"src","sources":["C:/a.ts"],"mappings":"AAAA"}`)
  expect map.origin_at(at(0, 0)) == origin("C:/a.ts")
}

test "a plain link in a template literal is removed, even if it opens a substitution" {
  output = built((edit out) => out.add("s = `\n//# sourceMappingURL=$\{\nu}`"))
  expect output.linked_to("m").text == "s = `\nu}`\n//# sourceMappingURL=m\n"
}
