// What becomes of texts and marks when one map is made from others.

import sourcemap { Output, SourceMap }
import ./helpers { at, built, from_source, joined, listed, origin, shown }

// Appends three outputs from "index.ts", in each order.
fn three_indexes(texts: [Text?]) -> SourceMap {
  order = each([0, 1, 2], [0, 2, 1], [1, 0, 2], [1, 2, 0], [2, 0, 1], [2, 1, 0])
  joined(order.map(index => from_source("index.ts", texts[index]))).map
}

test "different texts under one name are a clash, in any order" {
  map = three_indexes(["A", "B", "A"])
  expect map.sources() == [listed("index.ts", :clash)]
  for line in 0..3 {
    expect map.origin_at(at(line, 0)) == origin("index.ts")
    expect map.source_line_at(at(line, 0)) is none
  }
}

test "a source with no text takes the other's, in any order" {
  map = three_indexes(["A", none, "A"])
  for line in 0..3 { expect map.source_line_at(at(line, 0)) == "A" }
}

test "an appended source meets what the builder was given, and is ignored if either was" {
  output = built((edit out) => {
    out.ignore_source("a")
    out.add_source_text("b", "old")
    out.append(joined([from_source("a", "A"), from_source("b", "B", is_ignored: true)]))
  })

  expect output.map.sources()
    == [listed("a", :known("A"), is_ignored: true), listed("b", :clash, is_ignored: true)]
}

test "indenting and wrapping keep texts, clashes and marks" {
  output = joined([from_source("a", "A", true), from_source("b", "B"), from_source("b", "C")])
  expect output.indented("  ").map.sources() == output.map.sources()

  wrapped = output.wrapped("(", ")", origin("a")).map
  expect wrapped.sources() == output.map.sources() and shown(wrapped, 2) == ["A", "A"]
}

test "only the sources that an output's text reaches bring anything" {
  whole = joined([from_source("a", "A"), from_source("b", "B", is_ignored: true)])
  excerpt = Output { text: "x", map: whole.map }
  expect excerpt.indented(" ").map.sources() == [listed("a", :known("A"))]
  expect excerpt.wrapped("(", ")", origin("b")).map.sources()
    == [listed("a", :known("A")), listed("b")]
  expect joined([excerpt, from_source("b", "another")]).map.sources()
    == [listed("a", :known("A")), listed("b", :known("another"))]
}

test "a source that only a character's second column has brings nothing" {
  map = SourceMap.decode(`{"version":3,"sources":["a","b"],"mappings":"AAAA,CCAA"}`)
  output = Output { text: "😀", map: map.with_source_text("b", "B") }
  expect output.wrapped("(", ")", origin("b")).map.sources() == [listed("a"), listed("b")]
}
