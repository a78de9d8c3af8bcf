// What becomes of texts and marks when one map is made from others.

import sourcemap { Output, SourceMap, SourceText }
import ./helpers { at, built, from_source, joined, listed, origin, shown }

// Appends three outputs from "index.ts", in each order.
fn three_indexes(texts: [Text?]) -> SourceMap {
  order = each([0, 1, 2], [0, 2, 1], [1, 0, 2], [1, 2, 0], [2, 0, 1], [2, 1, 0])
  joined(order.map(index => from_source("index.ts", texts[index]))).map
}

test "different texts under one name are a clash, in any order" {
  map = three_indexes(["A", "B", "A"])
  expect map.sources() == [listed("index.ts", :clash)]
  expect not map.encode().contains("sourcesContent")
  for line in 0..3 {
    expect map.origin_at(at(line, 0)) == origin("index.ts")
    expect map.source_line_at(at(line, 0)) is none
  }
}

test "a source with no text takes the other's, in any order" {
  map = three_indexes(["A", none, "A"])
  for line in 0..3 { expect map.source_line_at(at(line, 0)) == "A" }
}

test "an appended source meets what the builder was given, and is ignored if either was" {
  output = built((edit out) => {
    out.ignore_source("a")
    out.add_source_text("b", "old")
    out.append(joined([from_source("a", "A"), from_source("b", "B", is_ignored: true)]))
  })

  expect output.map.sources()
    == [listed("a", :known("A"), is_ignored: true), listed("b", :clash, is_ignored: true)]
}

test "indenting and wrapping keep texts, clashes and marks" {
  output = joined([from_source("a", "A", true), from_source("b", "B"), from_source("b", "C")])
  expect output.indented("  ").map.sources() == output.map.sources()

  wrapped = output.wrapped("(", ")", origin("a")).map
  expect wrapped.sources() == output.map.sources() and shown(wrapped, 2) == ["A", "A"]
}

test "only the sources that an output's text reaches bring anything" {
  whole = joined([from_source("a", "A"), from_source("b", "B", is_ignored: true)])
  excerpt = Output { text: "x", map: whole.map }
  expect excerpt.indented(" ").map.sources() == [listed("a", :known("A"))]
  expect excerpt.wrapped("(", ")", origin("b")).map.sources()
    == [listed("a", :known("A")), listed("b")]
  expect joined([excerpt, from_source("b", "another")]).map.sources()
    == [listed("a", :known("A")), listed("b", :known("another"))]
}

test "a source that only a character's second column has brings nothing" {
  map = SourceMap.decode(`{"version":3,"sources":["a","b"],"mappings":"AAAA,CCAA"}`)
  output = Output { text: "😀", map: map.with_source_text("b", "B") }
  expect output.wrapped("(", ")", origin("b")).map.sources() == [listed("a"), listed("b")]
}

test "a stage that rewrites a file under the same name causes no clash" {
  first = built((edit out) => {
    out.add("a", origin("app.js", 0, 4))
    out.add_source_text("app.js", "let total")
    out.add("b", origin("lib.js"))
    out.add_source_text("lib.js", "L")
    out.ignore_source("lib.js")
  }).map

  second = built((edit out) => {
    out.add("a", origin("app.js"))
    out.add_source_text("app.js", "ab")
    out.ignore_source("app.js")
  }).map

  map = each(second.through("app.js", first), second.through_all(Map.of_pairs([("app.js", first)])))
  expect map.origin_at(at(0, 0)) == origin("app.js", 0, 4) and shown(map, 1) == ["let total"]
  expect map.sources() == [listed("app.js", :known("let total"))]
}

test "chaining drops a source's own clash, even if the earlier stage has no text" {
  clashing = from_source("a", "A").map.with_source_text("a", "B")
  expect clashing.through("a", from_source("a").map).sources() == [listed("a")]
}

test "an earlier stage's source only meets a later one's if a position is traced to it" {
  earlier = joined([from_source("a", "A"), from_source("b", "old", is_ignored: true)]).map
  chained = List.filled_by(3, line => {
    later = joined([built((edit out) => out.add("x", origin("m", line))), from_source("b", "new")])
    later.map.through("m", earlier).sources()
  })

  expect chained[0] == [listed("a", :known("A")), listed("b", :known("new"))]
  expect chained[1] == [listed("b", :clash, is_ignored: true)]
  expect chained[2] == [listed("b", :known("new"))]
}

test "stages that are chained in one pass drop their own texts before any sources meet" {
  later =
    joined([from_source("a", "made a", true), from_source("b", "made b"), from_source("c", "C")])
  stages = Map<Text, SourceMap>.of_pairs([
    ("a", from_source("b", "B").map),
    ("b", from_source("a", "A").map),
    ("unused", from_source("c", "another", is_ignored: true).map),
  ])

  expect later.map.through_all(stages).sources()
    == [listed("a", :known("A")), listed("b", :known("B")), listed("c", :known("C"))]
}

test "two stages' sources meet under one name" {
  (text, expected) = each(("A", SourceText.known("A")), ("B", SourceText.clash))
  stages = Map<Text, SourceMap>.of_pairs([
    ("one", from_source("index.ts", "A").map),
    ("two", from_source("index.ts", text, is_ignored: true).map),
  ])

  expect joined([from_source("one"), from_source("two")]).map.through_all(stages).sources()
    == [listed("index.ts", expected, is_ignored: true)]
}
