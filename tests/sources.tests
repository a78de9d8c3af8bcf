import sourcemap { SourceMap }
import ./helpers { at, built, from_source, listed, origin }

test "a builder takes a text and a mark before or after the source's fragments" {
  is_before = each(true, false)
  output = built((edit out) => {
    if not is_before { out.add("x", origin("a")) }
    out.add_source_text("a", "A")
    out.ignore_source("a")
    if is_before { out.add("x", origin("a")) }
  })

  expect output.map.sources() == [listed("a", :known("A"), is_ignored: true)]
}

test "a finished map takes a text or a mark, and the old map stays as it was" {
  map = from_source("a").map
  expect map.with_source_text("a", "").sources() == [listed("a", :known(""))]
  expect map.with_source_ignored("a").sources() == [listed("a", is_ignored: true)]
  expect map.sources() == [listed("a")]
}

test "sources are listed once each, by the bytes of their names" {
  // In UTF-16, the emoji would come before U+FFFD.
  output = built((edit out) => {
    for name in ["b", "😀", "a", "\u{fffd}", "B", "", "b", "ab"] { out.add("x", origin(name)) }
  })

  expect output.map.sources().map(source => source.name)
    == ["", "B", "a", "ab", "b", "\u{fffd}", "😀"]
}

test "a source that no position maps to isn't listed, whatever it's given" {
  output = built((edit out) => {
    out.add("", origin("a"))
    out.add_source_text("a", "A")
    out.ignore_source("b")
  })

  expect output.map.with_source_text("c", "C").with_source_ignored("d").sources() == []

  // The segment from "a" is replaced by the one from "b", and "c" has none.
  decoded = SourceMap.decode(`{"version":3,"sources":["a","b","c"],"mappings":"AAAA,ACAA"}`)
  expect decoded.with_source_text("a", "A").with_source_ignored("c").sources() == [listed("b")]
}

test "equal texts are one text, and different ones stay a clash" {
  map = from_source("a", "A").map
  expect map.with_source_text("a", "A").sources() == [listed("a", :known("A"))]

  clashing = map.with_source_text("a", each("B", "", "A\n"))
  expect clashing.with_source_text("a", each("A", "B")).sources() == [listed("a", :clash)]
  expect clashing.with_source_ignored("a").sources() == [listed("a", :clash, is_ignored: true)]
  expect clashing.origin_at(at(0, 0)) == origin("a")
}

test "a copy to publish has no texts and no clashes, and keeps the marks" {
  output = built((edit out) => {
    for name in ["a", "b", "c"] {
      out.add("x", origin(name))
      out.add_source_text(name, "text")
    }

    out.add_source_text("b", "another")
    out.ignore_source("b")
  })

  bare = output.map.without_texts()
  expect bare.sources() == [listed("a"), listed("b", is_ignored: true), listed("c")]
  expect bare.with_source_text("b", "B").sources()[1] == listed("b", :known("B"), is_ignored: true)
  expect output.map.sources()[0] == listed("a", :known("text"))
}
