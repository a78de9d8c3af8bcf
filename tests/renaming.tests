import sourcemap { Output, SourceMap }
import ./helpers { at, built, from_source, joined, listed, origin, shown }

fn under(folder: Str, output: Output) -> Output {
  Output { ..output, map: output.map.with_sources_renamed(name => "{folder}/{name}") }
}

test "renaming keeps two libraries' sources apart, and can make them meet again" {
  first = under("two", from_source("index.ts", "A"))
  second = under("one", from_source("index.ts", "B", is_ignored: true))
  map = joined([first, second]).map
  expect map.source_line_at(at(0, 0)) == "A" and map.source_line_at(at(1, 0)) == "B"
  expect map.sources()
    == [listed("one/index.ts", :known("B"), is_ignored: true), listed("two/index.ts", :known("A"))]

  met = map.with_sources_renamed(_ => "index.ts")
  expect met.sources() == [listed("index.ts", :clash, is_ignored: true)]
  expect met.spans_from("index.ts", at(0, 0)).map(span => span.start) == [at(0, 0), at(1, 0)]
}

test "two sources can swap names, and lines, columns and fragments' names stay" {
  output = built((edit out) => {
    out.add("x", origin("a", 1, 2, "a"))
    out.add(" ")
    out.add("y", origin("b", 0, 4))
    out.add_source_text("a", "first\nsecond")
    out.ignore_source("b")
  })

  map = output.map.with_sources_renamed(name => if name == "a" { "b" } else { "a" })
  expect map.origin_at(at(0, 0)) == origin("b", 1, 2, "a") and map.origin_at(at(0, 1)) is none
  expect map.origin_at(at(0, 2)) == origin("a", 0, 4)
  expect map.sources() == [listed("a", is_ignored: true), listed("b", :known("first\nsecond"))]
}

test "the rule is called once for each listed source, and an unlisted name is dropped" {
  map = SourceMap.decode(`{"version":3,"sources":["a","unused","b"],"mappings":"AAAA,CEAA,CFAA"}`)
  var asked = List<Text>()
  renamed = map.with_sources_renamed(name => {
    asked.push(name)
    "{asked.size}"
  })

  expect asked == ["a", "b"]
  expect renamed.encode().contains(`"sources":["1","2"]`)
}

test "neighbors that get the same origin become one span" {
  map = built((edit out) => for name in ["a", "b"] { out.add("x", origin(name)) }).map
  renamed = map.with_source_text("b", "B").with_sources_renamed(_ => "c")
  expect renamed.spans_from_line("c", 0).size == 1 and shown(renamed, 3) == ["B", "B", none]
}
