import sourcemap { DecodeError, Output, SourceMap }
import ./driver { real_output }
import ./helpers { at, built, listed, map_json, origin, picture }
import ./models/builder { Step, model_output }
import ./models/pages { columns_of }

fn decoded(mappings: Str) -> SourceMap {
  SourceMap.decode(map_json(["a", "b"], mappings, names: ["n"]))
}

test "a decoded map has the model's origins, and encodes the same again" (steps: List<Step>) {
  encoded = real_output(steps).map.encode()
  map = SourceMap.decode(encoded)
  for (position, expected) in columns_of(model_output(steps)) {
    expect map.origin_at(position) == expected
  }

  expect map.encode() == encoded
}

test "the largest positions survive encoding" {
  far = origin("a", Size.largest(), Size.largest())
  var out = sourcemap.Builder()
  for tag in [far, origin("a"), far] { out.add("x", tag) }
  map = SourceMap.decode(out.finish().map.encode())
  expect map.origin_at(at(0, 1)) == origin("a") and map.origin_at(at(0, 2)) == far
  expect map.spans_from_line("a", Size.largest()).size == 2
}

test "a long source and a long name survive encoding" {
  long = origin("s".repeat(100_000), 0, 0, "n".repeat(100_000))
  map = SourceMap.decode(built((edit out) => out.add("x", long)).map.encode())
  expect map.origin_at(at(0, 0)) == long
}

test "a chained map gives the same answers in both directions once it's decoded" (
  last: List<Step>,
  earlier: List<Step>,
) {
  map = real_output(last).map.through("a", real_output(earlier).map)
  again = SourceMap.decode(map.encode())
  for (position, _) in columns_of(model_output(last)) {
    expect again.origin_at(position) == map.origin_at(position)
    known = map.origin_at(position) else continue
    expect again.spans_from_line(known.source, known.line)
      == map.spans_from_line(known.source, known.line)
  }
}

test "a minifier's map is read" {
  map = SourceMap.decode(
    `{"version":3,"file":"min.js","sourceRoot":"/the/root","sources":["one.js","two.js"],`
      + `"sourcesContent":[null,"…"],"names":["bar","baz","n"],"x_extra":{},"mappings":`
      + `"CAAC,IAAI,IAAM,SAAUA,GAClB,OAAOC,IAAID;CCDb,IAAI,IAAM,SAAUE,GAClB,OAAOA"}`
  )

  expect map.origin_at(at(0, 0)) is none and map.origin_at(at(1, 0)) is none
  expect map.origin_at(at(0, 18)) == origin("/the/root/one.js", 0, 21, "bar")
  expect map.origin_at(at(0, 30)) == origin("/the/root/one.js", 1, 10, "baz")
  expect map.origin_at(at(1, 21)) == origin("/the/root/two.js", 1, 3)
  expect map.origin_at(at(1, 99)) == origin("/the/root/two.js", 1, 10, "n")
}

test "segments may be out of order, repeated, empty or padded" {
  mappings = each("ECAA,FDAA", "ACAA,ADAA,ECAA", ",AAAA,,ECAA,", "ggggggggggggggggAAAA,ECAA")
  expect picture(Output { text: "wxyz", map: decoded(mappings) }) == ["aabb"]
}

test "a source that's listed twice is one source, and a null one has an empty name" {
  map = SourceMap.decode(`{"version":3,"sources":["a",null,"a"],"mappings":"AAAA,CCAA,CCAA"}`)
  expect map.spans_from("a", at(0, 0)).size == 2
  expect map.origin_at(at(0, 1)) == origin("")
}

test "a null source has an empty name under a root too" {
  map = SourceMap.decode(
    `{"version":3,"sourceRoot":"src","sources":[null,"a",""],"mappings":"AAAA,CCAA,CCAA"}`
  )

  expect map.origin_at(at(0, 0)) == origin("")
  expect map.origin_at(at(0, 1)) == origin("src/a") and map.origin_at(at(0, 2)) == origin("src/")
}

test "a root's own slash isn't doubled" {
  map = SourceMap.decode(`{"version":3,"sourceRoot":"src/","sources":["a"],"mappings":"AAAA"}`)
  expect map.origin_at(at(0, 0)) == origin("src/a")
}

test "a source that starts with a scheme gets no root" {
  first = SourceMap.decode(
    `{"version":3,"sourceRoot":"src","mappings":"AAAA,CCAA,CCAA,CCAA,CCAA,CCAA,CCAA","sources":`
      + `["webpack:///a.ts","git+ssh://example.com/b.ts","data:,c","d.ts","e/f:g.ts","1x:h.ts",`
      + `"/i.ts"],"sourcesContent":["A"],"ignoreList":[0]}`
  )

  map = each(first, SourceMap.decode(first.encode()))
  whole = ["webpack:///a.ts", "git+ssh://example.com/b.ts", "data:,c"]
  rooted = ["src/d.ts", "src/e/f:g.ts", "src/1x:h.ts", "src//i.ts"]
  for column, source in whole { expect map.origin_at(at(0, column)) == origin(source) }
  for column, source in rooted { expect map.origin_at(at(0, 3 + column)) == origin(source) }
  expect map.sources().last() == listed("webpack:///a.ts", :known("A"), is_ignored: true)
}

fn under_root(root: Str, source: Str = "a") -> SourceMap {
  SourceMap.decode(map_json([source], "AAAA", root: root))
}

fn rooted_source(source: Str) -> Text? { under_root("src/", source).origin_at(at(0, 0))?.source }

test rooted_source {
  "a:"       => "a:"
  "Z9+-.:b"  => "Z9+-.:b"
  "a"        => "src/a"
  ":a"       => "src/:a"
  "+a:b"     => "src/+a:b"
  "a_b:c"    => "src/a_b:c"
  "é:a"      => "src/é:a"
  "//host/a" => "src///host/a"
}

test "a root may have 1,024 bytes, counted after its escapes are read" {
  (written, letter, count) = each(("r", "r", 1024), ("é", "é", 512), (`\u00e9`, "é", 512))
  map = under_root(written.repeat(count))
  expect map.origin_at(at(0, 0)) == origin(letter.repeat(count) + "/a")
  expect under_root(written.repeat(count + 1)) fails :source_root_too_long(1024)
}

test "a map with the longest root can be encoded and decoded again" {
  root = "r".repeat(1024)
  map = SourceMap.decode(under_root(root).encode())
  expect map.origin_at(at(0, 0)) == origin("{root}/a")
}

test "a small map that would put a long root in front of many sources is refused" {
  encoded = map_json(List.filled_by(5000, n => "{n}"), "AAAA", root: "r".repeat(100_000))
  expect SourceMap.decode(encoded) fails :source_root_too_long(1024)
}

test "a long root is refused even if it has no sources, and before the mappings are read" {
  root = "r".repeat(1025)
  encoded =
    each(map_json([], "", root: root), map_json(mappings: "!", root: root), map_json(root: root))
  expect SourceMap.decode(encoded) fails :source_root_too_long(1024)
}

test "a wrong version or an index map is reported before a long root" {
  root = "r".repeat(1025)
  older = map_json(mappings: "", root: root, version: 2)
  expect SourceMap.decode(older) fails :unsupported_version(2)
  expect SourceMap.decode(map_json(root: root, more: `"sections":[]`)) fails :has_sections
}

test "the JSON may have escapes, nulls, fields in any order, and any file" {
  file = each(`"out.js"`, "null", "7")
  map = SourceMap.decode(
    ` { "mappings": "AAAAA", "names": ["\ud83d\ude00"], "sourceRoot": null,`
      + ` "sources": ["\u00e9\/a\\b"], "file": `
      + file
      + `, "version": 3 } `
  )

  expect map.origin_at(at(0, 0)) == origin(`é/a\b`, 0, 0, "😀")
}

test "an appended character has the origin of its first column" {
  output = Output { text: "😀x\ny", map: decoded("AAAA,CCAA,SDAA;ACAA") }.wrapped("(", ")")
  expect picture(output) == [".aab", "b."]
}

test "what isn't a version 3 map is refused" {
  expect SourceMap.decode(each("", "[]", "\{}", `{"version":3}`)) fails :not_a_map(_)
  expect SourceMap.decode(`{"version":2,"mappings":""}`) fails :unsupported_version(2)
  expect SourceMap.decode(`{"version":3,"sections":[]}`) fails :has_sections
}

// A writer that has one record for both kinds of map fills in the other kind's field.
test "an index map is refused even if it has mappings too" {
  inner = `{"version":3,"sources":["b"],"mappings":"AAAA"}`
  sections = `"sections":[{"offset":{"line":0,"column":0},"map":` + inner + "}]"
  mappings = each(`"mappings":null`, `"mappings":""`, `"sources":["a"],"mappings":"AAAA"`)
  expect SourceMap.decode("\{\"version\":3,{mappings},{sections}}") fails :has_sections
}

test "a map whose sections are null isn't an index map" {
  map = SourceMap.decode(`{"version":3,"sources":["a"],"mappings":"AAAA","sections":null}`)
  expect map.origin_at(at(0, 0)) == origin("a")
}

test "a malformed segment is refused" {
  bad = each("AA", "AAA", "AAAAAA", "g", "AAA=", "é", "///////////f", "ggggggggggggggB")
  expect decoded("AAAA;;{bad}") fails :malformed_segment(6)
}

test "a negative position, or a source or a name that isn't listed, is refused" {
  bad = each("D", "ADAA", "AEAA", "AADA", "AAAD", "AAAAC", "AAAAD")
  expect decoded("AAAA,{bad}") fails :segment_out_of_range(5)
}

test "a refusal says what's wrong" {
  expect "{DecodeError.not_a_map("it has no mappings")}"
    == "this isn't a source map: it has no mappings"
  expect "{DecodeError.unsupported_version(2)}" == "the source map has version 2, and not 3"
  expect "{DecodeError.has_sections}".contains("index map")
  expect "{DecodeError.source_root_too_long(1024)}".contains("sourceRoot is longer than 1024 bytes")
  expect "{DecodeError.malformed_segment(6)}".contains("byte 6 of the mappings is malformed")
  expect "{DecodeError.segment_out_of_range(5)}".contains("byte 5 of the mappings has a position")
}

test "any mappings are either refused or survive another round trip" (picks: List<u8>) {
  alphabet = "AAAACCDEg/,,;"
  map = decoded(
    picks.map(pick => "{Char(alphabet[Int(pick) % alphabet.size])}").join("")
  ) catch problem {
    expect problem is :malformed_segment(_) | :segment_out_of_range(_)
    return
  }

  expect SourceMap.decode(map.encode()).encode() == map.encode()
}
