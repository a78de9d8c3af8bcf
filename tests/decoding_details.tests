// Texts and marks in a map that's decoded.

import json
import sourcemap { SourceMap }
import ./helpers { at, built, from_source, listed, map_json, odd_texts, origin, shown }

// The first three columns come from "src/a", "src/b" and "src/c".
fn with_fields(fields: Str) -> SourceMap {
  SourceMap.decode(map_json(["a", "b", "c"], "AAAA,CCAA,CCAA", root: "src", more: fields))
}

fn ignored(fields: Str) -> List<Text> {
  with_fields(fields).sources().filter(source => source.is_ignored).map(source => source.name)
}

test "texts and marks are read, and what has the wrong form is skipped" {
  map = with_fields(`"sourcesContent":["",7],"ignoreList":[2,9,"x"],"x_google_ignoreList":[0]`)
  expect map.sources()
    == [listed("src/a", :known("")), listed("src/b"), listed("src/c", is_ignored: true)]
  expect map.encode().contains(`"sourcesContent":["",null,null]`)
  expect map.encode().contains(`"ignoreList":[2]`)
  expect ignored(`"sourcesContent":["",7],"x_google_ignoreList":[0]`) == ["src/a"]
}

test "x_google_ignoreList is read only if ignoreList isn't a list" {
  not_a_list = each("null", "1", `"[1]"`, "true", `{"0":1}`)
  expect ignored(`"x_google_ignoreList":[0],"ignoreList":` + not_a_list) == ["src/a"]
  expect ignored(`"x_google_ignoreList":` + not_a_list) == []
  expect ignored(`"x_google_ignoreList":[0],"ignoreList":` + each("[]", `["x"]`)) == []
}

test "an index is any number that names a source" {
  expect ignored(`"ignoreList":[ 2.0, 2, -0, 1e0 ]`) == ["src/a", "src/b", "src/c"]
  expect ignored(`"ignoreList":[-1,3,0.5,"1","NaN",null,true,[1],{},1e999,18446744073709551617]`)
    == []
}

test "an entry past the last source is skipped, and so is a field that isn't a list" {
  expect shown(with_fields(`"sourcesContent":[ "A" , ["B"] , "C" , "D" ]`), 3) == ["A", none, "C"]
  expect shown(with_fields(`"sourcesContent":` + each(`"A"`, "null", `{"0":"A"}`)), 1) == [none]
}

test "of a field that's repeated, the last counts, however its name is spelled" {
  map = with_fields(`"sourcesContent":["A","B"],"sources\u0043ontent":["new"]`)
  expect shown(map, 2) == ["new", none]
  expect ignored(`"ignoreList":[0],"ignoreList":[1]`) == ["src/b"]
  expect ignored(`"x_google_ignoreList":[0],"x_google_ignoreList":[1]`) == ["src/b"]
}

test "no depth of nesting, byte-order mark or odd name gets a map refused" {
  deep = "[".repeat(20_000) + "]".repeat(20_000)
  map = with_fields("\"sourcesContent\":[{deep},\"B\"],\"ignoreList\":[{deep},1],\"x\":{deep}")
  expect map.sources()[1] == listed("src/b", :known("B"), is_ignored: true)
  expect ignored(`"\ud800":{"ignoreList":[0],"a":1,"a":2},"":0`) == []
  expect shown(SourceMap.decode("\u{feff} {from_source("a", "A").map.encode()}\n"), 1) == ["A"]
}

test "any JSON in those fields leaves the origins as they were" (value: json.Sample) {
  name = each("sourcesContent", "ignoreList", "x_google_ignoreList", "other")
  written = value.tree().json()
  map = with_fields("\"{name}\":" + each(written, "[{written}]"))
  expect map.origin_at(at(0, 2)) == origin("src/c")
}

test "half of a surrogate pair in a text is U+FFFD" {
  map = with_fields(`"sourcesContent":["a\ud83d","\ude00b","\ud83d\ude00"]`)
  expect shown(map, 3) == ["a\u{fffd}", "\u{fffd}b", "😀"]
}

fn listed_twice(texts: Str) -> SourceMap {
  SourceMap.decode(map_json(["a", "a"], "AAAA,CCAA", more: `"sourcesContent":` + texts))
}

test "a source that's listed twice meets itself" {
  map = listed_twice(`["p","q"]`)
  expect map.sources() == [listed("a", :clash)]
  expect map.with_source_text("a", "p").sources() == [listed("a", :clash)]
  expect shown(map.without_texts().with_source_text("a", "r"), 2) == ["r", "r"]
  expect shown(listed_twice(each(`[null,"q"]`, `["q","\u0071"]`)), 2) == ["q", "q"]
  expect SourceMap.decode(map.encode()).sources() == [listed("a")]
}

test "texts and marks follow their names, and those of unused sources are dropped" {
  map = SourceMap.decode(
    `{"version":3,"sources":["a","a","unused",null,"b"],"mappings":"AAAA,CGAA,CCAA",`
      + `"sourcesContent":[null,"A","U","N","B"],"ignoreList":[4,2,1]}`
  )

  expect map.encode()
    == `{"version":3,"sources":["a","","b"],"sourcesContent":["A","N","B"],`
      + `"names":[],"mappings":"AAAA,CCAA,CCAA;A;","ignoreList":[0,2]}`
}

test "a text with characters that JSON escapes survives encoding, and so does a mark" {
  text = "\"\\\u{0}\r\u{2028}😀"
  map = built((edit out) => out.add("x", origin("s"))).map
    .with_source_ignored("s")
    .with_source_text("s", text)
  decoded = SourceMap.decode(map.encode())
  expect decoded.sources() == [listed("s", :known(text), is_ignored: true)]
  expect decoded.source_line_at(at(0, 0)) == text

  published = map.without_texts().encode()
  expect published.contains(`"ignoreList":[0]`) and not published.contains("sourcesContent")
}

test "odd texts survive encoding" {
  text = odd_texts[each(0..odd_texts.size)]
  map = from_source(text, text).map
  expect SourceMap.decode(map.encode()).sources() == [listed(text, :known(text))]
}

test "any sources, texts and marks survive encoding" (sources: Map<Text, (Text?, Bool)>) {
  output = built((edit out) => {
    for name, (text, is_ignored) in sources { out.append(from_source(name, text, is_ignored)) }
  })

  expect SourceMap.decode(output.map.encode()).sources() == output.map.sources()
  expect output.map.sources().size == sources.size
}

// Pieces of JSON, and of what nearly is.
const pieces: List<Text> = [
  "",
  " ",
  "\t",
  "\n",
  "\u{0}",
  "\u{7f}",
  "\u{feff}",
  "é",
  `"`,
  `\`,
  `\u`,
  `\ud800`,
  `\udc00`,
  `\u0000`,
  `\/`,
  `\x`,
  ",",
  ":",
  "[",
  "]",
  "\{",
  "}",
  "-",
  "0",
  ".",
  "e",
  "+",
  "null",
  "true",
  `"k":1,`,
]

// The texts are read in a second pass, which mustn't find fault with what the first accepted.
test "a damaged map is refused only if it would be with those fields under other names" (
  damage: [(u8, Bool, u8); 2],
) {
  var text =
    `{"version":3,"sources":["a"],"sourcesContent":["p\n",-1.5e2,{"k":[]}],"x":["\u00e9",10],`
      + `"ignoreList":[0,"q"],"x_google_ignoreList":null,"mappings":"AAAA"}`
  for (place, replaces, piece) in damage {
    cut = text.first_bytes(Int(place) % (text.size + 1))
    rest = text[cut.size..]
    kept = if replaces { rest.last_bytes(max(rest.size - 1, 0)) } else { rest }
    text = "{cut}{pieces[Int(piece) % pieces.size]}{kept}"
  }

  expect is_accepted(text)
    == is_accepted(text.replace("Content", "Contenz").replace("List", "Lisz"))
}

fn is_accepted(encoded: Str) -> Bool {
  _ = SourceMap.decode(encoded) catch _ { return false }
  true
}
