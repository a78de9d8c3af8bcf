import json
import sourcemap { Builder, Origin, SourceMap }
import ./driver { real_output }
import ./helpers { at, built, from_source, joined, listed, map_json, odd_texts, origin, shown }
import ./models/builder { Step, model_output }
import ./models/pages { Small, columns_of }
import ./models/reader { plain_read }

fn mappings(write: fn(edit Builder)) -> Text {
  json.parse(built(write).map.encode()).at("mappings").text()
}

test "a map lists each source and name once, and writes differences" {
  output = built((edit out) => {
    out.add("let ")
    out.add("x", origin("a.calc", 2, 4, "total"))
    out.add_line(" =")
    out.add_line()
    out.add("y", origin(`"b".calc`, 0, 20, "rate"))
    out.add("x", origin("a.calc", 1, 0, "total"))
  })

  expect output.map.encode("out.js")
    == `{"version":3,"file":"out.js",`
      + `"sources":["a.calc","\"b\".calc"],"names":["total","rate"],`
      + `"mappings":"IAEIA,C;;ACFgBC,CDCpBD,C;"}`
}

test "untagged text takes no room" {
  expect built((edit out) => out.add("one\ntwo\n")).map.encode()
    == `{"version":3,"sources":[],"names":[],"mappings":""}`
}

test "neighbors with the same origin share a segment" {
  expect mappings((edit out) => for _ in 0..3 { out.add("x", origin("a")) }) == "AAAA,G;"
}

test "a tag is closed on the next line, for readers that search back through lines" {
  encoded = mappings((edit out) => {
    out.add("tagged\n", origin("a"))
    out.add("plain\nplain")
  })

  expect encoded == "AAAA;A;"
}

test "each source has an entry for its text, and the ignored ones are listed in order" {
  output = built((edit out) => {
    for name in ["d", "unused", "b"] { out.ignore_source(name) }
    for name in ["a", "b", "c", "d"] { out.add("x", origin(name)) }
    for (name, text) in [("d", ""), ("c", "C"), ("c", "clash"), ("a", "A\n"), ("unused", "U")] {
      out.add_source_text(name, text)
    }
  })

  expect output.map.encode()
    == `{"version":3,"sources":["a","b","c","d"],"sourcesContent":["A\n",null,null,""],`
      + `"names":[],"mappings":"AAAA,CCAA,CCAA,CCAA,C;","ignoreList":[1,3]}`
}

test "a map with no text to show and no mark is encoded as a bare one is" {
  bare = joined([from_source("a"), from_source("a")]).map
  clashing = joined([from_source("a", "A"), from_source("a", "B")]).map
  map = each(
    clashing,
    bare.with_source_text("a", "A").without_texts(),
    bare.with_source_text("unused", "U").with_source_ignored("unused"),
  )

  expect map.encode() == `{"version":3,"sources":["a"],"names":[],"mappings":"AAAA;AAAA;A;"}`
}

test "a source that's named and never mapped to isn't encoded, and nor is its text or its mark" {
  map = SourceMap.decode(`{"version":3,"sources":["unused","a"],"mappings":"ACAA"}`)
  encoded = map.with_source_text("unused", "U")
    .with_source_ignored("unused")
    .with_source_text("a", "A")
    .encode()
  expect encoded.contains(`"sources":["a"],"sourcesContent":["A"]`)
  expect not encoded.contains("ignoreList")
}

test "a map with no mappings is published with no sources and no names" {
  map = SourceMap.decode(
    `{"version":3,"sources":["secret/a.ts"],"names":["secretName"],"mappings":""}`
  )

  expect each(map, map.without_texts()).encode()
    == `{"version":3,"sources":[],"names":[],"mappings":""}`
}

test "a source and a name that only a losing segment has aren't encoded" {
  encoded = SourceMap.decode(
    `{"version":3,"sources":["secret/a.ts","b.ts","c.ts"],"sourcesContent":["A","B","C"],`
      + `"ignoreList":[0,2],"names":["secretName","total"],"mappings":"AAAAA,ACAAC,CCAA"}`
  ).encode()
  expect encoded.contains(`"sources":["b.ts","c.ts"]`) and encoded.contains(`"names":["total"]`)
  expect not encoded.contains("secret")

  map = SourceMap.decode(encoded)
  expect map.origin_at(at(0, 0)) == origin("b.ts", name: "total")
  expect map.origin_at(at(0, 1)) == origin("c.ts") and shown(map, 2) == ["B", "C"]
  expect map.sources()
    == [listed("b.ts", :known("B")), listed("c.ts", :known("C"), is_ignored: true)]
}

test "another reader finds the model's origins, even if it searches earlier lines" (
  steps: List<Step>,
) {
  segments = plain_read(real_output(steps).map.encode())
  for (position, expected) in columns_of(model_output(steps)) {
    started = segments.filter(
      ((start, _)) => (start.line, start.column) <= (position.line, position.column)
    )
    on_line = started.filter(((start, _)) => start.line == position.line)
    expect started.last()?.1 == expected
    expect on_line.last()?.1 == expected
  }
}

fn expect_same_answers(map: SourceMap, line_count: Size) {
  segments = plain_read(map.encode())
  for line in 0..line_count {
    for column in 0..8 {
      started = segments.filter(((start, _)) => (start.line, start.column) <= (line, column))
      expect started.last()?.1 == map.origin_at(at(line, column))
      expect started.last_where(((start, _)) => start.line == line)?.1 == started.last()?.1
    }
  }
}

// Other tools leave a line's start, or all of it, without a segment.
test "a decoded map's unmapped lines take no earlier line's origin once it's encoded" {
  map = SourceMap.decode(`{"version":3,"sources":["a"],"mappings":"AAAA;;AACA;EACA"}`)
  expect_same_answers(map, 5)
  expect map.encode().contains(`"AAAA;A;AACA;A,EACA;A;"`)
}

test "another tool's map is read as a plain reader reads it, and can be passed on" (
  lines: List<List<(Small, Small)>>,
  earlier: List<Step>,
) {
  set_time_limit(120s)

  // A line's segments start at columns 0, 2 and 4, in any order, and may be untagged or named.
  groups = lines.map(line => {
    var column = 0
    line
      .map(((wanted, kind)) => {
        step = 2 * wanted - column
        column += step
        ["J", "F", "A", "E", "I"][step / 2 + 2] + ["", "AAC", "AAAA"][kind]
      })
      .join(",")
  })

  encoded = map_json(["a"], groups.join(";"), names: ["n"])
  (map, segments) = (SourceMap.decode(encoded), plain_read(encoded))
  for line in 0..=lines.size {
    for column in 0..6 {
      started = segments.filter(((start, _)) => start.line == line and start.column <= column)
      expect map.origin_at(at(line, column))
        == started.sorted_by(((start, _)) => start.column).last()?.1
    }
  }

  expect_same_answers(map, lines.size + 1)
  expect_same_answers(map.through("a", real_output(earlier).map), lines.size + 1)
}

// Each segment has a column, and then perhaps a source and a name. Of those that start together,
// all but the last are lost.
test "an encoded map has just the sources and names that its positions have, in the order given" (
  segments: List<(Small, (Small, Small?)?)>,
) {
  var fields = List<Text>(), last = [0; 3]
  for (column, tag) in segments {
    var field = digit_to(column, edit last[0])
    if tag is some((source, name)) {
      field.add(digit_to(source, edit last[1]) + "AA")
      if name is some(index) { field.add(digit_to(index, edit last[2])) }
    }

    fields.push(field)
  }

  sources: List<Text> = ["c", "a", "b"]
  names: List<Text> = ["z", "x", "y"]
  details = `"sourcesContent":["C",null,"B"],"ignoreList":[1,2]`
  map = SourceMap.decode(map_json(sources, fields.join(","), names, more: details))
  origins = [0, 1, 2].filter_map(column => map.origin_at(at(0, column)))
  used_sources = sources.filter(source => origins.any(found => found.source == source))
  used_names = names.filter(name => origins.any(found => found.name == name))

  document = json.parse(map.encode())
  expect document.at("sources").json() == json.encode(used_sources)
  expect document.at("names").json() == json.encode(used_names)
  expect SourceMap.decode(map.encode()).sources() == map.sources()
  expect_same_answers(map, 2)
}

// The digit for the difference from the last number of its kind.
fn digit_to(number: Small, edit last: Int) -> Text {
  ["F", "D", "A", "C", "E"][number - replace(edit last, number) + 2]
}

// Gives each origin one column, and expects both readers to find it there.
fn expect_to_survive(origins: [Origin?], file: Str? = none) {
  map = built((edit out) => for tag in origins { out.add("x", tag) }).map
  encoded = map.encode(file)
  (segments, decoded) = (plain_read(encoded), SourceMap.decode(encoded))
  for column, expected in origins {
    expect segments.last_where(((start, _)) => start.column <= column)?.1 == expected
    expect decoded.origin_at(at(0, column)) == expected
    if expected is some(known) {
      expect decoded.spans_from_line(known.source, known.line)
        == map.spans_from_line(known.source, known.line)
    }
  }
}

test "odd sources and names are encoded exactly as they're spelled" {
  var origins = List<Origin?>()
  for source in odd_texts {
    for name in odd_texts { origins.push(origin(source, 0, 0, name)) }
    origins.push(origin(source))
  }

  expect_to_survive(origins)
}

test "any origins survive encoding, under any file name" (origins: List<Origin?>, file: Text?) {
  expect_to_survive(origins, file)
}

test "numbers on both sides of each power of two survive encoding" {
  var origins = List<Origin?>()
  for power in 0..56 {
    for number in (1 << power) - 1..=(1 << power) + 1 {
      origins.extend([origin("a", number, 0), origin("a", 0, number)])
    }
  }

  expect_to_survive(origins)
}
