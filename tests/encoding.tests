import json
import sourcemap { Builder }
import ./helpers { built, origin }

fn mappings(write: fn(edit Builder)) -> Text {
  json.parse(built(write).map.encode()).at("mappings").text()
}

test "a map lists each source and name once, and writes differences" {
  output = built((edit out) => {
    out.add("let ")
    out.add("x", origin("a.calc", 2, 4, "total"))
    out.add_line(" =")
    out.add_line()
    out.add("y", origin(`"b".calc`, 0, 20, "rate"))
    out.add("x", origin("a.calc", 1, 0, "total"))
  })

  expect output.map.encode("out.js")
    == `{"version":3,"file":"out.js",`
      + `"sources":["a.calc","\"b\".calc"],"names":["total","rate"],`
      + `"mappings":"IAEIA,C;;ACFgBC,CDCpBD,C;"}`
}

test "untagged text takes no room" {
  expect built((edit out) => out.add("one\ntwo\n")).map.encode()
    == `{"version":3,"sources":[],"names":[],"mappings":""}`
}

test "neighbors with the same origin share a segment" {
  expect mappings((edit out) => for _ in 0..3 { out.add("x", origin("a")) }) == "AAAA,G;"
}

test "a tag is closed on the next line, for readers that search back through lines" {
  encoded = mappings((edit out) => {
    out.add("tagged\n", origin("a"))
    out.add("plain\nplain")
  })

  expect encoded == "AAAA;A;"
}
