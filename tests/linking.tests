import codec
import sourcemap { Output, SourceMap }
import ./helpers { at, built, listed, origin, picture }

fn untagged(text: Str) -> Output { built((edit out) => out.add(text)) }

fn link(url: Str) -> Text { "//# sourceMappingURL={url}\n" }

test "a link is on a line of its own, at the end" {
  expect untagged(each("a();\n", "a();")).linked_to("a.js.map").text
    == "a();\n//# sourceMappingURL=a.js.map\n"
  expect untagged("").linked_to("a.js.map").text == "//# sourceMappingURL=a.js.map\n"
  expect untagged("").linked_to("").text == "//# sourceMappingURL=\n"
}

test "a URL is escaped just where it would break the link" {
  expect untagged("").linked_to("my app's/é%20.map\n").text == link("my%20app%27s/%C3%A9%20.map%0A")
  expect untagged("").linked_to("../m.map?v=1&w=2#x").text == link("../m.map?v=1&w=2#x")
  expect untagged("").linked_to("\u{0}\t\r !\"`+\\~\u{7f}\u{2028}😀").text
    == link("%00%09%0D%20!%22%60+\\~%7F%E2%80%A8%F0%9F%98%80")
}

test "the link and the LF before it map to nothing, even if the last tag took the whole line" {
  map = SourceMap.decode(`{"version":3,"sources":["a"],"mappings":"AAAA;AAAA"}`)
  output = Output { text: "xy", map }.linked_to("m")
  expect picture(output) == ["aa", ".".repeat(22)]
  expect output.map.origin_at(at(0, 2)) is none
}

test "old links are removed whole, wherever they are" {
  text = "a\r\n//# sourceMappingURL=one.map\r\n\n \t//@ sourceMappingURL=two.map\n"
    + "b\n//# sourceMappingURL=three.map"
  expect untagged(text).linked_to("all.map").text == "a\r\n\nb\n//# sourceMappingURL=all.map\n"
  expect untagged("//@ sourceMappingURL=").linked_to("m").text == link("m")
  expect untagged("s = `\n{link("x")}`").linked_to("m").text == "s = `\n`\n{link("m")}"
}

test "a line that only looks like a link stays" {
  lines = [
    "f(); //# sourceMappingURL=x",
    "//#sourceMappingURL=x",
    "//# sourceURL=x",
    "/*# sourceMappingURL=x */",
  ]

  text = lines.join("\n")
  expect untagged(text).linked_to("m").text == "{text}\n{link("m")}"

  other = each("//# sourcemappingurl=x", "//# sourceMappingURL", "\u{a0}//# sourceMappingURL=x")
  expect untagged(other).linked_to("m").text == "{other}\n{link("m")}"
}

test "a lone CR doesn't start an old link" {
  kept = each("\r", "a\r") + link("x")
  expect untagged(kept).linked_to("m").text == kept + link("m")
}

fn expect_to_stay(text: Str, gap: Str = "") {
  linked = untagged(text).linked_to("m")
  expect linked.text == text + gap + link("m")
  expect linked.linked_to("m").text == linked.text
}

test "a line stays if an engine would start another inside it" {
  expect_to_stay("a();\n//# sourceMappingURL=x\rb();\rc();\r", gap: "\n")
  expect_to_stay("//# sourceMappingURL=x\ra\nb", gap: "\n")
  expect_to_stay(link("x\r\r"))
  expect_to_stay(link("x" + each("\u{2028}", "\u{2029}") + "b();"))
}

test "a line stays if it may end a comment or a string" {
  expect_to_stay("/*\n{link("x */")}b();\n")
  expect_to_stay("/*\n{link("x*/")}")
  expect_to_stay("s = `\n{link("$\{u}`;")}f();\n")
  expect_to_stay(link("x';"))
  expect_to_stay("//@ sourceMappingURL=x\";\n")
}

test "other old links go, and a new one can't end a comment" {
  text = "a\r\n{link("one.map\r")}  {link("my é*.map ")}b\n//# sourceMappingURL=two.map\r"
  linked = untagged(text).linked_to("a*/b.map")
  expect linked.text == "a\r\nb\n{link("a%2A/b.map")}"
  expect linked.linked_to("m").text == "a\r\nb\n{link("m")}"
}

// Only an old link comes from "b", and "c" has both an old link and a line that stays.
fn bundle() -> Output {
  built((edit out) => {
    out.add("x\n", origin("a"))
    out.add(link("b.map"), origin("b"))
    out.add("{link("c.map")}😀y", origin("c"))
    for source in ["a", "b", "c"] { out.add_source_text(source, "text of {source}") }
    for source in ["b", "c"] { out.ignore_source(source) }
  })
}

test "the lines after an old link keep their origins as they move up" {
  output = bundle().linked_to("m")
  expect output.text == "x\n😀y\n{link("m")}"
  expect picture(output) == ["a", "ccc", ".".repeat(22)]
}

test "a source that only old links came from is dropped" {
  expect bundle().linked_to("m").map.sources()
    == [listed("a", :known("text of a")), listed("c", :known("text of c"), is_ignored: true)]
}

test "no other call adds or removes a link" {
  output = untagged(link("x"))
  expect output.indented(" ").wrapped("a\n", "b").text == "a\n {link("x")}b"
}

// The JSON in the link that follows this text.
fn inlined(output: Output, before: Str) -> Text {
  start = "{before}//# sourceMappingURL=data:application/json;charset=utf-8;base64,"
  base64 = output.text.strip_prefix(start)?.strip_suffix("\n") else panic("no inline link")
  codec.from_base64_exact(base64, codec.base64_standard)?.utf8() else panic("not base64 of text")
}

fn with_text_and_mark() -> Output {
  built((edit out) => {
    out.add("x", origin("s"))
    out.add_source_text("s", "é?")
    out.ignore_source("s")
  })
}

test "an inline link holds the map, with its texts and marks and no file name" {
  encoded = inlined(with_text_and_mark().linked_inline(), "x\n")
  expect not encoded.contains("file")

  map = SourceMap.decode(encoded)
  expect map.origin_at(at(0, 0)) == origin("s")
  expect map.source_line_at(at(0, 0)) == "é?"
  expect map.sources() == [listed("s", :known("é?"), is_ignored: true)]
}

test "an inline link holds the copy's map, which has nothing of the old links" {
  output = bundle().linked_inline()
  encoded = inlined(output, "x\n😀y\n")
  expect encoded == output.map.encode() and not encoded.contains("text of b")
  expect picture(Output { text: "x\n😀y\n//", map: SourceMap.decode(encoded) })
    == ["a", "ccc", ".."]
}

test "a line that stays though it starts like a link keeps its origin" {
  output = built((edit out) => {
    out.add(link("old.map"), origin("gone"))
    out.add("/*\n")
    out.add(link("x */"), origin("s", 4))
    out.add("b();\n", origin("s", 5))
    for source in ["gone", "s"] { out.add_source_text(source, "text of {source}") }
  }).linked_inline()

  map = each(output.map, SourceMap.decode(inlined(output, "/*\n{link("x */")}b();\n")))
  expect map.origin_at(at(1, 0)) == origin("s", 4) and map.origin_at(at(2, 0)) == origin("s", 5)
  expect map.sources() == [listed("s", :known("text of s"))]
}

test "linking again replaces the link, in either form" {
  first = with_text_and_mark().linked_inline()
  second = first.linked_to("x.map")
  expect second.text == "x\n//# sourceMappingURL=x.map\n"
  expect second.linked_inline().text == first.text
}

test "what a map has beyond its text stays out of an inline link" {
  output = built((edit out) => out.add("x", origin("a")))
  map = SourceMap.decode(`{"version":3,"sources":["unused","b","a"],"mappings":"AEAA;ADAA"}`)
  expect Output { ..output, map }.linked_inline().text == output.linked_inline().text
}
