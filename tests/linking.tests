import sourcemap { Output, SourceMap }
import ./helpers { at, built, origin, picture }

fn untagged(text: Str) -> Output { built((edit out) => out.add(text)) }

fn link(url: Str) -> Text { "//# sourceMappingURL={url}\n" }

test "a link is on a line of its own, at the end" {
  expect untagged(each("a();\n", "a();")).linked_to("a.js.map").text
    == "a();\n//# sourceMappingURL=a.js.map\n"
  expect untagged("").linked_to("a.js.map").text == "//# sourceMappingURL=a.js.map\n"
  expect untagged("").linked_to("").text == "//# sourceMappingURL=\n"
}

test "a URL is escaped just where it would break the link" {
  expect untagged("").linked_to("my app's/é%20.map\n").text == link("my%20app%27s/%C3%A9%20.map%0A")
  expect untagged("").linked_to("../m.map?v=1&w=2#x").text == link("../m.map?v=1&w=2#x")
  expect untagged("").linked_to("\u{0}\t\r !\"`+\\~\u{7f}\u{2028}😀").text
    == link("%00%09%0D%20!%22%60+\\~%7F%E2%80%A8%F0%9F%98%80")
}

test "the link and the LF before it map to nothing, even if the last tag took the whole line" {
  map = SourceMap.decode(`{"version":3,"sources":["a"],"mappings":"AAAA;AAAA"}`)
  output = Output { text: "xy", map }.linked_to("m")
  expect picture(output) == ["aa", ".".repeat(22)]
  expect output.map.origin_at(at(0, 2)) is none
}
