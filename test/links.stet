// Links texts with many old links, many sources, a long line and a large source. Each part takes
// about a second at most, and would take minutes if the text or the map were read for each line.

import codec
import sourcemap { Builder, Origin, Output, Position, SourceMap }
import ./samples { built, origin, start_of }
import ./timing { check }

const link_count = 200_000
const old_link = "//# sourceMappingURL=old.map\n"
const new_link = "//# sourceMappingURL=new.map\n"

fn untagged(text: Str) -> Output { built((edit out) => out.add(text)) }

// Each library has a line, an old link, and this text for its source.
fn bundle(source_of: fn(Size) -> Text, text: Str, text_count: Size) -> Output {
  var out = Builder()
  for n in 0..link_count { out.add("a\n{old_link}", origin(source_of(n), column: n)) }

  for n in 0..text_count { out.add_source_text(source_of(n), text) }
  out.finish()
}

// Whether the map in the inline link has each library's line in its new place, with this text.
fn is_traced(linked: Output, text: Str) -> Bool {
  base64 = linked.text.cut_last(',').1 else return false
  map = SourceMap.decode(codec.from_base64(base64)?.utf8() else return false)
  for line in 0..link_count {
    if map.origin_at(start_of(line))?.column != line { return false }
  }

  map.source_line_at(start_of(link_count - 1)) == text
}

fn main() {
  stale = untagged("a\n{old_link}".repeat(link_count))
  check("many old links", 2s, () => {
    stale.linked_to("new.map").text == "a\n".repeat(link_count) + new_link
  })

  spaces = " ".repeat(10_000_000)
  check("a long line of spaces, and a long URL", 20s, () => {
    untagged("{spaces}{old_link}{spaces}").linked_to(spaces).text
      == "{spaces}\n//# sourceMappingURL={"%20".repeat(spaces.size)}\n"
  })

  check("inline, with a text for each of many sources", 20s, () => {
    is_traced(bundle(n => "{n}", "text", link_count).linked_inline(), "text")
  })

  check("inline twice, with one large text", 20s, () => {
    is_traced(bundle(_ => "large", spaces, 1).linked_inline().linked_inline(), spaces)
  })
}
