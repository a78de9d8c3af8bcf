// Ends an output with the comment that tells a debugger where its map is.

part of builder

const link_start = "//# sourceMappingURL="
const legacy_link_start = "//@ sourceMappingURL="
const data_url_start = "data:application/json;charset=utf-8;base64,"
const blanks = ascii_set(" \t")

// A quote or a backtick would make some readers ignore the link.
const kept_in_url = ascii_set_where(byte => byte is '!'..='~' and byte is not '\'' | '"' | '`')

// Returns a copy without its old links, which ends with a link to this URL. Spaces, control
// characters, quotes, backticks and whatever isn't ASCII are percent-encoded, but "%" isn't.
pub fn Output.linked_to(self, url: Str) -> Output {
  @ready_to_link().with_link(url.percent_encode(kept_in_url))
}

// Returns a copy without its old links, which ends with a link that holds the copy's own map. That
// includes the texts of its sources.
pub fn Output.linked_inline(self) -> Output {
  ready = @ready_to_link()
  url = data_url_start + codec.base64(ready.map.encode())
  ready.with_link(url)
}

// Returns a copy that has no links, and in which every line ends with an LF.
fn Output.ready_to_link(self) -> Output {
  var out = Builder(), done = 0, index = 0
  while done < @text.size {
    line = first_line(@text[done..])
    if not is_link(line) { out.append_lines(self, done, done + line.size, index) }
    done += line.size
    index += 1
  }

  if not out.is_at_line_start() { out.add("\n") }
  out.finish()
}

fn is_link(line: Str) -> Bool {
  rest = line.trim_start_chars(blanks)
  rest.starts_with(link_start) or rest.starts_with(legacy_link_start)
}

// A built map tags nothing past its text, so it needs no change for the link to be untagged.
fn Output.with_link(take self, url: Str) -> Output {
  @text.add(link_start)
  @text.add(url)
  @text.push('\n')
  self
}
