// Ends an output with the comment that tells a debugger where its map is.

part of builder

const link_start = "//# sourceMappingURL="

// A quote or a backtick would make some readers ignore the link.
const kept_in_url = ascii_set_where(byte => byte is '!'..='~' and byte is not '\'' | '"' | '`')

// Returns a copy that ends with a link to this URL. Spaces, control characters, quotes, backticks
// and whatever isn't ASCII are percent-encoded, and "%" is left as it is.
pub fn Output.linked_to(self, url: Str) -> Output {
  @ready_to_link().with_link(url.percent_encode(kept_in_url))
}

// Returns a copy in which every line ends with an LF.
fn Output.ready_to_link(self) -> Output {
  var out = Builder()
  out.append(self)
  if not out.is_at_line_start() { out.add("\n") }
  out.finish()
}

// A built map tags nothing past its text, so it needs no change for the link to be untagged.
fn Output.with_link(take self, url: Str) -> Output {
  @text.add(link_start)
  @text.add(url)
  @text.push('\n')
  self
}
