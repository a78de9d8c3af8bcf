// Ends an output with the comment that tells a debugger where its map is.

part of builder

const link_start = "//# sourceMappingURL="
const legacy_link_start = "//@ sourceMappingURL="
const data_url_start = "data:application/json;charset=utf-8;base64,"
const blanks = ascii_set(" \t")
const cr_and_quotes = ascii_set("\r'\"`")

// A space or a quote ends a URL for some readers, and a line break or "*/" would end a comment.
const kept_in_url =
  ascii_set_where(byte => byte is '!'..='~' and byte is not '\'' | '"' | '`' | '*')

// Returns a copy without its old links, which ends with a link to this URL. Spaces, control
// characters, quotes, backticks, "*" and whatever isn't ASCII are percent-encoded, but "%" isn't.
pub fn Output.linked_to(self, url: Str) -> Output {
  claim result.cells() == before_link(@cells()) + stamped(link_line(escaped(url)), none)
  claim every name: Text {
    result.map.details_of(name) == @brought_by(without_links(@cells()), name)
  }

  claim ends_with_its_only_link(result.text)

  proof escaping(url)
  @ready_to_link().with_link(url.percent_encode(kept_in_url))
}

// Returns a copy without its old links, which ends with a link that holds the copy's own map. That
// includes the texts of its sources.
pub fn Output.linked_inline(self) -> Output {
  claim result.cells()
    == before_link(@cells()) + stamped(link_line(data_url(result.map.encode())), none)
  claim every name: Text {
    result.map.details_of(name) == @brought_by(without_links(@cells()), name)
  }

  claim ends_with_its_only_link(result.text)

  ready = @ready_to_link()
  url = data_url_start + codec.base64(ready.map.encode())
  ready.with_link(url)
}

// Returns a copy that has no links, and in which every line ends with an LF.
fn Output.ready_to_link(self) -> Output {
  claim result.cells() == before_link(@cells())
  claim every name: Text {
    result.map.details_of(name) == @brought_by(without_links(@cells()), name)
  }

  claim has_no_link(result.text) and is_whole_lines(result.text) and result.tags_nothing_after()

  var out = Builder(), carrier = Carrier(@map), done = 0, index = 0
  while done < @text.size {
    invariant done == @text.size
      or end_of(@text.bytes[..done]) == Position { line: index, column: 0 }
    invariant carrier.is_plain_for(@map) and carrier.agrees_with(out.draft)
    invariant out.cells() + without_links(@cells()[done..]) == without_links(@cells())
    invariant every name: Text {
      out.draft.catalog.details_of(name) == @brought_by(out.cells(), name)
    }

    line = first_line(@text[done..])
    spec cells = @cells()[done..done + line.size]
    prove bytes_of(cells) == line.bytes
    proof taking_a_line(cells, @cells()[done + line.size..])
    proof placing_plainly(out.cells(), cells)
    proof end_after_run(@text, done, done + line.size)
    if not is_link(line) {
      out.append_lines(self, done, done + line.size, index, edit carrier)
    }

    done += line.size
    index += 1
  }

  proof placing_plainly(out.cells(), stamped("\n", none))
  if not out.is_at_line_start() { out.add("\n") }
  ready = out.finish()
  proof no_link_is_kept(@cells())
  prove ready.text.bytes == bytes_of(before_link(@cells()))
  ready
}

fn is_link(line: Str) -> Bool {
  claim result == reads_as_link(line)

  rest = line.trim_start_chars(blanks)
  (rest.starts_with(link_start) or rest.starts_with(legacy_link_start))
    and not may_hold_code(line.trim_suffix("\n").trim_suffix("\r"))
}

// Whether an engine might see a line, a string or a comment end in this text, so that code follows.
fn may_hold_code(text: Str) -> Bool {
  claim result == holds_an_ending(text)

  text.bytes.find_in(cr_and_quotes) is not none
    or text.contains("\u{2028}")
    or text.contains("\u{2029}")
    or text.contains("*/")
}

// A built map tags nothing past its text, so it needs no change for the link to be untagged.
fn Output.with_link(take self, url: Str) -> Output {
  proved require has_no_link(@text) and is_whole_lines(@text) and @tags_nothing_after()
  proved require is_plain_url(url)
  claim result.cells() == (old self).cells() + stamped(link_line(url), none)
  claim identical(result.map, old @map) and ends_with_its_only_link(result.text)

  spec before = @text
  @text.add(link_start)
  @text.add(url)
  @text.push('\n')
  proof adding_the_link(before, url)
  proof adding_untagged_text(@text, before.size, @map.segments)
  self
}

// What linking means, for the claims. These spell each comment out again, so that a slip in one of
// the constants can't change both.

internal spec fn link_line(url: [u8]) -> [u8] { "//# sourceMappingURL=".bytes + url + ['\n'] }

internal spec fn data_url(encoded: [u8]) -> [u8] {
  "data:application/json;charset=utf-8;base64,".bytes + codec.standard_base64_of(encoded)
}

internal spec fn escaped(url: [u8]) -> [u8] {
  claim is_plain_url(result)

  byte = url.first() else return []
  digits = "0123456789ABCDEF".bytes
  if byte < '!' or byte > '~' or byte == '\'' or byte == '"' or byte == '`' or byte == '*' {
    ['%', digits[byte / 16], digits[byte % 16]] + escaped(url[1..])
  } else {
    [byte] + escaped(url[1..])
  }
}

internal spec fn is_plain_url(url: [u8]) -> Bool {
  every byte in url { '!' <= byte <= '~' and byte is not '\'' | '"' | '`' | '*' }
}

internal spec fn reads_as_link(line: [u8]) -> Bool {
  starts_like_link(line) and not holds_an_ending(without_last(without_last(line, '\n'), '\r'))
}

spec fn starts_like_link(line: [u8]) -> Bool {
  if line.size > 0 and line[0] is ' ' | '\t' { return starts_like_link(line[1..]) }
  "//# sourceMappingURL=".bytes.is_prefix_of(line)
    or "//@ sourceMappingURL=".bytes.is_prefix_of(line)
}

spec fn holds_an_ending(text: [u8]) -> Bool {
  (any byte in text { byte is '\r' | '\'' | '"' | '`' })
    or text.contains("\u{2028}")
    or text.contains("\u{2029}")
    or text.contains("*/")
}

spec fn without_last(text: [u8], byte: u8) -> [u8] {
  if text.last() == byte { text[..text.size - 1] } else { text }
}

// The lines that aren't links, each with its LF if it has one.
internal spec fn without_links(cells: [Cell]) -> [Cell] {
  decreases cells.size

  if cells.size == 0 { return [] }
  end = first_line_size(cells)
  rest = without_links(cells[end..])
  if reads_as_link(bytes_of(cells[..end])) { rest } else { cells[..end] + rest }
}

spec fn first_line_size(cells: [Cell]) -> Int {
  (cells.find_where(each => each.byte == '\n') else cells.size - 1) + 1
}

internal spec fn before_link(cells: [Cell]) -> [Cell] { ended(without_links(cells)) }

spec fn ended(cells: [Cell]) -> [Cell] {
  if is_whole_lines(bytes_of(cells)) { cells } else { cells + stamped("\n", none) }
}

// The last part is what follows the last LF.
internal spec fn ends_with_its_only_link(text: [u8]) -> Bool {
  parts = text.parts('\n')
  parts.size >= 2
    and parts[parts.size - 1].size == 0
    and every at in 0..parts.size { reads_as_link(parts[at]) == (at == parts.size - 2) }
}

spec fn has_no_link(text: [u8]) -> Bool {
  every line in text.parts('\n') { not reads_as_link(line) }
}

spec fn is_whole_lines(text: [u8]) -> Bool { text.size == 0 or text[text.size - 1] == '\n' }
spec fn bytes_of(cells: [Cell]) -> [u8] { cells.map(each => each.byte) }

spec fn Output.tags_nothing_after(self) -> Bool {
  every position: Position {
    position.is_before(end_of(@text)) or @map.lookup(position) is none
  }
}
