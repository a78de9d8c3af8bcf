// A source's text, with an index that finds a line without reading the others.

part proofs/lines

// `breaks` has the offset of each LF.
pub type Lines { pub readonly text: Text, breaks: List<Size> }
  claim @breaks == breaks_in(@text)

pub fn Lines.new(take text: Text) -> Lines {
  claim result.text == old text

  var breaks = List<Size>()
  for at, byte in text.bytes {
    if byte == '\n' { breaks.push(at) }
  }

  Lines { text, breaks }
}

// Returns the line without its LF, or a CR just before that. The last line has no LF.
pub fn Lines.line(self, index: Size) -> Str? {
  claim result?.bytes == line_in(@text, index)

  proof parts_lie_between_breaks(@text, index)
  start = if index == 0 { 0 } else { (try @breaks.get(index - 1)) + 1 }
  end = @breaks.get(index) else return @text[start..]
  @text[start..end].trim_suffix("\r")
}

// What a text's line is, for the claims.
pub spec fn line_in(text: [u8], index: Int) -> [u8]? {
  parts = text.parts('\n')
  line = try parts.get(index)
  if index < parts.size - 1 and line.last() == '\r' { line[..line.size - 1] } else { line }
}

spec fn breaks_in(text: [u8]) -> [Int] {
  claim every at in result { 0 <= at < text.size and text[at] == '\n' }
  claim every i in 1..result.size { result[i - 1] < result[i] }

  last = text.last() else return []
  earlier = breaks_in(text[..text.size - 1])
  if last == '\n' { earlier + [text.size - 1] } else { earlier }
}
