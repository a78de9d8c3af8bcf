// A source's text, with an index that finds a line without reading the others.

// `breaks` has the offset of each LF.
pub type Lines { pub readonly text: Text, breaks: List<Size> }

pub fn Lines.new(take text: Text) -> Lines {
  var breaks = List<Size>()
  for at, byte in text.bytes {
    if byte == '\n' { breaks.push(at) }
  }

  Lines { text, breaks }
}

// Returns the line without its LF, or a CR just before that. The last line has no LF.
pub fn Lines.line(self, index: Size) -> Str? {
  start = if index == 0 { 0 } else { (try @breaks.get(index - 1)) + 1 }
  end = @breaks.get(index) else return @text[start..]
  @text[start..end].trim_suffix("\r")
}
