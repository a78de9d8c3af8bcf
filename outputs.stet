// A finished text with its map. Each call that changes one appends it to a new builder, and so do
// those in links.stet.

part of builder

pub data Output { text: Text, map: SourceMap }

// Returns this output with all of its lines indented, apart from empty ones.
pub fn Output.indented(self, indent: Indent) -> Output {
  claim result.cells() == placed([], indent, @cells())
  claim tagged(result.cells()) == tagged(@cells())
  claim every name: Text { result.map.details_of(name) == @brings(name) }

  var out = Builder()
  out.indented(indent, (edit body) => body.append(self))
  proof placing_keeps_tags([], indent, @cells())
  out.finish()
}

// Returns this output between two fragments, which both map to `origin`.
pub fn Output.wrapped(self, opening: Str, closing: Str, origin: Origin? = none) -> Output {
  claim result.cells() == stamped(opening, origin) + @cells() + stamped(closing, origin)
  claim every name: Text { result.map.details_of(name) == @brings(name) }

  var out = Builder()
  proof placing_plainly([], stamped(opening, origin))
  proof placing_plainly(stamped(opening, origin), @cells())
  proof placing_plainly(stamped(opening, origin) + @cells(), stamped(closing, origin))
  out.add(opening, origin)
  out.append(self)
  out.add(closing, origin)
  out.finish()
}

// Returns the text from this offset to the end of its segment or its line.
fn Output.run_at(self, offset: Size, position: Position) -> Str {
  proved require offset < @text.size and position == end_of(@text.bytes[..offset])
  claim not result.is_empty() and is_run(result) and offset + result.size <= @text.size
  claim result.bytes == @text.bytes[offset..offset + result.size]
  claim stamped(result, @map.lookup(position)) == @cells()[offset..offset + result.size]

  end_column = @map.segments.next_column(position)
  run = if end_column is some(end) {
    first_columns(@text[offset..], end - position.column)
  } else {
    first_line(@text[offset..])
  }

  prove every at in 0..run.size {
    cell(run[at], @map.lookup(position)) == @cells()[offset + at]
  } by {
    end_on_same_line(@text, offset, offset + at)
  }

  run
}

// What an output means, for the claims.

internal spec fn Output.cells(self) -> [Cell] { cells_of(@text, @map.segments) }

// An output only brings the details of a source that one of its characters comes from.
internal spec fn Output.brings(self, source: Str) -> Details { @brought_by(@cells(), source) }

internal spec fn Output.brought_by(self, cells: [Cell], source: Str) -> Details {
  if any_comes_from(cells, source) { @map.details_of(source) } else { Details {} }
}
