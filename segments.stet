// The table behind a map. It's written once, from the start of the output to its end.

import ./positions { Origin, Position, Span }

// An Origin whose source and name are indexes into the table's lists.
pub data Tag { source: Size, line: Size, column: Size, name: Size? }

// A segment reaches to the next one, or else to the end of its line.
pub data Segment { start: Position, tag: Tag? }

pub type Segments {
  pub readonly list: List<Segment> = [],
  pub readonly sources: Set<Text> = Set(),
  pub readonly names: Set<Text> = Set(),
}

pub fn Segments.new() -> Segments { Segments {} }

pub fn Segments.origin_at(self, position: Position) -> Origin? { @origin_of(try @tag_at(position)) }

fn Segments.tag_at(self, position: Position) -> Tag? {
  segment = try @list.get(@started_by(position) - 1)
  if segment.start.line == position.line { segment.tag } else { none }
}

// Returns the column where the next segment starts, or none if this line has no more.
pub fn Segments.next_column(self, position: Position) -> Size? {
  @column_on_line(@started_by(position), position.line)
}

// Returns the output that the segment at this index covers.
pub fn Segments.span(self, index: Size) -> Span {
  start = @list[index].start
  Span { start, end_column: @column_on_line(index + 1, start.line) }
}

fn Segments.column_on_line(self, index: Int, line: Size) -> Size? {
  segment = try @list.get(index)
  if segment.start.line == line { segment.start.column } else { none }
}

// Counts the segments that start at this position or before it.
fn Segments.started_by(self, position: Position) -> Size {
  @list.partition_point(segment => not position.is_before(segment.start))
}

pub fn Segments.origin_of(self, tag: Tag) -> Origin {
  name: Text? = if tag.name is some(index) { @names.key_at(index) } else { none }
  Origin { source: @sources.key_at(tag.source), line: tag.line, column: tag.column, name }
}

// Gives this origin to the rest of the line, from `start` on.
pub fn Segments.mark(edit self, start: Position, origin: Origin?) {
  tag: Tag? = if origin is some(known) { @tag_for(known) } else { none }
  @mark_tag(start, tag)
}

pub fn Segments.mark_tag(edit self, start: Position, tag: Tag?) {
  if @list.last() is some(last) and last.start == start { _ = @list.pop() }
  if not is_redundant(@list, Segment { start, tag }) { @list.push(Segment { start, tag }) }
}

fn Segments.tag_for(edit self, origin: Origin) -> Tag {
  source = @add_source(origin.source)
  name: Size? = if origin.name is some(text) { @add_name(text) } else { none }
  Tag { source, line: origin.line, column: origin.column, name }
}

// These return the text's index, and only add it if it's new.
pub fn Segments.add_source(edit self, source: Str) -> Size { intern(edit @sources, source) }
pub fn Segments.add_name(edit self, name: Str) -> Size { intern(edit @names, name) }

fn intern(edit texts: Set<Text>, text: Str) -> Size {
  if texts.position(text) is some(index) { return index }
  texts.add(text)
  texts.size - 1
}

// An untagged segment is kept after a tagged one even if it starts a line, since some readers of an
// encoded map search back into earlier lines.
fn is_redundant(earlier: [Segment], segment: Segment) -> Bool {
  last = earlier.last() else return segment.tag is none
  last.tag == segment.tag and (segment.tag is none or last.start.line == segment.start.line)
}
