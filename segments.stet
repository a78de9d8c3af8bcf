// The table behind a map. It's written once, from the start of the output to its end.
//
// A label is the name of a source or of a fragment. The table keeps each one once, in `sources` or
// `names`. It never holds a source's text, which is in details.stet.

part unused, proofs/segments, proofs/unused

import ./positions { Origin, Position, Span }

// An Origin whose source and name are indexes into the table's lists.
pub data Tag { source: Size, line: Size, column: Size, name: Size? }

pub fn Tag.position(self) -> Position { Position { line: @line, column: @column } }

// `sources` and `names` give the new index for each old one.
pub fn Tag.renumbered(self, sources: [Size], names: [Size]) -> Tag {
  proved require is_listed(self, sources.size, names.size)

  Tag { ..self, source: sources[@source], name: @name.map(index => names[index]) }
}

// A segment reaches to the next one, or else to the end of its line.
pub data Segment { start: Position, tag: Tag? }

pub type Segments {
  pub readonly list: List<Segment> = [],
  pub readonly sources: Set<Text> = Set(),
  pub readonly names: Set<Text> = Set(),
}
  claim is_ascending(@list) and has_no_gaps(@list)
  claim every segment in @list { is_listed(segment.tag, @sources.size, @names.size) }

pub fn Segments.new() -> Segments {
  claim result.list.is_empty() and result.label_bytes() == 0

  Segments {}
}

pub fn Segments.origin_at(self, position: Position) -> Origin? {
  claim result == @lookup(position)

  @origin_of(try @tag_at(position))
}

pub fn Segments.tag_at(self, position: Position) -> Tag? {
  claim result == tag_in(@list, position)

  started = @started_by(position)
  proof tag_is_last_started(@list, position, started)
  segment = try @list.get(started - 1)
  if segment.start.line == position.line { segment.tag } else { none }
}

// Returns the column where the next segment starts, or none if this line has no more.
pub fn Segments.next_column(self, position: Position) -> Size? {
  claim if result is some(column) { column > position.column }
  claim every later: Position {
    if Span { start: position, end_column: result }.has(later) {
      @lookup(later) == @lookup(position)
    }
  }

  started = @started_by(position)
  proof tag_is_last_started(@list, position, started)
  prove every later: Position {
    if splits_at(@list, later, started) and later.line == position.line {
      tag_in(@list, later) == tag_in(@list, position)
    }
  }

  @column_on_line(started, position.line)
}

// Returns the output that the segment at this index covers.
pub fn Segments.span(self, index: Size) -> Span {
  require index < @list.size
  claim result.start == @list[index].start
  claim every position: Position { result.has(position) == covers(@list, index, position) }

  start = @list[index].start
  Span { start, end_column: @column_on_line(index + 1, start.line) }
}

fn Segments.column_on_line(self, index: Int, line: Size) -> Size? {
  segment = try @list.get(index)
  if segment.start.line == line { segment.start.column } else { none }
}

// Counts the segments that start at this position or before it.
fn Segments.started_by(self, position: Position) -> Size {
  claim splits_at(@list, position, result)

  @list.partition_point(segment => not position.is_before(segment.start))
}

fn Segments.origin_of(self, tag: Tag) -> Origin {
  require @can_resolve(tag)
  claim some(result) == @resolve(tag)

  name: Text? = if tag.name is some(index) { @names.key_at(index) } else { none }
  Origin { source: @sources.key_at(tag.source), line: tag.line, column: tag.column, name }
}

// Gives this tag to the rest of the line, from `start` on.
pub fn Segments.tag_rest_of_line(edit self, start: Position, tag: Tag?) {
  require @ends_by(start), @can_resolve(tag)
  claim @ends_by(start) and @is_closed() == (tag is none)
  claim @has_labels_of(old self)
  claim every position: Position {
    tag_in(@list, position)
      == if position.is_before(start) {
        tag_in(old @list, position)
      } else if position.line == start.line {
        tag
      } else {
        none
      }
  }

  if @list.last() is some(last) and last.start == start { _ = @list.pop() }

  // A tag has to be ended at the start of the next line, for readers that search back through
  // lines.
  if @list.last() is some(last) and last.tag is not none and last.start.line < start.line {
    next_line = Position { line: last.start.line + 1, column: 0 }
    if next_line != start { @list.push(Segment { start: next_line, tag: none }) }
  }

  if not is_redundant(@list, Segment { start, tag }) { @list.push(Segment { start, tag }) }
}

// Whether no segment starts after this position.
pub fn Segments.ends_by(self, position: Position) -> Bool {
  @list.last() is not some(last) or not position.is_before(last.start)
}

// This reads the origin's source and name, so call it once for all the segments that share them.
pub fn Segments.tag_for(edit self, origin: Origin) -> Tag {
  claim @resolve(result) == origin and @list == old @list
  claim every position: Position { @lookup(position) == (old self).lookup(position) }

  source = @add_source(origin.source)
  name: Size? = if origin.name is some(label) { @add_name(label) } else { none }
  Tag { source, line: origin.line, column: origin.column, name }
}

// These return the label's index, and only add it if it's new.
pub fn Segments.add_source(edit self, source: Str) -> Size { intern(edit @sources, source) }
pub fn Segments.add_name(edit self, name: Str) -> Size { intern(edit @names, name) }

fn intern(edit labels: Set<Text>, label: Str) -> Size {
  claim result < labels.size and labels.key_at(result) == label
  claim starts_with(labels, old labels) and size_of(labels) <= size_of(old labels) + label.size

  if labels.position(label) is some(index) { return index }
  labels.add(label)
  labels.size - 1
}

// An untagged segment is kept after a tagged one even if it starts a line, since some readers of an
// encoded map search back into earlier lines.
fn is_redundant(earlier: [Segment], segment: Segment) -> Bool {
  last = earlier.last() else return segment.tag is none
  last.tag == segment.tag and (segment.tag is none or last.start.line == segment.start.line)
}

// Whether the tag's indexes are in this table's lists.
pub fn Segments.can_resolve(self, tag: Tag?) -> Bool { is_listed(tag, @sources.size, @names.size) }

fn is_listed(tag: Tag?, source_count: Size, name_count: Size) -> Bool {
  known = tag else return true
  known.source < source_count and (known.name is not some(name) or name < name_count)
}

// What a table means, for the claims.

pub spec fn Segments.lookup(self, position: Position) -> Origin? {
  @resolve(tag_in(@list, position))
}

// Whether some position maps to this source.
pub spec fn Segments.maps_to(self, source: Str) -> Bool {
  any position: Position {
    @lookup(position) is some(origin) and origin.source == source
  }
}

// Whether some position has this name.
pub spec fn Segments.uses_name(self, name: Str) -> Bool {
  any position: Position { @lookup(position) is some(origin) and origin.name == name }
}

pub spec fn Segments.lists_just_what_it_uses(self) -> Bool {
  (every source: Text { @sources.has(source) == @maps_to(source) })
    and every name in @names { @uses_name(name) }
}

// A position has the tag of the last segment that starts by then, if that's on the same line.
pub spec fn tag_in(list: [Segment], position: Position) -> Tag? {
  claim result is none or any segment in list { segment.tag == result }

  last = list.last() else return none
  if position.is_before(last.start) { return tag_in(list[..list.size - 1], position) }
  if last.start.line == position.line { last.tag } else { none }
}

pub spec fn Segments.resolve(self, tag: Tag?) -> Origin? {
  known = try tag
  if not is_listed(tag, @sources.size, @names.size) { return none }
  name: Text? = if known.name is some(index) { @names.key_at(index) } else { none }
  Origin { source: @sources.key_at(known.source), line: known.line, column: known.column, name }
}

pub spec fn is_ascending(list: [Segment]) -> Bool {
  every i in 0..list.size {
    every j in 0..i { list[j].start.is_before(list[i].start) }
  }
}

// Whether each tag that's followed by a segment is ended by the start of the next line.
pub spec fn has_no_gaps(list: [Segment]) -> Bool {
  every i in 1..list.size {
    list[i - 1].tag is none
      or list[i].start.line == list[i - 1].start.line
      or (list[i].start.line == list[i - 1].start.line + 1 and list[i].start.column == 0)
  }
}

pub spec fn Segments.has_labels_of(self, other: Segments) -> Bool {
  identical(@sources, other.sources) and identical(@names, other.names)
}

// Whether it only differs from the other table in having more sources or names.
pub spec fn Segments.only_adds_labels_to(self, other: Segments) -> Bool {
  @list == other.list and starts_with(@sources, other.sources) and starts_with(@names, other.names)
}

spec fn starts_with(labels: Set<Text>, first: Set<Text>) -> Bool {
  labels.size >= first.size
    and every index in 0..first.size { labels.key_at(index) == first.key_at(index) }
}

// How many bytes its labels have in all.
pub spec fn Segments.label_bytes(self) -> Int { size_of(@sources) + size_of(@names) }
spec fn size_of(labels: Set<Text>) -> Int { labels.keys().sum(label => label.size) }

// Whether the last tag has been ended.
pub spec fn Segments.is_closed(self) -> Bool { @list.last()?.tag is none }

// Whether just the first `count` segments start at this position or before it.
pub spec fn splits_at(list: [Segment], position: Position, count: Int) -> Bool {
  0 <= count <= list.size
    and every i in 0..list.size { position.is_before(list[i].start) == (i >= count) }
}

pub spec fn covers(list: [Segment], index: Int, position: Position) -> Bool {
  index > -1 and splits_at(list, position, index + 1) and list[index].start.line == position.line
}
