// Joins fragments into a text and its map.

part outputs, links, proofs/links

import codec
import ./carrying { Carrier }
import ./cells {
  Cell, any_comes_from, cell, cells_of, characters_advance, copied, copied_lines, copying_a_run,
  end_after_run, end_of, end_on_same_line, margin, place_after, placed, placing_a_run,
  placing_in_parts, placing_keeps_tags, placing_plainly, separator, stamped, tagged,
}
import ./details { Details }
import ./drafts { Draft }
import ./maps { SourceMap }
import ./positions { Origin, Position, columns_for, width }
import ./runs { first_columns, first_line, is_run }
import ./segments { Segments, Tag }

// What one level of indentation adds to a line, such as spaces, a tab or "// ".
pub type Indent = Text where not it.has('\n')

pub type Builder {
  text: Text,
  end: Position,
  internal readonly draft: Draft,
  internal readonly indentation: Indent,
}
  claim @end == end_of(@text) and @draft.segments.ends_by(@end)
  claim every pub method { @indentation == old @indentation }

  // What's been written keeps its text and its origins. A body can put another builder in this
  // one's place, so `indented` has its own law, in proved.stet.
  claim every pub method except [indented] { (old self).cells().is_prefix_of(@cells()) }
  claim every pub method except [indented, append, add_source_text, ignore_source] {
    identical(@draft.catalog, old @draft.catalog)
  }

// The claims describe a builder as its bytes, each with the origin that a lookup gives.
internal spec fn Builder.cells(self) -> [Cell] { cells_of(@text, @draft.segments) }

pub fn Builder.new() -> Builder {
  claim result.cells() == []
    and result.indentation == ""
    and result.draft.catalog.by_name.is_empty()

  Builder { text: "", end: Position { line: 0, column: 0 }, draft: Draft(), indentation: "" }
}

// Appends a fragment, which may have several lines. All of it maps to `origin`.
pub fn Builder.add(edit self, fragment: Str, origin: Origin? = none) {
  claim @cells() == placed((old self).cells(), @indentation, stamped(fragment, origin))

  if fragment.is_empty() { return }
  spec (page, cells) = (@cells(), stamped(fragment, origin))
  tag: Tag? = if origin is some(known) { @tag_for(known) } else { none }
  var done = 0
  while done < fragment.size {
    // Placing a line at a time comes to the same as placing a byte at a time.
    invariant 0 <= done <= cells.size and @cells() == placed(page, @indentation, cells[..done])

    line = first_line(fragment[done..])
    @write_indented(line, tag)
    prove stamped(line, origin) == cells[done..done + line.size]
    proof placing_in_parts(page, @indentation, cells, done, done + line.size)
    done += line.size
  }
}

// Appends a fragment, and then an untagged line break.
pub fn Builder.add_line(edit self, fragment: Str = "", origin: Origin? = none) {
  claim @cells()
    == placed((old self).cells(), @indentation, stamped(fragment, origin)) + stamped("\n", none)

  @add(fragment, origin)
  @add("\n")
}

// Appends text that was copied unchanged from `start` in a source. Each character maps to its own
// line and column there, and only the first has the name. It panics if one would be past 2^56.
pub fn Builder.add_copied(edit self, text: Str, start: Origin) {
  claim @cells() == placed((old self).cells(), @indentation, copied(text, start))

  // As a `require`, this would give every caller a slow-guard warning.
  if not fits_in_source(text, start) { panic("the copy runs past the largest line or column") }
  if text.is_empty() { return }
  spec (page, cells) = (@cells(), copied(text, start))
  first = @tag_for(start)
  var done = 0, position = Position { line: 0, column: 0 }
  while done < text.size {
    // The position is in the copied text, so the builder's indentation doesn't count.
    invariant 0 <= done <= text.size and position == end_of(text.bytes[..done])
    invariant @cells() == placed(page, @indentation, cells[..done])
    invariant @draft.segments.resolve(first) == start

    character = first_columns(text[done..], 1)
    if done == 0 {
      @write_indented(character, first)
    } else {
      column = if position.line == 0 { start.column + position.column } else { position.column }
      @write_indented(character, Tag {
        ..first,
        line: start.line + position.line,
        column,
        name: none,
      })
    }

    prove stamped(character, place_after(start, text.bytes[..done]))
      == cells[done..done + character.size]
    proof placing_in_parts(page, @indentation, cells, done, done + character.size)
    proof end_after_run(text, done, done + character.size)
    position = position.after(character)
    done += character.size
  }
}

// Whether each line and column that the text takes, from `start` on, is one that an Origin can
// hold.
fn fits_in_source(text: Str, start: Origin) -> Bool {
  last_line = start.line + text.trim_suffix("\n").count("\n")
  last_column = start.column + width(first_line(text)) - 1
  max(last_line, last_column) <= Size.largest()
}

test "a copy fits unless it runs past the largest line or column" {
  start = Origin { source: "s", line: Size.largest() - 1, column: Size.largest() - 1 }
  expect fits_in_source(each("", "é\n", "😀", "a\nlonger\n"), start)
  expect not fits_in_source(each("abc", "\u{fffd}\u{0}\n", "a\n\n\n", "a\nb\nc"), start)
}

// Appends copied text with one segment for each line. All of its first line maps to `start`, and
// all of each later one to the beginning of its own line in the source.
pub fn Builder.add_copied_lines(edit self, text: Str, start: Origin) {
  claim @cells() == placed((old self).cells(), @indentation, copied_lines(text, start))

  if text.is_empty() { return }
  spec (page, cells) = (@cells(), copied_lines(text, start))
  first = @tag_for(start)
  var done = 0, index = 0
  while done < text.size {
    invariant 0 <= done <= cells.size and @cells() == placed(page, @indentation, cells[..done])
    invariant done == text.size or index == text.bytes[..done].count(byte => byte == '\n')
    invariant @draft.segments.resolve(first) == start

    line = first_line(text[done..])
    if index == 0 {
      @write_indented(line, first)
    } else {
      @write_indented(line, Tag { ..first, line: start.line + index, column: 0, name: none })
    }

    proof copying_a_run(text, start, done, done + line.size)
    proof placing_in_parts(page, @indentation, cells, done, done + line.size)
    done += line.size
    index += 1
  }
}

// Appends an untagged space, or a line break if the first line of `next` would then reach past
// `line_width` columns. It appends nothing at the start of a line, and never appends `next` itself.
pub fn Builder.space_or_break(edit self, next: Str, line_width: Size) {
  claim @cells() == (old self).cells() + stamped(separator(old @text, next, line_width), none)
  claim tagged(@cells()) == tagged((old self).cells())

  if @is_at_line_start() { return }
  needed = 1 + width(next.cut('\n').0.trim_suffix("\r"))
  @add(if @end.column + needed <= line_width { " " } else { "\n" })
}

// Appends a text that already has a map, and keeps its origins. The sources that its characters
// come from bring their texts and marks.
pub fn Builder.append(edit self, output: Output) {
  claim @cells() == placed((old self).cells(), @indentation, output.cells())
  claim every name: Text {
    @draft.catalog.details_of(name)
      == (old @draft.catalog).details_of(name).met(output.brings(name))
  }

  var carrier = Carrier(output.map)
  @append_lines(output, 0, output.text.size, 0, edit carrier)
}

// Appends the whole lines between two offsets of an output's text. `line` is the first one's index.
// Calls for the same output share a carrier, so that its long names aren't read again for each.
fn Builder.append_lines(
  edit self,
  output: Output,
  start: Size,
  end: Size,
  line: Size,
  edit carrier: Carrier,
) {
  proved require start <= end <= output.text.size
  proved require carrier.is_plain_for(output.map) and carrier.agrees_with(@draft)
  proved require end_of(output.text.bytes[..start]) == Position { line, column: 0 }
  proved require end == output.text.size or (end > 0 and output.text[end - 1] == '\n')

  spec cells = output.cells()[start..end]
  claim @cells() == placed((old self).cells(), @indentation, cells)
  claim @indentation == old @indentation
    and carrier.is_plain_for(output.map)
    and carrier.agrees_with(@draft)
  claim every name: Text {
    @draft.catalog.details_of(name)
      == (old @draft.catalog).details_of(name).met(output.brought_by(cells, name))
  }

  spec page = @cells()
  var done = start, position = Position { line, column: 0 }
  while done < end {
    // The position is in the appended text, where its own map applies.
    invariant start <= done <= end and position == end_of(output.text.bytes[..done])
    invariant @cells() == placed(page, @indentation, cells[..done - start])
    invariant carrier.is_plain_for(output.map) and carrier.agrees_with(@draft)
    invariant every name: Text {
      @draft.catalog.details_of(name)
        == (old @draft.catalog).details_of(name).met(output.brought_by(cells[..done - start], name))
    }

    run = output.run_at(done, position)
    spec before = @cells()
    tag = carrier.carry_at(position, edit @draft)
    prove @cells() == before
    @write_indented(run, tag)
    proof placing_in_parts(page, @indentation, cells, done - start, done - start + run.size)
    proof end_after_run(output.text, done, done + run.size)
    position = position.after(run)
    done += run.size
  }
}

// Indents each line that `body` starts, apart from empty ones. Calls can be nested. If `body`
// fails, what it has added stays, and the indentation ends.
pub fn Builder.indented<E>(edit self, indent: Indent, body: fn(edit Builder) fails E) fails E {
  outer = @indentation
  @indentation = outer + indent
  body(edit self) catch problem {
    @indentation = outer
    fail problem
  }

  @indentation = outer
}

// Gives a source its text, before or after its fragments. A second, different text is a clash.
pub fn Builder.add_source_text(edit self, source: Str, take text: Text) {
  claim @draft.catalog.is_with(old @draft.catalog, source, Details.of_text(old text))
  claim @cells() == (old self).cells()

  @draft.catalog.add(source, Details.of_text(text))
}

// Marks a source as one that a debugger should skip.
pub fn Builder.ignore_source(edit self, source: Str) {
  claim @draft.catalog.is_with(old @draft.catalog, source, Details { is_ignored: true })
  claim @cells() == (old self).cells()

  @draft.catalog.add(source, Details { is_ignored: true })
}

// The map keeps texts and marks only for the sources that some position maps to.
pub fn Builder.finish(take self) -> Output {
  claim result.cells() == (old self).cells()
  claim result.map.keeps_from(old @draft.catalog)
  claim every name: Text {
    if any_comes_from(result.cells(), name) { result.map.maps_to(name) }
  }

  claim every position: Position {
    if not position.is_before(end_of(result.text)) { result.map.lookup(position) is none }
  }

  // Text that someone appends later, such as a link to the map, mustn't inherit the last origin.
  @draft.segments.tag_rest_of_line(@end, none)
  prove every at in 0..@text.size { @cells()[at] == (old self).cells()[at] } by {
    if columns_for(@text[at]) > 0 { characters_advance(@text, at) }
  }

  Output { text: @text, map: SourceMap.of(@draft) }
}

// Only call this for text that isn't empty, so that sources are listed in the order of first use.
fn Builder.tag_for(edit self, origin: Origin) -> Tag {
  claim @draft.segments.resolve(result) == origin and @cells() == (old self).cells()

  @draft.segments.tag_for(origin)
}

// Writes the run, after the indentation if it starts a line. Indentation waits for a line's first
// byte, so that an empty line gets no trailing spaces.
fn Builder.write_indented(edit self, run: Str, tag: Tag?) {
  proved require not run.is_empty() and is_run(run) and @draft.segments.can_resolve(tag)

  spec origin = (old @draft.segments).resolve(tag)
  claim @cells() == placed((old self).cells(), @indentation, stamped(run, origin))
  claim @indentation == old @indentation and @draft.segments.has_labels_of(old @draft.segments)

  proof placing_a_run(@cells(), @indentation, stamped(run, origin))
  if @is_at_line_start() and not @indentation.is_empty() and run[0] != '\n' and run[0] != '\r' {
    @write_verbatim(@indentation, none)
  }

  @write_verbatim(run, tag)
}

fn Builder.is_at_line_start(self) -> Bool { @text.is_empty() or @text.bytes.last() == '\n' }

// Writes the run where the text ends, with no indentation.
fn Builder.write_verbatim(edit self, run: Str, tag: Tag?) {
  proved require not run.is_empty() and is_run(run) and @draft.segments.can_resolve(tag)

  spec origin = (old @draft.segments).resolve(tag)
  claim @cells() == (old self).cells() + stamped(run, origin)
  claim @indentation == old @indentation and @draft.segments.has_labels_of(old @draft.segments)

  spec start = @text.size
  @draft.segments.tag_rest_of_line(@end, tag)
  @text.add(run)
  @end = @end.after(run)

  proof end_after_run(@text, start, @text.size)

  // The earlier characters all start before the old end, and the new ones are on its line.
  prove every at in 0..start {
    cells_of(@text, @draft.segments)[at] == (old self).cells()[at]
  } by {
    prove @text.bytes[..at] == (old @text).bytes[..at]
    if columns_for(@text[at]) > 0 { characters_advance(old @text, at) }
  }

  prove every at in start..@text.size {
    cells_of(@text, @draft.segments)[at] == cell(run[at - start], origin)
  } by {
    end_on_same_line(@text, start, at)
  }
}
