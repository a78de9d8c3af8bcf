// Steps in the proofs about linking.

part of builder

proof fn escaping(url: [u8]) {
  claim url.percent_encoded(kept_in_url, false) == escaped(url)

  if url.size > 0 { escaping(url[1..]) }
}

proof fn a_break_makes_no_link(line: [u8]) {
  claim starts_like_link(line + ['\n']) == starts_like_link(line)
  claim line.last() == '\n' or reads_as_link(line + ['\n']) == reads_as_link(line)

  if line.size > 0 { a_break_makes_no_link(line[1..]) }
}

proof fn a_plain_url_makes_a_link(url: [u8]) {
  require is_plain_url(url)

  spec words = "//# sourceMappingURL=".bytes + url
  claim reads_as_link(words) and reads_as_link(link_line(url)) and not words.has('\n')
}

proof fn taking_a_line(line: [Cell], rest: [Cell]) {
  require line.size > 0, is_run(bytes_of(line))
  require rest.size == 0 or line[line.size - 1].byte == '\n'
  claim without_links(line + rest)
    == if reads_as_link(bytes_of(line)) { without_links(rest) } else { line + without_links(rest) }
}

proof fn keeping_the_first_line(cells: [Cell]) {
  require cells.size > 0

  spec (line, rest) = (cells[..first_line_size(cells)], cells[first_line_size(cells)..])
  claim reads_as_link(bytes_of(ended(line))) == reads_as_link(bytes_of(line))
  claim is_run(bytes_of(ended(line))) and ended(line).last()?.byte == '\n'
  claim before_link(cells)
    == if reads_as_link(bytes_of(line)) {
      before_link(rest)
    } else {
      ended(line) + before_link(rest)
    }

  a_break_makes_no_link(bytes_of(line))
  prove bytes_of(line + stamped("\n", none)) == bytes_of(line) + ['\n']
}

proof fn no_link_is_kept(cells: [Cell]) {
  decreases cells.size
  claim has_no_link(bytes_of(before_link(cells)))

  if cells.size > 0 {
    (line, rest) = (cells[..first_line_size(cells)], cells[first_line_size(cells)..])
    no_link_is_kept(rest)
    keeping_the_first_line(cells)
    if not reads_as_link(bytes_of(line)) {
      text = bytes_of(ended(line))
      words = text[..text.size - 1]
      a_break_makes_no_link(words)
      prove bytes_of(before_link(cells)) == words + ['\n'] + bytes_of(before_link(rest))
    }
  }
}

proof fn adding_the_link(text: [u8], url: [u8]) {
  require has_no_link(text), is_whole_lines(text), is_plain_url(url)
  claim ends_with_its_only_link(text + link_line(url))
}

proof fn adding_untagged_text(text: [u8], start: Int, segments: Segments) {
  require text.size <= 1 << 48, 0 <= start <= text.size
  require every position: Position {
    position.is_before(end_of(text[..start])) or segments.lookup(position) is none
  }

  claim not end_of(text).is_before(end_of(text[..start]))
  claim cells_of(text, segments) == cells_of(text[..start], segments) + stamped(text[start..], none)

  if start < text.size { adding_untagged_text(text[..text.size - 1], start, segments) }
}

// Removing links a second time takes off the new link, and nothing else.
internal proof fn linking_again(cells: [Cell], url: [u8]) {
  require is_plain_url(url)

  spec link = stamped(link_line(url), none)
  claim without_links(before_link(cells) + link) == before_link(cells)
  claim before_link(before_link(cells) + link) == before_link(cells)

  a_plain_url_makes_a_link(url)
  kept_lines_stay(cells, link)
}

proof fn kept_lines_stay(cells: [Cell], more: [Cell]) {
  decreases cells.size
  claim without_links(before_link(cells) + more) == before_link(cells) + without_links(more)

  if cells.size > 0 {
    (line, rest) = (cells[..first_line_size(cells)], cells[first_line_size(cells)..])
    kept_lines_stay(rest, more)
    keeping_the_first_line(cells)
    taking_a_line(ended(line), before_link(rest) + more)
  }
}
