// Steps in the proofs about linking.

part of builder

proof fn escaping(url: [u8]) {
  claim url.percent_encoded(kept_in_url, false) == escaped(url)

  if url.size > 0 { escaping(url[1..]) }
}

proof fn skipping_blanks(line: [u8], count: Int) {
  require 0 <= count <= line.size, every at in 0..count { line[at] is ' ' | '\t' }
  decreases count
  claim reads_as_link(line) == reads_as_link(line[count..])

  if count > 0 { skipping_blanks(line[1..], count - 1) }
}

proof fn a_break_makes_no_link(line: [u8]) {
  claim reads_as_link(line + ['\n']) == reads_as_link(line)

  if line.size > 0 {
    a_break_makes_no_link(line[1..])
    prove (line + ['\n'])[1..] == line[1..] + ['\n']
  }
}

proof fn taking_a_line(line: [Cell], rest: [Cell]) {
  require line.size > 0, is_run(bytes_of(line))
  require rest.size == 0 or line[line.size - 1].byte == '\n'
  claim without_links(line + rest)
    == if reads_as_link(bytes_of(line)) { without_links(rest) } else { line + without_links(rest) }

  spec all = line + rest
  prove every at in 0..line.size - 1 { all[at].byte == bytes_of(line)[at] }
  prove (all.find_where(each => each.byte == '\n') else all.size - 1) + 1 == line.size
  prove all[..line.size] == line and all[line.size..] == rest
}

proof fn parts_after_whole_lines(text: [u8], more: [u8]) {
  require is_whole_lines(text)

  spec parts = text.parts('\n')
  claim (text + more).parts('\n') == parts[..parts.size - 1] + more.parts('\n')

  if text.size > 0 {
    lines = text[..text.size - 1]
    parts_join(lines, '\n', [])
    parts_join(lines, '\n', more)
    prove text == lines + ['\n'] + [] and text + more == lines + ['\n'] + more
  }
}

proof fn adding_a_line(text: [u8], line: [u8]) {
  require has_no_link(text), is_whole_lines(text), is_run(line), not reads_as_link(line)
  claim has_no_link(text + line)

  parts_after_whole_lines(text, line)
  if line.last() == '\n' {
    words = line[..line.size - 1]
    parts_join(words, '\n', [])
    a_break_makes_no_link(words)
    prove line == words + ['\n'] + [] and line == words + ['\n']
  } else {
    parts_one(line, '\n')
  }
}

proof fn adding_the_link(text: [u8], url: [u8]) {
  require has_no_link(text), is_whole_lines(text), not url.has('\n')
  claim ends_with_its_only_link(text + link_line(url))

  words = link_start.bytes + url
  parts_after_whole_lines(text, link_line(url))
  parts_join(words, '\n', [])
  prove link_line(url) == words + ['\n'] + []
  prove link_line(url).parts('\n') == [words, []]
  prove reads_as_link(words) and not reads_as_link([])
}

proof fn adding_untagged_text(text: [u8], start: Int, segments: Segments) {
  require text.size <= 1 << 48, 0 <= start <= text.size
  require every position: Position {
    position.is_before(end_of(text[..start])) or segments.lookup(position) is none
  }

  claim not end_of(text).is_before(end_of(text[..start]))
  claim cells_of(text, segments) == cells_of(text[..start], segments) + stamped(text[start..], none)

  if start < text.size {
    prove text[..text.size - 1][..start] == text[..start]
    adding_untagged_text(text[..text.size - 1], start, segments)
  }
}

// Removing links a second time takes off the new link, and nothing else.
internal proof fn linking_again(cells: [Cell], url: [u8]) {
  require not url.has('\n')

  spec link = stamped(link_line(url), none)
  claim without_links(before_link(cells) + link) == before_link(cells)
  claim before_link(before_link(cells) + link) == before_link(cells)

  kept_lines_stay(cells, link)
  prove bytes_of(link) == link_line(url)
  prove reads_as_link(link_line(url))
  taking_a_line(link, [])
  prove link + [] == link
}

proof fn kept_lines_stay(cells: [Cell], more: [Cell]) {
  decreases cells.size
  claim without_links(before_link(cells) + more) == before_link(cells) + without_links(more)

  if cells.size > 0 {
    end = (cells.find_where(each => each.byte == '\n') else cells.size - 1) + 1
    (line, rest) = (cells[..end], cells[end..])
    kept_lines_stay(rest, more)
    if reads_as_link(bytes_of(line)) {
      prove before_link(cells) == before_link(rest)
    } else if line[end - 1].byte == '\n' {
      prove before_link(cells) == line + before_link(rest)
      taking_a_line(line, before_link(rest) + more)
      prove before_link(cells) + more == line + (before_link(rest) + more)
    } else {
      ended = line + stamped("\n", none)
      prove before_link(cells) == ended
      prove bytes_of(ended) == bytes_of(line) + ['\n']
      a_break_makes_no_link(bytes_of(line))
      taking_a_line(ended, more)
    }
  }
}
