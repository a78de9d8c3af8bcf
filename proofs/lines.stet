// Steps in the proof that the index finds the lines that splitting would.

part of lines

proof fn splitting_at_the_last_break(text: [u8]) {
  spec breaks = breaks_in(text)
  claim if breaks.last() is some(at) {
    breaks_in(text[..at]) == breaks[..breaks.size - 1] and not text[at + 1..].has('\n')
  } else {
    not text.has('\n')
  }

  if text.size > 0 { splitting_at_the_last_break(text[..text.size - 1]) }
}

proof fn parts_lie_between_breaks(text: [u8], index: Size) {
  decreases text.size

  spec (parts, breaks) = (text.parts('\n'), breaks_in(text))
  claim parts.size == breaks.size + 1
  claim if index < parts.size {
    parts[index] == text[(breaks.get(index - 1) else -1) + 1..(breaks.get(index) else text.size)]
  }

  splitting_at_the_last_break(text)
  if breaks.last() is some(at) {
    parts_lie_between_breaks(text[..at], index)
    prove text == text[..at] + ['\n'] + text[at + 1..]
  }
}
