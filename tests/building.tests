import sourcemap { Builder }
import ./driver { real_output }
import ./helpers { at, built, origin, picture }
import ./models/builder { Step, model_output }
import ./models/pages { columns_of, text_of }

test "a fragment maps to its whole origin" {
  total = origin("sum.calc", 3, 7, "total")
  output = built((edit out) => {
    out.add("let ")
    out.add("t", total)
  })

  expect output.text == "let t"
  expect output.map.origin_at(at(0, 4)) == total
}

test "untagged text takes no neighbor's origin" {
  output = built((edit out) => {
    out.add("(")
    out.add("one", origin("a"))
    out.add(" + ")
    out.add("two\n", origin("b"))
    out.add(")")
  })

  expect picture(output) == [".aaa...bbb", "."]
}

test "each line of a fragment maps to the fragment's origin" {
  output = built((edit out) => out.add("if\n\nend", origin("a", 5, 2)))
  for position in [at(0, 0), at(0, 2), at(1, 0), at(2, 2)] {
    expect output.map.origin_at(position) == origin("a", 5, 2)
  }
}

test "an empty fragment tags nothing" {
  output = built((edit out) => {
    out.add("", origin("a"))
    out.add("x")
    out.add("", origin("b"))
  })

  expect picture(output) == ["."]
  expect output.map.origin_at(at(0, 1)) is none
}

test "a column is a UTF-16 code unit" {
  output = built((edit out) => {
    out.add("é😀", origin("a"))
    out.add("€", origin("b"))
  })

  expect picture(output) == ["aaab"]
}

test "nothing maps past an untagged line break, or past the end of the text" {
  output = built((edit out) => {
    out.add_line("one", origin("a"))
    out.add("two", origin("b"))
  })

  expect output.map.origin_at(each(at(0, 3), at(0, 99), at(1, 3), at(2, 0))) is none
}

test "an empty builder makes an empty text" {
  output = Builder().finish()
  expect output.text == "" and output.map.origin_at(at(0, 0)) is none
}

test "each copied line maps to its own line in the source" {
  output = built((edit out) => out.add_copied_lines("one\ntwo\nthree", origin("a", 10, 4, "raw")))
  expect output.map.origin_at(at(0, 2)) == origin("a", 10, 4, "raw")
  expect output.map.origin_at(at(1, 0)) == origin("a", 11, 0)
  expect output.map.origin_at(at(2, 4)) == origin("a", 12, 0)
}

test "a long line breaks between fragments, and a fragment that's too long stays whole" {
  output = built((edit out) => out.indented("  ", (edit body) => {
    for word in ["aaa", "bb", "c", "dddddddddd", "e"] {
      body.space_or_break(word, 8)
      body.add(word, origin(word[..1]))
    }
  }))

  expect output.text == "  aaa bb\n  c\n  dddddddddd\n  e"
  expect picture(output) == ["..aaa.bb", "..c", "..dddddddddd", "..e"]
}

test "only the first line of the next fragment has to fit" {
  output = built((edit out) => {
    out.add("ab")
    out.space_or_break(each("😀\nlonger", "cd\r\nlonger"), 5)
  })

  expect output.text == "ab "
}

test "the text and every character's origin are the model's" (steps: List<Step>) {
  output = real_output(steps)
  page = model_output(steps)
  expect output.text == text_of(page)
  for (position, expected) in columns_of(page) { expect output.map.origin_at(position) == expected }
}
