import sourcemap { Builder }
import ./helpers { built, origin, picture }

test "nested indentation moves the tags, and has none of its own" {
  output = built((edit out) => {
    out.add_line("if", origin("a"))
    out.indented("  ", (edit body) => {
      body.add_line("do", origin("b"))
      body.indented("\t", (edit inner) => inner.add("one\ntwo\n", origin("c")))
    })

    out.add("end")
  })

  expect output.text == "if\n  do\n  \tone\n  \ttwo\nend"
  expect picture(output) == ["aa", "..bb", "...ccc", "...ccc", "..."]
}

test "an empty line isn't indented" {
  newline = each("\n", "\r\n")
  output = built((edit out) => out.indented("  ", (edit body) => body.add("a\n{newline}b\n")))
  expect output.text == "  a\n{newline}  b\n"
}

test "a line that has already begun isn't indented" {
  output = built((edit out) => {
    out.add("f(")
    out.indented("  ", (edit body) => body.add("a,\nb"))
    out.add(")")
  })

  expect output.text == "f(a,\n  b)"
}

data Unsupported {}

fn give_up(edit out: Builder) {
  out.add_line("partial")
  fail Unsupported {}
}

test "a failure passes through, and ends the indentation" {
  var out = Builder()
  expect out.indented("  ", give_up) fails Unsupported {}
  out.add("next")
  expect out.finish().text == "  partial\nnext"
}

test "a failure in a nested body goes back to the indentation around it" {
  output = built((edit out) => out.indented("> ", (edit body) => {
    expect body.indented("  ", give_up) fails Unsupported {}
    body.add("next", origin("a"))
  }))

  expect output.text == ">   partial\n> next"
  expect picture(output) == ["...........", "..aaaa"]
}
