import sourcemap { Output }
import ./helpers { built, origin, picture }

fn sum() -> Output {
  built((edit out) => {
    out.add("x", origin("a"))
    out.add(" +\n")
    out.add("😀y", origin("b"))
  })
}

test "an appended output keeps its origins, wherever it lands" {
  output = built((edit out) => {
    out.add("f(", origin("c"))
    out.indented("  ", (edit body) => body.append(sum()))
    out.append(sum())
  })

  expect output.text == "f(x +\n  😀yx +\n😀y"
  expect picture(output) == ["cca..", "..bbba..", "bbb"]
}

test "a wrapper is untagged unless it's given an origin" {
  expect sum().wrapped("(", ")").text == "(x +\n😀y)"
  expect picture(sum().wrapped("(", ")")) == [".a..", "bbb."]
  expect picture(sum().wrapped("(", ")", origin("c"))) == ["ca..", "bbbc"]
}

test "a finished output can be indented and wrapped again and again" {
  output = sum().indented("  ").wrapped("do\n", "\nend").indented("// ")
  expect output.text == "// do\n//   x +\n//   😀y\n// end"
  expect picture(output) == [".....", ".....a..", ".....bbb", "......"]
}

test "a map that reaches past its text tags nothing that follows" {
  output = built((edit out) => {
    out.append(Output { text: "x", map: sum().map })
    out.add(" +\n😀y")
  })

  expect picture(output) == ["a..", "..."]
}
