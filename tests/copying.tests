import sourcemap { Output, SourceMap, Span }
import ./driver { real_output }
import ./helpers { at, built, origin }
import ./models/builder { Margin, Step }

test "a copied and chained line keeps the origin of each fragment" {
  first = built((edit out) => {
    out.add("x", origin("a", 0, 0, "price"))
    out.add(" + ")
    out.add("y", origin("b", 7, 2))
  })

  map = built((edit out) => out.add_copied(first.text, origin("m"))).map.through("m", first.map)
  expect map.origin_at(at(0, 0)) == origin("a", 0, 0, "price")
  for column in [1, 2, 3, 5] { expect map.origin_at(at(0, column)) is none }
  expect map.origin_at(at(0, 4)) == origin("b", 7, 2)

  by_line = built((edit out) => out.add_copied_lines(first.text, origin("m"))).map
  for column in 0..=4 {
    expect by_line.through("m", first.map).origin_at(at(0, column)) == origin("a", 0, 0, "price")
  }
}

test "a line that both stages indent keeps its origins" {
  first = built((edit out) => {
    out.add("  ")
    out.add("f", origin("a", 3, 4))
    out.add("();\n")
  })

  second = built((edit out) => {
    out.add_line("// banner")
    out.indented("\t", (edit body) => body.add_copied(first.text, origin("m")))
  })

  expect second.text == "// banner\n\t  f();\n"
  map = second.map.through("m", first.map)
  expect map.origin_at(at(1, 3)) == origin("a", 3, 4)
  for line in 0..4 {
    for column in 0..12 {
      if (line, column) != (1, 3) { expect map.origin_at(at(line, column)) is none }
    }
  }
}

// The stage has a source called "a" too, which mustn't be traced twice.
test "copying a stage and chaining through it comes to the same as appending it" (
  steps: List<Step>,
  margin: Margin,
  starts_line: Bool,
) {
  stage = real_output(steps)
  opening = if starts_line { "(\n" } else { "(" }
  copied = built((edit out) => out.indented(margin.prefix, (edit body) => {
    body.add(opening)
    body.add_copied(stage.text, origin("a", 0, 0, "whole"))
  }))

  appended = built((edit out) => out.indented(margin.prefix, (edit body) => {
    body.add(opening)
    body.append(stage)
  }))

  expect copied.text == appended.text
  chained = copied.map.through("a", stage.map)
  for line, text in copied.text.split_text("\n") {
    for column in 0..text.utf16_size() + 3 {
      expect chained.origin_at(at(line, column)) == appended.map.origin_at(at(line, column))
    }
  }
}

const sample = "a😀b\r\n\nc"

fn copied_sample() -> Output {
  built((edit out) => {
    out.indented("  ", (edit body) => body.add_copied(sample, origin("s", 5, 10, "n")))
  })
}

test "each copied character maps to its own line and column, and only the first has the name" {
  output = copied_sample()
  expect output.text == "  a😀b\r\n\n  c"
  for map in [output.map, SourceMap.decode(output.map.encode())] {
    expect map.origin_at(at(0, 2)) == origin("s", 5, 10, "n")
    for (column, in_source) in [(3, 11), (4, 11), (5, 13), (6, 14), (7, 15), (50, 15)] {
      expect map.origin_at(at(0, column)) == origin("s", 5, in_source)
    }

    expect map.origin_at(at(1, 0)) == origin("s", 6, 0)
    expect map.origin_at(at(2, 2)) == origin("s", 7, 0)
    for position in [at(0, 0), at(0, 1), at(2, 0), at(2, 1), at(2, 3)] {
      expect map.origin_at(position) is none
    }
  }
}

test "a copied character is found from its first column in the source" {
  map = copied_sample().map
  expect map.spans_from("s", at(5, 11)) == [Span { start: at(0, 3), end_column: 5 }]
  expect map.spans_from("s", at(5, 13)) == [Span { start: at(0, 5), end_column: 6 }]
  expect map.spans_from("s", at(5, 12)) == []
}

test "copying by lines gives the same text, and one origin to each line" {
  output = built((edit out) => {
    out.indented("  ", (edit body) => body.add_copied_lines(sample, origin("s", 5, 10, "n")))
  })

  expect output.text == copied_sample().text
  for column in [2, 3, 4, 5, 6, 7, 50] {
    expect output.map.origin_at(at(0, column)) == origin("s", 5, 10, "n")
  }

  expect output.map.origin_at(at(1, 0)) == origin("s", 6, 0)
  expect output.map.origin_at(at(2, 2)) == origin("s", 7, 0)
}

test "copying nothing adds nothing, not even indentation" {
  output = built((edit out) => out.indented("  ", (edit body) => body.add_copied("", origin("s"))))
  expect output.text == "" and output.map.origin_at(at(0, 0)) is none
}

test "a copy can end at the largest line or column" {
  largest = Size.largest()
  map = built((edit out) => out.add_copied("a\nb\n", origin("s", largest - 1, largest - 1))).map
  expect map.origin_at(at(0, 1)) == origin("s", largest - 1, largest)
  expect map.origin_at(at(1, 1)) == origin("s", largest, 1)
}

test "only an LF starts a new line of a copy" {
  map = built((edit out) => out.add_copied("a\r\u{2028}\u{2029}b", origin("s", 2, 0))).map
  expect map.origin_at(at(0, 4)) == origin("s", 2, 4)
}
