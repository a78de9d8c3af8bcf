import sourcemap { SourceMap, Span }
import ./driver { real_output }
import ./helpers { at, built, origin }
import ./models/builder { Step, model_output }
import ./models/pages { columns_of }

fn span(line: Size, start: Size, end_column: Size?) -> Span {
  Span { start: at(line, start), end_column }
}

fn sample() -> SourceMap {
  built((edit out) => {
    out.add("x", origin("a", 1, 8))
    out.add("yy", origin("a", 1, 2))
    out.add_line("other", origin("b", 1, 8))
    out.indented("  ", (edit body) => body.add("one\ntwo", origin("a", 1, 8, "named")))
    out.add("z", origin("a", 2, 0))
  }).map
}

test "a source position finds each place that it went to, in order" {
  expect sample().spans_from("a", at(1, 8)) == [span(0, 0, 1), span(1, 2, none), span(2, 2, 5)]
  expect sample().spans_from("b", at(1, 8)) == [span(0, 3, 8)]
}

test "a source line finds its output, by the source's columns" {
  expect sample().spans_from_line("a", 1) == [span(0, 1, 3)] + sample().spans_from("a", at(1, 8))
}

test "a place that no fragment came from finds nothing" {
  expect sample().spans_from("a", each(at(1, 7), at(1, 9), at(0, 8))) == []
  expect sample().spans_from_line("a", each(0, 3)) == []
  expect sample().spans_from_line("unknown", 1) == []
}

test "the spans cover just the characters that the model tags" (steps: List<Step>) {
  map = real_output(steps).map
  columns = columns_of(model_output(steps))
  for source in ["a", "b"] {
    for line in 0..3 {
      of_line = map.spans_from_line(source, line)
      of_place = map.spans_from(source, at(line, 1))
      for (position, tag) in columns {
        is_from_line = tag?.source == source and tag?.line == line
        expect of_line.count(found => found.has(position)) == Int(is_from_line)
        expect of_place.any(found => found.has(position)) == (is_from_line and tag?.column == 1)
      }
    }
  }
}
