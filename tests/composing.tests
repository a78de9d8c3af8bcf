import sourcemap { Origin, Output, SourceMap }
import ./driver { real_output }
import ./helpers { at, built, origin, picture }
import ./models/builder { Step, model_output }
import ./models/pages { Cell, columns_of }

// The first stage's output is "x + y", which later stages call "m".
fn first_stage() -> SourceMap {
  built((edit out) => {
    out.add("x", origin("a", 4, 1, "price"))
    out.add(" + ")
    out.add("y", origin("b", 7, 2))
  }).map
}

test "a composed map leads to the first source, in both directions" {
  second = built((edit out) => {
    out.add("yy", origin("m", 0, 4))
    out.add("++", origin("m", 0, 2))
    out.add("xx", origin("m", 0, 0))
    out.add(";")
    out.add("zz", origin("c"))
    out.add("??", origin("m", 9, 0))
  })

  map = second.map.through("m", first_stage())
  expect picture(Output { text: second.text, map }) == ["bb..aa.cc.."]
  expect map.spans_from("a", at(4, 1)).map(span => span.start) == [at(0, 4)]
  expect map.spans_from_line("m", 0) == [] and not map.encode().contains(`"m"`)
}

test "the name is the earlier stage's, even if it gave none" {
  second = built((edit out) => {
    out.add("p", origin("m", 0, 0, "x"))
    out.add("q", origin("m", 0, 4, "y"))
  })

  map = second.map.through("m", first_stage())
  expect map.origin_at(at(0, 0)) == origin("a", 4, 1, "price")
  expect map.origin_at(at(0, 1)) == origin("b", 7, 2)
}

test "a stage can rewrite a file under the same name" {
  second = built((edit out) => out.add("p", origin("a", 0, 0)))
  expect second.map.through("a", first_stage()).origin_at(at(0, 0)) == origin("a", 4, 1, "price")
}

test "a copied line is chained by its first column, and an appended one keeps each origin" {
  first = Output { text: "x + y", map: first_stage() }
  copied = built((edit out) => out.add_copied_lines(first.text, origin("m")))
  expect picture(Output { ..copied, map: copied.map.through("m", first.map) }) == ["aaaaa"]
  expect picture(built((edit out) => out.append(first))) == ["a...b"]
}

fn model_lookup(page: [Cell], wanted: Origin) -> Origin? {
  columns = columns_of(page)
  on_line = columns.filter(column => column.0.line == wanted.line)
  if on_line.get(wanted.column) is some(found) { return found.1 }

  // A line break owns the rest of its line.
  if page.count(cell => cell.char == '\n') > wanted.line { (try on_line.last()).1 } else { none }
}

test "a composed map agrees with the model's stages in turn" (
  last: List<Step>,
  made_a: List<Step>,
  made_b: List<Step>,
) {
  set_time_limit(120s)
  stages =
    Map<Text, SourceMap>.of_pairs([("a", real_output(made_a).map), ("b", real_output(made_b).map)])

  map = real_output(last).map.through_all(stages)
  (page_a, page_b) = (model_output(made_a), model_output(made_b))
  for (position, tag) in columns_of(model_output(last)) {
    expected: Origin? = if tag is some(known) {
      model_lookup(if known.source == "a" { page_a } else { page_b }, known)
    } else {
      none
    }

    expect map.origin_at(position) == expected
  }
}

test "three stages compose from either end" {
  second = built((edit out) => out.add("\nvalue", origin("m", 0, 4))).map
  third = built((edit out) => out.add("v", origin("n", 1, 3))).map
  from_last = third.through("n", second).through("m", first_stage())
  from_first = third.through("n", second.through("m", first_stage()))
  expect from_last.origin_at(at(0, 0)) == origin("b", 7, 2)
  expect from_last.encode() == from_first.encode()
}
