// A slow, plain model of texts and marks. It keeps every text that a source has met, and a source
// with more than one is a clash. It calls nothing of the package's.

import sourcemap { Origin, Output, Position, Source, SourceMap, SourceText }
import ./helpers { at, built, joined, listed, origin }
import ./models/pages { Small }

// There are three names and three texts, so that sources often meet.
const names: List<Text> = ["a", "b", "c"]
const texts: List<Text> = ["", "p\nq", "r\r\ns\n"]

data Place { name: Small, line: Small }
data Gift { name: Small, text: Small?, is_ignored: Bool }

// Each line of a stage's output is one fragment. Its sources are given their texts and marks first.
data Stage { gifts: [Gift; 3], places: [Place?; 3] }

type Step =
  | give(Gift)
  | append(Stage, List<Step>)
  | indent
  | wrap(Place?)
  | keep_first_line
  | link(old_link: Place?)
  | rename([Small; 3])
  | chain(name: Small, Stage, List<Step>)
  | chain_all([Stage?; 3])
  | drop_texts
  | encode_and_decode

// This is past any indentation, where a column belongs to the fragment that ends the line.
const far_column = 1000

fn Place.origin(self) -> Origin { origin(names[@name], @line, far_column) }

fn real(stage: Stage, steps: [Step]) -> Output {
  var output = built((edit out) => {
    for gift in stage.gifts {
      if gift.text is some(text) { out.add_source_text(names[gift.name], texts[text]) }
      if gift.is_ignored { out.ignore_source(names[gift.name]) }
    }

    for place in stage.places { out.add("x\n", place?.origin()) }
  })

  for step in steps {
    match step {
      :give(gift) => {
        name = names[gift.name]
        if gift.text is some(text) { output.map = output.map.with_source_text(name, texts[text]) }
        if gift.is_ignored { output.map = output.map.with_source_ignored(name) }
      }
      :append(other, inner) => output = joined([output, real(other, inner)])
      :indent => output = output.indented(" ")
      :wrap(place) => output = output.wrapped("x\n", "", place?.origin())
      :keep_first_line =>
        output = joined([Output { ..output, text: "{output.text.cut('\n').0}\n" }])
      :link(old_link) => {
        stale = output.wrapped("//# sourceMappingURL=old\n", "", old_link?.origin())
        output = stale.linked_to("new")

        // The model's lines are all fragments, so the new link is taken off again.
        output.text = output.text.trim_suffix("//# sourceMappingURL=new\n")
      }
      :rename(rule) => {
        output.map = output.map.with_sources_renamed(name => names[rule[name[0] - 'a']])
      }
      :chain(name, earlier, inner) => {
        output.map = output.map.through(names[name], real(earlier, inner).map)
      }
      :chain_all(earlier) => {
        var stages = Map<Text, SourceMap>()
        for name, each in earlier {
          if each is some(known) { stages[names[name]] = real(known, []).map }
        }

        output.map = output.map.through_all(stages)
      }
      :drop_texts => output.map = output.map.without_texts()
      :encode_and_decode => output.map = SourceMap.decode(output.map.encode())
    }
  }

  output
}

// Each line carries all that's known of its source.
data Line { name: Int, line: Int, texts: Set<Int> = Set(), is_ignored: Bool = false }

fn line_from(place: Place?) -> Line? {
  place.map(known => Line { name: known.name, line: known.line })
}

fn give(edit page: List<Line?>, gift: Gift) {
  for edit each in page {
    if edit each is some(line) and line.name == gift.name {
      if gift.text is some(text) { line.texts.add(text) }
      if gift.is_ignored { line.is_ignored = true }
    }
  }
}

// Lines with the same name tell each other what they know.
fn meet(edit page: List<Line?>) {
  for line in page.filter_map(each => each) {
    give(edit page, Gift { name: line.name, text: none, is_ignored: line.is_ignored })
    for text in line.texts {
      give(edit page, Gift { name: line.name, text, is_ignored: false })
    }
  }
}

fn chain(edit page: List<Line?>, stages: Map<Int, List<Line?>>) {
  for edit each in page {
    if each is some(line) and stages.get(line.name) is some(earlier) {
      each = if line.line < earlier.size { earlier[line.line] } else { none }
    }
  }
}

fn change_lines(edit page: List<Line?>, change: fn(edit Line)) {
  for edit each in page {
    if edit each is some(line) { change(edit line) }
  }
}

fn imitation(stage: Stage, steps: [Step]) -> List<Line?> {
  var page = stage.places.map(line_from)
  for gift in stage.gifts { give(edit page, gift) }
  for step in steps {
    match step {
      :give(gift) => give(edit page, gift)
      :append(other, inner) => page.append(imitation(other, inner))
      :indent | :link(_) => {}
      :wrap(place) => page.insert(0, line_from(place))
      :keep_first_line => page.truncate(1)
      :rename(rule) => change_lines(edit page, (edit line) => line.name = rule[line.name])
      :chain(name, earlier, inner) => {
        chain(edit page, Map<Int, List<Line?>>.of_pairs([(name, imitation(earlier, inner))]))
      }
      :chain_all(earlier) => {
        var stages = Map<Int, List<Line?>>()
        for name, each in earlier {
          if each is some(known) { stages[name] = imitation(known, []) }
        }

        chain(edit page, stages)
      }
      :drop_texts => change_lines(edit page, (edit line) => line.texts.clear())
      :encode_and_decode => {
        change_lines(edit page, (edit line) => if line.texts.size > 1 { line.texts.clear() })
      }
    }

    meet(edit page)
  }

  page
}

fn Line.text(self) -> SourceText {
  match @texts.keys() {
    [] => :missing
    [text] => :known(texts[text])
    else => :clash
  }
}

fn Line.shown(self) -> Text? {
  :known(text) = @text() else return none
  text.replace("\r\n", "\n").split('\n').get(@line)
}

test "the sources and each position's line are the model's" (stage: Stage, steps: List<Step>) {
  set_time_limit(120s)
  (map, page) = (real(stage, steps).map, imitation(stage, steps))
  for index, line in page {
    expect map.source_line_at(at(index, far_column)) == line?.shown()
  }

  var expected = List<Source>()
  for index, name in names {
    if page.filter_map(each => each).first_where(line => line.name == index) is some(line) {
      expected.push(listed(name, line.text(), line.is_ignored))
    }
  }

  expect map.sources() == expected
}
