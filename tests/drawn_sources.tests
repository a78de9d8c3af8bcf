// Takes outputs through drawn steps, and compares their texts and marks with a model's.

import sourcemap { Origin, Output, Source, SourceMap }
import ./helpers { at, built, joined, listed, origin }
import ./models/sources { Place, Stage, Step, imitation, names, texts }

// This is past any indentation, where a column belongs to the fragment that ends the line.
const far_column = 1000

fn origin_of(place: Place?) -> Origin? {
  place.map(known => origin(names[known.name], known.line, far_column))
}

fn real(stage: Stage, steps: [Step]) -> Output {
  var output = built((edit out) => {
    for gift in stage.gifts {
      if gift.text is some(text) { out.add_source_text(names[gift.name], texts[text]) }
      if gift.is_ignored { out.ignore_source(names[gift.name]) }
    }

    for place in stage.places { out.add("x\n", origin_of(place)) }
  })

  for step in steps {
    match step {
      :give(gift) => {
        name = names[gift.name]
        if gift.text is some(text) { output.map = output.map.with_source_text(name, texts[text]) }
        if gift.is_ignored { output.map = output.map.with_source_ignored(name) }
      }
      :append(other, inner) => output = joined([output, real(other, inner)])
      :indent => output = output.indented(" ")
      :wrap(place) => output = output.wrapped("x\n", "", origin_of(place))
      :keep_first_line =>
        output = joined([Output { ..output, text: "{output.text.cut('\n').0}\n" }])
      :link(old_link) => {
        stale = output.wrapped("//# sourceMappingURL=old\n", "", origin_of(old_link))
        output = stale.linked_to("new")

        // The model's lines are all fragments, so the new link is taken off again.
        output.text = output.text.trim_suffix("//# sourceMappingURL=new\n")
      }
      :rename(rule) => {
        output.map = output.map.with_sources_renamed(name => names[rule[name[0] - 'a']])
      }
      :chain(name, earlier, inner) => {
        output.map = output.map.through(names[name], real(earlier, inner).map)
      }
      :chain_all(earlier) => {
        var stages = Map<Text, SourceMap>()
        for name, each in earlier {
          if each is some(known) { stages[names[name]] = real(known, []).map }
        }

        output.map = output.map.through_all(stages)
      }
      :drop_texts => output.map = output.map.without_texts()
      :encode_and_decode => output.map = SourceMap.decode(output.map.encode())
    }
  }

  output
}

test "the sources and each position's line are the model's" (stage: Stage, steps: List<Step>) {
  set_time_limit(120s)
  (map, page) = (real(stage, steps).map, imitation(stage, steps))
  for index, line in page {
    expect map.source_line_at(at(index, far_column)) == line?.shown()
  }

  var expected = List<Source>()
  for index, name in names {
    if page.filter_map(each => each).first_where(line => line.name == index) is some(line) {
      expected.push(listed(name, line.text(), line.is_ignored))
    }
  }

  expect map.sources() == expected
}
