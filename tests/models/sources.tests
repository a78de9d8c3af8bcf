// A slow, plain model of texts and marks. It keeps every text that a source has met, and a source
// with more than one is a clash. It calls nothing of the package's, and ../drawn_sources.tests
// compares the two.

import sourcemap { SourceText }
import ./pages { Small }

// There are three names and three texts, so that sources often meet.
pub const names: List<Text> = ["a", "b", "c"]
pub const texts: List<Text> = ["", "p\nq", "r\r\ns\n"]

pub data Place { name: Small, line: Small }
pub data Gift { name: Small, text: Small?, is_ignored: Bool }

// Each line of a stage's output is one fragment. Its sources are given their texts and marks first.
pub data Stage { gifts: [Gift; 3], places: [Place?; 3] }

pub type Step =
  | give(Gift)
  | append(Stage, List<Step>)
  | indent
  | wrap(Place?)
  | keep_first_line
  | link(old_link: Place?)
  | rename([Small; 3])
  | chain(name: Small, Stage, List<Step>)
  | chain_all([Stage?; 3])
  | drop_texts
  | encode_and_decode

// Each line carries all that's known of its source.
pub data Line { name: Int, line: Int, texts: Set<Int> = Set(), is_ignored: Bool = false }

fn line_from(place: Place?) -> Line? {
  place.map(known => Line { name: known.name, line: known.line })
}

fn give(edit page: List<Line?>, gift: Gift) {
  for edit each in page {
    if edit each is some(line) and line.name == gift.name {
      if gift.text is some(text) { line.texts.add(text) }
      if gift.is_ignored { line.is_ignored = true }
    }
  }
}

// Lines with the same name tell each other what they know.
fn meet(edit page: List<Line?>) {
  for line in page.filter_map(each => each) {
    give(edit page, Gift { name: line.name, text: none, is_ignored: line.is_ignored })
    for text in line.texts {
      give(edit page, Gift { name: line.name, text, is_ignored: false })
    }
  }
}

fn chain(edit page: List<Line?>, stages: Map<Int, List<Line?>>) {
  for edit each in page {
    if each is some(line) and stages.get(line.name) is some(earlier) {
      each = if line.line < earlier.size { earlier[line.line] } else { none }
    }
  }
}

fn change_lines(edit page: List<Line?>, change: fn(edit Line)) {
  for edit each in page {
    if edit each is some(line) { change(edit line) }
  }
}

pub fn imitation(stage: Stage, steps: [Step]) -> List<Line?> {
  var page = stage.places.map(line_from)
  for gift in stage.gifts { give(edit page, gift) }
  for step in steps {
    match step {
      :give(gift) => give(edit page, gift)
      :append(other, inner) => page.append(imitation(other, inner))
      :indent | :link(_) => {}
      :wrap(place) => page.insert(0, line_from(place))
      :keep_first_line => page.truncate(1)
      :rename(rule) => change_lines(edit page, (edit line) => line.name = rule[line.name])
      :chain(name, earlier, inner) => {
        chain(edit page, Map<Int, List<Line?>>.of_pairs([(name, imitation(earlier, inner))]))
      }
      :chain_all(earlier) => {
        var stages = Map<Int, List<Line?>>()
        for name, each in earlier {
          if each is some(known) { stages[name] = imitation(known, []) }
        }

        chain(edit page, stages)
      }
      :drop_texts => change_lines(edit page, (edit line) => line.texts.clear())
      :encode_and_decode => {
        change_lines(edit page, (edit line) => if line.texts.size > 1 { line.texts.clear() })
      }
    }

    meet(edit page)
  }

  page
}

pub fn Line.text(self) -> SourceText {
  match @texts.keys() {
    [] => :missing
    [text] => :known(texts[text])
    else => :clash
  }
}

pub fn Line.shown(self) -> Text? {
  :known(text) = @text() else return none
  text.replace("\r\n", "\n").split('\n').get(@line)
}
