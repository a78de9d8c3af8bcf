// A slow, plain model of the builder, which keeps an origin beside every character. It calls
// nothing of the package's.

import sourcemap { Builder, Origin, Output, Position }
import ./helpers { at, origin }

// There are few of each, so that origins often repeat and fragments often hold line breaks.
pub table Letter  | char: Char {
  plain           | 'x'
  accented        | 'é'
  astral          | '😀'
  line_feed       | '\n'
  carriage_return | '\r'
}

pub table Margin | prefix: Str {
  empty          | ""
  spaces         | "  "
  quote          | "😀\t"
}

pub type Small = Int where 0 <= it <= 2
pub data Tag { is_second_source: Bool, line: Small, column: Small, is_named: Bool }
pub data Fragment { letters: List<Letter>, tag: Tag? }

// The last three build their steps separately, and append the result.
pub type Step =
  | add(Fragment)
  | add_line(Fragment)
  | add_copied(List<Letter>, Tag)
  | add_copied_lines(List<Letter>, Tag)
  | space_or_break(next_size: Small, half_width: Small)
  | indented(Margin, List<Step>)
  | append(List<Step>)
  | append_indented(Margin, List<Step>)
  | append_wrapped(Fragment, List<Step>)

pub data Cell { char: Char, origin: Origin? }

fn text_of(letters: [Letter]) -> Text { letters.map(letter => "{letter.char}").join("") }

fn Fragment.text(self) -> Text { text_of(@letters) }
fn Fragment.origin(self) -> Origin? { @tag.map(tag => tag.origin()) }

fn Tag.origin(self) -> Origin {
  name: Str? = if @is_named { "n{@line}" } else { none }
  origin(if @is_second_source { "b" } else { "a" }, @line, @column, name)
}

fn run(edit out: Builder, steps: [Step]) {
  for step in steps {
    match step {
      :add(fragment) => out.add(fragment.text(), fragment.origin())
      :add_line(fragment) => out.add_line(fragment.text(), fragment.origin())
      :add_copied(letters, tag) => out.add_copied(text_of(letters), tag.origin())
      :add_copied_lines(letters, tag) => out.add_copied_lines(text_of(letters), tag.origin())
      :space_or_break(size, half) => out.space_or_break("x".repeat(size), 2 * half)
      :indented(margin, inner) => out.indented(margin.prefix, (edit body) => run(edit body, inner))
      :append(inner) => out.append(real_output(inner))
      :append_indented(margin, inner) => out.append(real_output(inner).indented(margin.prefix))
      :append_wrapped(opening, inner) => {
        out.append(real_output(inner).wrapped(opening.text(), ")", opening.origin()))
      }
    }
  }
}

pub fn real_output(steps: [Step]) -> Output {
  var out = Builder()
  run(edit out, steps)
  out.finish()
}

fn cells_of(text: Str, tag: Origin? = none) -> List<Cell> {
  text.char_list().map(char => Cell { char, origin: tag })
}

fn place(edit page: List<Cell>, margin: Str, cells: [Cell]) {
  for cell in cells {
    starts_line = (page.last()?.char else '\n') == '\n'
    if starts_line and cell.char is not '\n' | '\r' { page.append(cells_of(margin)) }
    page.push(cell)
  }
}

fn imitate(edit page: List<Cell>, margin: Str, steps: [Step]) {
  for step in steps {
    match step {
      :add(fragment) => place(edit page, margin, cells_of(fragment.text(), fragment.origin()))
      :add_line(fragment) => {
        place(edit page, margin, cells_of(fragment.text(), fragment.origin()) + cells_of("\n"))
      }
      :add_copied(letters, tag) => {
        var current = tag.origin()
        for letter in letters {
          place(edit page, margin, [Cell { char: letter.char, origin: current }])
          current = match letter {
            :line_feed => origin(current.source, current.line + 1)
            :astral => origin(current.source, current.line, current.column + 2)
            else => origin(current.source, current.line, current.column + 1)
          }
        }
      }
      :add_copied_lines(letters, tag) => {
        var current = tag.origin()
        for letter in letters {
          place(edit page, margin, [Cell { char: letter.char, origin: current }])
          if letter is :line_feed { current = origin(current.source, current.line + 1) }
        }
      }
      :space_or_break(size, half) => {
        column = columns_of(page + cells_of("x")).last()?.0.column else panic("it has the x")
        if column > 0 {
          page.append(cells_of(if column + size < 2 * half { " " } else { "\n" }))
        }
      }
      :indented(more, inner) => imitate(edit page, margin + more.prefix, inner)
      :append(inner) => place(edit page, margin, model_output(inner))
      :append_indented(more, inner) => {
        var block = List<Cell>()
        place(edit block, more.prefix, model_output(inner))
        place(edit page, margin, block)
      }
      :append_wrapped(opening, inner) => {
        place(edit page, margin, cells_of(opening.text(), opening.origin()))
        place(edit page, margin, model_output(inner) + cells_of(")", opening.origin()))
      }
    }
  }
}

pub fn model_output(steps: [Step]) -> List<Cell> {
  var page = List<Cell>()
  imitate(edit page, "", steps)
  page
}

// Lists every position in the text, with the origin that it should have.
pub fn columns_of(page: [Cell]) -> List<(Position, Origin?)> {
  var columns = List<(Position, Origin?)>(), line = 0, column = 0
  for cell in page {
    for _ in 0..(if Int(cell.char) > 0xffff { 2 } else { 1 }) {
      columns.push((at(line, column), cell.origin))
      column += 1
    }

    if cell.char == '\n' { (line, column) = (line + 1, 0) }
  }

  columns
}

test "the text and every character's origin are the model's" (steps: List<Step>) {
  output = real_output(steps)
  page = model_output(steps)
  expect output.text == page.map(cell => "{cell.char}").join("")
  for (position, expected) in columns_of(page) { expect output.map.origin_at(position) == expected }
}
