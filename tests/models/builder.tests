// A slow, plain model of the builder, which keeps an origin beside every character. It calls
// nothing of the package's, and ../driver.tests gives the same steps to the real one.

import sourcemap { Origin }
import ../helpers { origin }
import ./pages { Cell, Letter, Small, cells_of, columns_of, spelled }

pub table Margin | prefix: Str {
  empty          | ""
  spaces         | "  "
  quote          | "😀\t"
}

pub data Tag { is_second_source: Bool, line: Small, column: Small, is_named: Bool }
pub data Fragment { letters: List<Letter>, tag: Tag? }

// The last three build their steps separately, and append the result.
pub type Step =
  | add(Fragment)
  | add_line(Fragment)
  | add_copied(List<Letter>, Tag)
  | add_copied_lines(List<Letter>, Tag)
  | space_or_break(next_size: Small, half_width: Small)
  | indented(Margin, List<Step>)
  | append(List<Step>)
  | append_indented(Margin, List<Step>)
  | append_wrapped(Fragment, List<Step>)

pub fn Fragment.text(self) -> Text { spelled(@letters) }
pub fn Fragment.origin(self) -> Origin? { @tag.map(tag => tag.origin()) }

pub fn Tag.origin(self) -> Origin {
  name: Str? = if @is_named { "n{@line}" } else { none }
  origin(if @is_second_source { "b" } else { "a" }, @line, @column, name)
}

fn place(edit page: List<Cell>, margin: Str, cells: [Cell]) {
  for cell in cells {
    starts_line = (page.last()?.char else '\n') == '\n'
    if starts_line and cell.char is not '\n' | '\r' { page.append(cells_of(margin)) }
    page.push(cell)
  }
}

fn imitate(edit page: List<Cell>, margin: Str, steps: [Step]) {
  for step in steps {
    match step {
      :add(fragment) => place(edit page, margin, cells_of(fragment.text(), fragment.origin()))
      :add_line(fragment) => {
        place(edit page, margin, cells_of(fragment.text(), fragment.origin()) + cells_of("\n"))
      }
      :add_copied(letters, tag) => {
        var current = tag.origin()
        for letter in letters {
          place(edit page, margin, [Cell { char: letter.char, origin: current }])
          current = match letter {
            :line_feed => origin(current.source, current.line + 1)
            :astral => origin(current.source, current.line, current.column + 2)
            else => origin(current.source, current.line, current.column + 1)
          }
        }
      }
      :add_copied_lines(letters, tag) => {
        var current = tag.origin()
        for letter in letters {
          place(edit page, margin, [Cell { char: letter.char, origin: current }])
          if letter is :line_feed { current = origin(current.source, current.line + 1) }
        }
      }
      :space_or_break(size, half) => {
        column = columns_of(page + cells_of("x")).last()?.0.column else panic("it has the x")
        if column > 0 {
          page.append(cells_of(if column + size < 2 * half { " " } else { "\n" }))
        }
      }
      :indented(more, inner) => imitate(edit page, margin + more.prefix, inner)
      :append(inner) => place(edit page, margin, model_output(inner))
      :append_indented(more, inner) => {
        var block = List<Cell>()
        place(edit block, more.prefix, model_output(inner))
        place(edit page, margin, block)
      }
      :append_wrapped(opening, inner) => {
        place(edit page, margin, cells_of(opening.text(), opening.origin()))
        place(edit page, margin, model_output(inner) + cells_of(")", opening.origin()))
      }
    }
  }
}

pub fn model_output(steps: [Step]) -> List<Cell> {
  var page = List<Cell>()
  imitate(edit page, "", steps)
  page
}
