// Gives the real builder the steps that models/builder.tests imitates.

import sourcemap { Builder, Output }
import ./models/builder { Step }
import ./models/pages { spelled }

fn run(edit out: Builder, steps: [Step]) {
  for step in steps {
    match step {
      :add(fragment) => out.add(fragment.text(), fragment.origin())
      :add_line(fragment) => out.add_line(fragment.text(), fragment.origin())
      :add_copied(letters, tag) => out.add_copied(spelled(letters), tag.origin())
      :add_copied_lines(letters, tag) => out.add_copied_lines(spelled(letters), tag.origin())
      :space_or_break(size, half) => out.space_or_break("x".repeat(size), 2 * half)
      :indented(margin, inner) => out.indented(margin.prefix, (edit body) => run(edit body, inner))
      :append(inner) => out.append(real_output(inner))
      :append_indented(margin, inner) => out.append(real_output(inner).indented(margin.prefix))
      :append_wrapped(opening, inner) => {
        out.append(real_output(inner).wrapped(opening.text(), ")", opening.origin()))
      }
    }
  }
}

pub fn real_output(steps: [Step]) -> Output {
  var out = Builder()
  run(edit out, steps)
  out.finish()
}
