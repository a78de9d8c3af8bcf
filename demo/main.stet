// Compiles a few formulas to JavaScript, minifies that, and traces a position in the result back to
// the formula that it came from.

import sourcemap { Builder, Origin, Output, Position }

const formulas = "net = price * count\ntotal = net + shipping"

// Calls `visit` with each word of a line, and where it is.
fn each_word(source: Str, line: Size, text: Str, visit: fn(Str, Origin)) {
  var column = 0
  for word in text.split(' ') {
    if not word.is_empty() { visit(word, Origin { source, line, column }) }
    column += word.utf16_size() + 1
  }
}

fn compile(source: Str, text: Str) -> Output {
  var out = Builder()
  for line, formula in text.lines() {
    out.add("let")
    each_word(source, line, formula, (word, origin) => {
      out.add(" ")
      out.add(word, if word[0].is_letter() { Origin { ..origin, name: word } } else { origin })
    })

    out.add_line(";")
  }

  out.add_line("return total;")
  out.finish().indented("  ").wrapped("function bill(price, count, shipping) \{\n", "}")
}

// This stage only knows the text that it's given, and not where that came from.
fn minify(source: Str, text: Str) -> Output {
  var out = Builder(), follows_letter = false
  for line, code in text.lines() {
    each_word(source, line, code, (word, origin) => {
      if follows_letter and word[0].is_letter() { out.add(" ") }
      out.add(word, origin)
      follows_letter = word[word.size - 1].is_letter()
    })
  }

  out.finish()
}

fn describe(origin: Origin?) -> Text {
  known = origin else return "generated code"
  "{known.name else "an operator"} at {known.source}:{known.line + 1}:{known.column + 1}"
}

fn main() {
  compiled = compile("bill.calc", formulas)
  minified = minify("bill.js", compiled.text)
  map = minified.map.through("bill.js", compiled.map)
  Console.print("{compiled.text}\n\n{minified.text}\n\n{map.encode("bill.min.js")}\n")

  // People count lines and columns from 1, and maps from 0.
  for column in [0, 44, 68] {
    Console.print("column {column + 1} is {describe(map.origin_at(Position { line: 0, column }))}")
  }

  columns = map.spans_from_line("bill.calc", 1).map(span => span.start.column + 1)
  Console.print("line 2 of bill.calc went to columns {columns}")
}
