// Short ways to make what the scripts beside this file give the package.

import sourcemap { Builder, Origin, Output, Position }

pub fn origin(source: Str, line: Size = 0, column: Size = 0, name: Str? = none) -> Origin {
  Origin { source, line, column, name }
}

pub fn start_of(line: Size) -> Position { Position { line, column: 0 } }

pub fn built(write: fn(edit Builder)) -> Output {
  var out = Builder()
  write(edit out)
  out.finish()
}
