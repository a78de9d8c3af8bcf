# sourcemap
Concatenates, indents and wraps generated text while remembering where each piece came from. You get the text, a Source Map (version 3) and lookups in both directions, and you can chain the map through those of earlier stages.

Add it to a program with `stet add DIR local/sourcemap`, where DIR is this folder.

```stet
import local/sourcemap { Builder, Origin, Position }

fn main() {
  var out = Builder()
  out.add_line("function bill() \{")
  out.indented("  ", (edit body) => {
    body.add("return ")
    body.add("total", Origin { source: "bill.calc", line: 6, column: 0, name: "total" })
    body.add_line(";")
  })

  out.add("}")
  output = out.finish()
  Console.print(output.text)
  Console.print(output.map.encode("bill.js"))

  if output.map.origin_at(Position { line: 1, column: 11 }) is some(origin) {
    Console.print("{origin.source}, line {origin.line + 1}")  // bill.calc, line 7
  }
}
```

**Lines and columns count from 0,** so subtract 1 from those in a stack trace. A column is a UTF-16 code unit, and a line ends at an LF. demo/main.stet compiles a file, minifies it, and traces a position back through both stages.

| `Builder` | What it does |
|-|-|
| `add(fragment, origin)` | Appends text, all of which maps to the origin. With no origin, it maps to nothing. |
| `add_line(fragment, origin)` | The same, and then an untagged line break. |
| `add_copied(text, start)` | Appends text that's unchanged from a source, so that each line maps to its own line there. |
| `append(output)` | Appends a text that already has a map, and keeps its origins. |
| `indented(indent, body)` | Indents each line that `body` starts, apart from empty ones. That includes lines inside a string literal. |
| `space_or_break(next, line_width)` | Appends a space, or a line break if `next` wouldn't fit. |
| `finish()` | Returns an `Output`, which has a `text` and a `map`. |

| `Output` | What it returns |
|-|-|
| `indented(indent)` | A copy with its lines indented. |
| `wrapped(opening, closing, origin)` | A copy between two fragments. |

| `SourceMap` | What it returns |
|-|-|
| `origin_at(position)` | Where that output came from, or none. |
| `spans_from(source, position)` | All the output that came from exactly that place. |
| `spans_from_line(source, line)` | All the output that came from that line. |
| `through(source, earlier)` | This map chained through the one for its input `source`. Other sources stay as they are. |
| `through_all(stages)` | The same for many inputs in one pass, given a Map from their names to their maps. |
| `encode(file)` | The map as JSON. |
| `SourceMap.decode(json)` | A map that this package or another tool wrote, or fails with a `DecodeError`. It doesn't keep `sourcesContent`, and refuses an index map. |

Lookups are binary searches. With a million tagged fragments, building, indenting, composing and decoding each take under a second. `append` and an Output's methods copy, so for deep nesting, pass one Builder down.

## What's proved
- Each character given to `add` or `add_line` maps to its fragment's origin, or to nothing if it has none. Those two, `append` and `finish` change no earlier character's origin.
- `append`, and an Output's `indented` and `wrapped`, keep every character's origin.
- Those calls write their text in order, with only the indentation added, and that maps to nothing.
- At every position, a composed map gives the same answer as its stages in turn.
- `spans_from` and `spans_from_line` cover exactly the positions that `origin_at` maps to that place or line.

The proofs are about the position where a character starts, and about calls that return. They share the code's table of how many columns a character takes, which is tested against the standard library.

## What's only tested
- Encoding and decoding: by round trips, a separate reader and damaged input. No browser or debugger is among the tests.
- That nested `Builder.indented` calls add up their indents, the lines that `add_copied` assigns, where `space_or_break` breaks, and the order of spans. A plain model checks the first three on generated sequences of calls.

Checked at run time, by a panic: that an indent has no LF, and that `add_copied` doesn't count past line 2^56.
