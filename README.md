# sourcemap
This package is for programs that generate text, such as compilers, bundlers and minifiers. When generated code fails, its author wants to see the line in the original input. The package joins, indents and wraps your text while it remembers where each piece came from, so that you can trace a position back, or write a Source Map (version 3) for a debugger.

To add it to a program, run `stet add DIR local/sourcemap`, where DIR is this folder.

## An example
You give a `Builder` your text in *fragments*. A fragment may be *tagged* with an *origin*, which is a line and a column in an input file, called a *source*, and perhaps a name. The result is a text and its map.

A *stage* is one step that turns text into other text. If one stage reads what another wrote, you *chain* the later map through the earlier one, and it then leads straight to the first source. This program has two stages.

```stet
import local/sourcemap { Builder, Origin, Position }

fn main() {
  // The first stage compiles a line of bill.calc to JavaScript.
  var compiler = Builder()
  compiler.add_source_text("bill.calc", "net = 1\ntotal = net\n")
  compiler.add("let ")
  compiler.add("total", Origin { source: "bill.calc", line: 1, column: 0, name: "total" })
  compiler.add(" = ")
  compiler.add("net", Origin { source: "bill.calc", line: 1, column: 8, name: "net" })
  compiler.add_line(";")
  compiled = compiler.finish()

  // The second stage copies that text, which it knows as bill.js, into a function.
  var bundler = Builder()
  bundler.add_line("function bill() \{")
  bundler.indented("  ", (edit body) => {
    body.add_copied(compiled.text, Origin { source: "bill.js", line: 0, column: 0 })
  })

  bundler.add("}")
  bundle = bundler.finish()
  Console.print(bundle.text)

  // Chain the maps, and trace the bundle's "net" back. Maps count from 0, and people from 1.
  map = bundle.map.through("bill.js", compiled.map)
  failed_at = Position { line: 1, column: 14 }
  if map.origin_at(failed_at) is some(origin) {
    Console.print("{origin.source}, line {origin.line + 1}, column {origin.column + 1}")
  }

  if map.source_line_at(failed_at) is some(line) { Console.print(line) }
}
```

It prints this:

```text
function bill() {
  let total = net;
}
bill.calc, line 2, column 9
total = net
```

To save the map, call `map.encode("bundle.js")`. There's a longer example, with a minifier, in demo/main.stet.

## Reference
Lines and columns count from 0, so subtract 1 from those in a stack trace. A column is a UTF-16 code unit.

A map is made of *segments*, each of which is a stretch of one line that has one origin or none. It can also hold a source's *text*, which is the file's contents, and a *mark*, which tells a debugger to skip that source. A source that's given two different texts is a *clash*, and shows neither.

| `Builder` | What it does |
|-|-|
| `add(fragment, origin)` | Appends text, all of which maps to the origin. With no origin, it maps to nothing. |
| `add_line(fragment, origin)` | The same, and then an untagged line break. |
| `add_copied(text, start)` | Appends text that's unchanged from `start` in a source. Each character maps to its own line and column there. |
| `add_copied_lines(text, start)` | The same, but all of a line maps to where that line's copy starts. |
| `append(output)` | Appends a text that already has a map, and keeps its origins. |
| `indented(indent, body)` | Indents each line that `body` starts, apart from empty ones. The indentation ends even if `body` fails. |
| `space_or_break(next, line_width)` | Appends a space, or an LF if the first line of `next` wouldn't fit. It adds nothing at the start of a line. |
| `add_source_text(source, text)` | Gives a source its text, before or after its fragments. An empty text is a text. |
| `ignore_source(source)` | Marks a source. |
| `finish()` | Returns an `Output`, which has a `text` and a `map`. |

| `Output` | What it returns |
|-|-|
| `indented(indent)` | A copy with its lines indented. |
| `wrapped(opening, closing, origin)` | A copy between two fragments. |
| `linked_to(url)` | A copy without its old links, which ends with a *link*, the line `//# sourceMappingURL=` and the URL. Bytes outside `!` to `~`, quotes, backticks and `*` are percent-encoded, but `%` isn't. |
| `linked_inline()` | The same, with a `data:` URL that holds the copy's own map in base64, with no file name. |

| `SourceMap` | What it returns |
|-|-|
| `origin_at(position)` | Where that output came from, or none. |
| `source_line_at(position)` | The origin's whole line, without its LF or one CR just before that. It's none if there's no origin, no text or no such line. |
| `sources()` | Each `Source` that some position maps to, ordered by the bytes of its name. It has a `name`, `is_ignored`, and a `text` that's `:known(text)`, `:missing` or `:clash`. |
| `spans_from(source, position)` | All the output that came from exactly that place, in order. |
| `spans_from_line(source, line)` | All the output that came from that line, by its column there and then in order. |
| `through(source, earlier)` | This map chained through the one for its input `source`. Other sources stay as they are. |
| `through_all(stages)` | The same for many inputs in one pass, given a Map from their names to their maps. |
| `with_source_text(source, text)` | A map in which that source is given that text. |
| `with_source_ignored(source)` | A map in which that source is marked. |
| `with_sources_renamed(rule)` | A map whose sources have the names that `rule` gives, as in `name => "lib/{name}"`. It's called once for each source. Texts and marks go with their sources. |
| `without_texts()` | A copy with no texts and no clashes, to publish. It keeps the marks. |
| `encode(file)` | The map as JSON, with `sourcesContent` if it has a text, and `ignoreList` if it has a mark. |
| `SourceMap.decode(json)` | A map that this package or another tool wrote, or it fails with a `DecodeError`. It reads texts and marks too, and skips any that are malformed. It puts `sourceRoot` in front of each source, unless that starts with a scheme, such as `webpack:` or `C:`. It refuses an index map, and a root of more than 1,024 bytes of UTF-8. |

### Including a text
- Use `append` if you have the text's map and want its origins now. That costs a segment for each of its own.
- Use `add_copied` if columns matter, or if you'll chain through the stage that wrote the text. Each character costs as much as a fragment, and about five bytes of encoded map.
- Use `add_copied_lines` for a large file where the line is enough. It has those costs once for each line.

### One name is one source
Two sources *meet* when appending, chaining, renaming or decoding puts them under one name, or when you give a source a second text.
- Equal texts are one text, and a source with no text takes the other's. The result is marked if either was.
- Different texts are a clash, whatever else they meet later. No call fails and no origin changes, so look for clashes in `sources()`.
- A finished map only keeps the sources that some position maps to. Appending, indenting, wrapping and chaining bring the texts and marks of just the sources that the result's positions get from that map.
- Chaining through a source drops its own text, clash and mark first, so a stage can rewrite a file under the same name.

### Links
Link last, and ship the copy's map, as in `linked = output.linked_to("bill.js.map")` and then `linked.map.encode("bill.js")`. Removing an old link moves the later lines up, so the map that you started from may no longer fit. No other call adds, removes or updates a link.
- An old link is a line that starts with `//# sourceMappingURL=` or `//@ sourceMappingURL=`, after any spaces and tabs. It's removed whole, wherever it is, and a source that only old links came from is dropped.
- Such a line stays if it holds a CR, U+2028, U+2029, a single or double quote, a backtick or `*/`, since code may follow those. One CR at its end doesn't count.
- If what's left isn't empty and doesn't end with an LF, one is put before the new link.

### Costs
Lookups are binary searches, and showing a line only costs that line's length. With a million fragments, building, indenting, chaining and decoding each take under a second. So does encoding, decoding and showing every line of a 10 MB source. Linking takes about as long as indenting, apart from encoding an inline map.

Sources, names and texts have no length limit. Appending, indenting, wrapping, linking, renaming and chaining take time in step with the texts and encoded maps involved, however many segments share a long name. `add` and the calls that copy text read their origin once in each call, and `origin_at` copies the one that it returns.

`append` and an Output's methods copy, so for deep nesting, pass one Builder down. Maps share a source's text, with an index of 8 bytes a line, but `sources` and `encode` copy it. Texts that were given separately are compared when they meet. A decoded map keeps a copy of its root for each source.

## Warnings and limits
### Building
- **Only an LF ends a line.** A generator of JavaScript has to escape a lone CR, U+2028 and U+2029, or an engine's line numbers will run ahead of the map's. U+2028 doesn't end a line of a source's text either, so another tool's map may show the wrong line after one.
- **A byte-order mark counts as a column.** If a library's map doesn't count it, the library's first line is off by one.
- **`space_or_break` knows no language,** so a break after `return` changes what JavaScript does. Likewise, indenting changes a string literal of several lines.
- **Copying 10 MB by `add_copied` takes seconds and gigabytes.**
- A line or a column of 2^31 or more is encoded exactly, but other readers may refuse or misread it. A copy that counts past 2^56 panics, and so does an indent with an LF.

### Chaining and sources
- **Chaining needs the source's exact spelling.** If a map has "./a.js", chaining through "a.js" changes nothing, and doesn't fail.
- **Chaining keeps only the earlier stage's names.** If that stage gave a position no name, it has none, even if the later stage gave one.
- **Chaining gives a line from `add_copied_lines` the origin of its first character,** so a line that the earlier stage indented traces to nothing.
- **A source with no text can show the lines of another file of the same name.** So can a clash that was encoded and decoded, since it's written as no text. To keep two libraries' "index.ts" apart, rename their sources before you append them.

### Linking
- **A plain link is removed even inside a string, a template literal or a comment,** since the text alone can't tell.
- **Put an LF after each library that you append,** with `add_line()`. Many end with a link and no LF, so the code that follows is commented out, and linking may remove it.
- **An inline map includes its sources' texts.** To leave them out, link `Output { ..output, map: output.map.without_texts() }`.
- **`without_texts` leaves an inline link that's already in the text,** with the sources in it. Link the output again to replace it.

## What's proved
These hold for every input, in any call that returns. A character's origin here is the one at its first column.

- **Building.** Each character that you add or copy gets the origin that the reference says, and keeps it however it's appended, indented or wrapped. The text is your fragments in order, with only the indentation, spaces and breaks that you asked for. Those map to nothing, and so does untagged text, and whatever is past the end.
- **Looking up.** The spans from a place or a line cover exactly the positions that map there, in the order given above. `source_line_at` gives the origin's line.
- **Chaining.** At every position, a chained map gives the same answer as its stages in turn. Copying a stage's whole output with `add_copied`, from line 0 and column 0, and then chaining gives each character the origin that `append` would have. Renaming changes only the source in each origin.
- **Texts and marks.** Sources meet as described above, in any order. After appending, indenting, wrapping, linking, chaining or renaming, a position still has the text and mark of the source that it traces to, unless a clash hides the text. `sources` lists exactly the sources that are used, and no map has a text or a mark for any other.
- **Linking.** A linked copy keeps each line that isn't an old link, with its origins. It has exactly one link, which is its last line, maps to nothing, and holds your escaped URL or the copy's map. Linking to a URL gives the same text, origins, texts and marks whether or not the output was linked before. For an inline link, that's proved up to where the link starts.
- **Encoding.** A plain reader of the format, standard.stet, finds the map's own answer at every position of what `encode` writes, even if it searches back through earlier lines. The JSON has each source's text and mark, and no unused source or name.
- **Decoding.** Once the JSON's fields are read, `decode` accepts just the version 3 maps that have no sections, a root within the limit and mappings that the plain reader accepts. It gives that reader's answer at every position. No index or sum can fail as it reads the mappings. The sources and names that it keeps take no more room than in the JSON, plus 1,025 bytes for each source.

## What's only tested
- Tests check that standard.stet is the format that other tools use, by samples and a second reader, but with no browser or debugger. It's more lenient than some readers, since it allows empty segments, padded numbers and numbers up to 2^56.
- They check the JSON's field names, that `decode` reads the fields that `encode` wrote, and which source gets each text and mark in the JSON. They also check which `DecodeError` a bad map gets, and that a malformed text or mark is skipped.
- They check how many columns a character takes, which the proofs rely on, and the origin of its second column and of the columns past a line break.
- They check that linking never panics, that it changes no code outside strings and comments, and that an inline link is the same byte for byte whether or not the output was linked before.
- They check that a rule for renaming is called once for each source, that neighbors with the same origin are one span, and that an encoded map is compact.
- The scripts in test/ check speed on large inputs, and run the example above.

That `decode` can read accepted JSON a second time for its texts is checked on every call, by a panic.
