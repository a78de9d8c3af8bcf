# sourcemap
Concatenates, indents and wraps generated text while remembering where each piece came from. You get the text, a Source Map (version 3) and lookups in both directions, and you can chain the map through those of earlier stages. A map can carry the text of its sources, to show the original line, and an output can end with a link to its map.

Add it to a program with `stet add DIR local/sourcemap`, where DIR is this folder.

```stet
import local/sourcemap { Builder, Origin, Position }

fn main() {
  var out = Builder()
  out.add_line("function bill() \{")
  out.indented("  ", (edit body) => {
    body.add("return ")
    body.add("total", Origin { source: "bill.calc", line: 1, column: 0, name: "total" })
    body.add_line(";")
  })

  out.add("}")
  out.add_source_text("bill.calc", "net = 1\ntotal = net\n")
  output = out.finish()
  Console.print(output.text)
  Console.print(output.map.encode("bill.js"))

  failed_at = Position { line: 1, column: 11 }
  if output.map.origin_at(failed_at) is some(origin) {
    Console.print("{origin.source}, line {origin.line + 1}")  // bill.calc, line 2
  }

  if output.map.source_line_at(failed_at) is some(line) { Console.print(line) }  // total = net
}
```

**Lines and columns count from 0,** so subtract 1 from those in a stack trace. A column is a UTF-16 code unit. A line or a column of 2^31 or more is encoded exactly, but other readers may refuse it.

**Only an LF ends a line.** A lone CR, U+2028 and U+2029 don't, so a generator of JavaScript has to escape them, or an engine's line numbers will run ahead of the map's.

demo/main.stet compiles a file, minifies it, and traces a position back through both stages.

| `Builder` | What it does |
|-|-|
| `add(fragment, origin)` | Appends text, all of which maps to the origin. With no origin, it maps to nothing. |
| `add_line(fragment, origin)` | The same, and then an untagged line break. |
| `add_copied(text, start)` | Appends text that's unchanged from `start` in a source, so that each character maps to its own line and column there. |
| `add_copied_lines(text, start)` | The same text, but all of a line maps to where that line's copy starts in the source. |
| `append(output)` | Appends a text that already has a map, and keeps its origins. |
| `indented(indent, body)` | Indents each line that `body` starts, apart from empty ones. That includes lines inside a string literal. |
| `space_or_break(next, line_width)` | Appends a space, or a line break if `next` wouldn't fit. |
| `add_source_text(source, text)` | Gives a source its text, before or after its fragments. An empty text is a text. |
| `ignore_source(source)` | Marks a source as one that a debugger should skip. |
| `finish()` | Returns an `Output`, which has a `text` and a `map`. |

| `Output` | What it returns |
|-|-|
| `indented(indent)` | A copy with its lines indented. |
| `wrapped(opening, closing, origin)` | A copy between two fragments. |
| `linked_to(url)` | A copy without its old links, which ends with the line `//# sourceMappingURL=` and the URL. Each byte of the URL outside `!` to `~`, and each single quote, double quote, backtick or `*`, is percent-encoded. `%` is left as it is. |
| `linked_inline()` | The same, with a `data:` URL that holds the copy's own map in base64, with no file name. |

| `SourceMap` | What it returns |
|-|-|
| `origin_at(position)` | Where that output came from, or none. |
| `source_line_at(position)` | The origin's whole line, without its LF or a CR just before that. It's none if the position is untagged, or its source has no text or no such line. |
| `sources()` | Each `Source` that some position maps to, ordered by the bytes of its name. It has a `name`, `is_ignored`, and a `text` that's `:known(text)`, `:missing` or `:clash`. |
| `spans_from(source, position)` | All the output that came from exactly that place. |
| `spans_from_line(source, line)` | All the output that came from that line. |
| `through(source, earlier)` | This map chained through the one for its input `source`. Other sources stay as they are. |
| `through_all(stages)` | The same for many inputs in one pass, given a Map from their names to their maps. |
| `with_source_text(source, text)` | A map in which that source is given that text. |
| `with_source_ignored(source)` | A map in which that source is ignored. |
| `with_sources_renamed(rule)` | A map whose sources have the names that `rule` gives, as in `name => "lib/{name}"`. It's called once for each source. Texts and marks go with their sources. |
| `without_texts()` | A copy with no texts and no clashes, to publish. It keeps the marks. |
| `encode(file)` | The map as JSON, with `sourcesContent` if it has a text, and `ignoreList` if it has a mark. It has only the sources and names that some position maps to. |
| `SourceMap.decode(json)` | A map that this package or another tool wrote, or fails with a `DecodeError`. It reads `sourcesContent`, and `ignoreList` or else `x_google_ignoreList`, and skips whatever in them has the wrong form. It puts `sourceRoot` in front of each source, apart from one that starts with a scheme, such as `webpack:`. It refuses an index map, and a `sourceRoot` of more than 1,024 bytes of UTF-8. |

**Which way to include a text**
- Use `append` if you have its map and want its origins now. That costs a segment for each of its own.
- Use `add_copied` if columns matter, or if you'll chain through the stage that wrote it. Each character costs about as much time and memory as a fragment, and about five bytes of encoded map.
- Use `add_copied_lines` for a large file where the line is enough. It has those costs once for each line. **Chaining gives all of such a line the origin of its first character,** so a line that the earlier stage indented traces to nothing.

**One name is one source,** whether you give it a text twice, or sources meet by appending, chaining, renaming or decoding.
- Equal texts are one text, and a source with no text takes the other's. It's ignored if either was.
- Different texts are a **clash**. No call fails and no origin changes, but the source has no text to show, whatever else it meets. Look for clashes in `sources()` before you encode, since one is written as no text. To keep two libraries' "index.ts" apart, rename their sources before you append them.
- A finished map only keeps texts and marks for the sources that some position maps to. Appending, indenting, wrapping and chaining bring those of just the sources that the result's positions get from that map.
- Chaining through a source drops that source's own text, clash and mark first, so a stage can rewrite a file under the same name.

**Link last, and ship the copy's map,** as in `linked = output.linked_to("bill.js.map")` and then `linked.map.encode("bill.js")`. Removing an old link moves the later lines up, so the map that you started from may no longer fit. No other call adds, removes or updates a link.
- An old link is a line that starts with `//# sourceMappingURL=` or `//@ sourceMappingURL=`, after any spaces and tabs. It's removed whole, with its line break, wherever it is. A link that follows other text on its line stays.
- A line isn't a link if it holds a CR, U+2028, U+2029, a single quote, a double quote, a backtick or `*/`, since code may follow those. It stays whole, with its origins. One CR at its end, before any LF, doesn't count.
- **A plain link is removed even if it's inside a string or a comment,** since the text alone can't tell.
- **Put an LF after each library that you append,** as in `out.append(library)` and then `out.add_line()`. Many end with a link and no LF. Code that's appended straight after one is on the link's line, so it's commented out, and linking may remove it.
- If what's left isn't empty and doesn't end with an LF, one is put before the link. That LF and the link map to nothing, and a source that only old links came from is dropped.
- An inline map includes its sources' texts. To leave them out, link `Output { ..output, map: output.map.without_texts() }`.

Lookups are binary searches. With a million tagged fragments or copied characters, building, indenting, composing and decoding each take under a second. Linking takes about as long as indenting, apart from encoding an inline map. `append` and an Output's methods copy, so for deep nesting, pass one Builder down. A decoded map keeps a copy of its root for each source.

Sources and names have no length limit. Appending, indenting, wrapping, linking, renaming and chaining take time in step with the texts and encoded maps involved, however many segments share a long one. `add` and the calls that copy text pay for their origin's length once in each call, and `origin_at` copies the ones that it returns.

A text is read once when it's given, for an index of 8 bytes a line, so showing a line only costs that line's length. Maps share a text and don't copy it, but `sources` and `encode` do. Two texts that were given separately are compared when they meet. Encoding, decoding and showing all the 250,000 lines of a 10 MB source takes under a second.

## What's proved
All the proofs are about calls that return. A character's origin here is the one at its first column. The proofs use the code's own table of how many columns a character takes, which is tested against the standard library. Most claims are beside the code, and those about several calls are in proved.stet.

**Building**
- Each character given to `add` or `add_line` maps to its fragment's origin, or to nothing if it has none.
- Each one given to `add_copied` maps to its own line and column in the source, and only the first has the name. Each one given to `add_copied_lines` maps to its own line, at the column where the copy of that line starts.
- `append`, and an Output's `indented` and `wrapped`, keep every character's origin.
- All those calls write their text in order, and add only the indentation, which maps to nothing.
- `space_or_break` adds one untagged space if the next fragment's first line would fit, and otherwise one untagged line break. It adds nothing at the start of a line.
- `Builder.indented` calls its body once, with the text and origins so far, and with its indent after the outer ones. It keeps what the body wrote, and puts the indentation back, even if the body fails.
- No other method of a Builder changes an earlier character or its origin. Nothing maps past the end of the text that `finish` returns.

**Looking up**
- At every position, a composed map gives the same answer as its stages in turn.
- If you copy a stage's whole output with `add_copied`, from line 0 and column 0, and chain it with `through`, each character has the origin that `append` would have given it. That holds after any earlier text and under any indentation.
- `spans_from` and `spans_from_line` cover exactly the positions that `origin_at` maps to that place or line. The spans go by their column in the source, and then by the output's order.

**Texts and marks**
- When two sources meet, the result is as "One name is one source" says, whatever the order.
- Giving a source a text or a mark changes no other source, and no origin. `without_texts` removes just the texts and clashes.
- No map has a text, a clash or a mark for a source that no position maps to, and `finish` keeps those of every other source.
- `sources` lists exactly the sources that some position maps to, once each and in order, with their own texts and marks.
- `source_line_at` gives the origin's line, as splitting its source's text at each LF would, less a CR before the LF.
- `append`, and an Output's `indented` and `wrapped`, bring the text, clash and mark of just the sources that the output's characters come from.
- Chaining and renaming keep the text and mark of each source that a position traces to. If several end up under one name, they meet, and that's the only way that a new clash arises.
- If the earlier stage shows a line, `through` shows the same line, unless a clash hides it. So does a renamed map.
- Renaming changes only the source in each origin.

**Linking**
- A linked copy keeps the lines that aren't old links, in order and with every character's origin. It adds only the link, and an LF before it if one is needed. Both map to nothing.
- The copy has the text, clash and mark of just the sources that the kept characters come from.
- The link has your URL, escaped as above, or the standard base64 of what `encode` gives for the copy's map.
- The copy has exactly one line that's a link, and it's the last, whatever the URL.
- Linking a linked output gives the same text, origins, source texts and marks as if the first link had never been asked for. For a new link that's inline, that's proved up to where the link starts, and only tested for the link itself.

**Encoding and decoding.** Positions are compared with standard.stet, which is a plain reader of the format that calls none of the package's code. The proofs about `decode` start once the JSON's fields have been read. Reading them is the one step of a round trip that's only tested.
- For every map, `encode` writes JSON in which that reader finds the map's own answer at every position, with sources and names spelled exactly. So does a reader that searches back through earlier lines.
- `encode` writes exactly the sources that `sources` lists, and no name that no position has.
- `encode` writes each source's text and mark at that source's index, with null for no text or a clash, and the marks ascending. It leaves out `sourcesContent` if there's no text, and `ignoreList` if there's no mark.
- `decode` accepts just the version 3 maps that have no sections, whose root has at most 1,024 bytes, and that the plain reader accepts. It gives that reader's answer at every position. No index or sum can fail while it reads the mappings.
- `decode` gives each used source just the texts and marks that it found for that name, and they meet if the name is listed twice. Finding which text and mark belong to which source is only tested.
- Apart from the texts in `sourcesContent`, a decoded map keeps no more text than the JSON's sources and names, and 1,025 bytes for each source. A root that's too long is never put in front of a source.

## What's only tested
- That standard.stet is the format that other tools use. The tests have samples that were worked by hand, and a second reader, but no browser or debugger. standard.stet is more lenient than some readers, since it allows empty segments, padded numbers and numbers up to 2^56.
- That the JSON's fields have the right names, and that `decode` reads the fields that `encode` wrote. That's tested with odd, long and generated sources, names and texts.
- Reading `sourcesContent`, `ignoreList` and `x_google_ignoreList` from the JSON: which source each entry belongs to, what's skipped, which list counts, and that nothing in them stops a map from decoding.
- That a rule for renaming is called once for each source.
- That an inline link is the same byte for byte, whether or not the output was linked before.
- That linking never panics, and that it changes no code outside strings and comments, as a rough reader of JavaScript sees them.
- Which `DecodeError` a bad map gets, and its offset.
- The origin of a character's second column, and of the columns past a line break.
- That neighbors with the same origin are one span, and that an encoded map is compact.
- Speed, by a million fragments and a million copied characters in test/large.stet, by many small calls beside a large map in test/repeated.stet, by a large text and many sources in test/texts.stet, by many old links and large inline maps in test/links.stet, and by sources and names of a million letters in test/long_names.stet and test/name_lengths.stet.

Checked at run time, by a panic: that an indent has no LF, that a copy doesn't count past line or column 2^56, and that JSON which `decode` has accepted can be read again for its texts.
