# Notes

## Open questions about the spec
None.

## Rules that must always hold
1. Every character of a tagged fragment maps back to that fragment's origin, and every one given to `add_copied` to its own place in the source, however it's later indented, nested, wrapped or linked.
2. Untagged text maps to nothing, and never inherits a neighbor's origin. That includes the indentation that the builder adds, and a link and the LF that's put before it.
3. Looking up through a composed map gives the same answer as looking up through each stage in turn.
4. The two directions agree: looking up a source position finds all the output that maps back to it, and nothing else.
5. An encoded map gives the same answers as the map that it came from, whoever reads it. The exception is a line or a column of 2^31 or more, which is encoded exactly, though other readers may refuse it.
6. The text is my fragments, in order, with nothing added but the indentation and the breaks that I asked for. Linking is the one call that does more: it removes old links and adds the new one.
7. If I copy a stage's whole output with `add_copied`, from its line 0 and column 0, and chain through that stage's map, each copied character has the origin that `append` would have given it, under any indentation.
8. Whatever `encode` writes, `decode` accepts, with the same answers.
9. However I append, indent, wrap, link, rename or chain, a position keeps the text of the source that it traces to, unless a different text meets it under one name. Then it shows neither, whatever the order.
10. Encoding and decoding keep every text exactly, and every mark.
11. A finished map keeps texts and marks only for the sources that some position maps to.
12. Linking removes only links, and the copy has exactly one, which is its last line, whatever URL I give.
13. Linking a linked output gives the same text as if the first link had never been asked for.
14. An encoded map has exactly the sources that I see listed, and no name that no position has.

## Other rules
- Sources, names and texts have no length limit.
- Appending, indenting, wrapping, linking, renaming and chaining take time in step with the size of the texts and encoded maps involved, even if segments alternate between long sources or names. A copied text or a fragment pays for its source's length once, and showing a line doesn't pay for it.
- "Wraps" means both putting text around other text and breaking long lines. A line is only broken between two fragments.
- The encoding is Source Map version 3. Lines and columns count from 0, and a column is a UTF-16 code unit.
- Only LF ends a line, so CR LF works too. The text after a lone CR isn't indented, even at the start of a line, so an indent of "// " doesn't comment it out.
- A line break belongs to the fragment that it's in, and so does any column past it. Nothing maps past the end of a built text, and an empty fragment tags nothing.
- A line that starts with a CR counts as empty, and isn't indented.
- Neighbors on a line that have the same origin are one span.
- `add_copied` counts the first line's columns on from its start, and a later line's from 0. The builder's indentation shifts none of them. A CR or an LF has its own position. Both columns of a two-column character map to where it starts, so no output comes from its second.
- `add_copied` gives its start's name to the first character only, and `add_copied_lines` to the first line only.
- `space_or_break` breaks with an LF, and counts a tab as one column.
- A composed origin has the earlier stage's name, even if that stage gave none. If that stage maps the place to nothing, so does the composed map.
- Sources are compared by their exact spelling. Chaining through a source that the map doesn't have changes nothing, since a stage may use none of an input.
- An encoded map ends each tag by the start of the next line, for readers that search back through lines. So encoding a decoded map may add untagged segments, including one on the line after its last tag.
- In a decoded map, a segment reaches to the next one or the end of its line, and of two that start together the later wins. `sourceRoot` is put in front of each source, apart from a null one, which has an empty name, and one that starts with a scheme. A scheme is an ASCII letter, then any ASCII letters, digits, "+", "-" or ".", and then ":", so "C:/a.ts" has one. Half of a surrogate pair in a source or a name is read as U+FFFD.
- The limit on `sourceRoot` is counted after the JSON's escapes are read, and holds even if there are no sources. A wrong version or an index map is reported before a long root, and missing or bad mappings after it.
- A map is an index map if it has a list of `sections`, even an empty one, or one beside `mappings`.
- One name is one source. When sources meet, equal texts are one text, a source with no text takes the other's, and different texts are a clash, which stays one whatever else it meets. The source is ignored if either was. An empty text is a text.
- Appending, indenting, wrapping and chaining bring the text, clash and mark of just the sources that the result's positions get from that map. Chaining through a source drops that source's own first.
- A source's line is shown without its LF, or one CR just before that. A text with n LFs has n + 1 lines. Showing a line doesn't get slower as the rest of its text grows, and a map with no texts pays nothing for them.
- A rule for renaming is called once for each listed source.
- Decoding drops the sources and names that no position has, including those of a segment that loses to another. The rest keep their order.
- `sourcesContent` has null for no text or a clash, and is left out if there's no text. `ignoreList` ascends, and is left out if there's no mark.
- Decoding never refuses a map for its `sourcesContent`, `ignoreList` or `x_google_ignoreList`. It skips a field that isn't a list, a text that isn't a string, an entry past the last source and an index that names no source. `x_google_ignoreList` is only read if `ignoreList` is missing or isn't a list.
- Those three fields are read as JavaScript would: if one is repeated, the last counts, and 2.0 and 2e0 are the index 2, while "2" isn't. Half of a surrogate pair in a text is read as U+FFFD.
- A decoded map's null sources all have the empty name, so their texts and marks meet.
- A link is one line: `//# sourceMappingURL=`, a URL and an LF. An LF is put before it if the text that's left isn't empty and doesn't end with one. Linking never fails, and takes about as long as indenting, apart from encoding an inline map.
- In a URL that I give, each byte outside "!" to "~", and each single quote, double quote, backtick or "*", is written as "%" and two capital hex digits. "%" is written as given, and the URL may be empty.
- An old link is a line that starts with `//# sourceMappingURL=` or `//@ sourceMappingURL=`, after any spaces and tabs. It isn't one if, without its LF and then one CR at its end, it holds a CR, U+2028, U+2029, a single quote, a double quote, a backtick or `*/`. Such a line stays whole, with its origins. Linking removes an old link whole, with its line break, wherever it is. Since only LF ends a line, a link after a lone CR stays.
- A linked copy has its own map, in which the lines after an old link have moved up. A source that only old links came from is dropped, with its text and mark.
- An inline link holds the copy's map, and not that of the output that I started from. It's encoded with no file name, in standard base64 with padding, after `data:application/json;charset=utf-8;base64,`.
