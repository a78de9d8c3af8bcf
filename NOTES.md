# Notes

## Open questions about the spec
None.

## Rules that must always hold
1. Every character of a tagged fragment maps back to that fragment's origin, and every one given to `add_copied` to its own place in the source, however it's later indented, nested, wrapped or linked.
2. Untagged text maps to nothing, and never inherits a neighbor's origin. That includes the indentation that the builder adds, and a link and the LF that's put before it.
3. Looking up through a composed map gives the same answer as looking up through each stage in turn. So if I copy a stage's whole output with `add_copied`, from its line 0 and column 0, and chain through that stage's map, each copied character has the origin that `append` would have given it, under any indentation.
4. The two directions agree: looking up a source position finds all the output that maps back to it, and nothing else.
5. An encoded map gives the same answers as the map that it came from, whoever reads it, and has every text exactly and every mark. `decode` accepts it and keeps all of that. The exception is a line or a column of 2^31 or more, which is encoded exactly, though other readers may refuse it.
6. The text is my fragments, in order, with nothing added but the indentation and the breaks that I asked for. Linking is the one call that does more, as the next rule says.
7. Linking removes only links, and the copy has exactly one, which is its last line, whatever URL I give. Its text is the same whether or not the output was linked before.
8. However I append, indent, wrap, link, rename or chain, a position keeps the text of the source that it traces to, unless a different text meets it under one name. Then it shows neither, whatever the order.
9. A finished map, and its encoding, has exactly the sources that some position maps to, which are those that I see listed. It has no other source's text or mark, and no name that no position has.

## Other rules
- `space_or_break` counts a tab as one column, and a line is only ever broken between two fragments.
- A line that starts with a CR counts as empty, and isn't indented. Nor is the text after a lone CR, so an indent of "// " doesn't comment it out.
- A line break belongs to the fragment that it's in, and so does any column past it. An empty fragment tags nothing.
- `add_copied` counts the first line's columns on from its start, and a later line's from 0. The builder's indentation shifts none of them. A CR or an LF has its own position. Both columns of a two-column character map to where it starts, so no output comes from its second.
- `add_copied` gives its start's name to the first character only, and `add_copied_lines` to the first line only.
- If the earlier stage maps a place to nothing, so does the chained map.
- A source's text with n LFs has n + 1 lines.
- An encoded map ends each tag by the start of the next line, so encoding a decoded map may add untagged segments, including one on the line after its last tag.
- `sourcesContent` has null for a source with no text or a clash, and `ignoreList` ascends.
- In a decoded map, a segment reaches to the next one or the end of its line, and of two that start together the later wins. The sources and names that some position still has keep their order.
- A null source has an empty name and gets no root, so the texts and marks of all null sources meet. Half of a surrogate pair in a source, a name or a text is read as U+FFFD.
- A scheme is an ASCII letter, then any ASCII letters, digits, "+", "-" or ".", and then ":".
- The limit on `sourceRoot` is counted after the JSON's escapes are read, and holds even if there are no sources. A wrong version or an index map is reported before a long root, and missing or bad mappings after it.
- A map is an index map if it has a list of `sections`, even an empty one, or one beside `mappings`.
- Decoding never refuses a map for its `sourcesContent`, `ignoreList` or `x_google_ignoreList`. It skips a field that isn't a list, a text that isn't a string, an entry past the last source and an index that names no source. `x_google_ignoreList` is only read if `ignoreList` is missing or isn't a list.
- Those three fields are read as JavaScript would: if one is repeated, the last counts, and 2.0 and 2e0 are the index 2, while "2" isn't.
- A link ends with an LF, and linking never fails. The URL may be empty, and an escaped byte has two capital hex digits. An inline URL is `data:application/json;charset=utf-8;base64,` and then standard base64 with padding.
