# Reviews

## 2027-01-07, at 19b72d0: no bug found

### What I tried
All of it went through callers that added the package as the README says, and aren't committed.
- 6,000 random sequences of 14 steps, against a separate model in Python. They mixed building, decoding, indenting, wrapping, chaining, renaming, texts, marks and both kinds of link. The texts had CRs, NULs, emoji, U+2028, byte-order marks and whole and partial links, and the decoded maps had unsorted and tied segments, and null and repeated sources. Every text, origin, shown line, list of sources and encoded map agreed. Each reverse lookup found the position that led to it, and a second inline link was the same byte for byte.
- 31 real maps (glob's and underscore's), each decoded, indented and linked inline. All agreed with the model.
- Node 20 as an outside reader. It gave the same answer at all of 978,344 positions in real and random maps, and `--enable-source-maps` followed an inline link to the right line.
- 20 odd JSON documents. None caused a panic. A repeated `version`, a null name and a leading `)]}'` are each refused with an error.
- Times at three sizes, up to 1.6 million sources or tied, descending or same-line segments, 4.8 million copied characters and a 160 MB source. They all grew about in step with the input.

### For the owner to decide
Each of these follows README.md or NOTES.md, so none is a bug, but each could hurt a user. The worst is first.
1. **Linking can delete the code that follows a library's link.** Real files, such as glob's, end with a link and no LF. Append `"a();\n//# sourceMappingURL=a.js.map"` and then `"b();\nc();\n"`. `b();` lands in the comment, and linking then removes it with no trace: what's left is `"a();\nc();\n"`. The same happens after a lone CR: `"a();\n//# sourceMappingURL=x\rb();\rc();\r"` keeps only `a();`, though JavaScript would have run all three. Should the README tell a bundler to add an LF after each library, and should an old link end at a CR?
2. **Linking can remove the end of a string or a comment.** `"/*\n//# sourceMappingURL=x */\nb();\n"` becomes `"/*\nb();\n"`, which no longer parses. A template literal that closes on such a line loses its backtick too. The README warns of strings, but not of comments.
3. **A position can show another file's line.** Append an "index.ts" with no text, and a different "index.ts" with the text "C". Both show "C", and no clash is listed. A known clash ends the same way once it's saved: append the texts "A" and "B" under that name, encode, decode, and append "C". All three show "C".
4. **A lone CR or U+2028 shifts a stack trace without warning.** Tag `"var s = \"a\u{2028}b\";\n"`, a `throw` and one more line as lines 1, 2 and 3 of a source. Node blames line 3. The README says to escape them, but a bundler appends text that it didn't write.
5. **Indenting changes a string of several lines.** ``"`a\nb`"``, indented by two spaces, has the value `"a\n  b"`.
6. **`add_copied_lines` and then chaining can lose every origin.** `"  f();\n"`, indented by the earlier stage and copied by lines, gives an empty map.
7. **Equal texts that were given separately can be compared on every append.** Give two small outputs the same 10 MB source text, one call each. Appending them in turn 10,000 times takes 9 s, against 2 ms for 5,000 of one and then 5,000 of the other.
8. **A published map can name unused files.** A decoded map with the source "secret/a.ts", the name "secretName" and no mappings lists no sources, but `without_texts().encode()` still writes both.
9. **A line of 2^31 or more can be misread, and not just refused.** Node reads source line 2^31 + 5 as line 5.

## 2027-01-07, at 44d3acb: no bug found

### What I tried
I looked where the review above didn't, through callers that aren't committed. Python was the only outside reader.
- 20,000 pipelines of six stages, built from a known answer, since each token spelled its own origin. The stages reordered, dropped and repeated tokens, broke lines, nested indents whose bodies failed, and rewrote a file under the same name. Chaining from either end gave the same encoded map. All 65 million lookups and shown lines were right, including second columns and those past a line break, and each token's spans were exactly its copies.
- 100,000 valid maps in odd JSON, against Python's reader. They had escaped and look-alike keys, repeated and mistyped lists of texts and marks, halves of surrogate pairs, and indexes of up to 900 digits. Every origin, text and mark agreed.
- 50,000 mappings, about half of them bad, with numbers around 2^56. Each got the right answer on acceptance, and each refusal the right error and offset.
- 400 tasks, eight at a time, that indented and linked one shared output and gave their copies other texts. None disturbed another.
- A 2.2 GB source text, which was encoded and decoded exactly.
- Times for other ways of calling: giving 4,000 sources their texts one call at a time, chaining 4,000 stages at once, nesting 4,000 deep, and chaining two maps that hold equal texts. None took over 0.2 s. A million fragments with shuffled origins and distinct names took under 0.5 s to indent, link, chain or decode.

### For the owner to decide
These are in addition to the nine above. Each follows README.md or NOTES.md, so none is a bug. The worst is first.
1. **A map without texts can still ship with the source.** Link an output inline, and then append it with `map.without_texts()`. Its text still holds the whole source in base64. Linking again removes that, unless the line was indented by "// " first. Should the README warn of this beside `without_texts`?
2. **Chaining does nothing, without warning, if the name is spelled another way.** A minifier's map lists "./a.js", or "a.js" under the root "/". After `through("a.js", earlier)`, its positions still point into the intermediate file. Only NOTES.md says so.
3. **Chaining loses a minifier's names.** The last stage names a position "total", and the earlier stage's map has no names. The composed origin has none, so a debugger can't give the variable its name back. Should the later name be kept when the earlier stage has none?
4. **The wrong line is shown if a source has a U+2028 and another tool wrote the map.** JavaScript counts `fail();` in `"/*\u{2028}*/\nfail();\nok();"` as line 2, from 0. A decoded map that points there shows `ok();`. The README only warns of such breaks in generated text.
5. **A library's byte-order mark shifts its first line by a column.** Wrap `"\u{feff}a;b;"` with a map that doesn't count the mark, `AAAA,EACA`. The first `;` then has `b`'s origin. In a minified library, that's the last character of every token. `io.read_text` keeps the mark.
6. **`space_or_break` can change what JavaScript does.** Between `return` and `total`, at width 8, it gives `"return\ntotal"`, which returns nothing.
7. **A root is put in front of a full URL.** The source "webpack:///a.ts" under the root "src" becomes "src/webpack:///a.ts", and is encoded that way.
8. **A long source name is paid for at every segment.** A 1.5 MB map with a 1 MB `data:` URL as its source and 100,000 segments takes 4 s to indent, and the time grows with the square of the map's size. That matters if the map comes from a stranger.
9. **`add_copied` needs a lot of memory for a large library.** Copying 10 MB and linking it takes 3 s and 1.7 GB.
