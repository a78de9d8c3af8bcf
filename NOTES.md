# Notes

## Open questions about the spec
- **What does "wraps" mean?** It could be putting text around other text, or breaking long lines. The package does both, and only breaks a line between two fragments.
- **Which encoding?** The spec only says "compact". It's Source Map version 3, which browsers and debuggers read. So lines and columns count from 0, and a column is a UTF-16 code unit.
- **What ends a line?** Only LF does, so CR LF works too. JavaScript also ends a line at a lone CR, U+2028 and U+2029, and most other languages don't. A generator of JavaScript should escape those.

## Rules that must always hold
1. Every character of a tagged fragment maps back to that fragment's origin, however it's later indented, nested or wrapped.
2. Untagged text maps to nothing, and never inherits a neighbor's origin. That includes the indentation that the builder adds.
3. Looking up through a composed map gives the same answer as looking up through each stage in turn.
4. The two directions agree: looking up a source position finds all the output that maps back to it, and nothing else.
5. An encoded map gives the same answers as the map that it came from, whoever reads it.
6. The text is my fragments, in order, with nothing added but the indentation and the breaks that I asked for.
