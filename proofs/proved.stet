// Steps in the proof that copying and chaining comes to the same as appending.

part of proved

// Whether looking a cell of `source` up in the earlier map gives the other cell.
spec fn chains_to(from: Cell, to: Cell, source: Str, earlier: SourceMap) -> Bool {
  from.byte == to.byte
    and if from.origin is some(origin) {
      origin.source == source and to.origin == earlier.lookup(origin.position())
    } else {
      to.origin is none
    }
}

proof fn placing_keeps_chains(
  page: [Cell],
  indentation: [u8],
  from: [Cell],
  to: [Cell],
  source: Str,
  earlier: SourceMap,
) {
  require from.size == to.size
  require every at in 0..from.size { chains_to(from[at], to[at], source, earlier) }

  spec (before, after) = (placed(page, indentation, from), placed(page, indentation, to))
  claim before.size == after.size
  claim every at in page.size..before.size { chains_to(before[at], after[at], source, earlier) }

  if from.size > 0 {
    last = from.size - 1
    placing_keeps_chains(page, indentation, from[..last], to[..last], source, earlier)
  }
}
