// A source or a name takes another path from one map to the next if it has more than 256 bytes.

import sourcemap { Origin, Output, SourceMap }
import ./helpers { at, built, joined, listed, origin }

// Two origins share a source, and two share a name.
fn three_origins(size: Size) -> List<Origin> {
  (s, t, m, n) = ("s".repeat(size), "t".repeat(size), "m".repeat(size), "n".repeat(size))
  [origin(s, 0, 0, m), origin(s, 0, 1, n), origin(t, 0, 2, m)]
}

// The "z" gives the stage's sources other indexes than they had.
fn after_z(output: Output) -> SourceMap {
  joined([built((edit out) => out.add("z", origin("z"))), output]).map
}

test "sources and names are kept by appending, chaining and renaming, whether long or short" {
  origins = three_origins(each(256, 257))
  stage = built((edit out) => {
    for index, fragment in ["p", "q", "r"] { out.add(fragment, origins[index]) }
  })

  copied = built((edit out) => {
    out.add("z", origin("z"))
    out.add_copied("pqr", origin("mid"))
  })

  map = each(after_z(stage), copied.map.through("mid", stage.map))
  (s, t) = (origins[0].source, origins[2].source)
  renamed = map.with_sources_renamed(source => if source == s { t } else { source })
  expect renamed.sources() == [listed(t), listed("z")]
  for index, expected in origins {
    expect map.origin_at(at(0, 1 + index)) == expected
    expect renamed.origin_at(at(0, 1 + index)) == Origin { ..expected, source: t }
  }
}
