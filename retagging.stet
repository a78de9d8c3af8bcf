// Chaining and renaming, which give a map's output other origins. Each says here what the routes
// are, and routes.stet follows them.

part of maps

// Chains this map through an earlier stage, whose output this map calls `source`. Origins in other
// sources stay as they are. The text and the mark of `source` are dropped, and the earlier stage's
// sources bring their own.
pub fn SourceMap.through(self, source: Str, earlier: SourceMap) -> SourceMap {
  claim every position: Position {
    result.lookup(position) == match @lookup(position) {
      some(origin) if origin.source == source => {
        earlier.lookup(Position { line: origin.line, column: origin.column })
      }
      other => other
    }
  }

  claim result.gathers(position => {
    if @lookup(position) is some(origin) and origin.source == source {
      earlier.details_at(origin.position())
    } else {
      @details_at(position)
    }
  })

  // A line that the earlier stage would show is never swapped for another, and only a clash hides
  // it.
  claim every position: Position {
    if @lookup(position) is some(origin)
        and origin.source == source
        and earlier.original_line(origin.position()) is some(line) {
      result.original_line(position) == line or result.details_at(position).content is :clash
    }
  }

  var stages = Map<Size, Carrier>()
  if @segments.sources.position(source) is some(id) { stages[id] = Carrier(earlier) }
  Routes { own: Carrier(self), stages }.retagged()
}

// Chains this map through the stages that made its sources, each under the name of its output. An
// origin goes back one stage at most, even if it arrives in a source that has one of those names.
pub fn SourceMap.through_all(self, stages: Map<Text, SourceMap>) -> SourceMap {
  claim every position: Position {
    result.lookup(position) == in_turn(@lookup(position), stages)
  }

  claim result.gathers(position => {
    if @lookup(position) is some(origin) and stages.has(origin.source) {
      stages[origin.source].details_at(origin.position())
    } else {
      @details_at(position)
    }
  })

  var by_index = Map<Size, Carrier>()
  for id in 0..@segments.sources.size {
    invariant every index: Size {
      identical(
        by_index.get(index),
        if index < id and stages.get(@segments.sources.key_at(index)) is some(earlier) {
          Carrier(earlier)
        } else {
          none
        },
      )
    }

    if stages.get(@segments.sources.key_at(id)) is some(earlier) { by_index[id] = Carrier(earlier) }
  }

  Routes { own: Carrier(self), stages: by_index }.retagged()
}

// Returns a map whose sources have the names that `rule` gives, which is called once for each.
// Texts and marks go with their sources, and those that get the same name meet.
pub fn SourceMap.with_sources_renamed(self, rule: fn(Str) -> Text) -> SourceMap {
  Routes { own: Carrier.renaming(self, rule) }.retagged()
}

// Takes one stage's answer, and looks it up in the stage before.
pub spec fn in_turn(answer: Origin?, stages: Map<Text, SourceMap>) -> Origin? {
  origin = try answer
  if not stages.has(origin.source) { return origin }
  stages[origin.source].lookup(Position { line: origin.line, column: origin.column })
}
