// Where chaining or renaming takes each of a map's tags.

import ./details { Details }
import ./drafts { Draft }
import ./maps { SourceMap }
import ./positions { Origin }
import ./segments { Tag }
import ./transfer { Transfer }

// What becomes of a map's sources, by their indexes. Each is chained through its stage, or else
// gets its new name, or else stays as it is.
pub data Routes { stages: Map<Size, read SourceMap> = Map(), new_names: List<Text> = [] }

// One for a map's own tags, and one for each stage's.
pub type Transfers { own: Transfer = Transfer(), by_stage: Map<Size, Transfer> = Map() }

pub fn Transfers.new() -> Transfers { Transfers {} }

// Carries the tag that this one of the map's leads to, if it leads to any.
pub fn Transfers.follow(
  edit self,
  map: SourceMap,
  routes: Routes,
  tag: Tag?,
  edit draft: Draft,
) -> Tag? {
  proved require map.segments.lists(tag) and @are_between(map, routes, draft)
  claim @are_between(map, routes, draft) and draft.segments.only_adds_texts_to(old draft.segments)
  claim draft.segments.lists(result) and draft.segments.resolve(result) == routes.traced(map, tag)
  claim if routes.traced(map, tag) is some(found) {
    draft.catalog.is_with(old draft.catalog, found.source, routes.brought(map, tag))
  } else {
    identical(draft.catalog, old draft.catalog)
  }

  known = try tag
  if routes.stages.get(known.source) is some(earlier) {
    found = try earlier.segments.tag_at(known.position())
    edit transfer = @by_stage.get_or_insert(known.source, Transfer())
    transfer.carry(earlier, [], found, edit draft)
  } else {
    @own.carry(map, routes.new_names, known, edit draft)
  }
}

// What these mean, for the claims.

// The origin that one of the map's tags leads to.
pub spec fn Routes.traced(self, map: SourceMap, tag: Tag?) -> Origin? {
  (known, origin) = (try tag, try map.segments.resolve(tag))
  if @stages.get(known.source) is some(earlier) { return earlier.lookup(origin.position()) }
  Origin { ..origin, source: @new_names.get(known.source) else origin.source }
}

// The details that come with that origin.
pub spec fn Routes.brought(self, map: SourceMap, tag: Tag?) -> Details {
  known = tag else return Details {}
  origin = map.segments.resolve(tag) else return Details {}
  if @stages.get(known.source) is some(earlier) { return earlier.details_at(origin.position()) }
  map.details_of(origin.source)
}

pub spec fn Transfers.are_between(self, map: SourceMap, routes: Routes, draft: Draft) -> Bool {
  @own.is_between(map, routes.new_names, draft) and every id, transfer in @by_stage {
    routes.stages.get(id) is some(earlier) and transfer.is_between(earlier, [], draft)
  }
}
