// Makes a map with the same segments as another, and other origins. That's the work behind both
// chaining and renaming.

import ./carrying { Carrier }
import ./details { Details }
import ./drafts { Draft }
import ./maps { SourceMap }
import ./positions { Origin, Position }
import ./segments { Tag, tag_in, tag_is_last_started }

// Says which carrier takes each of a map's tags. If `stages` has its source's index, the tag is
// looked up in that earlier stage, and what's found there is carried. `own` carries the rest.
pub data Routes { own: Carrier, stages: Map<Size, Carrier> = Map() }

// Returns a map in which each origin is replaced by the one that its route leads to.
pub fn Routes.retagged(take self) -> SourceMap {
  proved require @agree_with(Draft())

  spec start = old self
  claim every position: Position {
    result.lookup(position) == start.traced(start.own.tag_at(position))
  }

  claim result.gathers(position => start.brought(start.own.tag_at(position)))

  list = @own.from.segments.list
  var draft = Draft()
  for at, segment in list {
    invariant if list[..at].last()?.tag is none { draft.segments.is_closed() }
    invariant @agree_with(draft) and @lead_as(start)
    invariant every position: Position {
      draft.segments.lookup(position) == start.traced(tag_in(list[..at], position))
    }

    invariant every name: Text, bound: Details {
      bound.includes(draft.catalog.details_of(name)) == every done in list[..at] {
        if start.traced(done.tag) is some(found) and found.source == name {
          bound.includes(start.brought(done.tag))
        }
      }
    }

    tag = @follow(segment.tag, edit draft)
    draft.segments.tag_rest_of_line(segment.start, tag)
  }

  prove every at, segment in list { tag_in(list, segment.start) == segment.tag } by {
    tag_is_last_started(list, segment.start, at + 1)
  }

  SourceMap.of(draft)
}

// Carries the tag that this one of the map's leads to, if it leads to any.
fn Routes.follow(edit self, tag: Tag?, edit draft: Draft) -> Tag? {
  proved require @own.from.segments.can_resolve(tag) and @agree_with(draft)
  claim @agree_with(draft) and @lead_as(old self)
  claim draft.has_received(old draft, result, (old self).traced(tag), (old self).brought(tag))

  known = try tag
  if edit @stages.get(known.source) is some(earlier) {
    earlier.carry_at(known.position(), edit draft)
  } else {
    @own.carry(known, edit draft)
  }
}

// What routes mean, for the claims.

// The origin that one of the map's tags leads to.
pub spec fn Routes.traced(self, tag: Tag?) -> Origin? {
  known = try tag
  earlier = @stages.get(known.source) else return @own.arriving(tag)
  earlier.arriving(earlier.tag_at(known.position()))
}

// The details that come with that origin.
pub spec fn Routes.brought(self, tag: Tag?) -> Details {
  known = tag else return Details {}
  earlier = @stages.get(known.source) else return @own.brought(tag)
  earlier.brought(earlier.tag_at(known.position()))
}

pub spec fn Routes.agree_with(self, draft: Draft) -> Bool {
  @own.agrees_with(draft) and every _, earlier in @stages { earlier.agrees_with(draft) }
}

// Whether the two only differ in what their carriers remember.
spec fn Routes.lead_as(self, other: Routes) -> Bool {
  @own.carries_as(other.own) and every id: Size {
    @stages.has(id) == other.stages.has(id)
      and if @stages.has(id) { @stages[id].carries_as(other.stages[id]) }
  }
}
