// Carries tags from a finished map into a draft. A tag holds indexes into its own map's lists, so
// it has to be translated, and its source's details have to come with it.
//
// Every call that makes a map out of others does that through a Carrier for each of them:
// - Appending walks an output's text, and carries the tag at each run (`Builder.append_lines`).
//   Indenting, wrapping and linking all append.
// - Chaining and renaming walk a map's segments, and routes.stet picks the carrier for each.

import ./details { Details }
import ./drafts { Draft }
import ./maps { SourceMap }
import ./positions { Origin, Position }
import ./segments { Tag, tag_in }

// In bytes. Looking up a label this short again costs less than remembering where it went.
const max_short_size = 256

// Serves one map and one draft. It remembers what it has carried, so that a long source or name is
// only read once, however many tags have it. Each collection goes by an index in that map's lists.
pub type Carrier {
  pub readonly from: read SourceMap,
  renamed_sources: List<Text> = [],  // This is empty unless it renames.
  long_sources: Map<Size, Size> = Map(),
  long_names: Map<Size, Size> = Map(),
  met: Set<Size> = Set(),
}

pub fn Carrier.new(from: SourceMap) -> Carrier { Carrier { from } }

// Each source will arrive under the name that `rule` gives, which is called once for each.
pub fn Carrier.renaming(from: SourceMap, rule: fn(Str) -> Text) -> Carrier {
  Carrier { from, renamed_sources: from.segments.sources.map(source => rule(source)) }
}

// Returns the tag that means the same in the draft, and gives the draft its source's details.
pub fn Carrier.carry(edit self, tag: Tag, edit draft: Draft) -> Tag {
  proved require @from.segments.can_resolve(tag) and @agrees_with(draft)
  claim @agrees_with(draft)
  claim draft.has_received(old draft, result, @arriving(tag), @brought(tag))

  source = @renamed_sources.get(tag.source) else @from.segments.sources.key_at(tag.source)

  // Meeting may compare two long texts, so it's done once for each source too.
  if @from.details_by_index(tag.source) is some(details) and @met.add(tag.source) {
    draft.catalog.add(source, details)
  }

  var carried = tag
  carried.source =
    recalled(edit @long_sources, tag.source, source, () => draft.segments.add_source(source))
  if tag.name is some(index) {
    name = @from.segments.names.key_at(index)
    carried.name = recalled(edit @long_names, index, name, () => draft.segments.add_name(name))
  }

  carried
}

// Carries the tag that the map has at this position, if it has one.
pub fn Carrier.carry_at(edit self, position: Position, edit draft: Draft) -> Tag? {
  proved require @agrees_with(draft)
  claim @agrees_with(draft)
  claim draft.has_received(
    old draft,
    result,
    @arriving(@tag_at(position)),
    @brought(@tag_at(position)),
  )

  @carry(try @from.segments.tag_at(position), edit draft)
}

// Returns the label's new index, which `add` gives. For a long label, that's only called once.
fn recalled(edit known: Map<Size, Size>, index: Size, label: Str, add: fn() -> Size) -> Size {
  if label.size <= max_short_size { add() } else { known.get_or_insert_by(index, add) }
}

// What a carrier means, for the claims.

pub spec fn Carrier.tag_at(self, position: Position) -> Tag? {
  tag_in(@from.segments.list, position)
}

// The origin that one of the map's tags has once it's carried.
pub spec fn Carrier.arriving(self, tag: Tag?) -> Origin? {
  (known, origin) = (try tag, try @from.segments.resolve(tag))
  Origin { ..origin, source: @renamed_sources.get(known.source) else origin.source }
}

// The details that come with that origin.
pub spec fn Carrier.brought(self, tag: Tag?) -> Details {
  origin = @from.segments.resolve(tag) else return Details {}
  @from.details_of(origin.source)
}

// Whether it carries this map's origins as they are.
pub spec fn Carrier.is_plain_for(self, map: SourceMap) -> Bool {
  identical(@from, map) and @renamed_sources.is_empty()
}

// Whether the two only differ in what they remember.
pub spec fn Carrier.carries_as(self, other: Carrier) -> Bool {
  identical(@from, other.from) and @renamed_sources == other.renamed_sources
}

// Whether all that it remembers is true of this draft.
pub spec fn Carrier.agrees_with(self, draft: Draft) -> Bool {
  (sources, names) = (@from.segments.sources, @from.segments.names)
  (every index, new in @long_sources {
    index < sources.size
      and new < draft.segments.sources.size
      and draft.segments.sources.key_at(new)
        == (@renamed_sources.get(index) else sources.key_at(index))
  })
    and (every index, new in @long_names {
      index < names.size
        and new < draft.segments.names.size
        and draft.segments.names.key_at(new) == names.key_at(index)
    })
    and every index in @met {
      index < sources.size
        and draft.catalog.details_of(@renamed_sources.get(index) else sources.key_at(index))
          .includes(@from.details_of(sources.key_at(index)))
    }
}
