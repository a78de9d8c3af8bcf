// Carries tags from a finished map into one that's being built, with their sources' details.

import ./drafts { Draft }
import ./maps { SourceMap }
import ./positions { Origin }
import ./segments { Tag }

// In bytes. Looking up a text this short again costs less than remembering where it went.
const max_short_size = 256

// Remembers what it has carried from one map, so that a long source or name is only read once,
// however many tags have it. Each field goes by an index in that map's table.
pub type Transfer {
  long_sources: Map<Size, Size> = Map(),
  long_names: Map<Size, Size> = Map(),
  met: Set<Size> = Set(),
}

pub fn Transfer.new() -> Transfer { Transfer {} }

// Returns the tag that means the same in the draft, and gives the draft its source's details. The
// source arrives under its new name, if `new_names` has one at its index.
pub fn Transfer.carry(
  edit self,
  from: SourceMap,
  new_names: [Text],
  tag: Tag,
  edit draft: Draft,
) -> Tag {
  proved require from.segments.lists(tag) and @is_between(from, new_names, draft)
  claim @is_between(from, new_names, draft)
  claim draft.segments.only_adds_texts_to(old draft.segments)
  claim from.segments.resolve(tag) is some(origin)
    and draft.segments.resolve(result)
      == Origin { ..origin, source: name_of(from, new_names, tag.source) }
    and draft.catalog.is_with(
      old draft.catalog,
      name_of(from, new_names, tag.source),
      from.details_of(origin.source),
    )

  source = name_of(from, new_names, tag.source)

  // Meeting may compare two long texts, so it's done once for each source too.
  if from.details_by_index(tag.source) is some(details) and @met.add(tag.source) {
    draft.catalog.add(source, details)
  }

  var carried = tag
  carried.source =
    recalled(edit @long_sources, tag.source, source, () => draft.segments.add_source(source))
  if tag.name is some(index) {
    name = from.segments.names.key_at(index)
    carried.name = recalled(edit @long_names, index, name, () => draft.segments.add_name(name))
  }

  carried
}

fn name_of(from: SourceMap, new_names: [Text], source: Size) -> Str {
  require source < from.segments.sources.size

  if source < new_names.size { new_names[source] } else { from.segments.sources.key_at(source) }
}

// Returns the text's new index, which `add` gives. For a long text, that's only called once.
fn recalled(edit known: Map<Size, Size>, index: Size, text: Str, add: fn() -> Size) -> Size {
  if text.size <= max_short_size { add() } else { known.get_or_insert_by(index, add) }
}

// Whether all that it remembers is true of these.
pub spec fn Transfer.is_between(self, from: SourceMap, new_names: [Text], draft: Draft) -> Bool {
  (sources, names) = (from.segments.sources, from.segments.names)
  (every index, new in @long_sources {
    index < sources.size
      and new < draft.segments.sources.size
      and draft.segments.sources.key_at(new) == (new_names.get(index) else sources.key_at(index))
  })
    and (every index, new in @long_names {
      index < names.size
        and new < draft.segments.names.size
        and draft.segments.names.key_at(new) == names.key_at(index)
    })
    and every index in @met {
      index < sources.size
        and draft.catalog.details_of(new_names.get(index) else sources.key_at(index))
          .includes(from.details_of(sources.key_at(index)))
    }
}
