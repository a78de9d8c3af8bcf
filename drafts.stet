// A map that isn't finished yet. Building, chaining, renaming and decoding each fill one in, and
// `SourceMap.of` finishes it.

import ./details { Catalog, Details }
import ./positions { Origin }
import ./segments { Segments, Tag }

// The catalog may have details for a source that no segment has, or that none has yet.
pub data Draft { segments: Segments, catalog: Catalog }

pub fn Draft.new() -> Draft { Draft { segments: Segments(), catalog: Catalog() } }

// Whether it only differs from `before` in that `tag` now stands for this origin, whose source has
// met these details. No origin brings nothing.
pub spec fn Draft.has_received(
  self,
  before: Draft,
  tag: Tag?,
  origin: Origin?,
  details: Details,
) -> Bool {
  @segments.only_adds_labels_to(before.segments)
    and @segments.can_resolve(tag)
    and @segments.resolve(tag) == origin
    and if origin is some(known) {
      @catalog.is_with(before.catalog, known.source, details)
    } else {
      identical(@catalog, before.catalog)
    }
}
