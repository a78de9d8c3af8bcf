// A map that isn't finished yet. Building, chaining, renaming and decoding each fill one in, and
// `SourceMap.of` finishes it.

import ./details { Catalog }
import ./segments { Segments }

// The catalog may have details for a source that no segment has, or that none has yet.
pub data Draft { segments: Segments, catalog: Catalog }

pub fn Draft.new() -> Draft { Draft { segments: Segments(), catalog: Catalog() } }
