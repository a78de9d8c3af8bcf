// A finished map, and its lookups.

import ./positions { Origin, Position }
import ./segments { Segments }

pub type SourceMap { internal readonly segments: Segments }

internal fn SourceMap.of(take segments: Segments) -> SourceMap { SourceMap { segments } }

// Returns where the output at this position came from, or none if it's untagged.
pub fn SourceMap.origin_at(self, position: Position) -> Origin? { @segments.origin_at(position) }
