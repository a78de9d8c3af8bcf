// Steps in the proof that only the unused labels are dropped.

part of segments

// Whether each index below these counts is in some segment's tag.
spec fn tags_use(list: [Segment], source_count: Int, name_count: Int) -> Bool {
  (every id in 0..source_count {
    any segment in list { segment.tag?.source == id }
  })
    and every id in 0..name_count {
      any segment in list { segment.tag?.name == id }
    }
}

proof fn segments_are_mapped_to(segments: Segments) {
  claim if tags_use(segments.list, segments.sources.size, segments.names.size) {
    segments.lists_just_what_it_uses()
  }

  prove every at, segment in segments.list {
    segments.lookup(segment.start) == segments.resolve(segment.tag)
  } by {
    tag_is_last_started(segments.list, segment.start, at + 1)
  }

  if tags_use(segments.list, segments.sources.size, segments.names.size) {
    prove every id in 0..segments.sources.size { segments.maps_to(segments.sources.key_at(id)) }
  }
}

proof fn same_origins_give_same_lookups(a: Segments, b: Segments, count: Int, position: Position) {
  require 0 <= count <= a.list.size, a.list.size == b.list.size
  require every at in 0..a.list.size {
    a.list[at].start == b.list[at].start and a.resolve(a.list[at].tag) == b.resolve(b.list[at].tag)
  }

  decreases count
  claim a.resolve(tag_in(a.list[..count], position)) == b.resolve(tag_in(b.list[..count], position))

  if count > 0 { same_origins_give_same_lookups(a, b, count - 1, position) }
}
