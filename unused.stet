// Takes the sources and names that no position has out of a table. A decoded map may list such
// ones, or have them only in segments that later ones replace.

part of segments

// Drops the sources and names that no segment has, and keeps the others in their order.
pub fn Segments.drop_unused(edit self) {
  claim @lists_just_what_it_uses() and @is_closed() == (old self).is_closed()
  claim @label_bytes() <= (old self).label_bytes()
  claim every position: Position { @lookup(position) == (old self).lookup(position) }

  if @uses_all_in_order() { return }
  var has_source = List.filled(@sources.size, false), has_name = List.filled(@names.size, false)
  for at, segment in @list {
    invariant has_source.size == @sources.size and has_name.size == @names.size
    invariant every id, is_used in has_source {
      is_used == any done in @list[..at] { done.tag?.source == id }
    }

    invariant every id, is_used in has_name {
      is_used == any done in @list[..at] { done.tag?.name == id }
    }

    tag = segment.tag else continue
    has_source[tag.source] = true
    if tag.name is some(index) { has_name[index] = true }
  }

  sources = keep(edit @sources, has_source)
  names = keep(edit @names, has_name)
  @list = @list.map(segment => {
    Segment { ..segment, tag: segment.tag.map(tag => tag.renumbered(sources, names)) }
  })

  prove every at in 0..@list.size {
    @resolve(@list[at].tag) == (old self).resolve((old @list)[at].tag)
  }

  prove every position: Position { @lookup(position) == (old self).lookup(position) } by {
    same_origins_give_same_lookups(self, old self, @list.size, position)
  }

  prove tags_use(@list, @sources.size, @names.size)
  proof segments_are_mapped_to(self)
}

// Most tables list their labels in the order of their first use, and that's quicker to check.
fn Segments.uses_all_in_order(self) -> Bool {
  claim if result { @lists_just_what_it_uses() }

  var source_count = 0, name_count = 0
  for segment in @list {
    invariant tags_use(@list, source_count, name_count)

    if segment.tag?.source == source_count { source_count += 1 }
    if segment.tag?.name == name_count { name_count += 1 }
  }

  proof segments_are_mapped_to(self)
  source_count == @sources.size and name_count == @names.size
}

// Returns each kept label's new index, at its old one. The other entries are never read.
fn keep(edit labels: Set<Text>, is_kept: [Bool]) -> List<Size> {
  proved require is_kept.size == labels.size
  claim result.size == is_kept.size and size_of(labels) <= size_of(old labels)
  claim every at in 0..is_kept.size {
    if is_kept[at] {
      result[at] < labels.size and labels.key_at(result[at]) == (old labels).key_at(at)
    }
  }

  claim every label in labels { (old labels).position(label) is some(at) and is_kept[at] }

  if not is_kept.has(false) { return List.filled_by(labels.size, at => at) }
  var kept = Set<Text>(), indexes = List<Size>()
  for at in 0..labels.size {
    invariant indexes.size == at and size_of(kept) <= labels.keys()[..at].sum(label => label.size)
    invariant every done in 0..at {
      if is_kept[done] {
        indexes[done] < kept.size and kept.key_at(indexes[done]) == labels.key_at(done)
      }
    }

    invariant every label in kept { labels.position(label) is some(done) and is_kept[done] }

    indexes.push(if is_kept[at] { intern(edit kept, labels.key_at(at)) } else { 0 })
  }

  labels = kept
  indexes
}
