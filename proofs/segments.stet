// Steps in the proofs about which segment a position is in.

part of segments

pub proof fn tag_is_last_started(list: [Segment], position: Position, count: Int) {
  require splits_at(list, position, count)
  claim tag_in(list, position)
    == if count > 0 and list[count - 1].start.line == position.line {
      list[count - 1].tag
    } else {
      none
    }

  if count < list.size { tag_is_last_started(list[..list.size - 1], position, count) }
}

pub proof fn tag_has_a_segment(list: [Segment], position: Position) {
  require is_ascending(list)
  claim tag_in(list, position) is none or any index in 0..list.size {
    covers(list, index, position) and list[index].tag == tag_in(list, position)
  }
}
