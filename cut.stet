// Removes bytes from a block. The shorter block goes where a resize would put it.

part of lowfat

// Removes this many bytes from this offset on, and those after them close the gap. Returns the
// block's start, which may have changed. Its earlier alignment isn't remembered.
pub fn Region.cut_bytes(edit self, at: Int, count: Int, alignment: Int = 1) -> Size fails Refusal {
  block = @bounds(at) else fail :no_block(at)
  @check_range(at, count)
  length = block.length - count
  @check_request(length, alignment)
  size = classes.class_for(length, alignment)

  kept = Kept { head: at - block.start, tail: block.end() - at - count }
  is_aligned = block.start & (alignment - 1) == 0
  if not (is_aligned and @allocator.resize_in_place(edit @arena, block, size, length)) {
    return @allocator.move_block(edit @arena, block, kept, size, length, alignment)
  }

  // The last bytes are past the block's end by now, but shrinking in place has left them alone.
  rows.move(edit @arena.memory, at, at + count, kept.tail)
  block.start
}
