// Changes a block's length. It stays where it is if it can, and otherwise moves to another slot.

part of lowfat

// Gives the block that starts here a new length, and returns its start, which may have changed. It
// keeps the bytes that still fit, and any more are zeros. Its earlier alignment isn't remembered.
pub fn Region.resize(edit self, start: Int, length: Int, alignment: Int = 1) -> Size fails Refusal {
  block = @block_starting_at(start)
  @check_request(length, alignment)
  size = classes.class_for(length, alignment)

  var new_start = start
  if start & (alignment - 1) == 0 and size == block.class_size {
    @arena.set_length(start, length)
  } else {
    new_start = @allocator.move_block(edit @arena, block, size, length, alignment)
  }

  kept = min(block.length, length)
  rows.fill(edit @arena.memory[new_start + kept..new_start + length], 0)
  new_start
}

// Moves a block, with the bytes that fit its new length, and returns its new start.
fn Allocator.move_block(
  edit self,
  edit arena: Arena,
  block: Block,
  size: ClassSize,
  length: Length,
  alignment: Int,
) -> Size {
  start = @take_slot(edit arena, size, length, alignment)
  rows.move(edit arena.memory, start, block.start, min(block.length, length))
  @free(edit arena, block.start)
  start
}
