// Makes a block longer or shorter at its end. refit.stet decides whether it stays or moves.

part of lowfat

// Gives the block that starts here a new length, and returns its start, which may have changed. It
// keeps the bytes that still fit, and any more are zeros. Its earlier alignment isn't remembered.
pub fn Region.resize(edit self, start: Int, length: Int, alignment: Int = 1) -> Size fails Refusal {
  // The block's offsets now resolve to it, and it has the bytes that still fit. Its other old
  // offsets resolve to nothing, and all the other blocks keep their bounds and bytes.
  claim if succeeds {
    (old self).bounds(start) is some(was)
      and was.start == start
      and @has_resized(old self, was, Block {
        start: result,
        length,
        class_size: classes.class_for(length, alignment),
      })
  } else {
    every at: Int { @has_kept(old self, at) }
  }

  // Every added byte is zero.
  claim if succeeds {
    (old self).bounds(start) is some(was)
      and every at in result + was.length..result + length { @arena.memory[at] == 0 }
  }

  claim if succeeds {
    @bounds(result) is some(block) and classes.is_smallest(block.class_size, length, alignment)
  }

  claim if succeeds { result > 0 and result % 16 == 0 and result % alignment == 0 }

  // A refusal names a true fault.
  spec is_start = (old self).bounds(start)?.start == start
  spec is_valid = length >= 0 and alignment.is_power_of_two()
  claim if not is_start {
    if (old self).bounds(start) is none {
      fails :no_block(start)
    } else {
      fails :not_a_start(start)
    }
  }

  claim if is_start and not is_valid {
    (length < 0 and fails :negative_length(length))
      or (not alignment.is_power_of_two() and fails :bad_alignment(alignment))
  }

  // Otherwise it's only refused if there would be no room, even with the block gone.
  claim if is_start and is_valid and fails {
    fails :out_of_memory
      and (length > @capacity()
        or not (old @arena).has_room_without(
          start,
          classes.class_for(length, alignment),
          alignment,
        ))
  }

  // It keeps its start if its class is the same, or it only drops zones or gains idle ones.
  claim if is_start and is_valid and length <= @capacity() and start % alignment == 0 {
    if (old self).bounds(start) is some(was)
        and (old @arena).can_stay(was, classes.class_for(length, alignment)) {
      succeeds and result == start
    }
  }

  claim never panics
  claim terminates

  block = @block_starting_at(start)
  @check_request(length, alignment)
  new_start = @refit(block, length, alignment, tail: 0)

  spec placed = @arena
  spec resized = Block {
    start: new_start,
    length,
    class_size: classes.class_for(length, alignment),
  }

  proof about_a_block(@arena, new_start, resized)
  head = min(block.length, length)
  byte_ranges.fill(edit @arena.memory[new_start + head..new_start + length], 0)
  proof if head < length {
    writing_in_a_block(@allocator, @arena, placed, new_start + head, length - head)
  }

  prove @arena.has_refitted(old @arena, block, resized, Kept { head, tail: 0 })
  new_start
}

// A resize is only refused if freeing the block and then allocating would be refused too. Nothing
// calls this. It makes both attempts so that its claim can compare them.
fn resizes_if_it_could_be_replaced(
  region: Region,
  start: Int,
  length: Int,
  alignment: Int,
) -> Bool {
  claim result

  var replaced = copy region, resized = copy region
  replaced.free(start) catch _ { return true }
  spec freed = replaced.arena
  _ = replaced.allocate(length, alignment) catch _ { return true }
  proof if region.bounds(start) is some(block) {
    freeing_makes_no_more_room(
      freed,
      region.arena,
      block,
      classes.class_for(length, alignment),
      alignment,
    )
  }

  _ = resized.resize(start, length, alignment) catch _ { return false }
  true
}

// Whether this region has the other's blocks, except that one has become another with its bytes.
spec fn Region.has_resized(self, before: Region, was: Block, block: Block) -> Bool {
  is_copied(
    @arena.memory,
    block.start,
    before.arena.memory,
    was.start,
    min(was.length, block.length),
  ) and @has_replaced(before, was, block)
}
