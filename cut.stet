// Removes bytes from a block. The shorter block goes where a resize would put it.

part of lowfat

// Removes this many bytes from this offset on, and those after them close the gap. Returns the
// block's start, which may have changed. Its earlier alignment isn't remembered.
pub fn Region.cut_bytes(edit self, at: Int, count: Int, alignment: Int = 1) -> Size fails Refusal {
  // The block is shorter by the count. It has its bytes before the offset, and right after those,
  // the ones that followed the cut. Its other old offsets resolve to nothing.
  claim if succeeds {
    (old self).bounds(at) is some(was)
      and @has_replaced(old self, was, Block {
        start: result,
        length: was.length - count,
        class_size: classes.class_for(was.length - count, alignment),
      })
      and is_copied(@arena.memory, result, old @arena.memory, was.start, at - was.start)
      and is_copied(
        @arena.memory,
        result + at - was.start,
        old @arena.memory,
        at + count,
        was.start + was.length - at - count,
      )
  }

  // No other block changes, and if it's refused then none does.
  claim every other: Int {
    if fails or ((old self).bounds(other) is some(block) and not block.has(at)) {
      @has_kept(old self, other)
    }
  }

  claim if succeeds {
    @bounds(result) is some(block)
      and classes.is_smallest(block.class_size, block.length, alignment)
  }

  claim if succeeds { result > 0 and result % 16 == 0 and result % alignment == 0 }

  // It's refused as a fill would be, and then for its alignment.
  spec fits = (old self).fits(at, count)
  claim if not fits {
    fails refusal and (old self).refuses_range(at, count, refusal)
  }

  claim if fits and not alignment.is_power_of_two() { fails :bad_alignment(alignment) }

  // Otherwise it's refused, or keeps its start, on the same terms as a resize.
  claim if fits and alignment.is_power_of_two() and (old self).bounds(at) is some(was) {
    size = classes.class_for(was.length - count, alignment)
    if was.start % alignment == 0 and (old @arena).can_stay(was, size) {
      succeeds and result == was.start
    } else {
      succeeds
        or (fails :out_of_memory and not (old @arena).has_room_without(was.start, size, alignment))
    }
  }

  claim never panics
  claim terminates

  block = @bounds(at) else fail :no_block(at)
  @check_range(at, count)
  proof about_a_block(@arena, at, block)
  length = block.length - count
  @check_request(length, alignment)
  @refit(block, length, alignment, tail: block.end() - at - count)
}

// A cut that names bytes of a block is only refused if freeing the block and then allocating its
// new length would be refused too. Nothing calls this. It makes both attempts so that its claim can
// compare them.
fn cuts_if_it_could_be_replaced(region: Region, at: Int, count: Int, alignment: Int) -> Bool {
  claim result

  block = region.bounds(at) else return true
  if not 0 <= count <= block.end() - at { return true }

  length = block.length - count
  var replaced = copy region, shortened = copy region
  proof about_a_block(region.arena, at, block)
  replaced.free(block.start) catch _ { return true }
  spec freed = replaced.arena
  _ = replaced.allocate(length, alignment) catch _ { return true }
  proof freeing_makes_no_more_room(
    freed,
    region.arena,
    block,
    classes.class_for(length, alignment),
    alignment,
  )

  _ = shortened.cut_bytes(at, count, alignment) catch _ { return false }
  true
}
