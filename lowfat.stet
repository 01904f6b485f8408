// A heap in which any offset reveals its block's start and length, so that a reference can be a
// plain number and still be checked.
//
// The region is cut into zones of 32 KiB, and each zone in use has slots of one size. An offset's
// high bits pick its zone, a multiplication gives its slot, and a byte or two in a side table say
// how much of that slot was asked for.

pub module

must not panic

part access, allocator, arena, cut, growth, packed_entries, placement, refit, resize, run
part side_table, strings
part proofs/allocator
part proofs/arena
part proofs/blocks
part proofs/layout
part proofs/other_runs
part proofs/packed_entries
part proofs/refit
part proofs/room
part proofs/run

import ./byte_ranges
import ./classes { ClassSize, Length, SharedSize, zone_bits, zone_size }
import ./free_zones { FreeZones }
import ./open_runs { OpenRuns, no_run, unlisted }

pub type Region { arena: Arena, allocator: Allocator }
  claim @allocator.is_in_step(@arena)
  claim every method { @capacity() == (old self).capacity() }

// Where a live block is, and how long it is. Its slot has room for class_size bytes.
pub data Block { start: Int, length: Int, class_size: Int }
  where Int.min_value() <= start + length <= Int.max_value()

// Returns the offset just past the block's last byte.
pub fn Block.end(self) -> Int { @start + @length }

// Whether this offset is in the block. An empty block has only its start.
pub spec fn Block.has(self, at: Int) -> Bool { at == @start or @start < at < @start + @length }

// Why a call was refused. A call that's refused writes nothing.
pub type Refusal =
  | out_of_memory
  | negative_length(Int)
  | bad_alignment(Int)
  | no_block(Int)
  | not_a_start(Int)
  | out_of_bounds(Int, Int)
  | unterminated(Int)
  | zero_in_text(Int)

Refusal is Shown {
  fn text(self) -> Text {
    match self {
      :out_of_memory => "the region has no room for the block"
      :negative_length(length) => "a block can't be {length} bytes long"
      :bad_alignment(alignment) => "the alignment {alignment} isn't a power of two"
      :no_block(at) => "offset {at} isn't in a live block"
      :not_a_start(at) => "offset {at} isn't the start of its block"
      :out_of_bounds(at, count) => "going {count} bytes from offset {at} would leave its block"
      :unterminated(at) => "the string at offset {at} has no zero before its block ends"
      :zero_in_text(position) => "byte {position} of the text is a zero"
    }
  }
}

// Makes an empty region of this many bytes, rounded down to whole zones. That includes its side
// tables. It never grows. If the system won't grant that much memory, the program stops here.
pub fn Region.new(size: Size) -> Region {
  claim every at: Int { result.bounds(at) is none }
  claim result.capacity() == size / zone_size * 63 / 64 * zone_size
  claim never panics
  claim terminates

  // No system grants a list this long, so asking for it stops the program as for any other size.
  if size > classes.max_size { _ = List.filled(size, u8(0)) }

  zone_count = size >> zone_bits
  Region { arena: Arena.new(zone_count), allocator: Allocator.new(zone_count) }
}

// Returns the live block that has this offset, if there is one. An empty block has only its start.
pub inline fn Region.bounds(self, at: Int) -> Block? {
  claim result == @arena.block_at(at)
  claim if result is some(block) {
    block.has(at) and 0 < block.start <= block.start + block.length <= @arena.memory.size
  } by {
    if result is some(block) { about_a_block(@arena, at, block) }
  }

  claim never panics
  claim terminates
  claim never allocates

  proof looking_up(@arena, at)
  if not 0 <= at < @arena.memory.size { return none }

  zone = @arena.zones[at >> zone_bits]
  slot = zone.slot_of(at)
  entry = @arena.memory.load_le16(zone.entry_at(u16(slot))) & zone.entry_mask
  if entry == free_entry { return none }

  class_size = @arena.zones[zone.run_start >> zone_bits].slot_size
  start = zone.run_start + slot * class_size
  length = class_size + 1 - entry
  if at - start >= length and at != start { return none }
  Block { start, length, class_size }
}

// Returns the start of a new block, which is all zeros. It's a multiple of the alignment and of 16,
// and is never 0.
pub simd fn Region.allocate(edit self, length: Int, alignment: Int = 1) -> Size fails Refusal {
  // Each of the block's offsets now resolves to it. Its slot was free, and all the other blocks
  // keep their bounds and bytes.
  claim if succeeds {
    @has_one_more(old self, Block {
      start: result,
      length,
      class_size: classes.class_for(length, alignment),
    })
  } else {
    every at: Int { @has_kept(old self, at) }
  }

  // No smaller class would serve.
  claim if succeeds {
    @bounds(result) is some(block) and classes.is_smallest(block.class_size, length, alignment)
  }

  claim if succeeds { result > 0 and result % 16 == 0 and result % alignment == 0 }
  claim if succeeds {
    every at in result..result + length { @arena.memory[at] == 0 }
  }

  // A valid request is only refused if there's no room for it.
  spec is_valid = length >= 0 and alignment.is_power_of_two()
  claim if not is_valid {
    (length < 0 and fails :negative_length(length))
      or (not alignment.is_power_of_two() and fails :bad_alignment(alignment))
  }

  claim if is_valid and fails {
    fails :out_of_memory
      and (length > @capacity()
        or not (old @arena).has_room(classes.class_for(length, alignment), alignment))
  }

  claim if succeeds {
    length <= @capacity() and (old @arena).has_room(classes.class_for(length, alignment), alignment)
  }

  // No memory is ever lost. Once every block has been freed, one block can have all of it.
  claim if is_valid
      and (old self).is_empty()
      and max(length, 1) <= @capacity()
      and alignment <= zone_size {
    succeeds
  }

  claim never panics
  claim terminates

  @check_request(length, alignment)
  size = classes.class_for(length, alignment)
  proof classes.each_class_is_whole_or_shared(size)

  // The capacity is itself a class. Without this step, the claim on an empty region is slow to
  // prove.
  prove if max(length, 1) <= @capacity() { size <= @capacity() } by {
    prove classes.serves(@capacity(), length, alignment)
  }

  proof if @is_empty() { an_empty_arena_has_room(@arena, size) }
  proof every_zone_has_a_small_alignment(@arena, size, alignment)
  start = @allocator.take_slot(edit @arena, size, length, alignment)

  spec block = Block { start, length, class_size: size }
  proof about_a_block(@arena, start, block)
  proof a_block_is_past_the_table(@arena, block)
  proof a_block_is_aligned(@arena, block, alignment)
  spec placed = @arena
  byte_ranges.fill(edit @arena.memory[start..start + length], 0)
  proof writing_in_a_block(@allocator, @arena, placed, start, length)
  start
}

// Frees the block that starts here. Its offsets resolve to nothing, until its slot is used again.
pub fn Region.free(edit self, start: Int) fails Refusal {
  claim succeeds == ((old self).bounds(start)?.start == start)
  claim if succeeds {
    (old self).bounds(start) is some(block) and (old self).has_one_more(self, block)
  } else {
    identical(self, old self)
  }

  claim if succeeds { @arena.has_freed_only(old @arena, start) }

  claim if fails {
    if @bounds(start) is none { fails :no_block(start) } else { fails :not_a_start(start) }
  }

  claim never panics
  claim terminates

  _ = @block_starting_at(start)
  @allocator.free(edit @arena, start)
}

inline fn Region.check_request(self, length: Int, alignment: Int) fails Refusal {
  if length < 0 { fail :negative_length(length) }
  if not alignment.is_power_of_two() { fail :bad_alignment(alignment) }
  if length > @arena.growth.limit * zone_size { fail :out_of_memory }
}

inline fn Region.block_starting_at(self, start: Int) -> Block fails Refusal {
  block = @bounds(start) else fail :no_block(start)
  if block.start != start { fail :not_a_start(start) }
  block
}

// The bytes that aren't the side table's.
spec fn Region.capacity(self) -> Int { @arena.growth.limit * 63 / 64 * zone_size }

spec fn Region.is_empty(self) -> Bool {
  every at: Int { @bounds(at) is none }
}

// Whether this offset resolves as it did before, and has the same byte if it's in a block.
spec fn Region.has_kept(self, before: Region, at: Int) -> Bool {
  @bounds(at) == before.bounds(at)
    and (@bounds(at) is none or byte_at(@arena.memory, at) == byte_at(before.arena.memory, at))
}

// Whether this region has the other's blocks and one more, in a slot where the other has none.
spec fn Region.has_one_more(self, other: Region, block: Block) -> Bool {
  every at: Int {
    if block.start <= at < block.start + block.class_size {
      other.bounds(at) is none
        and if block.has(at) { @bounds(at) == block } else { @bounds(at) is none }
    } else {
      @has_kept(other, at)
    }
  }
}
