// A heap in which any offset reveals its block's start and length, so that a reference can be a
// plain number and still be checked.
//
// The region is cut into zones of 32 KiB, and each zone in use has slots of one size. An offset's
// high bits pick its zone, a multiplication gives its slot, and a byte or two in a side table say
// how much of that slot was asked for.

pub module

part access, allocator, growth, side_table, strings

import ./classes { ClassSize, Length, SharedSize, zone_bits, zone_size }
import ./free_zones { FreeZones }
import ./open_runs { OpenRuns, no_run }
import ./rows

pub type Region {
  // The first zones are a side table. Each of the rest is free, or is part of a run of slots.
  memory: List<u8>,
  zones: List<Zone>,

  // Only the allocator reads these.
  free_zones: FreeZones,
  runs: List<Run>,
  open_runs: OpenRuns,

  // A class keeps one empty run as a spare, so that a block that comes and goes doesn't have a run
  // laid out each time. It's given up when another class needs the room.
  spares: [Size?; classes.shared_count],

  packed: PackedEntries,
  growth: Growth,
  reserved: List<u8>,
} where memory.size == zones.size * zone_size

// Where a live block is, and how long it is. Its slot has room for class_size bytes.
pub data Block { start: Int, length: Int, class_size: Int }

// Returns the offset just past the block's last byte.
pub fn Block.end(self) -> Int { @start + @length }

// Why a call was refused. A call that's refused writes nothing.
pub type Refusal =
  | out_of_memory
  | negative_length(Int)
  | bad_alignment(Int)
  | no_block(Int)
  | not_a_start(Int)
  | out_of_bounds(Int, Int)
  | unterminated(Int)
  | zero_in_text(Int)

Refusal is Shown {
  fn text(self) -> Text {
    match self {
      :out_of_memory => "the region has no room for the block"
      :negative_length(length) => "a block can't be {length} bytes long"
      :bad_alignment(alignment) => "the alignment {alignment} isn't a power of two"
      :no_block(at) => "offset {at} isn't in a live block"
      :not_a_start(at) => "offset {at} isn't the start of its block"
      :out_of_bounds(at, count) => "going {count} bytes from offset {at} would leave its block"
      :unterminated(at) => "the string at offset {at} has no zero before its block ends"
      :zero_in_text(position) => "byte {position} of the text is a zero"
    }
  }
}

// Makes an empty region of this many bytes, rounded down to whole zones. That includes its side
// tables. It never grows. If the system won't grant that much memory, the program stops here.
pub fn Region.new(size: Size) -> Region {
  zone_count = size >> zone_bits
  table_zones = (zone_count * table_bytes_per_zone).ceil_div(zone_size)
  first_zones = first_zone_count(zone_count)

  Region {
    memory: List.filled(first_zones * zone_size, u8(0)),
    zones: List.filled(first_zones, unused_zone),
    free_zones: FreeZones.new(table_zones, zone_count),
    runs: List.filled(zone_count, Run {}),
    open_runs: OpenRuns.new(zone_count),
    spares: [none; classes.shared_count],
    packed: PackedEntries.new(zone_count),
    growth: Growth { reached: table_zones, limit: zone_count },
    reserved: reserve_for_growth(zone_count),
  }
}

// Returns the live block that has this offset, if there is one. An empty block has only its start.
pub inline fn Region.bounds(self, at: Int) -> Block? {
  claim if result is some(block) {
    at == block.start or block.start < at < block.start + block.length
  }

  claim terminates
  claim never allocates

  if not 0 <= at < @memory.size { return none }

  zone = @zones[at >> zone_bits]
  slot = zone.slot_of(at)
  entry = @memory.load_le16(zone.entry_at(u16(slot))) & zone.entry_mask
  if entry == free_entry { return none }

  start = zone.run_start + slot * zone.slot_size
  length = zone.slot_size + 1 - entry
  if not 0 <= at - start < length and at != start { return none }
  Block { start, length, class_size: zone.slot_size }
}
