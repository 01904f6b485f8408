// The size classes, and the arithmetic that finds a slot without dividing.
//
// A class is known by the size of its slots. The sizes go up by 16 as far as 128, then by four
// steps to each doubling (160, 192, 224, 256, 320 and so on), and from 128 KiB by whole zones.

pub const zone_bits = 15
pub const zone_size = 1 << zone_bits
const smallest_class = 16

// No list is longer than this, so no region is.
pub const max_size = 1 << 48

pub type Length = Int where 0 <= it <= max_size
pub type ClassSize = Int where smallest_class <= it <= max_size

// Returns the smallest class that holds this many bytes, and whose slots all have this alignment.
pub fn class_for(length: Length, alignment: Int) -> ClassSize {
  require alignment.is_power_of_two()
  claim serves(result, length, alignment) by bits
  claim every other: ClassSize {
    if serves(other, length, alignment) { result <= other }
  } by bits

  claim result - length <= zone_size by bits
  claim result % zone_size == 0 or alignment < zone_size by bits

  last = max(length, 1) - 1

  // An alignment beyond a zone's is met by choosing the zone, and needs no larger slot.
  step = min(max(1 << step_bits(last), alignment), zone_size)
  (last | (step - 1)) + 1
}

pub spec fn serves(size: ClassSize, length: Length, alignment: Int) -> Bool {
  is_class(size) and size >= length and (size & (alignment - 1) == 0 or size % zone_size == 0)
}

pub spec fn is_smallest(size: Int, length: Int, alignment: Int) -> Bool {
  smallest_class <= size <= max_size
    and 0 <= length <= max_size
    and serves(size, length, alignment)
    and every other: ClassSize { not serves(other, length, alignment) or size <= other }
}

// Four steps to a doubling are the numbers that have at most three significant bits.
pub spec fn is_class(size: ClassSize) -> Bool {
  size % zone_size == 0 or (size <= 128 * 1024 and size % 16 == 0 and has_three_bits(size))
}

spec fn has_three_bits(size: ClassSize) -> Bool {
  any shift in 0..16 { size < 8 << shift and size & ((1 << shift) - 1) == 0 }
}

// Classes lie 2^result bytes apart, around the one whose slots have a byte at this position.
fn step_bits(position: Length) -> Int { max(position.bit_width() - 3, 4) }

// A run is a row of zones that's cut into slots of one class. In a class of whole zones, each block
// has a run to itself.
pub fn is_whole_zones(size: ClassSize) -> Bool { size & (zone_size - 1) == 0 }

// The other classes share their runs. None of them is larger than this, or needs a longer run.
pub const max_shared_size = 4 * zone_size
pub const max_shared_run = 8 * zone_size

pub type SharedSize = Int where smallest_class <= it <= max_shared_size

pub const shared_count = 48

// Counts the classes that are smaller than this one.
pub fn number_of(size: SharedSize) -> Int {
  last = size - 1
  bits = step_bits(last)
  (bits - 4) * 4 + (last >> bits)
}

// The sizes of the shared classes, in order.
pub spec fn size_of(number: Int) -> Int {
  opaque
  if 8 <= number < shared_count { (5 + number % 4) << (number / 4 + 3) } else { 16 * (number + 1) }
}

// Whether this is the size of a class whose blocks share runs.
pub spec fn is_shared(size: ClassSize) -> Bool {
  size % zone_size != 0
    and size % 16 == 0
    and size < max_shared_size
    and 0 <= number_of(size) < shared_count
    and size_of(number_of(size)) == size
}

pub proof fn each_class_is_whole_or_shared(size: ClassSize) {
  require is_class(size)
  claim is_whole_zones(size) or is_shared(size)

  if not is_whole_zones(size) { prove 0 <= number_of(size) < shared_count by bits }
}

// Returns the fewest zones whose slots would leave at most a sixteenth of them over.
pub fn usual_run_zones(size: SharedSize) -> Size {
  claim if is_shared(size) { result == usual_zones(size) }
  claim result * zone_size >= size

  var run_size = zone_size
  while run_size % size > run_size / 16 {
    invariant run_size % zone_size == 0 and run_size > 0
    invariant if is_shared(size) { run_size <= usual_zones(size) * zone_size }

    proof if is_shared(size) { usual_zones_are_the_fewest(size) }
    run_size += zone_size
  }

  run_size / zone_size
}

spec fn wastes_little(size: SharedSize, zones: Int) -> Bool {
  zones * zone_size % size <= zones * zone_size / 16
}

pub spec fn usual_zones(size: SharedSize) -> Int {
  opaque

  claim 1 <= result <= 7

  if wastes_little(size, 1) { return 1 }
  if wastes_little(size, 2) { return 2 }
  if wastes_little(size, 3) { return 3 }
  if wastes_little(size, 4) { return 4 }
  if wastes_little(size, 5) { return 5 }
  if wastes_little(size, 6) { 6 } else { 7 }
}

proof fn usual_zones_are_the_fewest(size: SharedSize) {
  require is_shared(size)
  claim wastes_little(size, usual_zones(size)) by { cases number_of(size) }
  claim every zones in 1..usual_zones(size) { not wastes_little(size, zones) }
}

// Rounding a reciprocal up adds less than position / 2^35 to a quotient. That's under 1 / size, and
// so can't reach the next whole number, as long as max_shared_run * max_shared_size <= 2^35.
const reciprocal_bits = 35

// Its range shows that a block's end fits in an Int, so a lookup needn't test that.
pub type Reciprocal = u32 where it <= (1 << reciprocal_bits) / smallest_class + 1

pub fn reciprocal_of(size: SharedSize) -> Reciprocal { u32((1 << reciprocal_bits) / size + 1) }

// Returns the number of the slot that has this position of a run. A run with one slot has a
// reciprocal of 0, so the mask loses nothing however long that run is.
pub fn slot_number(position: Int, reciprocal: Reciprocal) -> Int {
  ((position & (max_shared_run - 1)) * reciprocal) >> reciprocal_bits
}

pub proof fn multiplying_divides(position: Length, size: SharedSize) {
  require position < max_shared_run
  claim slot_number(position, reciprocal_of(size)) == position / size

  reciprocal = (1 << reciprocal_bits) / size + 1
  slot = position / size
  prove position * reciprocal < (slot + 1) << reciprocal_bits
  prove position * reciprocal >= slot << reciprocal_bits
}
