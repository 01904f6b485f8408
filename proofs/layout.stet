// Where a run's slots and entries are, and why multiplying finds the right one.

part of lowfat

spec fn byte_at(memory: [u8], at: Int) -> Int {
  if 0 <= at < memory.size { Int(memory[at]) } else { 0 }
}

spec fn word_at(memory: [u8], at: Int) -> Int {
  byte_at(memory, at) + 256 * byte_at(memory, at + 1)
}

spec fn agree_in(memory: [u8], before: [u8], start: Int, end: Int) -> Bool {
  every at in start..end { byte_at(memory, at) == byte_at(before, at) }
}

spec fn agree_outside(memory: [u8], before: [u8], start: Int, end: Int) -> Bool {
  memory.size == before.size
    and every at in 0..memory.size { start <= at < end or memory[at] == before[at] }
}

spec fn is_run_class(size: ClassSize) -> Bool { size % zone_size == 0 or classes.is_shared(size) }

// A strip has an entry for every slot that would begin in a run of the usual length.
spec fn entry_count(size: ClassSize) -> Int {
  opaque

  claim result >= 1

  if classes.is_shared(size) { (classes.usual_zones(size) * zone_size).ceil_div(size) } else { 1 }
}

spec fn strip_bytes(size: ClassSize) -> Int {
  max(if size < 0xff { entry_count(size) } else { 2 * entry_count(size) }, 8)
}

spec fn Zone.strip_end(self) -> Int { @entries_at + strip_bytes(@slot_size) }

// An entry is wide enough for the most that its slot can spare.
spec fn Zone.has_entry_size(self) -> Bool {
  if @slot_size < 0xff {
    @entry_size == 1 and @entry_mask == 0xff
  } else {
    @entry_size == 2 and @entry_mask == 0xffff
  }
}

spec fn Zone.entry_in(self, memory: [u8], slot: Int) -> Int {
  opaque
  if @slot_size < 0xff {
    byte_at(memory, @entries_at + slot)
  } else {
    word_at(memory, @entries_at + 2 * slot)
  }
}

spec fn Zone.slot_start(self, slot: Int) -> Int {
  opaque

  claim if slot >= 0 { result >= @run_start }

  @run_start + slot * @slot_size
}

// The slot that has this offset, found by dividing.
spec fn Zone.slot_with(self, at: Int) -> Int {
  opaque

  claim if at >= @run_start {
    result >= 0 and @slot_start(result) <= at < @slot_start(result) + @slot_size
  }

  (at - @run_start) / @slot_size
}

proof fn slots_are_apart(zone: Zone, slot: Int, later: Int) {
  about zone.slot_start(slot), zone.slot_start(later)

  require slot < later

  claim zone.slot_start(slot) + zone.slot_size <= zone.slot_start(later)
}

// Whether a run this long has no room for one more slot, with two bytes more for each in a class
// under 128 bytes. Otherwise a request could be refused while its class's runs had room.
spec fn is_used_up(run_size: Int, size: Int, slot_count: Int) -> Bool {
  opaque
  run_size < (slot_count + 1) * if size < 128 { size + 2 } else { size }
}

// Whether this record suits a run of this many slots, which ends at this offset. It has as many
// slots as fit, its entries cover all of it, and its strip isn't in any slot.
spec fn Zone.is_laid_out(self, end: Int, slot_count: Int) -> Bool {
  is_run_class(@slot_size)
    and @has_entry_size()
    and @divides_up_to(end)
    and 1 <= slot_count <= entry_count(@slot_size) <= 0xffff
    and (classes.is_shared(@slot_size) or slot_count == 1)
    and is_used_up(end - @run_start, @slot_size, slot_count)
    and @slot_start(slot_count) <= end <= @slot_start(entry_count(@slot_size))
    and (@strip_end() <= @run_start
      or (@slot_start(slot_count) <= @entries_at and @strip_end() < end))
}

spec fn Zone.divides_up_to(self, end: Int) -> Bool {
  opaque
  if classes.is_shared(@slot_size) {
    @reciprocal == classes.reciprocal_of(@slot_size) and end - @run_start <= classes.max_shared_run
  } else {
    @reciprocal == 0 and end - @run_start <= @slot_size
  }
}

// The multiplication that a lookup makes gives the same slot as dividing would.
proof fn slot_of_divides(zone: Zone, end: Int, at: Length) {
  require zone.divides_up_to(end), zone.run_start <= at < end
  claim zone.slot_of(at) == zone.slot_with(at)

  if classes.is_shared(zone.slot_size) {
    classes.multiplying_divides(at - zone.run_start, zone.slot_size)
  }
}

// Whether a run of this class may have this many zones.
spec fn is_run_length(size: ClassSize, zone_count: Int) -> Bool {
  if classes.is_shared(size) {
    size <= zone_count * zone_size and zone_count <= classes.usual_zones(size)
  } else {
    size == zone_count * zone_size
  }
}

// A strip that isn't packed fits in its zone's home, or else after its run's last slot, with a byte
// to spare since a lookup reads two.
proof fn strips_fit_their_homes(size: ClassSize) {
  require is_run_class(size)
  claim entry_count(size) <= 2048
  claim if size < smallest_at_home {
    classes.usual_zones(size) == 1
      and zone_size / (size + tail_bytes_per_slot) * size + strip_bytes(size) < zone_size
  } else {
    strip_bytes(size) <= home_size
  }
}

proof fn a_new_run_is_laid_out(
  zone: Zone,
  first: Size,
  zone_count: Size,
  size: ClassSize,
  strip: Length,
) {
  require first * zone_size <= classes.max_size,
    is_run_length(size, zone_count),
    zone_count <= 1 << 40
  require zone == Zone.new(first, size, strip)
  require strip + strip_bytes(size) <= first * zone_size or strip == home_of(first, size)
  require first > 0
  claim zone.is_laid_out((first + zone_count) * zone_size, slot_count_of(size, zone_count))

  strips_fit_their_homes(size)
}

proof fn a_zone_is_aligned(zone: Int, alignment: Int) {
  require alignment.is_power_of_two(), zone >= 0, zone % in_zones(alignment) == 0
  claim zone * zone_size % alignment == 0

  prove alignment == 1 << (alignment.bit_width() - 1) by bits
}

proof fn a_slot_is_aligned(run: Int, slot: Int, size: SharedSize, alignment: Int) {
  require alignment.is_power_of_two(), size & (alignment - 1) == 0, size % zone_size != 0
  require run >= 0, slot >= 0
  claim (run * zone_size + slot * size) % alignment == 0

  prove size % alignment == 0 and zone_size % alignment == 0
}
