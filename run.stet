// Hands out the slots of one run, and takes them back.

part of lowfat

// A run is known by its first zone. Its free slots are in a chain: each but the last begins with
// the number of the next, which is safe since no call can reach a free slot. The slots from
// first_unused on have never held a block, and end the chain in order without being written.
data Run { slot_count: u16 = 0, live_count: u16 = 0, first_free: u16 = 0, first_unused: u16 = 0 }

fn Run.is_full(self) -> Bool { @live_count == @slot_count }

// Puts a block in the first free slot, and returns its start.
inline fn Run.take_slot(
  edit self,
  zone: Zone,
  edit memory: [u8],
  length: Length,
  _model: ProofOnly<RunModel>,
) -> Size {
  spec taken = _model.taking(old @first_free, zone.slot_size + 1 - length)
  proved require zone.is_sound(self, _model, memory), not @is_full(), length <= zone.slot_size
  claim zone.is_sound(self, taken, memory)
    and agree_outside(memory, old memory, zone.entries_at, zone.strip_end())
  claim @slot_count == old @slot_count and @live_count == old @live_count + 1
  claim result == zone.slot_start(old @first_free) and old @first_free < @slot_count
  claim _model.entry(old @first_free) == free_entry and _model.entries.size >= @slot_count

  proof unfold zone.is_sound(self, _model, memory)
  slot = @first_free
  start = zone.run_start + slot * zone.slot_size
  prove start == zone.slot_start(slot) by { unfold zone.slot_start(slot) }
  @live_count += 1
  if @is_full() {
    @first_unused = @slot_count
  } else if slot == @first_unused {
    (@first_free, @first_unused) = (slot + 1, slot + 1)
  } else {
    @first_free = memory.load_le16(start)
  }

  prove taken.agrees_with(self, zone.slot_size)
  prove zone.is_chained(self, taken.freed, memory)
  zone.set_entry(edit memory, slot, zone.entry_for(length))
  prove zone.is_chained(self, taken.freed, memory)
  proof unfold zone.is_sound(self, taken, memory)
  start
}

// Frees the slot of the block that starts here.
inline fn Run.free_slot(
  edit self,
  zone: Zone,
  edit memory: [u8],
  start: Length,
  _model: ProofOnly<RunModel>,
) {
  spec number = zone.slot_with(start)
  proved require zone.is_sound(self, _model, memory),
    zone.run_start <= start < _model.end * zone_size
  proved require _model.entry(number) != free_entry, start == zone.slot_start(number)
  claim zone.is_sound(self, _model.freeing(number), memory) and memory.size == old memory.size
  claim every at in 0..memory.size {
    zone.entries_at <= at < zone.strip_end()
      or start <= at < start + 2
      or memory[at] == (old memory)[at]
  }

  claim @slot_count == old @slot_count and @live_count == old @live_count - 1

  proof unfold zone.is_sound(self, _model, memory)
  proof slot_of_divides(zone, _model.end * zone_size, start)
  slot = u16(zone.slot_of(start))
  zone.set_entry(edit memory, slot, free_entry)
  prove zone.is_chained(self, _model.freed, memory)
  spec cleared = memory
  if not @is_full() { memory.store_le16(start, @first_free) }
  proof entries_are_kept(zone, memory, cleared)

  @first_free = slot
  @live_count -= 1
  prove _model.freeing(number).agrees_with(self, zone.slot_size)
  prove zone.is_chained(self, _model.freeing(number).freed, memory)
  proof unfold zone.is_sound(self, _model.freeing(number), memory)
}

// Gives the block that starts here another length. The run's record needn't change.
inline fn Run.set_length(
  self,
  zone: Zone,
  edit memory: [u8],
  start: Length,
  length: Length,
  _model: ProofOnly<RunModel>,
) {
  spec number = zone.slot_with(start)
  spec resized = _model.resizing(number, zone.slot_size + 1 - length)
  proved require zone.is_sound(self, _model, memory),
    zone.run_start <= start < _model.end * zone_size
  proved require _model.entry(number) != free_entry, length <= zone.slot_size <= length + zone_size
  proved require zone.strip_end() <= memory.size
  claim zone.is_sound(self, resized, memory)
    and agree_outside(memory, old memory, zone.entries_at, zone.strip_end())
  claim never panics

  proof unfold zone.is_sound(self, _model, memory)
  proof slot_of_divides(zone, _model.end * zone_size, start)
  zone.set_entry(edit memory, u16(zone.slot_of(start)), zone.entry_for(length))
}
