// What one run's records, entries and chain of free slots have to agree on.

part of lowfat

// A run as a proof sees it: the zone that it ends before, each slot's entry, and the slots that
// have been freed, oldest first.
spec data RunModel { end: Int, entries: List<Int>, freed: List<Int> }

spec fn RunModel.empty(end: Int, size: ClassSize) -> RunModel {
  RunModel { end, entries: range_list(0, entry_count(size)).map(_ => 0), freed: [] }
}

spec fn RunModel.entry(self, slot: Int) -> Int { @entries.get(slot) else 0 }

spec fn RunModel.with_entry(self, slot: Int, entry: Int) -> [Int] {
  if 0 <= slot < @entries.size { @entries.with_item_at(slot, entry) } else { @entries }
}

spec fn RunModel.taking(self, slot: Int, entry: Int) -> RunModel {
  RunModel {
    end: @end,
    entries: @with_entry(slot, entry),
    freed: @freed[..max(@freed.size - 1, 0)],
  }
}

spec fn RunModel.freeing(self, slot: Int) -> RunModel {
  RunModel { end: @end, entries: @with_entry(slot, free_entry), freed: @freed + [slot] }
}

spec fn RunModel.resizing(self, slot: Int, entry: Int) -> RunModel {
  RunModel { end: @end, entries: @with_entry(slot, entry), freed: @freed }
}

// Each slot is live, freed or unused. Those past the run's last count as unused, so their entries
// stay 0.
spec fn RunModel.agrees_with(self, run: Run, size: ClassSize) -> Bool {
  @entries.size == entry_count(size)
    and (every slot in 0..@entries.size {
      0 <= @entries[slot] <= if slot < run.first_unused { size + 1 } else { 0 }
    })
    and run.live_count == @entries.count(entry => entry != 0)
    and run.live_count + @freed.size == run.first_unused
    and run.first_unused <= run.slot_count
    and (every slot in @freed { 0 <= slot < run.first_unused and @entry(slot) == 0 })
    and (every j in 0..@freed.size {
      every i in 0..j { @freed[i] != @freed[j] }
    })
    and (run.is_full() or run.first_free == (@freed.last() else Int(run.first_unused)))
}

// Each freed slot names the one before it, and the oldest names the first unused one, if any.
spec fn Zone.is_chained(self, run: Run, freed: [Int], memory: [u8]) -> Bool {
  every depth in 0..freed.size {
    (depth == 0 and run.first_unused == run.slot_count)
      or word_at(memory, @slot_start(freed[depth]))
        == (freed.get(depth - 1) else Int(run.first_unused))
  }
}

spec fn Zone.is_sound(self, run: Run, model: RunModel, memory: [u8]) -> Bool {
  opaque

  claim if result {
    @is_laid_out(model.end * zone_size, run.slot_count) and run.live_count <= run.slot_count
  }

  @is_laid_out(model.end * zone_size, run.slot_count)
    and model.agrees_with(run, @slot_size)
    and (every slot in 0..model.entries.size { @entry_in(memory, slot) == model.entries[slot] })
    and @is_chained(run, model.freed, memory)
}

// The block that has this offset of a run, worked out from the model by dividing.
spec fn Zone.block_at(self, model: RunModel, at: Int) -> Block? {
  opaque
  slot = @slot_with(at)
  entry = model.entry(slot)
  if not (@run_start <= at <= classes.max_size and 0 < entry <= @slot_size + 1) { return none }

  block = Block { start: @slot_start(slot), length: @slot_size + 1 - entry, class_size: @slot_size }
  if block.has(at) { block } else { none }
}

proof fn a_block_is_in_its_run(
  zone: Zone,
  run: Run,
  model: RunModel,
  memory: [u8],
  at: Int,
  block: Block,
) {
  require zone.is_sound(run, model, memory), zone.block_at(model, at) == block

  spec slot = zone.slot_with(at)
  claim block.has(at) and block.class_size == zone.slot_size and 0 <= block.length <= zone.slot_size
  claim 0 <= slot < run.slot_count
    and block.start == zone.slot_start(slot)
    and model.entry(slot) != 0
  claim run.live_count > 0 and block.start + zone.slot_size <= model.end * zone_size
  claim every other in 0..=classes.max_size {
    if block.has(other) { zone.block_at(model, other) == block }
  }

  unfold zone.is_sound(run, model, memory)
}

// A run only depends on its strip, and on its free slots.
proof fn a_run_is_kept(zone: Zone, run: Run, model: RunModel, memory: [u8], before: [u8]) {
  require zone.is_sound(run, model, before),
    agree_in(memory, before, zone.entries_at, zone.strip_end())
  require every slot in 0..run.slot_count {
    model.entry(slot) != 0
      or word_at(memory, zone.slot_start(slot)) == word_at(before, zone.slot_start(slot))
  }

  claim zone.is_sound(run, model, memory)
}

proof fn entries_are_kept(zone: Zone, memory: [u8], before: [u8]) {
  require agree_in(memory, before, zone.entries_at, zone.strip_end())
  claim every slot in 0..entry_count(zone.slot_size) {
    zone.entry_in(memory, slot) == zone.entry_in(before, slot)
  }
}

proof fn a_new_run_is_sound(zone: Zone, run: Run, end: Int, memory: [u8]) {
  require zone.is_laid_out(end * zone_size, run.slot_count),
    run == Run { slot_count: run.slot_count }
  require every at in zone.entries_at..zone.strip_end() { byte_at(memory, at) == free_entry }

  spec model = RunModel.empty(end, zone.slot_size)
  claim zone.is_sound(run, model, memory)
}
