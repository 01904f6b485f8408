// What an arena's zones, runs and side table have to agree on. Each byte belongs to at most one
// run, and a run depends on no other bytes, so a change to one run leaves the rest sound.

part of lowfat

spec fn Arena.zone(self, number: Int) -> Zone { @zones.get(number) else unused_zone }
spec fn Arena.record_of(self, run: Int) -> Run { @runs.get(run) else Run {} }

spec fn Arena.model_of(self, run: Int) -> RunModel {
  @models.get(run) else RunModel { end: 0, entries: [], freed: [] }
}

// The run that has this zone, or no_run.
spec fn Arena.run_of(self, zone: Int) -> Int { @zone(zone).run_start / zone_size }

spec fn Arena.has_run(self, run: Int) -> Bool { run != no_run and @run_of(run) == run }
spec fn Arena.end_of(self, run: Int) -> Int { @model_of(run).end }

// The run that may use this byte, for a slot or for an entry.
spec fn Arena.owner_of(self, at: Int) -> Int {
  opaque
  if at < @packed.start { return at / home_size }
  if at >= @packed.end { return @run_of(at / zone_size) }
  if @packed.holder(at) is :run(run) { run } else { no_run }
}

spec fn Arena.is_sound(self) -> Bool {
  opaque

  claim if result { @has_its_tables() and @packed.is_sound(@memory) }

  @has_its_tables()
    and @packed.is_sound(@memory)
    and (every zone in 0..@zones.size { @is_mapped(zone) })
    and (every run in 0..@zones.size { not @has_run(run) or @is_placed(run) })
    and every run in 0..@zones.size { not @has_run(run) or @is_sound_run(run, @memory) }
}

spec fn Arena.has_its_tables(self) -> Bool {
  @runs.size == @growth.limit
    and @models.size == @growth.limit
    and @growth.reached <= @zones.size <= @growth.limit
    and @growth.total_skipped <= @growth.reached * zone_size
    and @packed.start == @growth.limit * home_size
    and @packed.end == 2 * @packed.start
    and @packed.end <= @memory.size
    and @reserved.size == 0
}

// A copy's slot_size may be out of date, in a run of whole zones.
spec fn Zone.is_copy_of(self, first: Zone) -> Bool {
  self == Zone { ..first, slot_size: @slot_size }
    and (@slot_size == first.slot_size or first.slot_size % zone_size == 0)
}

// A zone is unused, or has a copy of its run's record.
spec fn Arena.is_mapped(self, zone: Int) -> Bool {
  opaque
  run = @run_of(zone)
  @zone(zone) == unused_zone
    or (@has_run(run) and run <= zone < @end_of(run) and @zone(zone).is_copy_of(@zone(run)))
}

// A run has its zones, and its strip is packed, at home or after its slots.
spec fn Arena.is_placed(self, run: Int) -> Bool {
  opaque
  zone = @zone(run)
  zone.run_start == run * zone_size
    and @packed.end <= zone.run_start
    and run < @end_of(run) <= @zones.size
    and (every other in run..@end_of(run) { @zone(other).is_copy_of(zone) })
    and if @packed.start <= zone.entries_at < @packed.end {
      zone.strip_end() <= @packed.end
        and classes.is_shared(zone.slot_size)
        and every at in zone.entries_at..zone.strip_end() { @packed.holder(at) == :run(run) }
    } else {
      zone.entries_at >= zone.run_start
        or (zone.entries_at == run * home_size and zone.strip_end() <= (run + 1) * home_size)
    }
}

spec fn Arena.is_sound_run(self, run: Int, memory: [u8]) -> Bool {
  @zone(run).is_sound(@record_of(run), @model_of(run), memory)
}

// Whether this run has the same records in both arenas.
spec fn Arena.has_same_run(self, before: Arena, run: Int) -> Bool {
  @record_of(run) == before.record_of(run) and identical(@model_of(run), before.model_of(run))
}

// Whether the runs are as they were, except that this one has gained so many blocks.
spec fn Arena.has_recounted(self, before: Arena, run: Int, gain: Int) -> Bool {
  @zones == before.zones
    and @growth.limit == before.growth.limit
    and @record_of(run).slot_count == before.record_of(run).slot_count
    and @record_of(run).live_count == before.record_of(run).live_count + gain
    and every other: Int { other == run or @record_of(other) == before.record_of(other) }
}

proof fn about_a_run(arena: Arena, run: Int) {
  require arena.is_sound(), arena.has_run(run)
  claim arena.is_placed(run) and arena.is_sound_run(run, arena.memory)
  claim arena.packed.end <= arena.zone(run).run_start == run * zone_size
  claim 0 < run < arena.end_of(run) <= arena.zones.size
  claim every zone in run..arena.end_of(run) { arena.zone(zone).is_copy_of(arena.zone(run)) }
}

proof fn about_a_zone(arena: Arena, zone: Int) {
  require arena.is_sound()

  spec run = arena.run_of(zone)
  claim if run == no_run {
    arena.zone(zone) == unused_zone
  } else {
    arena.has_run(run)
      and run <= zone < arena.end_of(run)
      and arena.zone(zone).is_copy_of(arena.zone(run))
  }
}

proof fn a_run_owns_its_bytes(arena: Arena, run: Int, at: Int) {
  require arena.is_sound(), arena.has_run(run)
  require arena.zone(run).entries_at <= at < arena.zone(run).strip_end()
    or run * zone_size <= at < arena.end_of(run) * zone_size
  claim arena.owner_of(at) == run and 0 <= at < arena.memory.size
  claim arena.packed.holder(at) is not :chain(_, _)
}

proof fn a_run_needs_only_its_bytes(arena: Arena, run: Int, memory: [u8]) {
  require arena.is_sound(), arena.has_run(run)
  require every at in 0..arena.memory.size {
    arena.owner_of(at) != run or byte_at(memory, at) == byte_at(arena.memory, at)
  }

  claim arena.is_sound_run(run, memory)

  about_a_run(arena, run)
  zone = arena.zone(run)

  prove every at in run * zone_size..arena.end_of(run) * zone_size {
    byte_at(memory, at) == byte_at(arena.memory, at)
  }

  a_run_is_kept(zone, arena.record_of(run), arena.model_of(run), memory, arena.memory)
}

// Whether nothing has changed but this run's record, its strip and its slots.
spec fn Arena.differs_only_in_run(self, before: Arena, run: Int) -> Bool {
  identical(self, Arena { ..self, packed: before.packed, growth: before.growth })
    and @zones == before.zones
    and @has_its_tables()
    and @end_of(run) == before.end_of(run)
    and (every other in 0..@runs.size { other == run or @has_same_run(before, other) })
    and every at in 0..@memory.size {
      @zone(run).entries_at <= at < @zone(run).strip_end()
        or run * zone_size <= at < @end_of(run) * zone_size
        or byte_at(@memory, at) == byte_at(before.memory, at)
    }
}

proof fn changing_one_run(now: Arena, before: Arena, run: Int) {
  require before.is_sound(), before.has_run(run)
  require now.differs_only_in_run(before, run), now.is_sound_run(run, now.memory)
  claim now.is_sound()

  prove every at in 0..before.memory.size {
    byte_at(now.memory, at) == byte_at(before.memory, at)
      or (before.owner_of(at) == run and before.packed.holder(at) is not :chain(_, _))
  } by {
    a_run_owns_its_bytes(before, run, at)
  }

  chains_are_kept(now.packed, now.memory, before.memory)
  prove every zone in 0..now.zones.size { now.is_mapped(zone) }

  prove every other in 0..now.zones.size {
    if now.has_run(other) { now.is_placed(other) and now.is_sound_run(other, now.memory) }
  } by {
    if other != run { a_run_needs_only_its_bytes(before, other, now.memory) }
  }
}
