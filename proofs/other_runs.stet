// Starting a run, ending one or moving the memory leaves the other runs and their blocks alone.

part of lowfat

// Whether each run but this one has the zones, the records and the bytes that it had before.
spec fn Arena.keeps_other_runs(self, before: Arena, run: Int) -> Bool {
  @has_its_tables()
    and @growth.limit == before.growth.limit
    and @zones.size >= before.zones.size
    and (every zone in 0..before.zones.size {
      before.run_of(zone) == no_run
        or before.run_of(zone) == run
        or @zone(zone) == before.zone(zone)
    })
    and (every other in 0..@runs.size { other == run or @has_same_run(before, other) })
    and every at in 0..before.memory.size {
      before.owner_of(at) == no_run
        or before.owner_of(at) == run
        or (byte_at(@memory, at) == byte_at(before.memory, at)
          and @packed.holder(at) == before.packed.holder(at))
    }
}

proof fn another_run_stays(now: Arena, before: Arena, changed: Int, run: Int) {
  require before.is_sound(),
    now.keeps_other_runs(before, changed),
    before.has_run(run),
    run != changed
  claim now.is_placed(run) and now.is_sound_run(run, now.memory)
  claim every zone in run..before.end_of(run) { now.is_mapped(zone) }

  claim every at in run * zone_size..before.end_of(run) * zone_size { now.has_kept(before, at) }

  about_a_run(before, run)
  a_run_needs_only_its_bytes(before, run, now.memory)
  prove every at in before.zone(run).entries_at..before.zone(run).strip_end() {
    now.packed.holder(at) == before.packed.holder(at)
  } by {
    a_run_owns_its_bytes(before, run, at)
  }
}

proof fn no_block_is_in_an_idle_zone(arena: Arena, at: Int) {
  spec run = arena.run_of(at / zone_size)

  require arena.is_sound(), at < 0 or run == no_run or arena.record_of(run).live_count == 0

  claim arena.block_at(at) is none
}

// Whether this run has come, gone or changed its length, and the others are as they were. If it's
// no_run, the arena has only grown, or changed its unused zones' bytes.
spec fn Arena.has_recut(self, before: Arena, run: Int) -> Bool {
  @keeps_other_runs(before, run)
    and @packed.is_sound(@memory)
    and (not @has_run(run) or (@is_placed(run) and @is_sound_run(run, @memory)))
    and every zone in 0..@zones.size {
      if before.run_of(zone) == no_run or before.run_of(zone) == run {
        @zone(zone) == unused_zone
          or (@has_run(run) and run <= zone < @end_of(run) and @zone(zone).is_copy_of(@zone(run)))
      }
    }
}

// Whether each offset is as it was, unless this run has it or had it.
spec fn Arena.has_blocks_outside(self, before: Arena, run: Int) -> Bool {
  every at: Int {
    if @run_of(at / zone_size) != run and before.run_of(at / zone_size) != run {
      @has_kept(before, at)
    }
  }
}

proof fn recutting_a_run(now: Arena, before: Arena, run: Int) {
  require before.is_sound(), now.has_recut(before, run)
  claim now.is_sound() and now.has_blocks_outside(before, run)

  prove every other in 0..now.zones.size {
    if now.has_run(other) and other != run {
      now.is_placed(other) and now.is_sound_run(other, now.memory)
    }
  } by {
    another_run_stays(now, before, run, other)
  }

  prove every at: Int {
    if now.run_of(at / zone_size) != run and before.run_of(at / zone_size) != run {
      now.has_kept(before, at)
    }
  } by {
    about_a_zone(before, at / zone_size)
  }
}

proof fn changing_an_empty_run(now: Arena, before: Arena, run: Int) {
  require before.is_sound(), now.has_recut(before, run)
  require if before.has_run(run) { before.record_of(run).live_count == 0 }
  require if now.has_run(run) { now.record_of(run).live_count == 0 }
  claim now.is_sound() and now.has_blocks_of(before)

  recutting_a_run(now, before, run)
  prove every at: Int { now.has_kept(before, at) } by {
    if now.run_of(at / zone_size) == run or before.run_of(at / zone_size) == run {
      no_block_is_in_an_idle_zone(before, at)
    }
  }
}

// Whether this arena has a run in first..end, where the other has none, and the same runs
// elsewhere.
spec fn Arena.has_started(self, other: Arena, first: Int, end: Int) -> Bool {
  @growth.limit == other.growth.limit
    and 0 < first < end <= @zones.size
    and @packed.end <= first * zone_size
    and every zone: Int {
      if first <= zone < end {
        @run_of(zone) == first and other.run_of(zone) == no_run
      } else {
        @zone(zone) == other.zone(zone) and @record_of(zone) == other.record_of(zone)
      }
    }
}

// Whether the arenas differ only in this run's records, its zones and its strip.
spec fn Arena.differs_only_by_run(self, other: Arena, run: Int) -> Bool {
  zone = @zone(run)
  @has_its_tables()
    and other.has_its_tables()
    and @growth.limit == other.growth.limit
    and @zones.size == other.zones.size
    and (every each in 0..@zones.size {
      run <= each < @end_of(run) or @zone(each) == other.zone(each)
    })
    and (every each in 0..@runs.size { each == run or @has_same_run(other, each) })
    and every at in 0..@memory.size {
      zone.entries_at <= at < zone.strip_end()
        or (byte_at(@memory, at) == byte_at(other.memory, at)
          and @packed.holder(at) == other.packed.holder(at))
    }
}

proof fn starting_a_run(now: Arena, before: Arena, run: Int) {
  spec zone = now.zone(run)

  require before.is_sound(),
    now.differs_only_by_run(before, run),
    now.packed.is_sound(before.memory)
  require now.is_placed(run), now.is_sound_run(run, now.memory), now.record_of(run).live_count == 0
  require every each in run..now.end_of(run) { before.run_of(each) == no_run }
  require every at in zone.entries_at..zone.strip_end() { before.packed.holder(at) is not :run(_) }

  claim now.is_sound()
    and now.has_blocks_of(before)
    and now.has_started(before, run, now.end_of(run))

  // Clearing the new strip wrote no byte of another run.
  prove every at in zone.entries_at..zone.strip_end() {
    before.owner_of(at) == no_run or before.owner_of(at) == run
  }

  chains_are_kept(now.packed, now.memory, before.memory)

  changing_an_empty_run(now, before, run)
}

proof fn ending_a_run(now: Arena, before: Arena, run: Int) {
  require before.is_sound(), before.has_run(run)
  require before.differs_only_by_run(now, run), now.packed.is_sound(now.memory)
  require every zone in run..before.end_of(run) { now.zone(zone) == unused_zone }
  claim now.is_sound()
    and now.has_blocks_outside(before, run)
    and before.has_started(now, run, before.end_of(run))
  claim if before.record_of(run).live_count == 0 { now.has_blocks_of(before) }

  about_a_run(before, run)

  recutting_a_run(now, before, run)
  if before.record_of(run).live_count == 0 { changing_an_empty_run(now, before, run) }
}

spec fn Arena.is_in_use(self, at: Int) -> Bool {
  at < @packed.end or @run_of(at / zone_size) != no_run
}

// Whether this arena has the same runs as before, and the same bytes in them and in the side table.
spec fn Arena.has_grown_from(self, before: Arena) -> Bool {
  @runs == before.runs
    and identical(@models, before.models)
    and identical(@packed, before.packed)
    and @growth.limit == before.growth.limit
    and @reserved.size == 0
    and before.zones.size <= @zones.size <= @growth.limit
    and (every zone in 0..@zones.size { @zone(zone) == before.zone(zone) })
    and every at in 0..before.memory.size {
      not before.is_in_use(at) or byte_at(@memory, at) == byte_at(before.memory, at)
    }
}

proof fn growing(now: Arena, before: Arena) {
  require before.is_sound(), now.has_grown_from(before), now.growth.reached <= now.zones.size
  require now.growth.total_skipped <= now.growth.reached * zone_size
  claim now.is_sound() and now.has_blocks_of(before)

  changing_an_empty_run(now, before, no_run)
}
