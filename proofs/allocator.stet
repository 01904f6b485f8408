// What the allocator's records say about an arena's zones and runs.

part of lowfat

// The number of a run's class, or `unlisted` for a class of whole zones.
spec fn Arena.class_of(self, run: Int) -> Int { class_number(@zone(run).slot_size) }

spec fn class_number(size: ClassSize) -> Int {
  opaque

  claim unlisted <= result < classes.shared_count
  claim result == unlisted or classes.size_of(result) == size

  if classes.is_shared(size) { classes.number_of(size) } else { unlisted }
}

// Whether a block of this length and alignment may go in this class.
spec fn is_request(size: ClassSize, length: Int, alignment: Int) -> Bool {
  is_run_class(size)
    and 0 <= length <= size <= length + zone_size
    and alignment.is_power_of_two()
    and (size % zone_size == 0 or (alignment < zone_size and size & (alignment - 1) == 0))
}

// Whether this zone is in the region, and past its side table.
spec fn Arena.can_use(self, zone: Int) -> Bool {
  @packed.end <= zone * zone_size and zone < @growth.limit
}

spec fn Arena.is_free(self, zone: Int) -> Bool { @can_use(zone) and @run_of(zone) == no_run }

// What holds between a region's calls.
spec fn Allocator.is_in_step(self, arena: Arena) -> Bool {
  opaque

  claim if result { arena.is_sound() }

  @tracks(arena, no_run)
}

// Whether the allocator knows of each free zone and each free slot, and of no others. It may be
// partway through moving one run, which is no_run if it isn't.
spec fn Allocator.tracks(self, arena: Arena, moving: Int) -> Bool {
  @tracks_runs(arena, moving) and every zone: Int { @free_zones.has(zone) == arena.is_free(zone) }
}

// Whether all is in order, but for a row of free zones that's been taken for a new run.
spec fn Allocator.has_acquired(self, arena: Arena, first: Int, end: Int) -> Bool {
  @tracks_runs(arena, no_run)
    and arena.can_use(first)
    and arena.can_use(end - 1)
    and (every zone in first..end { arena.run_of(zone) == no_run })
    and every zone: Int {
      @free_zones.has(zone) == (arena.is_free(zone) and not first <= zone < end)
    }
}

spec fn Allocator.tracks_runs(self, arena: Arena, moving: Int) -> Bool {
  arena.is_sound()
    and @open_runs.zone_count() == arena.growth.limit
    and @free_zones.leaf_count >= arena.growth.limit
    and (every run: Int { arena.has_run(run) or @open_runs.class_of(run) == unlisted })
    and (every run: Int {
      run == moving or not arena.has_run(run) or @has_filed(arena, run)
    })
    and every class in 0..classes.shared_count {
      if @spares[class] is some(run) {
        run != moving and arena.has_empty_run(run) and arena.class_of(run) == class
      } else {
        true
      }
    }
}

spec fn Arena.has_empty_run(self, run: Int) -> Bool {
  @has_run(run) and @record_of(run).live_count == 0
}

// A run is full, or open, or its class's spare.
spec fn Allocator.has_filed(self, arena: Arena, run: Int) -> Bool {
  class = arena.class_of(run)
  if arena.record_of(run).live_count == 0 {
    @open_runs.class_of(run) == unlisted and class != unlisted and @spares[class] == run
  } else {
    @open_runs.class_of(run) == if arena.record_of(run).is_full() { unlisted } else { class }
  }
}

// Whether all is in order, but for an empty run that's neither open nor a spare.
spec fn Allocator.is_holding(self, arena: Arena, run: Int) -> Bool {
  @tracks(arena, run) and arena.has_empty_run(run) and @open_runs.class_of(run) == unlisted
}
