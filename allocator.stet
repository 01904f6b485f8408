// Chooses the run that each block goes in, and starts and ends runs as blocks come and go.
// placement.stet chooses the zones for a new one.

part of lowfat

type Allocator {
  free_zones: FreeZones,
  open_runs: OpenRuns,

  // A class keeps one empty run as a spare, so that a block that comes and goes doesn't have a run
  // laid out each time. It's given up when another class needs the room, or if it would put a lone
  // block far from the region's start.
  spares: [Size?; classes.shared_count],
}

fn Allocator.new(zone_count: ZoneCount) -> Allocator {
  Allocator {
    free_zones: FreeZones.new(table_zone_count(zone_count), zone_count),
    open_runs: OpenRuns.new(zone_count),
    spares: [none; classes.shared_count],
  }
}

// Places a block in a free slot of this class, and returns its start. Its bytes aren't cleared.
inline fn Allocator.take_slot(
  edit self,
  edit arena: Arena,
  size: ClassSize,
  length: Length,
  alignment: Int,
) -> Size {
  proved require @tracks(arena, no_run), is_request(size, length, alignment)
  claim never panics
  claim @tracks(arena, no_run)
  claim succeeds == (old arena).has_room(size, alignment)
  claim if succeeds {
    arena.has_one_more(old arena, Block { start: result, length, class_size: size })
      and is_aligned_slot(result, size, alignment)
  } else {
    fails :out_of_memory and arena.has_blocks_of(old arena) and arena.has_busy_runs_of(old arena)
  }

  if classes.is_whole_zones(size) {
    @take_whole_zones(edit arena, size, length, alignment)
  } else {
    @take_shared_slot(edit arena, size, length)
  }
}

fn Allocator.take_whole_zones(
  edit self,
  edit arena: Arena,
  size: ClassSize,
  length: Length,
  alignment: Int,
) -> Size {
  proved require @tracks(arena, no_run), size % zone_size == 0, length <= size <= length + zone_size
  proved require alignment.is_power_of_two()
  claim never panics
  claim @tracks(arena, no_run)
  claim if succeeds {
    arena.has_one_more(old arena, Block { start: result, length, class_size: size })
  } else {
    arena.has_blocks_of(old arena)
  }

  claim if succeeds {
    result % zone_size == 0 and result / zone_size % in_zones(alignment) == 0
  }

  claim if fails { fails :out_of_memory and arena.has_busy_runs_of(old arena) }
  claim if succeeds { (old arena).has_room(size, alignment) }
  claim if fails { not (old arena).has_room(size, alignment) } by {
    whole_runs_are_full(old self, old arena, size)
  }

  zone_count = size >> zone_bits
  first = @acquire_zones(edit arena, zone_count, zone_alignment_of(alignment))
    else fail Refusal.out_of_memory
  proof an_idle_row(old arena, first, zone_count, in_zones(alignment))
  arena.start_whole_run(first, size, length, used_size: length)
}

// Does as take_whole_zones does, for a block that wants margins.
fn Allocator.take_zones_with_margins(
  edit self,
  edit arena: Arena,
  size: ClassSize,
  length: Length,
  alignment: Int,
) -> Size {
  proved require @tracks(arena, no_run), is_request(size, length, alignment), size % zone_size == 0
  claim never panics
  claim @tracks(arena, no_run)
  claim if succeeds {
    arena.has_one_more(old arena, Block { start: result, length, class_size: size })
      and is_aligned_slot(result, size, alignment)
  } else {
    fails :out_of_memory and arena.has_blocks_of(old arena) and arena.has_busy_runs_of(old arena)
  }

  claim if fails { not (old arena).has_room(size, alignment) } by {
    whole_runs_are_full(old self, old arena, size)
  }

  first = @acquire_zones_with_margins(edit arena, size >> zone_bits, zone_alignment_of(alignment))
    else fail Refusal.out_of_memory

  // The margin before it is there to be used, so it doesn't count as skipped.
  arena.start_whole_run(first, size, length, used_size: length + size / 2)
}

inline fn Allocator.take_shared_slot(
  edit self,
  edit arena: Arena,
  size: SharedSize,
  length: Length,
) -> Size {
  proved require @tracks(arena, no_run),
    classes.is_shared(size),
    length <= size <= length + zone_size
  claim never panics
  claim @tracks(arena, no_run)
  claim if succeeds {
    arena.has_one_more(old arena, Block { start: result, length, class_size: size })
  } else {
    arena.has_blocks_of(old arena)
  }

  claim if fails { fails :out_of_memory and not (old arena).has_room(size, 1) }
  claim if fails { arena.has_busy_runs_of(old arena) } else { (old arena).has_room(size, 1) }

  class = classes.number_of(size)
  proof if @open_runs.first(class) != no_run { a_free_slot(arena, @open_runs.first(class), size) }
  if @open_runs.first(class) == no_run { @open_run(edit arena, size) }

  run = @open_runs.first(class)
  proof about_a_run(arena, run)
  start = arena.take_slot(run, length)
  if arena.runs[run].is_full() { @open_runs.remove(class, run) }
  start
}

inline fn Allocator.free(edit self, edit arena: Arena, start: Length) {
  proved require @tracks(arena, no_run), arena.block_at(start)?.start == start
  claim never panics
  claim @tracks(arena, no_run)
  claim (old arena).block_at(start) is some(block) and (old arena).has_one_more(arena, block)
  claim arena.has_freed_only(old arena, start)

  proof if arena.block_at(start) is some(block) {
    about_a_block(arena, start, block)
    about_a_start(arena, block)
    about_a_zone(arena, start / zone_size)
    about_a_run(arena, arena.run_of(start / zone_size))
  }

  Zone { run_start, slot_size, .. } = arena.zones[start >> zone_bits]
  run = run_start >> zone_bits
  was_full = arena.runs[run].is_full()
  arena.free_slot(run, start)
  if classes.is_whole_zones(slot_size) { return @release_run(edit arena, run) }

  class = classes.number_of(slot_size)
  prove arena.class_of(run) == class  // Without this, closing the run is slow to prove.
  if was_full { @open_runs.add(class, run) }
  if arena.runs[run].live_count == 0 { @close_run(edit arena, class, run) }
}

// Finds a run for a class that has no free slot.
fn Allocator.open_run(edit self, edit arena: Arena, size: SharedSize) {
  proved require @tracks(arena, no_run), classes.is_shared(size)
  proved require every run: Int { @open_runs.class_of(run) != class_number(size) }
  claim never panics
  claim arena.has_blocks_of(old arena)
  claim if succeeds {
    run = @open_runs.first(class_number(size))
    @tracks(arena, run) and arena.has_empty_run(run) and arena.zone(run).slot_size == size
  } else {
    @tracks(arena, no_run)
      and arena.has_busy_runs_of(old arena)
      and not (old arena).has_room(size, 1)
  }

  claim if succeeds { (old arena).has_room(size, 1) }

  class = classes.number_of(size)
  proof if @spares[class] is some(spare) { a_free_slot(arena, spare, size) }
  if @spares[class] is some(spare) and would_split_room(arena, spare) {
    // The spare's own zones are room for a new run.
    proof a_run_holds_a_slot(arena, spare)
    @release_spares(edit arena)
    proof an_idle_row(arena, spare, size.ceil_div(zone_size), 1)
  }

  run = @spares[class].take() else @new_run(edit arena, size)
  @open_runs.add(class, run)
}

fn Allocator.close_run(edit self, edit arena: Arena, class: Int, run: Size) {
  proved require @tracks(arena, run), arena.has_empty_run(run)
  proved require class != unlisted, @open_runs.class_of(run) == class, arena.class_of(run) == class
  claim never panics
  claim @tracks(arena, no_run) and arena.has_blocks_of(old arena)
  claim arena.has_busy_runs_of(old arena) and arena.has_only_runs_of(old arena)

  @open_runs.remove(class, run)
  if @spares[class] is none { @spares[class] = run } else { @release_run(edit arena, run) }
}

// If there's no room for a run of the usual length, a shorter one will do.
fn Allocator.new_run(edit self, edit arena: Arena, size: SharedSize) -> Size {
  proved require @tracks(arena, no_run), classes.is_shared(size)
  claim never panics
  claim arena.has_blocks_of(old arena)
  claim if succeeds {
    @is_holding(arena, result) and arena.zone(result).slot_size == size
  } else {
    @tracks(arena, no_run)
      and arena.has_busy_runs_of(old arena)
      and not (old arena).has_idle_row(size.ceil_div(zone_size), 1)
  }

  claim if succeeds { (old arena).has_idle_row(size.ceil_div(zone_size), 1) }

  fewest = size.ceil_div(zone_size)
  for zone_count in reverse fewest..classes.usual_run_zones(size) + 1 {
    invariant arena.has_busy_runs_of(old arena)
    invariant zone_count > fewest or not (old arena).has_idle_row(fewest, 1)

    run = @acquire_zones(edit arena, zone_count, zone_alignment: 1) else continue
    proof an_idle_row(old arena, run, fewest, 1)
    arena.reach(run + zone_count, used_size: zone_count * zone_size)
    arena.start_run(run, zone_count, size)
    return run
  }

  fail Refusal.out_of_memory
}

fn Allocator.release_spares(edit self, edit arena: Arena) {
  proved require @tracks(arena, no_run)
  claim never panics
  claim @tracks(arena, no_run)
    and arena.has_blocks_of(old arena)
    and arena.has_busy_runs_of(old arena)
  claim every zone: Int { @free_zones.has(zone) == arena.is_idle(zone) }

  for class in 0..classes.shared_count {
    invariant @tracks(arena, no_run) and arena.has_blocks_of(old arena)
    invariant every earlier in 0..class { @spares[earlier] is none }

    if @spares[class].take() is some(run) { @release_run(edit arena, run) }
  }

  proof idle_zones_are_free(self, arena)
}

fn Allocator.release_run(edit self, edit arena: Arena, run: Size) {
  proved require @is_holding(arena, run)
  claim never panics
  claim @tracks(arena, no_run) and arena.has_blocks_of(old arena)
  claim arena.has_busy_runs_of(old arena) and arena.has_only_runs_of(old arena)
  claim not arena.has_run(run)

  @free_zones.release(run, arena.end_run(run))
}
