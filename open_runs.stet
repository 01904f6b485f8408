// For each class, a linked list of the runs that have a free slot. A run is known by its first
// zone.

import ./classes { shared_count }

// The first zone is part of the side table, so it starts no run.
pub const no_run = 0

// What `class_of` gives for a run that's in no list.
pub const unlisted = -1

// Nothing reads `previous` of a list's first run or of no_run, which saves a test each time that a
// run opens or fills.
data Links { previous: Size = no_run, next: Size = no_run }

// Which list a run is in, and how near the front. Ranks fall along a list, so it has no loop.
spec data Listing { class: Int, rank: Int }

pub type OpenRuns {
  firsts: [Size; shared_count],
  links: List<Links>,
  listings: ProofOnly<List<Listing>>,
}
  claim @listings.size == @links.size and @class_of(no_run) == unlisted
  claim every class in 0..shared_count {
    @firsts[class] == no_run or @class_of(@firsts[class]) == class
  }
  claim every run in 0..@links.size { @listings[run].class == unlisted or @is_linked(run) }
  claim every run in 0..@links.size {
    every other in 0..@links.size { @is_in_order(run, other) }
  }

pub spec fn OpenRuns.zone_count(self) -> Int { @links.size }

// The class whose list has this run.
pub spec fn OpenRuns.class_of(self, run: Int) -> Int {
  if 0 <= run < @listings.size { @listings[run].class } else { unlisted }
}

spec fn OpenRuns.rank_of(self, run: Int) -> Int {
  if 0 <= run < @listings.size { @listings[run].rank } else { 0 }
}

// A run's neighbors are in its list, and link back to it.
spec fn OpenRuns.is_linked(self, run: Int) -> Bool {
  require 0 <= run < @links.size, @listings.size == @links.size

  class = @class_of(run)
  Links { previous, next } = @links[run]
  0 <= class < shared_count
    and @firsts[class] != no_run
    and @rank_of(run) <= @rank_of(@firsts[class])
    and (next == no_run
      or (@class_of(next) == class
        and @links[next].previous == run
        and @rank_of(next) < @rank_of(run)))
    and (run == @firsts[class] or (@class_of(previous) == class and @links[previous].next == run))
}

// A run's link skips no other run of its list.
spec fn OpenRuns.is_in_order(self, run: Int, other: Int) -> Bool {
  require 0 <= run < @links.size

  next = @links[run].next
  if run != other
      and @class_of(run) != unlisted
      and @class_of(run) == @class_of(other)
      and @rank_of(other) <= @rank_of(run) {
    next != no_run and @rank_of(other) <= @rank_of(next)
  } else {
    true
  }
}

pub fn OpenRuns.new(zone_count: Size) -> OpenRuns {
  claim result.zone_count() == zone_count
  claim every run: Int { result.class_of(run) == unlisted }

  OpenRuns {
    firsts: [no_run; shared_count],
    links: List.filled(zone_count, Links {}),
    listings: proof_only(range_list(0, zone_count).map(_ => Listing { class: unlisted, rank: 0 })),
  }
}

// Returns the run at the front of a class's list, or no_run if it's empty.
pub inline fn OpenRuns.first(self, class: Int) -> Size {
  require 0 <= class < shared_count
  claim if result == no_run {
    every run: Int { @class_of(run) != class }
  } else {
    @class_of(result) == class
  }

  @firsts[class]
}

// Puts a run at the front of a class's list.
pub inline fn OpenRuns.add(edit self, class: Int, run: Size) {
  proved require 0 <= class < shared_count, no_run < run < @zone_count(), @class_of(run) == unlisted
  claim @zone_count() == (old self).zone_count()
  claim every other: Int {
    @class_of(other) == if other == run { class } else { (old self).class_of(other) }
  }

  spec listing = Listing { class, rank: @rank_of(@firsts.get(class) else 0) + 1 }
  next = replace(edit @firsts[class], run)
  @links[run].next = next
  @links[next].previous = run
  @listings = proof_only(@listings.with_item_at(run, listing))
}

pub inline fn OpenRuns.remove(edit self, class: Int, run: Size) {
  proved require class != unlisted, @class_of(run) == class
  claim @zone_count() == (old self).zone_count()
  claim every other: Int {
    @class_of(other) == if other == run { unlisted } else { (old self).class_of(other) }
  }

  Links { previous, next } = @links[run]
  if @firsts[class] == run {
    @firsts[class] = next
  } else {
    @links[previous].next = next
    @links[next].previous = previous
  }

  @listings = proof_only(@listings.with_item_at(run, Listing { class: unlisted, rank: 0 }))
}
