// Counts the steps that calls take, which unlike their times are the same on every run.

import lowfat { Region }
import runtime
import ./helpers { zone }

fn steps_so_far() -> Int {
  runtime.read(:test_steps) else panic("a test counts its steps")
}

test "an aligned block costs no more for the aligned blocks before it" {
  var region = Region.new(4096 * zone), steps = List<Int>()
  for _ in 0..1000 {
    before = steps_so_far()
    _ = region.allocate(1, 2 * zone)
    steps.push(steps_so_far() - before)
  }

  expect 0 < steps[999] <= 2 * steps[9]
}

// Gives each of the first zones a block, and then frees those that the pattern's bits pick.
fn region_with_gaps(zone_count: Int, pattern: u8) -> Region {
  var region = Region.new(2048 * zone)
  for start in List.filled_by(zone_count, _ => region.allocate(0, zone)) {
    if (pattern >> (start / zone % 8)) & 1 == 1 { region.free(start) }
  }

  region
}

fn steps_to_come_and_go(edit region: Region, length: Int, alignment: Int) -> Int {
  before = steps_so_far()
  region.free(region.allocate(length, alignment))
  steps_so_far() - before
}

test "no request costs more for the blocks and gaps that it has to pass" (pattern: u8, extra: u16) {
  var few = region_with_gaps(32, pattern), many = region_with_gaps(1024, pattern)
  for length in [0, Int(extra), 2 * zone + Int(extra)] {
    for bits in [0, 12, 15, 16, 17, 18, 20] {
      limit = 2 * steps_to_come_and_go(edit few, length, 1 << bits)
      expect 0 < steps_to_come_and_go(edit many, length, 1 << bits) <= limit
    }
  }
}

fn steps_to_grow_and_shrink(edit region: Region, start: Int, added: Int, alignment: Int) -> Int {
  length = region.bounds(start)?.length else panic("it's live")
  before = steps_so_far()
  _ = region.resize(region.resize(start, length + added, alignment), length)
  steps_so_far() - before
}

fn steps_in_place(zone_count: Int, added: Int) -> Int {
  var region = Region.new(2048 * zone)
  start = region.allocate(zone_count * zone - 1)

  // The first round reaches the memory that the second uses.
  _ = steps_to_grow_and_shrink(edit region, start, added, 1)
  steps_to_grow_and_shrink(edit region, start, added, 1)
}

test "a resize in place costs no more for the zones that it keeps" {
  added = each(1, zone)
  expect 0 < steps_in_place(1500, added) <= steps_in_place(4, added) * 3 / 2
}

test "no resize costs more for the blocks and gaps that it has to pass" (pattern: u8, extra: u16) {
  var few = region_with_gaps(32, pattern), many = region_with_gaps(1024, pattern)
  for added in [Int(extra), 2 * zone + Int(extra)] {
    for bits in [0, 15, 17] {
      (in_few, in_many) = (few.allocate(0, zone), many.allocate(0, zone))
      limit = 2 * steps_to_grow_and_shrink(edit few, in_few, added, 1 << bits)
      expect 0 < steps_to_grow_and_shrink(edit many, in_many, added, 1 << bits) <= limit
    }
  }
}

fn steps_to_cut(zone_count: Int, count: Int) -> Int {
  var region = Region.new(2048 * zone)
  start = region.allocate(zone_count * zone)
  before = steps_so_far()
  expect region.cut_bytes(start + zone_count * zone - count - 1000, count) == start
  steps_so_far() - before
}

test "a cut in place costs no more for the zones before it" {
  count = each(1, zone)
  expect 0 < steps_to_cut(1500, count) <= steps_to_cut(4, count) * 3 / 2
}

fn steps_to_cut_down(edit region: Region, length: Int, alignment: Int) -> Int {
  start = region.allocate(length + 2 * zone)
  before = steps_so_far()
  _ = region.cut_bytes(start, 2 * zone, alignment)
  steps_so_far() - before
}

test "no cut costs more for the blocks and gaps that it has to pass" (pattern: u8, extra: u16) {
  var few = region_with_gaps(32, pattern), many = region_with_gaps(1024, pattern)
  for bits in [0, 15, 17] {
    limit = 2 * steps_to_cut_down(edit few, Int(extra), 1 << bits)
    expect 0 < steps_to_cut_down(edit many, Int(extra), 1 << bits) <= limit
  }
}
