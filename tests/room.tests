// How much room small blocks leave for a large one, and how large a region has to be.

import lowfat { Region }
import random
import ../plain
import ./helpers { fill_region, zone }

test "a small block that has come and gone doesn't split the free space" {
  var region = Region.new(16 * zone)
  large = region.allocate(4 * zone)
  region.free(region.allocate(16))
  region.free(large)

  _ = region.allocate(7 * zone)
  _ = region.allocate(8 * zone)
  expect region.allocate(0) fails :out_of_memory
}

test "a string that has grown through many classes leaves room for a large block" {
  var region = Region.new(1 << 20)
  var start = region.allocate(0)
  for length in 1..=each(500, 1024) { start = region.resize(start, length) }
  expect region.allocate(786_432) > 0
}

test "the first block after many classes have come and gone leaves room for a large one" {
  var region = Region.new(1 << 20)
  for length in 17..=512 { region.free(region.allocate(length)) }
  _ = region.allocate(6)
  expect region.allocate(786_432) > 0
}

type RegionSize = Int where 1 << 20 <= it <= 4 << 20

// It tries a copy, since a large block changes where later ones go.
fn expect_room_for_three_quarters(region: Region, size: Int) {
  var other = copy region
  expect other.allocate(size * 3 / 4) > 0
}

fn try_lone_blocks(size: Size, seed: u64) {
  var rng = random.new(seed), region = Region.new(size)
  var length = 0, start = region.allocate(0)
  for _ in 0..40 {
    wanted = rng.below(1 + (1024 >> rng.below(4)))
    if rng.below(2) == 0 {
      region.free(start)
      start = region.allocate(wanted)
    } else if wanted < length and rng.below(2) == 0 {
      start = region.cut_bytes(start, length - wanted)
    } else {
      start = region.resize(start, wanted)
    }

    length = wanted
    expect_room_for_three_quarters(region, size)
  }
}

test "one small block at a time leaves three quarters of a region" (size: RegionSize, seed: u64) {
  try_lone_blocks(size, seed)
}

test "one small block at a time leaves three quarters of a size that loses almost a zone" {
  try_lone_blocks(each(33..=72) * zone - 1, 1)
}

test "the first small block in a region that's been full leaves three quarters of it" (
  size: RegionSize,
  seed: u64,
) {
  var rng = random.new(seed), region = Region.new(size), starts = List<Int>()
  loop {
    starts.push(region.allocate(rng.below(1 << rng.below(16))) catch :out_of_memory { break })
  }

  rng.shuffle(edit starts)
  for start in starts { region.free(start) }
  _ = region.allocate(rng.below(1025))
  expect_room_for_three_quarters(region, size)
}

test "one block holds on to no more than README.md says" {
  for size in plain.classes_up_to(8 * zone) {
    var region = Region.new(1 << 20)
    _ = region.allocate(size)
    limit = if size <= 6 << 10 { 1 } else if size <= 112 << 10 { 7 } else { size / zone }
    expect 31 - fill_region(edit region, zone).size <= limit
  }
}

test "3 MiB holds a block of each class up to 112 KiB, but 1 MiB can be full with six blocks" {
  var region = Region.new(3 << 20), small = Region.new(1 << 20)
  for size in plain.classes_up_to(112 << 10) { expect region.allocate(size) > 0 }
  for length in [25_000, 35_000, 50_000, 70_000, 100_000, 10] { _ = small.allocate(length) }
  expect small.allocate(20) fails :out_of_memory
}

test "the largest block has all of a region's whole zones but the side table's" {
  (size, largest, start) = each(
    (1_081_343, 1_015_808, 32_768),
    (2_097_152, 2_064_384, 32_768),
    (2_129_920, 2_064_384, 65_536),
  )
  var region = Region.new(size)
  expect region.allocate(largest + 1) fails :out_of_memory
  expect region.allocate(largest) == start
}
