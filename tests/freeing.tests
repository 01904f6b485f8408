import lowfat { Block, Region }
import random
import ../plain
import ./helpers { fill_region, zone }

test "a freed block resolves to nothing, and can't be freed again" {
  var region = Region.new(1 << 20)
  length = each(0, 16, 5000, 100_000, 200_000)
  start = region.allocate(length)
  neighbor = region.allocate(length)
  region.free(start)

  expect region.bounds(start) is none and region.bounds(start + length / 2) is none
  expect region.free(start) fails :no_block(_)
  expect region.bounds(neighbor)?.length == length
}

test "only a block's start frees it" {
  var region = Region.new(1 << 20)
  start = region.allocate(10)
  expect region.free(start + 1) fails :not_a_start(_)
  expect region.free(each(-1, 0, start + 10, Int.max_value())) fails :no_block(_)
  expect region.bounds(start)?.length == 10
}

test "a slot that's used again has its new length" {
  var region = Region.new(1 << 20)
  start = region.allocate(112)
  region.free(start)
  expect region.allocate(97) == start
  expect region.bounds(start + 96) == Block { start, length: 97, class_size: 112 }
  expect region.bounds(start + 97) is none
}

test "every slot that's freed in a full region can be had again" {
  var region = Region.new(12 * zone)
  length = each(48, 2048, 7000)
  starts = fill_region(edit region, length)

  // This goes back and forth among the runs, and empties some of them.
  var freed = List<Int>()
  for stride in [5, 3] {
    for i in 0..starts.size by stride { freed.push(starts[i]) }
  }

  freed.extend(starts[starts.size / 4..starts.size * 3 / 4])
  for start in Set.of(freed) { region.free(start) }
  expect fill_region(edit region, length).sorted() == Set.of(freed).keys().sorted()
}

test "no slot is lost, whatever order the runs empty in" (seed: u64) {
  var rng = random.new(seed), region = Region.new(24 * zone)
  length = 10_000  // Three of these fill a run.
  all = fill_region(edit region, length).sorted()

  var starts = copy all
  for _ in 0..5 {
    rng.shuffle(edit starts)
    for start in starts.split_off(rng.below(starts.size)) { region.free(start) }
    starts.append(fill_region(edit region, length))
    expect starts.sorted() == all
  }
}

test "what one class frees, any other can use" {
  var region = Region.new(16 * zone)
  for length in plain.classes_up_to(15 * zone) {
    var fresh = Region.new(16 * zone)
    starts = fill_region(edit region, length)
    expect starts.size == fill_region(edit fresh, length).size
    for start in starts { region.free(start) }
  }

  expect region.allocate(15 * zone) == zone
}

test "a small block that has come and gone doesn't split the free space" {
  var region = Region.new(16 * zone)
  large = region.allocate(4 * zone)
  region.free(region.allocate(16))
  region.free(large)

  _ = region.allocate(7 * zone)
  _ = region.allocate(8 * zone)
  expect region.allocate(0) fails :out_of_memory
}

test "a string that has grown through many classes leaves room for a large block" {
  var region = Region.new(1 << 20)
  var start = region.allocate(0)
  for length in 1..=each(500, 1024) { start = region.resize(start, length) }
  expect region.allocate(786_432) > 0
}

test "so does the first block after many classes have come and gone" {
  var region = Region.new(1 << 20)
  for length in 17..=512 { region.free(region.allocate(length)) }
  _ = region.allocate(6)
  expect region.allocate(786_432) > 0
}

type RegionSize = Int where 1 << 20 <= it <= 4 << 20

// It tries a copy, since a large block changes where later ones go.
fn expect_room_for_three_quarters(region: Region, size: Int) {
  var other = copy region
  expect other.allocate(size * 3 / 4) > 0
}

fn try_lone_blocks(size: Size, seed: u64) {
  var rng = random.new(seed), region = Region.new(size)
  var length = 0, start = region.allocate(0)
  for _ in 0..40 {
    wanted = rng.below(1 + (1024 >> rng.below(4)))
    if rng.below(2) == 0 {
      region.free(start)
      start = region.allocate(wanted)
    } else if wanted < length and rng.below(2) == 0 {
      start = region.cut_bytes(start, length - wanted)
    } else {
      start = region.resize(start, wanted)
    }

    length = wanted
    expect_room_for_three_quarters(region, size)
  }
}

test "one small block at a time leaves three quarters of a region" (size: RegionSize, seed: u64) {
  try_lone_blocks(size, seed)
}

test "it does so even if the region's size is almost a zone more than it can use" {
  try_lone_blocks(each(33..=72) * zone - 1, 1)
}

test "so does the first block in a region that's been full" (size: RegionSize, seed: u64) {
  var rng = random.new(seed), region = Region.new(size), starts = List<Int>()
  loop {
    starts.push(region.allocate(rng.below(1 << rng.below(16))) catch :out_of_memory { break })
  }

  rng.shuffle(edit starts)
  for start in starts { region.free(start) }
  _ = region.allocate(rng.below(1025))
  expect_room_for_three_quarters(region, size)
}

test "one block holds on to no more than README.md says" {
  for size in plain.classes_up_to(8 * zone) {
    var region = Region.new(1 << 20)
    _ = region.allocate(size)
    limit = if size <= 6 << 10 { 1 } else if size <= 112 << 10 { 7 } else { size / zone }
    expect 31 - fill_region(edit region, zone).size <= limit
  }
}

test "3 MiB holds a block of each class up to 112 KiB, but 1 MiB can be full with six blocks" {
  var region = Region.new(3 << 20), small = Region.new(1 << 20)
  for size in plain.classes_up_to(112 << 10) { expect region.allocate(size) > 0 }
  for length in [25_000, 35_000, 50_000, 70_000, 100_000, 10] { _ = small.allocate(length) }
  expect small.allocate(20) fails :out_of_memory
}
