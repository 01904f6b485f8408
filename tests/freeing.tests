import lowfat { Block, Region }
import random
import ../plain
import ./helpers { fill_region, zone }

test "a freed block resolves to nothing, and can't be freed again" {
  var region = Region.new(1 << 20)
  length = each(0, 16, 5000, 100_000, 200_000)
  start = region.allocate(length)
  neighbor = region.allocate(length)
  region.free(start)

  expect region.bounds(start) is none and region.bounds(start + length / 2) is none
  expect region.free(start) fails :no_block(_)
  expect region.bounds(neighbor)?.length == length
}

test "only a block's start frees it" {
  var region = Region.new(1 << 20)
  start = region.allocate(10)
  expect region.free(start + 1) fails :not_a_start(_)
  expect region.free(each(-1, 0, start + 10, Int.max_value())) fails :no_block(_)
  expect region.bounds(start)?.length == 10
}

test "a slot that's used again has its new length" {
  var region = Region.new(1 << 20)
  start = region.allocate(112)
  region.free(start)
  expect region.allocate(97) == start
  expect region.bounds(start + 96) == Block { start, length: 97, class_size: 112 }
  expect region.bounds(start + 97) is none
}

test "every slot that's freed in a full region can be had again" {
  var region = Region.new(12 * zone)
  length = each(48, 2048, 7000)
  starts = fill_region(edit region, length)

  // This goes back and forth among the runs, and empties some of them.
  var freed = List<Int>()
  for stride in [5, 3] {
    for i in 0..starts.size by stride { freed.push(starts[i]) }
  }

  freed.extend(starts[starts.size / 4..starts.size * 3 / 4])
  for start in Set.of(freed) { region.free(start) }
  expect fill_region(edit region, length).sorted() == Set.of(freed).keys().sorted()
}

test "no slot is lost, whatever order the runs empty in" (seed: u64) {
  var rng = random.new(seed), region = Region.new(24 * zone)
  length = 10_000  // Three of these fill a run.
  all = fill_region(edit region, length).sorted()

  var starts = copy all
  for _ in 0..5 {
    rng.shuffle(edit starts)
    for start in starts.split_off(rng.below(starts.size)) { region.free(start) }
    starts.append(fill_region(edit region, length))
    expect starts.sorted() == all
  }
}

test "what one class frees, any other can use" {
  var region = Region.new(16 * zone)
  for length in plain.classes_up_to(15 * zone) {
    var fresh = Region.new(16 * zone)
    starts = fill_region(edit region, length)
    expect starts.size == fill_region(edit fresh, length).size
    for start in starts { region.free(start) }
  }

  expect region.allocate(15 * zone) == zone
}
