// Compares where a Region puts each block with a plain allocator, which keeps its runs and their
// free slots in lists, and searches those from the start.

import lowfat { Block, Region }
import random
import ../plain
import ./helpers { zone }

// The last of the free slots is the next to be used.
data PlainRun { first: Int, zone_count: Int, size: Int, slot_count: Int, free_slots: List<Int> }

fn PlainRun.is_empty(self) -> Bool { @free_slots.size == @slot_count }

// A run moves to the front when it opens, by gaining its first block or its first free slot.
type PlainAllocator { is_free: List<Bool>, runs: List<PlainRun> = [] }

fn PlainAllocator.allocate(edit self, length: Int, alignment: Int) -> Int? {
  if length > @is_free.size * zone { return none }

  size = plain.smallest_class(length, alignment)
  if @runs.find_where(run => run.size == size and 0 < run.free_slots.size < run.slot_count)
      is some(open) {
    return @runs[open].free_slots.pop()
  }

  if @runs.any(run => run.size == size and run.is_empty() and @is_far_and_alone(run.first)) {
    @release_spares()
  }

  opened = if @runs.find_where(run => run.size == size and run.is_empty()) is some(spare) {
    @runs.remove(spare)
  } else {
    try @new_run(size, max(alignment / zone, 1))
  }

  @open(opened)
}

fn PlainAllocator.open(edit self, take run: PlainRun) -> Int? {
  @runs.insert(0, run)
  @runs[0].free_slots.pop()
}

fn PlainAllocator.new_run(edit self, size: Int, zone_alignment: Int) -> PlainRun? {
  var usual = 1
  while usual * zone % size > usual * zone / 16 { usual += 1 }

  for zone_count in reverse size.ceil_div(zone)..=usual {
    has_good_zone = @first_row(1, zone_alignment) is some(free) and not @is_far_and_alone(free)
    if zone_count > 1 or not has_good_zone { @release_spares() }

    first = @first_row(zone_count, zone_alignment) else continue
    return @cut_run(first, zone_count, size)
  }

  none
}

fn PlainAllocator.is_far_and_alone(self, first: Int) -> Bool {
  far = min(max(@is_free.size / 4 - 1, 7), @is_free.size.ceil_div(64) + 48)
  busy =
    @runs.sum(run => if run.is_empty() { 0 } else { (far - run.first).clamp(0, run.zone_count) })
  first >= far and busy <= 1
}

fn PlainAllocator.cut_run(edit self, first: Int, zone_count: Int, size: Int) -> PlainRun {
  @is_free[first..first + zone_count].fill(false)
  slot_count = zone_count * zone / if size < 128 { size + 2 } else { size }
  free_slots = List.filled_by(slot_count, slot => first * zone + slot * size).reversed()
  PlainRun { first, zone_count, size, slot_count, free_slots }
}

fn PlainAllocator.resize(edit self, block: Block, length: Int, alignment: Int) -> Int? {
  if length > @is_free.size * zone { return none }

  size = plain.smallest_class(length, alignment)
  if block.start % alignment == 0 and size == block.class_size { return block.start }

  zone_count = size.ceil_div(zone)
  if block.start % alignment == 0 and size % zone == 0 and block.class_size % zone == 0 {
    if size > block.class_size { @release_spares() }
    (first, old_end) = (block.start / zone, (block.start + block.class_size) / zone)
    if size < block.class_size or @is_free.slice(old_end, first + zone_count)?.has(false) == false {
      @free(block.start)
      return @open(@cut_run(first, zone_count, size))
    }
  }

  if length > 4 * zone and block.length < length < block.length * 3 / 2 {
    @release_spares()
    if @row_with_margins(zone_count, max(alignment / zone, 1)) is some(first) {
      start = @open(@cut_run(first, zone_count, size))
      @free(block.start)
      return start
    }
  }

  if @allocate(length, alignment) is some(start) {
    @free(block.start)
    return start
  }

  var without = copy self
  without.free(block.start)
  without.release_spares()
  first = try without.first_row(zone_count, max(alignment / zone, 1))
  self = without
  @open(@cut_run(first, zone_count, size))
}

fn PlainAllocator.release_spares(edit self) {
  while @runs.find_where(run => run.is_empty()) is some(spare) { @release(spare) }
}

fn PlainAllocator.first_row(self, count: Int, zone_alignment: Int) -> Int? {
  for first in 0..=@is_free.size - count {
    if first % zone_alignment == 0 and not @is_free[first..first + count].has(false) {
      return first
    }
  }

  none
}

fn PlainAllocator.row_with_margins(self, count: Int, zone_alignment: Int) -> Int? {
  for halvings in 0..count.bit_width() {
    extra = count >> halvings
    first = @first_row(count + extra, zone_alignment) else continue
    buffer = @runs.first_where(run => run.first + run.zone_count == first and run.size >= 4 * zone)
    return first + min(extra / 2, buffer?.zone_count else 0) / zone_alignment * zone_alignment
  }

  none
}

fn PlainAllocator.free(edit self, start: Int) {
  var index =
    @runs.find_where(run => 0 <= start / zone - run.first < run.zone_count) else panic("it's live")
  if @runs[index].free_slots.is_empty() {
    @runs[..=index].rotate_right(1)
    index = 0
  }

  @runs[index].free_slots.push(start)
  size = @runs[index].size
  if size % zone == 0 or @runs.count(run => run.size == size and run.is_empty()) > 1 {
    @release(index)
  }
}

fn PlainAllocator.release(edit self, index: Int) {
  run = @runs.remove(index)
  @is_free[run.first..run.first + run.zone_count].fill(true)
}

fn any_request(edit rng: random.Rng, usual_lengths: [Int]) -> (Int, Int) {
  length = usual_lengths.get(rng.below(4)) else rng.below(1 << rng.below(19))
  (length, if rng.below(10) == 0 { 1 << rng.below(22) } else { 1 })
}

fn resize_in_both(
  edit region: Region,
  edit model: PlainAllocator,
  edit block: Block,
  length: Int,
  alignment: Int,
) {
  start = model.resize(block, length, alignment) else {
    expect region.resize(block.start, length, alignment) fails :out_of_memory
    return
  }

  expect region.resize(block.start, length, alignment) == start
  region.fill_bytes(start, u8.wrap(length), length)
  block = Block { start, length, class_size: plain.smallest_class(length, alignment) }
}

fn compare_places(seed: u64, zone_count: Size, call_count: Int, resizes: Bool) {
  var rng = random.new(seed), region = Region.new(zone_count * zone), live = List<Block>()
  var model = PlainAllocator {
    is_free: List.filled_by(zone_count, number => number * 64 >= zone_count),
  }

  usual_lengths = [rng.below(130), rng.below(2048), rng.below(20_000)]

  for number in 0..call_count {
    is_growing = number * 4 / call_count % 2 == 0
    if resizes and not live.is_empty() and rng.below(2) == 0 {
      (usual, alignment) = any_request(edit rng, usual_lengths)
      index = rng.below(live.size)
      length = match rng.below(4) {
        0 => rng.below(12) * zone
        1 => live[index].length + rng.below(2 * zone)
        else => usual
      }

      resize_in_both(edit region, edit model, edit live[index], length, alignment)
    } else if live.is_empty() or is_growing == (rng.below(4) > 0) {
      (length, alignment) = any_request(edit rng, usual_lengths)
      start = model.allocate(length, alignment) else {
        expect region.allocate(length, alignment) fails :out_of_memory
        continue
      }

      expect region.allocate(length, alignment) == start
      region.fill_bytes(start, u8.wrap(length), length)
      live.push(Block { start, length, class_size: plain.smallest_class(length, alignment) })
    } else {
      block = live.swap_remove(rng.below(live.size))
      expect region.bounds(block.start + max(block.length - 1, 0)) == block
      expect region.read_bytes(block.start, block.length)
        == List.filled(block.length, u8.wrap(block.length))
      region.free(block.start)
      model.free(block.start)
    }
  }
}

test "short histories place each block as a plain allocator does" (seed: u64, zone_count: u8) {
  compare_places(seed, zone_count, 200, resizes: false)
}

test "long histories place each block as a plain allocator does" {
  compare_places(u64(each(0..4)), each(40, 400), 6000, resizes: false)
}

test "short histories resize each block as a plain allocator does" (seed: u64, zone_count: u8) {
  compare_places(seed, zone_count, 200, resizes: true)
}

test "long histories resize each block as a plain allocator does" {
  compare_places(u64(each(0..4)), each(12, 400), 3000, resizes: true)
}
