// Compares where a Region puts each block with a plain allocator, which keeps its runs and their
// free slots in lists, and searches those from the start.

import lowfat { Block, Region }
import random
import ../plain
import ./helpers { zone }

// The last of the free slots is the next to be used.
data PlainRun { first: Int, zone_count: Int, size: Int, slot_count: Int, free_slots: List<Int> }

fn PlainRun.is_empty(self) -> Bool { @free_slots.size == @slot_count }

// A run moves to the front when it opens, by gaining its first block or its first free slot.
type PlainAllocator { is_free: List<Bool>, runs: List<PlainRun> = [] }

fn PlainAllocator.allocate(edit self, length: Int, alignment: Int) -> Int? {
  if length > @is_free.size * zone { return none }

  size = plain.smallest_class(length, alignment)
  if @runs.find_where(run => run.size == size and 0 < run.free_slots.size < run.slot_count)
      is some(open) {
    return @runs[open].free_slots.pop()
  }

  opened = if @runs.find_where(run => run.size == size and run.is_empty()) is some(spare) {
    @runs.remove(spare)
  } else {
    try @new_run(size, max(alignment / zone, 1))
  }

  @runs.insert(0, opened)
  @runs[0].free_slots.pop()
}

fn PlainAllocator.new_run(edit self, size: Int, alignment: Int) -> PlainRun? {
  var usual = 1
  while usual * zone % size > usual * zone / 16 { usual += 1 }

  for zone_count in reverse size.ceil_div(zone)..=usual {
    if zone_count > 1 or @first_row(1, alignment) is none {
      while @runs.find_where(run => run.is_empty()) is some(spare) { @release(spare) }
    }

    first = @first_row(zone_count, alignment) else continue
    @is_free[first..first + zone_count].fill(false)
    slot_count = zone_count * zone / if size < 128 { size + 2 } else { size }
    free_slots = List.filled_by(slot_count, slot => first * zone + slot * size).reversed()
    return PlainRun { first, zone_count, size, slot_count, free_slots }
  }

  none
}

fn PlainAllocator.first_row(self, count: Int, alignment: Int) -> Int? {
  for first in 0..=@is_free.size - count {
    if first % alignment == 0 and not @is_free[first..first + count].has(false) { return first }
  }

  none
}

fn PlainAllocator.free(edit self, start: Int) {
  var index =
    @runs.find_where(run => 0 <= start / zone - run.first < run.zone_count) else panic("it's live")
  if @runs[index].free_slots.is_empty() {
    @runs[..=index].rotate_right(1)
    index = 0
  }

  @runs[index].free_slots.push(start)
  size = @runs[index].size
  if size % zone == 0 or @runs.count(run => run.size == size and run.is_empty()) > 1 {
    @release(index)
  }
}

fn PlainAllocator.release(edit self, index: Int) {
  run = @runs.remove(index)
  @is_free[run.first..run.first + run.zone_count].fill(true)
}

fn compare_places(seed: u64, zone_count: Size, call_count: Int) {
  var rng = random.new(seed), region = Region.new(zone_count * zone), live = List<Block>()
  var model = PlainAllocator {
    is_free: List.filled_by(zone_count, number => number * 64 >= zone_count),
  }

  usual_lengths = [rng.below(130), rng.below(2048), rng.below(20_000)]

  for number in 0..call_count {
    is_growing = number * 4 / call_count % 2 == 0
    if live.is_empty() or is_growing == (rng.below(4) > 0) {
      length = usual_lengths.get(rng.below(4)) else rng.below(1 << rng.below(19))
      alignment = if rng.below(10) == 0 { 1 << rng.below(22) } else { 1 }
      start = model.allocate(length, alignment) else {
        expect region.allocate(length, alignment) fails :out_of_memory
        continue
      }

      expect region.allocate(length, alignment) == start
      region.fill_bytes(start, u8.wrap(length), length)
      live.push(Block { start, length, class_size: plain.smallest_class(length, alignment) })
    } else {
      block = live.swap_remove(rng.below(live.size))
      expect region.bounds(block.start + max(block.length - 1, 0)) == block
      expect region.read_bytes(block.start, block.length)
        == List.filled(block.length, u8.wrap(block.length))
      region.free(block.start)
      model.free(block.start)
    }
  }
}

test "short histories place each block as a plain allocator does" (seed: u64, zone_count: u8) {
  compare_places(seed, zone_count, 200)
}

test "long histories place each block as a plain allocator does" {
  compare_places(u64(each(0..4)), each(40, 400), 6000)
}
