// Compares a Region with a plain heap, in which each block is its own list and a lookup tries every
// block. The plain heap takes only each block's start from the real one.

import codec
import lowfat { Block, Refusal, Region }
import random
import ../plain
import ./helpers { pattern, zone }

data PlainBlock { start: Int, class_size: Int, bytes: List<u8> }
type PlainHeap { blocks: List<PlainBlock> = [] }

// Returns which block has this offset, and where in it the offset is.
fn PlainHeap.locate(self, at: Int) -> (Int, Int) fails Refusal {
  for index, block in @blocks {
    if at == block.start or block.start < at < block.start + block.bytes.size {
      return (index, at - block.start)
    }
  }

  fail :no_block(at)
}

fn PlainHeap.bounds(self, at: Int) -> Block? {
  (index, _) = @locate(at) catch _ { return none }
  block = @blocks[index]
  Block { start: block.start, length: block.bytes.size, class_size: block.class_size }
}

fn PlainHeap.place(edit self, start: Int, alignment: Int, take bytes: List<u8>) {
  class_size = plain.smallest_class(bytes.size, alignment)
  expect start > 0 and start % alignment == 0
  for block in @blocks {
    expect start + class_size <= block.start or block.start + block.class_size <= start
  }

  @blocks.push(PlainBlock { start, class_size, bytes })
}

fn PlainHeap.free(edit self, at: Int) fails Refusal {
  (index, position) = @locate(at)
  if position != 0 { fail :not_a_start(at) }
  @blocks.swap_remove(index)
}

fn PlainHeap.step(self, at: Int, distance: Int) -> Int fails Refusal {
  (index, position) = @locate(at)
  if distance != 0 and @blocks[index].bytes.get(position + distance) is none {
    fail :out_of_bounds(at, distance)
  }

  at + distance
}

fn PlainHeap.read_bytes(self, at: Int, count: Int) -> List<u8> fails Refusal {
  (index, position) = @locate(at)
  @blocks[index].bytes.slice(position, position + count) else fail :out_of_bounds(at, count)
}

fn PlainHeap.write_bytes(edit self, at: Int, bytes: [u8]) fails Refusal {
  _ = @read_bytes(at, bytes.size)
  (index, position) = @locate(at)
  @blocks[index].bytes[position..position + bytes.size].copy_from(bytes)
}

fn PlainHeap.read_string(self, at: Int) -> List<u8> fails Refusal {
  (index, position) = @locate(at)
  (text, rest) = @blocks[index].bytes[position..].cut(0)
  if rest is none { fail :unterminated(at) }
  text
}

// The plain heap can answer each of these by itself.
type Operation =
  | free
  | step
  | read_bytes
  | write_bytes
  | copy_bytes
  | fill_bytes
  | write_string
  | copy_string
  | append_string
  | compare_strings

// The heaps place a block together, and answer any other operation separately.
type Turn = allocate | resize | cut_bytes | answer(Operation)

const placing_turns: List<Turn> = [:allocate, :resize, :cut_bytes]
const turns: List<Turn> = placing_turns + Operation.all.map(operation => Turn.answer(operation))

data Arguments { at: Int, other: Int, count: Int, byte: u8 }

fn Arguments.bytes(self) -> List<u8> { List.filled(@count.abs(), @byte) }

// These two make a call, and describe its answer.
fn real_answer(edit region: Region, operation: Operation, arguments: Arguments) -> Text
    fails Refusal {
  Arguments { at, other, count, byte } = arguments
  match operation {
    :free => region.free(at)
    :step => return "{region.step(at, count)}"
    :read_bytes => return codec.hex(region.read_bytes(at, count))
    :write_bytes => region.write_bytes(at, arguments.bytes())
    :copy_bytes => region.copy_bytes(at, other, count)
    :fill_bytes => region.fill_bytes(at, byte, count)
    :write_string => region.write_string(at, arguments.bytes())
    :copy_string => region.copy_string(at, other)
    :append_string => region.append_string(at, other)
    :compare_strings => return "{region.compare_strings(at, other)}"
  }

  "done"
}

fn plain_answer(edit heap: PlainHeap, operation: Operation, arguments: Arguments) -> Text
    fails Refusal {
  Arguments { at, other, count, byte } = arguments
  match operation {
    :free => heap.free(at)
    :step => return "{heap.step(at, count)}"
    :read_bytes => return codec.hex(heap.read_bytes(at, count))
    :write_bytes => heap.write_bytes(at, arguments.bytes())
    :copy_bytes => {
      _ = heap.read_bytes(at, count)
      heap.write_bytes(at, heap.read_bytes(other, count))
    }
    :fill_bytes => heap.write_bytes(at, heap.read_bytes(at, count).map(_ => byte))
    :write_string => {
      _ = heap.read_bytes(at, count.abs() + 1)
      if arguments.bytes().has(0) { fail :zero_in_text(0) }
      heap.write_bytes(at, arguments.bytes() + [0])
    }
    :copy_string => heap.write_bytes(at, heap.read_string(other) + [0])
    :append_string => {
      end = at + heap.read_string(at).size
      heap.write_bytes(end, heap.read_string(other) + [0])
    }
    :compare_strings => {
      (left, right) = (heap.read_string(at), heap.read_string(other))
      return "{Int(left > right) - Int(left < right)}"
    }
  }

  "done"
}

// Returns a number from just below 0 to just past the limit, and often one of those at the ends.
fn near_ends(edit rng: random.Rng, limit: Int) -> Int {
  match rng.below(8) {
    0..=2 => 0
    3 => -1
    4 | 5 => limit - 1 + rng.below(3)
    else => rng.below(limit + 1)
  }
}

// Returns an offset in or beside some block, and how far it is from that block's end.
fn any_place(edit rng: random.Rng, heap: PlainHeap) -> (Int, Int) {
  if heap.blocks.is_empty() or rng.below(16) == 0 { return (rng.below(50 * zone) - zone, 8) }
  block = heap.blocks[rng.below(heap.blocks.size)]
  position = near_ends(edit rng, block.bytes.size)
  (block.start + position, max(block.bytes.size - position, 0))
}

fn any_arguments(edit rng: random.Rng, heap: PlainHeap) -> Arguments {
  (at, room) = any_place(edit rng, heap)
  (other, other_room) = any_place(edit rng, heap)
  count = match rng.below(4) {
    0 => -rng.below(20)
    1 => other_room + rng.below(2)
    2 => room - 1 + rng.below(3)
    else => rng.below(min(room, other_room) + 1)
  }

  Arguments { at, other, count, byte: u8(rng.below(4) * 85) }
}

// Returns a length and an alignment.
fn any_request(edit rng: random.Rng, usual_lengths: [Int]) -> (Int, Int) {
  length = usual_lengths.get(rng.below(5)) else rng.below(1 << rng.below(19))
  (length, if rng.below(6) == 0 { 1 << rng.below(19) } else { 1 })
}

fn allocate_in_both(edit region: Region, edit heap: PlainHeap, length: Int, alignment: Int) {
  start = region.allocate(length, alignment) catch :out_of_memory { return }
  heap.place(start, alignment, List.filled(length, u8(0)))
}

fn resize_in_both(edit region: Region, edit heap: PlainHeap, at: Int, length: Int, alignment: Int) {
  start = region.resize(at, length, alignment) catch refusal {
    var other = copy region
    expected = {
      other.free(at)
      "{other.allocate(length, alignment)}"
    } catch other_refusal {
      "{other_refusal}"
    }

    expect "{refusal}" == expected
    return
  }

  (index, position) = heap.locate(at)
  expect position == 0
  var bytes = heap.blocks.swap_remove(index).bytes
  bytes.truncate(length)
  bytes.grow_to(length, 0)
  heap.place(start, alignment, bytes)
}

// A cut is refused as a fill would be. Otherwise it ends as a resize to its new length would.
fn cut_in_both(edit region: Region, edit heap: PlainHeap, at: Int, count: Int, alignment: Int) {
  var resized = copy region
  expected = {
    resized.fill_bytes(at, 0, count)
    block = heap.bounds(at) else panic("it was filled")
    "{resized.resize(block.start, block.length - count, alignment)}"
  } catch refusal {
    "{refusal}"
  }

  start = region.cut_bytes(at, count, alignment) catch refusal {
    expect "{refusal}" == expected
    return
  }

  expect "{start}" == expected
  (index, position) = heap.locate(at)
  var bytes = heap.blocks.swap_remove(index).bytes
  bytes.remove_range(position, position + count)
  heap.place(start, alignment, bytes)
}

fn expect_same_blocks(region: Region, heap: PlainHeap) {
  for block in heap.blocks {
    end = block.start + block.bytes.size
    expect region.read_bytes(block.start, block.bytes.size) == block.bytes
    for at in [block.start - 1, block.start, (block.start + end) / 2, end - 1, end] {
      expect region.bounds(at) == heap.bounds(at)
    }
  }
}

fn compare_heaps(seed: u64, call_count: Int) {
  var rng = random.new(seed), region = Region.new(48 * zone), heap = PlainHeap {}

  // With a few usual lengths, runs fill up and blocks have neighbors.
  usual_lengths = [rng.below(50), 1 << rng.below(14), rng.below(20_000)]

  for number in 1..=call_count {
    is_growing = number % 400 < 250
    turn = match rng.below(3) {
      0 => if is_growing { Turn.allocate } else { Turn.answer(:free) }
      else => turns[rng.below(turns.size)]
    }

    match turn {
      :allocate => {
        (length, alignment) = any_request(edit rng, usual_lengths)
        allocate_in_both(edit region, edit heap, length, alignment)
      }
      :resize => {
        (length, alignment) = any_request(edit rng, usual_lengths)
        (at, room) = any_place(edit rng, heap)
        new_length = if rng.below(2) == 0 { length } else { room - 8 + rng.below(16) }
        resize_in_both(edit region, edit heap, at, new_length, alignment)
        expect region.bounds(at) == heap.bounds(at)
      }
      :cut_bytes => {
        Arguments { at, count, .. } = any_arguments(edit rng, heap)
        alignment = if rng.below(4) == 0 { (1 << rng.below(19)) - rng.below(2) } else { 1 }
        cut_in_both(edit region, edit heap, at, count, alignment)
        expect region.bounds(at) == heap.bounds(at)
      }
      :answer(operation) => {
        arguments = any_arguments(edit rng, heap)
        answer = real_answer(edit region, operation, arguments) catch refusal { "{refusal}" }
        expected = plain_answer(edit heap, operation, arguments) catch refusal { "{refusal}" }
        expect answer == expected
        expect region.bounds(arguments.at) == heap.bounds(arguments.at)
      }
    }

    if number % 50 == 0 { expect_same_blocks(region, heap) }
  }

  // No zone has been lost.
  for block in heap.blocks { region.free(block.start) }
  expect region.allocate(47 * zone) == zone
}

test "short histories agree with a plain heap" (seed: u64) { compare_heaps(seed, 150) }

test "long histories agree with a plain heap" { compare_heaps(u64(each(0..6)), 4000) }

const long_pattern: List<u8> = pattern(9 * zone)

// With few blocks in few zones, a resize or a cut often needs its block's own memory, or is
// refused.
fn compare_crowded_heaps(seed: u64, cuts: Bool) {
  var rng = random.new(seed), region = Region.new((2 + rng.below(10)) * zone), heap = PlainHeap {}
  block_count = 1 + rng.below(4)
  for _ in 0..30 {
    length = rng.below(1 << (4 + rng.below(15)))
    alignment = if rng.below(3) == 0 { 1 << rng.below(18) } else { 1 }
    if heap.blocks.size < block_count and (heap.blocks.is_empty() or rng.below(2) == 0) {
      allocate_in_both(edit region, edit heap, length, alignment)
      continue
    }

    block = heap.blocks[rng.below(heap.blocks.size)]
    bytes = long_pattern[rng.below(100)..][..block.bytes.size]
    start = block.start
    region.write_bytes(start, bytes)
    heap.write_bytes(start, bytes)
    if cuts and length <= bytes.size {
      position = rng.below(length + 1)
      cut_in_both(edit region, edit heap, start + position, bytes.size - length, alignment)
    } else {
      resize_in_both(edit region, edit heap, start, length, alignment)
    }

    expect region.bounds(start) == heap.bounds(start)
    expect_same_blocks(region, heap)
  }
}

test "resizes in a crowded region agree with a plain heap" (seed: u64) {
  compare_crowded_heaps(seed, cuts: false)
}

test "cuts in a crowded region agree with a plain heap" (seed: u64) {
  compare_crowded_heaps(seed, cuts: true)
}
