// Times the heap under a language runtime's load: a million live blocks in 512 MiB, then 200
// million mixed calls, and then every block is freed. Two arguments give other numbers of blocks
// and calls.
//
// It prints a sum of all the answers, so that two builds can be compared, and logs the times.

import lowfat { Region }

const region_size = 512 << 20
const recent_count = 2048
const shortest_text = 5
const longest_text = 100
const letters = "the quick brown fox jumps over the lazy dog ".repeat(3)

// What the load remembers of a block, so that it can choose calls that fit.
data Handle { start: u32, length: u32, text_length: u32 }

// Objects and strings have a pool each. Its first handles are the ones that were used recently.
type Pool { handles: List<Handle> = [] }

// Nine times in ten this picks a recent block. Otherwise it picks any, and that becomes recent.
inline fn Pool.pick(edit self, edit dice: Dice) -> Int {
  index = dice.below(min(recent_count, @handles.size))
  if dice.below(10) == 0 { @handles.swap(index, dice.below(@handles.size)) }
  index
}

// A linear congruential generator, since random.Rng would take more of the time than the heap does.
data Dice { state: u64 = 1 }

inline fn Dice.below(edit self, limit: Int) -> Int {
  @state = @state *% 6_364_136_223_846_793_005 +% 1
  Int(@state.mul_high(u64(limit)))
}

table Call        | per_thousand: Int {
  bounds          | 200
  step            | 200
  read_word       | 100
  write_word      | 100
  copy_bytes      | 75
  fill_bytes      | 74
  cross_the_end   | 1
  string_length   | 25
  read_string     | 25
  write_string    | 25
  copy_string     | 25
  append_string   | 25
  compare_strings | 25

  // Each of these is two calls, since it frees a block and allocates another.
  replace_object  | 35
  replace_string  | 15
}

const deck: List<Call> = Call.all.flat_map(call => List.filled(call.per_thousand, call))

type Runtime {
  region: Region,
  dice: Dice = Dice {},
  objects: Pool = Pool {},
  strings: Pool = Pool {},
}

fn Runtime.new_block(edit self, length: Int) -> Handle {
  start = @region.allocate(length, if @dice.below(50) == 0 { 64 } else { 1 })
  Handle { start: u32(start), length: u32(length), text_length: 0 }
}

// Seven blocks in ten are objects, and all of the larger blocks are among those.
fn Runtime.new_object(edit self) -> Handle {
  @new_block(match @dice.below(3500) {
    0 => 4096 + @dice.below((1 << 20) - 4095)
    1..=499 => 129 + @dice.below(1920)
    else => 8 + @dice.below(121)
  })
}

fn Runtime.new_string(edit self) -> Handle { @rewritten(@new_block(8 + @dice.below(121))) }

fn Runtime.rewritten(edit self, string: Handle) -> Handle {
  length = shortest_text + @dice.below(min(Int(string.length), longest_text + 1) - shortest_text)
  first = @dice.below(4)
  @region.write_string(string.start, letters.bytes[first..first + length])
  Handle { ..string, text_length: u32(length) }
}

inline fn Runtime.any_object(edit self) -> Handle {
  index = @objects.pick(edit @dice)
  @objects.handles[index]
}

inline fn Runtime.any_string(edit self) -> Handle {
  index = @strings.pick(edit @dice)
  @strings.handles[index]
}

// Returns an offset in the block that has this many bytes after it.
inline fn Runtime.place_in(edit self, block: Handle, count: Int) -> Int {
  block.start + @dice.below(block.length - count + 1)
}

inline fn Runtime.any_count(edit self, room: Int) -> Int {
  if @dice.below(100) == 0 { room } else { 1 + @dice.below(min(room, 256)) }
}

// Makes one call, and returns a number that depends on its answer.
inline fn Runtime.perform(edit self, call: Call) -> Int {
  match call {
    :bounds => {
      block = @region.bounds(@place_in(@any_object(), 1)) else panic("the block is live")
      return block.start + block.length
    }
    :step => {
      object = @any_object()
      at = @place_in(object, 1)
      return @region.step(at, @place_in(object, 1) - at)
    }
    :read_word => {
      at = @place_in(@any_object(), 8)
      return Int(@region.read_bytes(at, 8).load_le64(0) >> 40)
    }
    :write_word => @region.write_bytes(@place_in(@any_object(), 8), @dice.state.le_bytes())
    :copy_bytes => {
      (to, from) = (@any_object(), @any_object())
      count = @any_count(min(to.length, from.length))
      @region.copy_bytes(@place_in(to, count), @place_in(from, count), count)
    }
    :fill_bytes => {
      object = @any_object()
      count = @any_count(object.length)
      @region.fill_bytes(@place_in(object, count), u8.wrap(count), count)
    }
    :cross_the_end => {
      object = @any_object()
      @region.copy_bytes(object.start + 1, object.start, object.length) catch _ { return 1 }
      panic("a copy crossed its block's end")
    }
    :string_length => return @region.string_length(@any_string().start)
    :read_string => {
      start = @any_string().start
      text = @region.read_string(start)
      return text.size + text[0]
    }
    :write_string => {
      index = @strings.pick(edit @dice)
      @strings.handles[index] = @rewritten(@strings.handles[index])
    }
    :copy_string => {
      from = @any_string()
      index = @strings.pick(edit @dice)
      edit to = @strings.handles[index]
      count = min(Int(from.text_length), Int(to.length) - 1)
      @region.copy_string(to.start, Int(from.start) + from.text_length - count)
      to.text_length = u32(count)
    }
    :append_string => {
      from = @any_string()
      index = @strings.pick(edit @dice)
      edit to = @strings.handles[index]
      count = min(Int(from.text_length), min(Int(to.length) - 1, longest_text) - to.text_length)
      @region.append_string(to.start, Int(from.start) + from.text_length - count)
      to.text_length += u32(count)
    }
    :compare_strings => return @region.compare_strings(@any_string().start, @any_string().start)
    :replace_object => {
      index = @objects.pick(edit @dice)
      @region.free(@objects.handles[index].start)
      @objects.handles[index] = @new_object()
    }
    :replace_string => {
      index = @strings.pick(edit @dice)
      @region.free(@strings.handles[index].start)
      @strings.handles[index] = @new_string()
    }
  }

  0
}

fn Runtime.allocate_blocks(edit self, count: Int) {
  for number in 0..count {
    if number % 10 < 3 {
      @strings.handles.push(@new_string())
    } else {
      @objects.handles.push(@new_object())
    }
  }
}

fn Runtime.make_calls(edit self, count: Int) -> Int {
  var sum = 0
  for _ in 0..count * deck.size / 1000 { sum += @perform(deck[@dice.below(deck.size)]) }
  sum
}

fn Runtime.free_blocks(edit self) {
  for handle in @objects.handles { @region.free(handle.start) }
  for handle in @strings.handles { @region.free(handle.start) }
}

fn main() -> u8 {
  (block_count, call_count) = match Env.args() {
    [] => (1_000_000, 200_000_000)
    [blocks, calls] => (blocks.to_int() else 0, calls.to_int() else -1)
    else => (0, 0)
  }

  if not (10 <= block_count <= 1_000_000 and 0 <= call_count <= 1 << 32) {
    Log.line("usage: runtime [BLOCK_COUNT CALL_COUNT], with 10 to 1000000 blocks")
    return 2
  }

  started = Clock.monotonic()
  var runtime = Runtime { region: Region.new(region_size) }
  runtime.allocate_blocks(block_count)
  allocated = Clock.monotonic()
  sum = runtime.make_calls(call_count)
  called = Clock.monotonic()
  runtime.free_blocks()
  freed = Clock.monotonic()

  Console.print("{sum}")
  Log.line("allocate {allocated - started}, calls {called - allocated}, free {freed - called}")
  0
}
