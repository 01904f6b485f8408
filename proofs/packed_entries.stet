// Why packed strips never overlap, and why their chains stay whole.

part of lowfat

// What a byte is used for: the strip of some run, or the strip at some depth of a class's chain.
spec type Holder = nobody | run(Int) | chain(Int, Int)

// Each byte has one holder, so no two strips overlap. A chain is listed from its end.
spec data StripModel { holders: List<Holder>, chains: List<List<Int>> }

spec fn PackedEntries.holder(self, at: Int) -> Holder { @model.holder(at) }
spec fn PackedEntries.chain(self, class: Int) -> [Int] { @model.chain(class) }
spec fn StripModel.holder(self, at: Int) -> Holder { @holders.get(at) else :nobody }
spec fn StripModel.chain(self, class: Int) -> [Int] { @chains.get(class) else [] }

// Gives a strip to a new holder, and its class a new chain.
spec fn StripModel.handing(
  self,
  strip: Int,
  size: SharedSize,
  holder: Holder,
  chain: [Int],
) -> StripModel {
  opaque

  require classes.is_shared(size),
    0 <= strip,
    strip + strip_bytes(size) <= @holders.size,
    @chains.size == classes.shared_count
  claim result.holders.size == @holders.size and result.chains.size == @chains.size
  claim every at: Int {
    result.holder(at) == if strip <= at < strip + strip_bytes(size) { holder } else { @holder(at) }
  }

  claim every class: Int {
    result.chain(class) == if class == classes.number_of(size) { chain } else { @chain(class) }
  }

  StripModel {
    holders: range_list(0, @holders.size)
      .map(at => if strip <= at < strip + strip_bytes(size) { holder } else { @holder(at) }),
    chains: @chains.with_item_at(classes.number_of(size), chain),
  }
}

spec fn PackedEntries.is_sound(self, memory: [u8]) -> Bool {
  opaque
  @start <= @used_end <= @end
    and (@start > 0 or @end == 0)
    and @model.holders.size == @end
    and @model.chains.size == classes.shared_count
    and (every at in 0..@end { @start <= at < @used_end or @holder(at) == :nobody })
    and every class in 0..classes.shared_count {
      @free_strips[class] == (@chain(class).last() else 0)
        and every depth in 0..@chain(class).size { @has_free_strip(memory, class, depth) }
    }
}

spec fn PackedEntries.has_free_strip(self, memory: [u8], class: Int, depth: Int) -> Bool {
  require 0 <= depth < @chain(class).size

  strip = @chain(class)[depth]
  end = strip + class_strip_bytes(class)
  @start <= strip
    and end <= @used_end
    and @holder(strip) == :chain(class, depth)
    and (every at in strip..end { @holder(at) == :chain(class, depth) })
    and link_at(memory, strip) == (@chain(class).get(depth - 1) else 0)
}

spec fn class_strip_bytes(class: Int) -> Int {
  size = classes.size_of(class)
  if 16 <= size <= classes.max_size { strip_bytes(size) } else { 8 }
}

spec fn link_at(memory: [u8], at: Int) -> Int {
  opaque
  if 0 <= at <= memory.size - 8 { Int(memory.load_le64(at)) } else { -1 }
}

proof fn a_link_is_kept(memory: [u8], before: [u8], at: Int) {
  about link_at(memory, at), link_at(before, at)

  require 0 <= at, at + 8 <= min(memory.size, before.size), agree_in(memory, before, at, at + 8)

  claim link_at(memory, at) == link_at(before, at)
}

// The chains only depend on the strips that are in them.
proof fn chains_are_kept(packed: PackedEntries, memory: [u8], before: [u8]) {
  require packed.is_sound(before), packed.end <= min(memory.size, before.size)
  require every at in 0..packed.end {
    packed.holder(at) is not :chain(_, _) or memory[at] == before[at]
  }

  claim packed.is_sound(memory)
}
