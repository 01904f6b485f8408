// Why packed rows never overlap, and why their chains stay whole.

part of lowfat

// What a byte is used for: the row of some run, or the row at some depth of a class's chain.
spec type Holder = nobody | run(Int) | chain(Int, Int)

// Each byte has one holder, so no two rows overlap. A chain is listed from its end.
spec data RowModel { holders: List<Holder>, chains: List<List<Int>> }

spec fn PackedEntries.holder(self, at: Int) -> Holder { @model.holder(at) }
spec fn PackedEntries.chain(self, class: Int) -> [Int] { @model.chain(class) }
spec fn RowModel.holder(self, at: Int) -> Holder { @holders.get(at) else :nobody }
spec fn RowModel.chain(self, class: Int) -> [Int] { @chains.get(class) else [] }

// Gives a row to a new holder, and its class a new chain.
spec fn RowModel.handing(
  self,
  row: Int,
  size: SharedSize,
  holder: Holder,
  chain: [Int],
) -> RowModel {
  opaque

  require classes.is_shared(size),
    0 <= row,
    row + row_bytes(size) <= @holders.size,
    @chains.size == classes.shared_count
  claim result.holders.size == @holders.size and result.chains.size == @chains.size
  claim every at: Int {
    result.holder(at) == if row <= at < row + row_bytes(size) { holder } else { @holder(at) }
  }

  claim every class: Int {
    result.chain(class) == if class == classes.number_of(size) { chain } else { @chain(class) }
  }

  RowModel {
    holders: range_list(0, @holders.size)
      .map(at => if row <= at < row + row_bytes(size) { holder } else { @holder(at) }),
    chains: @chains.with_item_at(classes.number_of(size), chain),
  }
}

spec fn PackedEntries.is_sound(self, memory: [u8]) -> Bool {
  opaque
  @start <= @used_end <= @end
    and (@start > 0 or @end == 0)
    and @model.holders.size == @end
    and @model.chains.size == classes.shared_count
    and (every at in 0..@end { @start <= at < @used_end or @holder(at) == :nobody })
    and every class in 0..classes.shared_count {
      @free_rows[class] == (@chain(class).last() else 0)
        and every depth in 0..@chain(class).size { @has_free_row(memory, class, depth) }
    }
}

spec fn PackedEntries.has_free_row(self, memory: [u8], class: Int, depth: Int) -> Bool {
  require 0 <= depth < @chain(class).size

  row = @chain(class)[depth]
  end = row + class_row_bytes(class)
  @start <= row
    and end <= @used_end
    and @holder(row) == :chain(class, depth)
    and (every at in row..end { @holder(at) == :chain(class, depth) })
    and link_at(memory, row) == (@chain(class).get(depth - 1) else 0)
}

spec fn class_row_bytes(class: Int) -> Int {
  size = classes.size_of(class)
  if 16 <= size <= classes.max_size { row_bytes(size) } else { 8 }
}

spec fn link_at(memory: [u8], at: Int) -> Int {
  opaque
  if 0 <= at <= memory.size - 8 { Int(memory.load_le64(at)) } else { -1 }
}

proof fn a_link_is_kept(memory: [u8], before: [u8], at: Int) {
  about link_at(memory, at), link_at(before, at)

  require 0 <= at, at + 8 <= min(memory.size, before.size), agree_in(memory, before, at, at + 8)

  claim link_at(memory, at) == link_at(before, at)
}

// The chains only depend on the rows that are in them.
proof fn chains_are_kept(packed: PackedEntries, memory: [u8], before: [u8]) {
  require packed.is_sound(before), packed.end <= min(memory.size, before.size)
  require every at in 0..packed.end {
    packed.holder(at) is not :chain(_, _) or memory[at] == before[at]
  }

  claim packed.is_sound(memory)
}
