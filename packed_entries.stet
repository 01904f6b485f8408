// The half of the side table where rows of entries are packed together.

part of lowfat

// What a byte is used for: the row of some run, or the row at some depth of a class's chain.
spec type Holder = nobody | run(Int) | chain(Int, Int)

// Each byte has one holder, so no two rows overlap. A chain is listed from its end.
spec data RowModel { holders: List<Holder>, chains: List<List<Int>> }

// Rows of entries are cut from start..end, one for each run. Those that a class gives back are kept
// for it, in a chain through their first 8 bytes that ends with 0.
type PackedEntries {
  start: Size,
  used_end: Size,
  end: Size,
  free_rows: [Size; classes.shared_count],
  model: ProofOnly<RowModel>,
}

fn PackedEntries.new(zone_count: Size) -> PackedEntries {
  claim result.start == zone_count * home_size and result.end == 2 * result.start
  claim every memory: List<u8> { result.is_sound(memory) }

  start = zone_count * home_size
  PackedEntries {
    start,
    used_end: start,
    end: 2 * start,
    free_rows: [0; classes.shared_count],
    model: proof_only(
      RowModel {
        holders: range_list(0, 2 * start).map(_ => Holder.nobody),
        chains: range_list(0, classes.shared_count).map(_ => range_list(0, 0)),
      }
    ),
  }
}

// Returns a row for a run of this class, if there's room.
fn PackedEntries.take_row(edit self, memory: [u8], size: SharedSize, run: Size) -> Size? {
  proved require @is_sound(memory), classes.is_shared(size)
  claim @is_sound(memory) and @start == old @start and @end == old @end
  claim if result is some(row) {
    @start <= row and row + row_bytes(size) <= @end and every at: Int {
      if row <= at < row + row_bytes(size) {
        (old self).holder(at) is not :run(_) and @holder(at) == :run(run)
      } else {
        @holder(at) == (old self).holder(at)
      }
    }
  } else {
    identical(self, old self)
  }

  class = classes.number_of(size)
  proof unfold @is_sound(memory)
  spec chain = @chain(class)
  row = @free_rows[class]
  if row != 0 {
    prove @has_free_row(memory, class, chain.size - 1)
    @free_rows[class] = Int(memory.load_le64(row))
    @model = proof_only(@model.handing(row, size, :run(run), chain[..chain.size - 1]))
    proof unfold @is_sound(memory)
    return row
  }

  byte_count = row_size(size)
  if byte_count > @end - @used_end { return none }
  @model = proof_only(@model.handing(@used_end, size, :run(run), chain))
  @used_end += byte_count
  proof unfold @is_sound(memory)
  @used_end - byte_count
}

fn PackedEntries.release_row(edit self, edit memory: [u8], row: Size, size: SharedSize) {
  proved require @is_sound(memory), classes.is_shared(size)
  proved require every at in row..row + row_bytes(size) { @holder(at) is :run(_) }
  claim @is_sound(memory) and @start == old @start and @end == old @end
  claim agree_outside(memory, old memory, row, row + 8)
  claim every at: Int {
    row <= at < row + row_bytes(size) or @holder(at) == (old self).holder(at)
  }

  class = classes.number_of(size)
  proof unfold @is_sound(memory)
  prove @holder(row) is :run(_) and @holder(row + row_bytes(size) - 1) is :run(_)
  spec chain = @chain(class)
  next = replace(edit @free_rows[class], row)
  memory.store_le64(row, u64(next))
  @model = proof_only(@model.handing(row, size, :chain(class, chain.size), chain + [row]))
  proof unfold @is_sound(memory)
}

spec fn PackedEntries.holder(self, at: Int) -> Holder { @model.holder(at) }
spec fn PackedEntries.chain(self, class: Int) -> [Int] { @model.chain(class) }
spec fn RowModel.holder(self, at: Int) -> Holder { @holders.get(at) else :nobody }
spec fn RowModel.chain(self, class: Int) -> [Int] { @chains.get(class) else [] }

// Gives a row to a new holder, and its class a new chain.
spec fn RowModel.handing(
  self,
  row: Int,
  size: SharedSize,
  holder: Holder,
  chain: [Int],
) -> RowModel {
  opaque

  require classes.is_shared(size),
    0 <= row,
    row + row_bytes(size) <= @holders.size,
    @chains.size == classes.shared_count
  claim result.holders.size == @holders.size and result.chains.size == @chains.size
  claim every at: Int {
    result.holder(at) == if row <= at < row + row_bytes(size) { holder } else { @holder(at) }
  }

  claim every class: Int {
    result.chain(class) == if class == classes.number_of(size) { chain } else { @chain(class) }
  }

  RowModel {
    holders: range_list(0, @holders.size)
      .map(at => if row <= at < row + row_bytes(size) { holder } else { @holder(at) }),
    chains: @chains.with_item_at(classes.number_of(size), chain),
  }
}

spec fn PackedEntries.is_sound(self, memory: [u8]) -> Bool {
  opaque
  @start <= @used_end <= @end
    and (@start > 0 or @end == 0)
    and @model.holders.size == @end
    and @model.chains.size == classes.shared_count
    and (every at in 0..@end { @start <= at < @used_end or @holder(at) == :nobody })
    and every class in 0..classes.shared_count {
      @free_rows[class] == (@chain(class).last() else 0)
        and every depth in 0..@chain(class).size { @has_free_row(memory, class, depth) }
    }
}

spec fn PackedEntries.has_free_row(self, memory: [u8], class: Int, depth: Int) -> Bool {
  require 0 <= depth < @chain(class).size

  row = @chain(class)[depth]
  end = row + class_row_bytes(class)
  @start <= row
    and end <= @used_end
    and @holder(row) == :chain(class, depth)
    and (every at in row..end { @holder(at) == :chain(class, depth) })
    and link_at(memory, row) == (@chain(class).get(depth - 1) else 0)
}

spec fn class_row_bytes(class: Int) -> Int {
  size = classes.size_of(class)
  if 16 <= size <= classes.max_size { row_bytes(size) } else { 8 }
}

spec fn link_at(memory: [u8], at: Int) -> Int {
  opaque
  if 0 <= at <= memory.size - 8 { Int(memory.load_le64(at)) } else { -1 }
}

proof fn a_link_is_kept(memory: [u8], before: [u8], at: Int) {
  about link_at(memory, at), link_at(before, at)

  require 0 <= at, at + 8 <= min(memory.size, before.size), agree_in(memory, before, at, at + 8)

  claim link_at(memory, at) == link_at(before, at)

  unfold link_at(memory, at)
  unfold link_at(before, at)
}

// The chains only depend on the rows that are in them.
proof fn chains_are_kept(packed: PackedEntries, memory: [u8], before: [u8]) {
  require packed.is_sound(before), packed.end <= min(memory.size, before.size)
  require every at in 0..packed.end {
    packed.holder(at) is not :chain(_, _) or memory[at] == before[at]
  }

  claim packed.is_sound(memory)

  unfold packed.is_sound(before)
  unfold packed.is_sound(memory)
}

proof fn holders_are_inside(packed: PackedEntries, memory: [u8]) {
  require packed.is_sound(memory)
  claim every at: Int {
    packed.start <= at < packed.end or packed.holder(at) == :nobody
  }

  unfold packed.is_sound(memory)
}
