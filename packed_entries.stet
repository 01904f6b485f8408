// The half of the side table where rows of entries are packed together.

part of lowfat

// Rows of entries are cut from start..end, one for each run. Those that a class gives back are kept
// for it, in a chain through their first 8 bytes that ends with 0.
type PackedEntries {
  start: Size,
  used_end: Size,
  end: Size,
  free_rows: [Size; classes.shared_count],
  model: ProofOnly<RowModel>,
}

fn PackedEntries.new(zone_count: ZoneCount) -> PackedEntries {
  claim result.start == zone_count * home_size and result.end == 2 * result.start
  claim every memory: List<u8> { result.is_sound(memory) }

  start = zone_count * home_size
  PackedEntries {
    start,
    used_end: start,
    end: 2 * start,
    free_rows: [0; classes.shared_count],
    model: proof_only(
      RowModel {
        holders: range_list(0, 2 * start).map(_ => Holder.nobody),
        chains: range_list(0, classes.shared_count).map(_ => range_list(0, 0)),
      }
    ),
  }
}

// Returns a row for a run of this class, if there's room.
fn PackedEntries.take_row(edit self, memory: [u8], size: SharedSize, run: Size) -> Size? {
  proved require @is_sound(memory), classes.is_shared(size)
  claim @is_sound(memory) and @start == old @start and @end == old @end
  claim if result is some(row) {
    @start <= row and row + row_bytes(size) <= @end and every at: Int {
      if row <= at < row + row_bytes(size) {
        (old self).holder(at) is not :run(_) and @holder(at) == :run(run)
      } else {
        @holder(at) == (old self).holder(at)
      }
    }
  } else {
    identical(self, old self)
  }

  class = classes.number_of(size)
  proof unfold @is_sound(memory)
  spec chain = @chain(class)
  row = @free_rows[class]
  if row != 0 {
    prove @has_free_row(memory, class, chain.size - 1)
    @free_rows[class] = Int(memory.load_le64(row))
    @model = proof_only(@model.handing(row, size, :run(run), chain[..chain.size - 1]))
    proof unfold @is_sound(memory)
    return row
  }

  byte_count = row_size(size)
  if byte_count > @end - @used_end { return none }
  @model = proof_only(@model.handing(@used_end, size, :run(run), chain))
  @used_end += byte_count
  proof unfold @is_sound(memory)
  @used_end - byte_count
}

fn PackedEntries.release_row(edit self, edit memory: [u8], row: Size, size: SharedSize) {
  proved require @is_sound(memory), classes.is_shared(size)
  proved require every at in row..row + row_bytes(size) { @holder(at) is :run(_) }
  claim @is_sound(memory) and @start == old @start and @end == old @end
  claim agree_outside(memory, old memory, row, row + 8)
  claim every at: Int {
    row <= at < row + row_bytes(size) or @holder(at) == (old self).holder(at)
  }

  class = classes.number_of(size)
  proof unfold @is_sound(memory)
  prove @holder(row) is :run(_) and @holder(row + row_bytes(size) - 1) is :run(_)
  spec chain = @chain(class)
  next = replace(edit @free_rows[class], row)
  memory.store_le64(row, u64(next))
  @model = proof_only(@model.handing(row, size, :chain(class, chain.size), chain + [row]))
  proof unfold @is_sound(memory)
}
