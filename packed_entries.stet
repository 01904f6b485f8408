// The half of the side table where rows of entries are packed together.

part of lowfat

// Rows of entries are cut from start..end, one for each run. Those that a class gives back are kept
// for it, in a chain through their first 8 bytes that ends with 0.
type PackedEntries {
  start: Size,
  used_end: Size,
  end: Size,
  free_rows: [Size; classes.shared_count],
}

fn PackedEntries.new(zone_count: Size) -> PackedEntries {
  start = zone_count * home_size
  PackedEntries { start, used_end: start, end: 2 * start, free_rows: [0; classes.shared_count] }
}

// Returns a row for a run of this class, if there's room.
fn PackedEntries.take_row(edit self, memory: [u8], size: SharedSize) -> Size? {
  class = classes.number_of(size)
  row = @free_rows[class]
  if row != 0 {
    @free_rows[class] = Int(memory.load_le64(row))
    return row
  }

  byte_count = row_size(size)
  if byte_count > @end - @used_end { return none }
  @used_end += byte_count
  @used_end - byte_count
}

fn PackedEntries.release_row(edit self, edit memory: [u8], row: Size, size: SharedSize) {
  next = replace(edit @free_rows[classes.number_of(size)], row)
  memory.store_le64(row, u64(next))
}
