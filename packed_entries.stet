// The half of the side table where strips of entries are packed together.

part of lowfat

// Strips of entries are cut from start..end, one for each run. Those that a class gives back are
// kept for it, in a chain through their first 8 bytes that ends with 0.
type PackedEntries {
  start: Size,
  used_end: Size,
  end: Size,
  free_strips: [Size; classes.shared_count],
  model: ProofOnly<StripModel>,
}

fn PackedEntries.new(zone_count: ZoneCount) -> PackedEntries {
  claim result.start == zone_count * home_size and result.end == 2 * result.start
  claim every memory: List<u8> { result.is_sound(memory) }

  start = zone_count * home_size
  PackedEntries {
    start,
    used_end: start,
    end: 2 * start,
    free_strips: [0; classes.shared_count],
    model: proof_only(
      StripModel {
        holders: range_list(0, 2 * start).map(_ => Holder.nobody),
        chains: range_list(0, classes.shared_count).map(_ => range_list(0, 0)),
      }
    ),
  }
}

// Returns a strip for a run of this class, if there's room.
fn PackedEntries.take_strip(edit self, memory: [u8], size: SharedSize, run: Size) -> Size? {
  proved require @is_sound(memory), classes.is_shared(size)
  claim @is_sound(memory) and @start == old @start and @end == old @end
  claim if result is some(strip) {
    @start <= strip and strip + strip_bytes(size) <= @end and every at: Int {
      if strip <= at < strip + strip_bytes(size) {
        (old self).holder(at) is not :run(_) and @holder(at) == :run(run)
      } else {
        @holder(at) == (old self).holder(at)
      }
    }
  } else {
    identical(self, old self)
  }

  class = classes.number_of(size)
  proof unfold @is_sound(memory)
  spec chain = @chain(class)
  strip = @free_strips[class]
  if strip != 0 {
    prove @has_free_strip(memory, class, chain.size - 1)
    @free_strips[class] = Int(memory.load_le64(strip))
    @model = proof_only(@model.handing(strip, size, :run(run), chain[..chain.size - 1]))
    proof unfold @is_sound(memory)
    return strip
  }

  byte_count = strip_size(size)
  if byte_count > @end - @used_end { return none }
  @model = proof_only(@model.handing(@used_end, size, :run(run), chain))
  @used_end += byte_count
  proof unfold @is_sound(memory)
  @used_end - byte_count
}

fn PackedEntries.release_strip(edit self, edit memory: [u8], strip: Size, size: SharedSize) {
  proved require @is_sound(memory), classes.is_shared(size)
  proved require every at in strip..strip + strip_bytes(size) { @holder(at) is :run(_) }
  claim @is_sound(memory) and @start == old @start and @end == old @end
  claim agree_outside(memory, old memory, strip, strip + 8)
  claim every at: Int {
    strip <= at < strip + strip_bytes(size) or @holder(at) == (old self).holder(at)
  }

  class = classes.number_of(size)
  proof unfold @is_sound(memory)
  prove @holder(strip) is :run(_) and @holder(strip + strip_bytes(size) - 1) is :run(_)
  spec chain = @chain(class)
  next = replace(edit @free_strips[class], strip)
  memory.store_le64(strip, u64(next))
  @model = proof_only(@model.handing(strip, size, :chain(class, chain.size), chain + [strip]))
  proof unfold @is_sound(memory)
}
