// Times the heap beside two plainer ways to check a copy: a binary search of the live blocks, and
// references that carry their block's end. Give it the number of blocks.

import lowfat { Region }
import random

const call_count = 10_000_000
const copy_size = 16

// Prints the time for each call, and a sum of the answers so that the work can't be left out.
fn report(name: Str, count: Int, work: fn() -> Int fails lowfat.Refusal) {
  start = Clock.monotonic()
  sum = work()
  nanoseconds = (Clock.monotonic() - start).float_seconds() * 1e9 / F64(count)
  Console.print("{name.pad_end(40)}{nanoseconds.to_fixed(1).pad_start(8)} ns  (sum {sum})")
}

data Span { start: Int, end: Int }

fn search(spans: [Span], at: Int) -> Span? {
  span = try spans.get(spans.partition_point(each => each.start <= at) - 1)
  if at < span.end { span } else { none }
}

fn time_lookups(region: Region, spans: [Span], places: [Span]) {
  offsets = places.map(place => place.start)
  sorted = spans.sorted_by(span => span.start)
  report("bounds", call_count, () => offsets.sum(at => region.bounds(at)?.length else 0))
  report("  by binary search", call_count, () => {
    offsets.sum(at => search(sorted, at).map(span => span.end - span.start) else 0)
  })
}

fn time_copies(edit region: Region, region_size: Size, places: [Span]) {
  offsets = places.map(place => place.start)
  report("copy_bytes, {copy_size} bytes", call_count, () => {
    for i in 1..offsets.size { region.copy_bytes(offsets[i], offsets[i - 1], copy_size) }
    offsets.size
  })

  var memory = List.filled(region_size, u8(1))
  report("  by references that carry their ends", call_count, () => {
    for i in 1..places.size {
      (to, from) = (places[i], places[i - 1])
      if copy_size > min(to.end - to.start, from.end - from.start) { panic("each place has room") }
      memory.copy_items(from.start, to.start, copy_size)
    }

    places.size * memory[0]
  })
}

fn time_allocation(edit region: Region, spans: [Span], edit rng: random.Rng) {
  var starts = spans.map(span => span.start)
  changes = List.filled_by(call_count, _ => (rng.below(starts.size), any_length(edit rng)))
  report("free and allocate", call_count, () => {
    for (index, length) in changes {
      region.free(starts[index])
      starts[index] = region.allocate(length)
    }

    starts.sum()
  })
}

fn any_length(edit rng: random.Rng) -> Int { copy_size + rng.below(240) }

fn main() -> u8 {
  block_count = Env.args().first()?.to_int() else 0
  if not 1 <= block_count <= 1 << 32 {
    Log.line("usage: bench BLOCK_COUNT")
    return 2
  }

  region_size = block_count * 200 + (4 << 20)
  var region = Region.new(region_size), rng = random.new(1), spans = List<Span>()
  for _ in 0..block_count {
    length = any_length(edit rng)
    start = region.allocate(length)
    spans.push(Span { start, end: start + length })
  }

  // Each place is somewhere inside a random block, with room for a copy.
  places = List.filled_by(call_count, _ => {
    span = spans[rng.below(block_count)]
    Span { ..span, start: span.start + rng.below(span.end - span.start - copy_size + 1) }
  })

  time_lookups(region, spans, places)
  time_copies(edit region, region_size, places)
  time_allocation(edit region, spans, edit rng)
  0
}
