// Times a buffer that grows 4 KiB at a time, beside filling it once it has grown and cutting from
// it. Then it times strings that grow a byte at a time, and are cut down again.

import lowfat { Region }

const buffer_size = 256 << 20
const step_size = 4 << 10
const cut_count = 10_000
const string_count = 100_000
const string_size = 200

fn report(name: Str, work: fn() fails lowfat.Refusal) {
  start = Clock.monotonic()
  work()
  Console.print("{name.pad_end(40)}{Clock.monotonic() - start}")
}

fn main() {
  var region = Region.new(1 << 30)
  var buffer = region.allocate(0)
  for name in ["grow a buffer", "grow it again, in pages that exist"] {
    buffer = region.resize(buffer, 0)
    report(name, () => {
      for length in step_size..=buffer_size by step_size {
        buffer = region.resize(buffer, length)
        region.write_bytes(buffer + length - 1, [1])
      }
    })
  }

  report("fill it", () => region.fill_bytes(buffer, 2, buffer_size))
  report("cut near its end, {cut_count} times", () => {
    for done in 0..cut_count {
      buffer = region.cut_bytes(buffer + buffer_size - done - 2, 1)
    }
  })

  report("cut its first byte", () => { buffer = region.cut_bytes(buffer, 1) })

  var strings = List.filled_by(string_count, _ => region.allocate(0))
  report("grow strings, {string_count * string_size} times", () => {
    for length in 1..=string_size {
      for edit start in strings { start = region.resize(start, length) }
    }
  })

  report("cut strings, {string_count * string_size} times", () => {
    for _ in 0..string_size {
      for edit start in strings { start = region.cut_bytes(start, 1) }
    }
  })
}
