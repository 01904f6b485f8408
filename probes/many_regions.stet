// Keeps many regions with one small block each, and prints the program's peak of resident memory in
// KiB. test/many_regions.sh runs this.

import io
import lowfat { Region }

fn peak_kib() -> Int {
  status = io.read("/proc/self/status")
  (_, rest) = status.cut_bytes("VmHWM:")
  rest?.words().first()?.to_int() else panic("Linux reports a peak")
}

fn main() {
  numbers = Env.args().filter_map(arg => arg.to_int())
  [count, size, alignment, other_size] = numbers else panic("the script passes these")

  // How Stet supplies a list depends on what else the program has in its heap.
  others = List.filled_by(other_size / 1024, _ => List.filled(1024, u8(1)))

  kept = List.filled_by(count, _ => {
    var region = Region.new(size)
    name = region.allocate(6, alignment)
    region.write_string(name, "heron")
    (region, name)
  })

  for (region, name) in kept {
    if region.read_string(name) != "heron" { panic("a region lost its string") }
  }

  if others.any(other => other[0] != 1) { panic("the other data changed") }
  Console.print("{peak_kib()}")
}
