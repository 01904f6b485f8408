// Keeps many regions with one small block each, and prints the program's peak of resident memory in
// KiB. test/many_regions.sh runs this.

import io
import lowfat { Region }

fn peak_kib() -> Int {
  status = io.read("/proc/self/status")
  (_, rest) = status.cut_bytes("VmHWM:")
  rest?.words().first()?.to_int() else panic("Linux reports a peak")
}

fn main() {
  numbers = Env.args().filter_map(arg => arg.to_int())
  [count, size] = numbers else panic("the script passes these")

  kept = List.filled_by(count, _ => {
    var region = Region.new(size)
    name = region.allocate(6)
    region.write_string(name, "heron")
    (region, name)
  })

  for (region, name) in kept {
    if region.read_string(name) != "heron" { panic("a region lost its string") }
  }

  Console.print("{peak_kib()}")
}
