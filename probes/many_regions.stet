// Keeps many regions with one small block each, and fails if the program's peak of resident memory
// passes a limit. test/many_regions.sh runs this.

import io
import lowfat { Region }

data TookTooMuch { peak: Int, limit: Int, region_count: Int }

fn check_peak(limit: Int, region_count: Int) {
  status = io.read("/proc/self/status")
  (_, rest) = status.cut_bytes("VmHWM:")
  peak = 1024 * (rest?.words().first()?.to_int() else panic("Linux reports a peak in KiB"))
  if peak > limit { fail TookTooMuch { peak, limit, region_count } }
}

fn main() {
  numbers = Env.args().filter_map(arg => arg.to_int())
  [limit, count, size, alignment, other_size] = numbers else panic("the script passes these")

  // How Stet supplies a list depends on what else the program has in its heap.
  others = List.filled_by(other_size / 1024, _ => List.filled(1024, u8(1)))

  kept = List.filled_by(count, made => {
    var region = Region.new(size)
    name = region.allocate(6, alignment)
    region.write_string(name, "heron")

    // Checking as it goes keeps a failure from taking all of the machine's memory.
    check_peak(limit, made + 1)
    (region, name)
  })

  for (region, name) in kept {
    if region.read_string(name) != "heron" { panic("a region lost its string") }
  }

  if others.any(other => other[0] != 1) { panic("the other data changed") }
  check_peak(limit, count)
}
