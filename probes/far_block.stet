// Makes a region of 2^N bytes, and places a block in the middle of it. test/oversize.sh runs this.

import lowfat { Region }

fn main() {
  size = 1 << (Env.args().first()?.to_int() else panic("the script passes N"))
  var region = Region.new(size)
  Log.line("made")
  near = region.allocate(10)
  far = region.allocate(10, size / 2)
  region.write_string(near, "heron")
  region.copy_string(to: far, from: near)
  if far == size / 2 and region.read_string(far) == "heron" { Log.line("used") }
}
