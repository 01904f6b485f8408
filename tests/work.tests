// Counts the steps that calls take, which unlike their times are the same on every run.

import lowfat { Region }
import runtime
import ./helpers { zone }

fn steps_so_far() -> Int { runtime.read(:test_steps) else panic("a test counts its steps") }

test "an aligned block costs no more for the aligned blocks before it" {
  var region = Region.new(4096 * zone), steps = List<Int>()
  for _ in 0..1000 {
    before = steps_so_far()
    _ = region.allocate(1, 2 * zone)
    steps.push(steps_so_far() - before)
  }

  expect 0 < steps[999] <= 2 * steps[9]
}
