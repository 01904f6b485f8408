test "the run that was added last is first, and any run can be removed" {
  var runs = OpenRuns.new(8)
  for run in [3, 1, 7, 5] { runs.add(2, run) }
  runs.add(9, 4)

  expect runs.first(2) == 5
  for (removed, first) in [(7, 5), (5, 1), (3, 1), (1, no_run)] {
    runs.remove(2, removed)
    expect runs.first(2) == first and runs.first(9) == 4
  }
}
