import system { FakeLog, FakeStdout }

test "the long name is refused, and its badge is left as it was" {
  var stdout = FakeStdout.new()
  code = with Console = edit stdout, Log = FakeLog.new() { main() }
  expect code == 0
  expect stdout.out.utf8_lossy() == """
    [Hi, Ada]
    refused: going 11 bytes from offset 32868 would leave its block
    [Hi, ]
    [Hi, Bo]
    offset 32871 is in Block \{ start: 32864, length: 12, class_size: 16 }
    refused: offset 32871 isn't in a live block

    """
}
