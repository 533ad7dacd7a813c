import system { FakeLog, FakeStdout }

test "the legend goes under the line, and the caption beside the peak" {
  var stdout = FakeStdout.new()
  with Console = edit stdout, Log = FakeLog.new() { main() }
  svg = stdout.out.utf8_lossy()
  expect svg.contains(`<rect x="269" y="255" width="362" height="145"`)
  expect svg.contains(`<rect x="200" y="96" width="130" height="28"`)
}
