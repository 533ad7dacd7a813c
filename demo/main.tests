import system { FakeLog, FakeStdout }

test "the legend goes under the line, and the caption above the peak" {
  var stdout = FakeStdout.new()
  with Console = edit stdout, Log = FakeLog.new() { main() }
  svg = stdout.out.utf8_lossy()
  expect svg.contains(`<rect x="269" y="255" width="362" height="145"`)

  // Left of the peak's marker is as near, but has a shift of 70 where this has 19.
  expect svg.contains(`<rect x="270" y="77" width="130" height="28"`)
}
