import system { FakeLog, FakeStdout }

test "the legend goes under the line, and the caption above the peak" {
  var stdout = FakeStdout.new()
  with Console = edit stdout, Log = FakeLog.new() { main() }
  svg = stdout.out.utf8_lossy()
  expect svg.contains(`<rect x="269" y="255" width="362" height="145"`)

  // Left of the peak's marker is as near, but has a shift of 70 where this has 19.
  expect svg.contains(`<rect x="270" y="77" width="130" height="28"`)
}

test "the days' captions go below and above their dots by turns" {
  var stdout = FakeStdout.new()
  with Console = edit stdout, Log = FakeLog.new() { main() }
  svg = stdout.out.utf8_lossy()
  for index, (left, top) in [(98, 213), (123, 160), (148, 208), (173, 145), (198, 193)] {
    expect svg.contains(labeled(Rect(left, top, left + 44, top + 22), dailies[index].0).text())
  }
}
