import system { FakeLog, FakeStdout }

test "the picture has the ridge, and a cell for each point" {
  var stdout = FakeStdout.new()
  code = with Console = edit stdout, Log = FakeLog.new() { main() }
  picture = stdout.out.utf8_lossy()
  expect code == 0 and picture.ends_with("</svg>\n")
  expect picture.count("darkred") >= 3 and picture.count("<circle") == 136
}
