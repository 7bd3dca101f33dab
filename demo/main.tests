import system { FakeLog, FakeStdout }

test "the demo sheds some browsing in the rush, and nothing before or after" {
  var stdout = FakeStdout.new()
  with Console = edit stdout, Log = FakeLog.new() { main() }
  printed = stdout.out.utf8_lossy()
  lines = printed.lines()
  expect lines[0].ends_with("cutoff 0/0") and lines[lines.size - 1].ends_with("cutoff 0/0")
  expect not lines[12].ends_with("cutoff 0/0")
  expect lines[0].contains("dropped 0,") and not lines[4].contains("dropped 0,")
  expect lines.all(line => line.contains("cutoff 0/"))
}
