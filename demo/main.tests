import system { FakeLog, FakeStdout }

test "the demo finds the false loop, and a move breaks it" {
  var stdout = FakeStdout.new()
  code = with Console = edit stdout, Log = FakeLog.new() { main() }
  lines = stdout.out.utf8_lossy()
  expect code == 0
  expect lines.contains("services -> web (1 edge, on a loop only because of folding)\n")
  expect lines.contains("Behind services -> web:\n  mail imports receipt\n")
  expect lines.contains("~ web -> services (2 edges)\n")
  expect lines.ends_with("refused: web would be inside itself\n")
}
