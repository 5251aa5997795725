import system { FakeStdout }

test "the examples print what their comments say" {
  var stdout = FakeStdout.new()
  with Console = edit stdout { main() }
  expect stdout.out.utf8_lossy().lines() == [
    "definitely_set(2)",
    "possibly_set(1)",
    "open",
    "definitely_set(1)",
    "return",
    "definitely_set(2)",
    "false unset",
  ]
}
