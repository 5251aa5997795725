import system { FakeStdout }

test "the example prints what README.md says" {
  var stdout = FakeStdout.new()
  with Console = edit stdout { main() }
  expect stdout.out.utf8_lossy().lines() == ["possibly_set(1)", "child"]
}
