import system { FakeStdout }

test "the demo prints a shrinking gap, the strategies and the game's value" {
  var stdout = FakeStdout.new()
  _ = with Console = edit stdout { main() }
  printed = stdout.out.utf8_lossy()
  expect printed.starts_with("After 0 iterations, the gap is 0.91667\n")
  expect printed.contains("After 10000 iterations, the gap is 0.0000")
  expect printed.contains("  queen bet        fold  0.67   call  0.33\n")
  expect printed.contains("The first player wins -0.0556 a hand.\n")
}
