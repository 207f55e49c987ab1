import system { FakeLog, FakeStdout }

test "the demo follows a race's results both ways" {
  var stdout = FakeStdout.new()
  code = with Console = edit stdout, Log = FakeLog.new() { main() }
  expect code == 0
  expect stdout.out.utf8_lossy().lines() == [
    "Ada came in place 3",
    "The winner is Bo",
    "The cycles are [[0, 2, 3, 4, 1]]",
    "After an appeal, the winner is Eve",
    "A cycle of 4 starts at 0",
    "A cycle of 1 starts at 1",
    "  47:15 Di",
    "  44:30 Cy",
    "  41:07 Ada",
    "  39:48 Bo",
    "  38:52 Eve",
    "They signed up as Ada, Bo, Cy, Di, Eve",
    "A mistyped result is refused: position 2 is repeated",
  ]
}
