import system { FakeDisk, FakeLog, FakeStdin, FakeStdout }
import unix { FakeProcess }

with Fs, Disk, FileInfo, FileControl = FakeDisk.new()
with Process = FakeProcess.new(), Stdin = FakeStdin.new([])

test "the demo saves to a file, and loads it again" {
  set_time_limit(120s)
  var stdout = FakeStdout.new()
  code = with Console = edit stdout, Log = FakeLog.new() { main() }
  expect code == 0
  expect stdout.out.utf8_lossy().lines() == [
    "Saved 225048 bytes",
    "The loaded one is equal: true",
    "Item 5 came to position 1",
    "Part of the file is refused: the save is cut short",
  ]
}
