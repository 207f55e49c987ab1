import system { FakeDisk, FakeLog, FakeStdin, FakeStdout }
import unix { FakeProcess }

with Fs, Disk, FileInfo, FileControl = FakeDisk.new()
with Process = FakeProcess.new(), Stdin = FakeStdin.new([])

test "the demo saves to a file, and loads it again" {
  set_time_limit(120s)
  var stdout = FakeStdout.new()
  code = with Console = edit stdout, Log = FakeLog.new() { main() }
  expect code == 0
  expect stdout.out.utf8_lossy().lines() == [
    "Saved 225048 bytes",
    "The loaded one is equal: true",
    "Item 5 came to position 1",
    "Part of the file is refused: the save is cut short",
  ]
}

test "the demo doesn't take a save whose spacing would make its lookups slow" {
  save_to_file(Permutation.from_list([2, 0, 1, 3], 64), "order.perm")
  expect load_from_file("order.perm").spacing() == 64
  save_to_file(Permutation.from_list([2, 0, 1, 3], each(65, 1 << 56)), "order.perm")
  expect load_from_file("order.perm") fails SpacingTooWide { .. }
}
