import codec
import random
import ./model { counting, rotation, save_by_hand, shuffled }
import ./permutation { Permutation }

// FORMAT.md's example. Every later release has to load these very bytes.
const example = "535445545045524d"
  + "0100000000000000"
  + "0400000000000000"
  + "0200000000000000"
  + "d200000000000000"
  + "0300000000000000"
  + "75c0d21f00000000"

// Where a cycle of 100 has its shortcuts, at spacing 16.
const seven_marks: List<Int> = [0, 16, 32, 48, 64, 80, 88]

data DiskFailed {}

fn pieces_of(order: Permutation) -> List<List<u8>> {
  var pieces = List<List<u8>>()
  order.save(piece => pieces.push(piece))
  pieces
}

test "a save has the documented bytes" {
  expect codec.hex(Permutation.from_list([2, 0, 1, 3], 2).to_bytes()) == example
  expect codec.hex(save_by_hand([2, 0, 1, 3], 2, [0, 1])) == example
  expect Permutation.from_list(rotation(100)).to_bytes()
    == save_by_hand(rotation(100), 16, seven_marks)
}

test "a save agrees with one that's written by hand, and is about the size of its memory" {
  size = each(0, 1, 2, 3, 16, 17, 63, 64, 65, 128, 256, 257, 2049)
  var rng = random.new(1)
  list = shuffled(size, edit rng)
  (spacing, marked) = each((1, counting(size)), (size + 1, List<Int>()))
  order = Permutation.from_list(list, spacing)
  expect order.to_bytes() == save_by_hand(list, spacing, marked)
  expect order.to_bytes().size <= order.memory_bytes() + 100
}

test "a large save comes in small pieces" {
  pieces = pieces_of(Permutation.identity(70_000))
  expect pieces.size > 2 and pieces.all(piece => 0 < piece.size <= 65_536)
  expect pieces.flatten() == save_by_hand(counting(70_000), 16, [])
}

test "saving stops at its closure's failure, and passes it on" {
  set_time_limit(120s)
  (size, failing_call) = each((1_000_000, 1), (3, 1), (3, 2))
  var calls = 0
  expect Permutation.identity(size).save(_ => {
    calls += 1
    if calls == failing_call { fail DiskFailed {} }
  }) fails DiskFailed {}

  expect calls == failing_call
}
