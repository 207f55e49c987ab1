import random
import ./helpers { DiskFailed }
import ./model { all_orders, cycles_of, drop_last }
import ./test/lists { counting, rotation, shuffled }

test "a list is accepted as it was given" {
  list: List<Int> = each([], [0], [1, 0], [2, 0, 1, 4, 3])
  order = Permutation.from_list(list)
  expect order.size() == list.size and order.to_list() == list
}

test "a repeated or missing position is named" {
  expect Permutation.from_list([0, 2, 2]) fails :repeated(2)
  expect Permutation.from_list([3, 1, 3, 1]) fails :repeated(3)
  expect Permutation.from_list([9, 1, 1]) fails :repeated(1)
  expect Permutation.from_list([1, 2, 3]) fails :missing(0)
  expect Permutation.from_list([0, -1, 2]) fails :missing(1)
  expect Permutation.from_list([0, 7, 7]) fails :missing(1)
  expect Permutation.from_list([0, Int.max_value(), Int.min_value()]) fails :missing(1)
}

expect "{NotAPermutation.repeated(4)}" == "position 4 is repeated"
expect "{NotAPermutation.missing(0)}" == "position 0 is missing"

// The first position that appears for a second time, or else the lowest that's missing.
fn first_fault(list: [Int]) -> NotAPermutation? {
  for i, position in list {
    if 0 <= position < list.size and list[..i].has(position) { return :repeated(position) }
  }

  :missing(try counting(list.size).find_where(position => not list.has(position)))
}

test "every short list is refused unless it has each position once" {
  for size in 0..=4 {
    // Each digit in base 6 is an entry from -1 to 4.
    for code in 0..6.pow(size) {
      list = List.filled_by(size, place => code / 6.pow(place) % 6 - 1)
      order = Permutation.from_list(list) catch problem {
        match problem {
          :repeated(position) => expect list.count(entry => entry == position) > 1
          :missing(position) => expect position < size and not list.has(position)
        }

        expect first_fault(list) == problem
        continue
      }

      expect list.sorted() == List.filled_by(size, i => i)
      expect order.to_list() == list
    }
  }
}

test "from_fn asks for each item once, in order" {
  var asked = List<Int>()
  order = Permutation.from_fn(4, item => {
    asked.push(item)
    3 - item
  })

  expect asked == [0, 1, 2, 3] and order.to_list() == [3, 2, 1, 0]
}

test "from_fn stops asking at a repeated position, but not at one that's out of range" {
  (answers, count, refusal) = each(
    ([1, 0, 1, 9, 4], 3, NotAPermutation.repeated(1)),
    ([1, 9, 0, 4, 3], 5, NotAPermutation.missing(2)),
  )
  var asked = List<Int>()
  expect Permutation.from_fn(5, item => {
    asked.push(item)
    answers[item]
  }) fails refusal

  expect asked == counting(count)
}

test "from_fn passes on its source's failure" {
  expect Permutation.from_fn(4, item => if item < 2 {
    item
  } else {
    fail DiskFailed {}
  }) fails DiskFailed {}
}

// Both lookups agree with the list, and none takes more steps than the spacing.
fn expect_lookups(order: Permutation, list: [Int], spacing: Int) {
  expect order.size() == list.size and order.spacing() == spacing
  for item, position in list {
    expect order.forward(item) == position and order.backward(position) == item
    expect order.backward_steps(position) <= spacing
  }
}

// A new permutation has no more shortcuts than its step limit needs.
fn expect_fresh(order: Permutation, list: [Int], spacing: Int) {
  expect_lookups(order, list, spacing)
  expect order.shortcut_count() == cycles_of(list)
    .filter(cycle => cycle.size >= spacing)
    .sum(cycle => cycle.size.ceil_div(spacing))
}

test "every small permutation can be looked up both ways, at every spacing" {
  size = each(0..=6)
  for list in all_orders(size) {
    for spacing in 1..=size + 1 {
      expect_fresh(Permutation.from_list(list, spacing), list, spacing)
    }
  }
}

test "one cycle can be looked up both ways, whatever is left over after its last full gap" {
  spacing = each(1..=17)
  for size in 0..=4 * spacing {
    expect_fresh(Permutation.from_list(rotation(size), spacing), rotation(size), spacing)
  }
}

test "a shuffle that has several blocks of shortcuts can be looked up both ways" {
  spacing = each(1, 2, 16, 101)
  var rng = random.new(1)
  list = shuffled(4097, edit rng)
  expect_fresh(Permutation.from_list(list, spacing), list, spacing)
}

test "a cycle gets its first shortcut when it's as long as the spacing" {
  expect Permutation.from_list(rotation(15)).shortcut_count() == 0
  expect Permutation.from_list(rotation(16)).shortcut_count() == 1
  expect Permutation.from_list(rotation(17)).shortcut_count() == 2
}

test "a lookup walks one gap, or the whole of a short cycle" {
  expect Permutation.from_list(rotation(40), 8).backward_steps(each(0..40)) == 8
  expect Permutation.from_list(rotation(5), 8).backward_steps(3) == 5
  expect Permutation.from_list(rotation(200), 100).backward_steps(3) == 100
}

test "a long cycle's last gaps are laid alike on both sides of 128 full gaps" {
  (size, count, steps) = each((2047, 128, (15, 15)), (2048, 128, (16, 16)), (2049, 129, (9, 8)))
  order = Permutation.from_list(rotation(size))
  expect order.shortcut_count() == count
  expect (order.backward_steps(0), order.backward_steps(2040)) == steps
}

test "the largest spacing means no shortcuts" {
  expect_fresh(Permutation.from_list(rotation(50), 1 << 56), rotation(50), 1 << 56)
}

test "the identity leaves each item where it is" {
  size = each(0, 1, 2, 100)
  expect_fresh(Permutation.identity(size), counting(size), 16)
  expect_fresh(Permutation.identity(size, 1), counting(size), 1)
}

test "the backward direction adds less than a fifth to the packed mapping" {
  size = 1 << 14
  expect Permutation.from_list(rotation(size)).memory_bytes() < size * 14 / 8 * 6 / 5
}

// Everything that swaps have to keep true, seen from outside.
fn expect_sound(order: Permutation, list: [Int], spacing: Int) {
  expect_lookups(order, list, spacing)
  on_long_cycles = cycles_of(list).filter(cycle => cycle.size >= spacing).sum(cycle => cycle.size)
  expect order.shortcut_count() * spacing <= 2 * on_long_cycles
}

test "swaps join short cycles into one that has shortcuts, and split it back to none" {
  var order = Permutation.from_list([1, 2, 0, 4, 5, 3], 4)
  expect order.shortcut_count() == 0
  order.swap(2, 5)
  expect_fresh(order, [1, 2, 3, 4, 5, 0], 4)
  order.swap(5, 2)
  expect_fresh(order, [1, 2, 0, 4, 5, 3], 4)
}

test "swapping an item with itself changes nothing" {
  var order = Permutation.from_list(rotation(9), 2)
  order.swap(4, 4)
  expect_fresh(order, rotation(9), 2)
}

test "swaps agree with a plain list" (swaps: List<(u8, u8)>, seed: u8) {
  spacing = each(1, 2, 3, 4, 7, 16)
  var rng = random.new(seed)
  var list = shuffled(1 + Int(seed) % 60, edit rng)
  var order = Permutation.from_list(list, spacing)
  for (first, second) in swaps {
    (a, b) = (Int(first) % list.size, Int(second) % list.size)
    order.swap(a, b)
    list.swap(a, b)
    expect_sound(order, list, spacing)
  }
}

test "a cycle that's built and taken apart one item at a time stays within both limits" {
  spacing = each(2, 5, 16)
  var order = Permutation.identity(80, spacing), list = counting(80)
  for item in counting(80) + counting(80).reversed() {
    order.swap(0, item)
    list.swap(0, item)
    expect_sound(order, list, spacing)
  }

  expect order.shortcut_count() == 0
}

test "shortcuts don't pile up over many swaps" {
  var rng = random.new(2)
  var list = shuffled(5000, edit rng)
  var order = Permutation.from_list(list)
  for _ in 0..20_000 {
    (a, b) = (rng.below(list.size), rng.below(list.size))
    order.swap(a, b)
    list.swap(a, b)
  }

  expect_sound(order, list, 16)
}

test "swaps of near neighbors on a long cycle stay within the limits, at wide spacings" {
  spacing = each(15, 16, 33, 100)
  var rng = random.new(4), list = rotation(20 * spacing)
  var order = Permutation.from_list(list, spacing)
  for _ in 0..40 {
    a = rng.below(list.size)
    b = (a + rng.below(2 * spacing)) % list.size
    order.swap(a, b)
    list.swap(a, b)
    expect_sound(order, list, spacing)
  }
}

fn swap_cheaply(edit order: Permutation, a: Int, b: Int) {
  require 0 <= a < order.size(), 0 <= b < order.size()
  tested claim Packed.get.calls.size <= 8 * ((old order).spacing() + 1)

  order.swap(a, b)
}

test "a swap reads a few gaps, however long its cycles are" {
  var rng = random.new(5), order = Permutation.from_list(rotation(3000), each(1, 5, 16))
  for _ in 0..20 { swap_cheaply(edit order, rng.below(3000), rng.below(3000)) }
}

test "each kind of split and join reads a few gaps, however much else there is" {
  spacing = each(4, 16)

  // There are two cycles of one, two short ones, one of a single gap and two long ones.
  var list = List<Int>(), items = List<Int>()
  for length in [1, 1, spacing - 1, spacing - 1, spacing, 12 * spacing, 12 * spacing + 1] {
    start = list.size
    list.append(rotation(length).map(position => start + position))
    for along in [0, length / 2, length - 1] { items.push_unique(start + along) }
  }

  var order = Permutation.from_list(list, spacing)
  swap_cheaply(edit order, each(items), each(items))
}

test "an added item goes to the new last position, and can be swapped from there" {
  var order = Permutation.from_list([2, 0, 1, 4, 3])
  expect order.add() == 5
  expect order.to_list() == [2, 0, 1, 4, 3, 5] and order.cycles() == [[0, 2, 1], [3, 4], [5]]
  order.swap(0, 5)
  expect order.to_list() == [5, 0, 1, 4, 3, 2] and order.backward(5) == 0
}

test "adding keeps every lookup, where a word, a width or a block of shortcuts runs out" {
  (size, spacing) = (each(0, 3, 63, 191, 2047, 6143), each(1, 2, 16))
  var rng = random.new(6)
  var list = shuffled(size, edit rng)
  var order = Permutation.from_list(list, spacing)
  for item in size..size + 3 {
    expect order.add() == item
    list.push(item)
    expect_fresh(order, list, spacing)
    expect order.to_bytes() == Permutation.from_list(list, spacing).to_bytes()
  }

  for item in size..size + 3 {
    order.swap(0, item)
    list.swap(0, item)
  }

  expect_sound(order, list, spacing)
}

test "the item that went to the last position takes the dropped item's" {
  var order = Permutation.from_list([5, 0, 1, 4, 3, 2])
  expect order.drop() == 2
  expect order.to_list() == [2, 0, 1, 4, 3] and order.backward(2) == 0
}

test "dropping an item that went to the last position moves no other" {
  var order = Permutation.from_list([1, 0, 3, 4, 2, 5])
  expect order.drop() == 5
  expect order.to_list() == [1, 0, 3, 4, 2]
}

test "a permutation rearranges a shorter list after two drops, and an earlier copy is as it was" {
  var order = Permutation.from_list([3, 6, 0, 5, 1, 2, 4])
  earlier = order
  expect order.drop() == 4
  expect order.to_list() == [3, 4, 0, 5, 1, 2]
  expect order.drop() == 2
  expect order.to_list() == [3, 4, 0, 2, 1]

  var letters: List<Text> = ["a", "b", "c", "d", "e"], seven = counting(7)
  order.apply(edit letters)
  expect letters == ["c", "e", "d", "a", "b"]
  expect order.apply(edit seven) fails WrongSize { expected: 5, actual: 7 }
  expect_fresh(earlier, [3, 6, 0, 5, 1, 2, 4], 16)
}

test "the empty permutation has nothing to drop, and keeps its spacing" {
  var order = Permutation.from_list([0], 9)
  expect order.drop() == 0
  expect_fresh(order, [], 9)
  expect order.drop() is none
  expect_fresh(order, [], 9)
  expect order.add() == 0
  expect_fresh(order, [0], 9)
}

test "every small permutation can be dropped from until it's empty" {
  spacing = each(1, 2, 3, 4, 16)
  for start in all_orders(each(1..=6)) {
    var order = Permutation.from_list(start, spacing), list = copy start
    while drop_last(edit list) is some(freed) {
      expect order.drop() == freed
      expect_sound(order, list, spacing)
    }
  }
}

type Change = add | drop | trim | swap_last(u8) | swap(Size, Size) | compose | reload

// Makes a change to a permutation and to its plain list.
fn make(change: Change, edit order: Permutation, edit list: List<Int>) {
  match change {
    :add => {
      expect order.add() == list.size
      list.push(list.size)
    }
    :drop => expect order.drop() == drop_last(edit list)
    :trim => order.trim()
    :swap_last(pick) => if list.size > 0 {
      make(:swap(list.size - 1, Int(pick) % list.size), edit order, edit list)
    }
    :swap(a, b) => {
      order.swap(a, b)
      list.swap(a, b)
    }
    :compose => (order, list) = (order.then(order), list.map(middle => list[middle]))
    :reload => order = Permutation.from_bytes(order.to_bytes())
  }
}

// These work at a permutation's end. None lays its shortcuts afresh, so their effects add up.
type EndChange = Change where it is :add | :drop | :trim | :swap_last(_)
type EndChanges = List<EndChange> where it.size <= 64

test "adds, drops, trims and swaps agree with a plain list" (changes: EndChanges, seed: u8) {
  set_time_limit(120s)
  (size, spacing) = ([0, 16, 65][seed % 3], each(1, 3, 16))
  var rng = random.new(seed)
  var list = shuffled(size, edit rng)
  var order = Permutation.from_list(list, spacing)
  for change in changes {
    make(change, edit order, edit list)
    expect_sound(order, list, spacing)
    expect Permutation.from_bytes(order.to_bytes()) == order
  }
}

test "a permutation grows through several blocks of shortcuts, shrinks to nothing and grows again" {
  set_time_limit(120s)
  (spacing, keeps_room) = each((1, false), (3, false), (16, false), (3, true))
  var rng = random.new(7), order = Permutation.identity(0, spacing), list = List<Int>()
  for size in [4100, 4096, 4097, 3600, 4200, 2048, 1500, 2049, 0, 70] {
    while list.size > size { expect order.drop() == drop_last(edit list) }
    while list.size < size {
      (item, other) = (order.add(), rng.below(list.size + 1))
      order.swap(item, other)
      list.push(list.size)
      list.swap(list.size - 1, other)
    }

    expect_sound(order, list, spacing)
    expect order.cycles() == cycles_of(list)
    expect_fresh(order.then(order), list.map(middle => list[middle]), spacing)
    loaded = Permutation.from_bytes(order.to_bytes())
    expect loaded == order and loaded.to_bytes() == order.to_bytes()
    expect order.to_bytes().size <= order.memory_bytes() + 100
    if keeps_room { continue }
    order.trim()
    expect order.memory_bytes() == loaded.memory_bytes() and order.to_bytes() == loaded.to_bytes()
  }
}

test "dropped items' room is reported until it's trimmed" {
  var order = Permutation.identity(3 * 2048)
  full_bytes = order.memory_bytes()
  while order.size() > 5 { order.drop() }

  // Two empty blocks of shortcuts have gone, which had two words each.
  expect order.memory_bytes() == full_bytes - 32
  expect order.to_bytes() == Permutation.identity(5).to_bytes()
  order.trim()
  expect order.memory_bytes() == Permutation.identity(5).memory_bytes()
  expect_fresh(order, counting(5), 16)
}

test "trimming a copy leaves the original's room, which later adds use again" {
  var order = Permutation.identity(5000)
  expect order.memory_bytes() == 9072
  for _ in 0..4990 { order.drop() }
  var trimmed = copy order
  trimmed.trim()
  expect trimmed == order and order.memory_bytes() == 9040 and trimmed.memory_bytes() == 328

  for _ in 0..4990 { order.add() }
  expect order.memory_bytes() == 9072
  order.trim()
  expect order.memory_bytes() == 9072
}

test "kept room makes no difference to composing or rearranging" {
  var untrimmed = Permutation.from_list([2, 0, 1, 3], 2)
  for _ in 0..100 { untrimmed.add() }
  for _ in 0..100 { untrimmed.drop() }
  turn = Permutation.from_list([1, 2, 3, 0], 3)
  (composed, fresh) = each(
    (untrimmed.then(turn), Permutation.from_list([3, 1, 2, 0], 2)),
    (turn.then(untrimmed), Permutation.from_list([0, 1, 3, 2], 3)),
  )
  expect composed == fresh and composed.spacing() == fresh.spacing()
  expect composed.to_bytes() == fresh.to_bytes() and composed.memory_bytes() == fresh.memory_bytes()

  var letters: List<Text> = ["a", "b", "c", "d"]
  untrimmed.undo(edit letters)
  expect letters == ["c", "a", "b", "d"]
}

// Works out both reports afresh from the marks in a save. `room` is the largest size since a trim.
// Its numbers are written out here, and not taken from the code that it checks.
fn expect_reports(order: Permutation, room: Int) {
  block_size = 2048
  block_mark_bytes = block_size / 8
  block_header_bytes = 40
  spare_bytes = 2 * 8  // The table and each block have two words besides those that they fill.

  bytes = order.to_bytes()
  marks = bytes[..bytes.size - 8].last_items(order.size().ceil_div(64) * 8)
  counts = marks.chunks(block_mark_bytes).map(block => block.sum(byte => byte.count_ones()))
  width = u64(max(room - 1, 0)).bit_width()
  number_bytes = (counts + [room]).sum(count => count * width / 64 * 8 + spare_bytes)
  expect order.shortcut_count() == counts.sum()
  expect order.memory_bytes()
    == number_bytes + room.ceil_div(block_size) * (block_mark_bytes + block_header_bytes)
}

// Many swaps, adds or drops, or else one other change.
fn draw_run(size: Size, edit rng: random.Rng) -> List<Change> {
  match rng.below(6) {
    0 => List.filled_by(min(size, 100), _ => Change.swap(rng.below(size), rng.below(size)))
    1 => List.filled(rng.below(300), Change.add)
    2 => List.filled(rng.below(300), Change.drop)
    3 => [:trim]
    4 => [:compose]
    else => [:reload]
  }
}

test "the reported memory and number of shortcuts are right after a drawn history" {
  set_time_limit(120s)
  spacing = each(1, 3, 16)
  var rng = random.new(u64(spacing)), room = each(0, 2040, 4100)
  var list = shuffled(room, edit rng)
  var order = Permutation.from_list(list, spacing)
  for _ in 0..30 {
    for change in draw_run(list.size, edit rng) {
      make(change, edit order, edit list)
      room = if change is :trim | :compose | :reload { list.size } else { max(room, list.size) }
    }

    expect_reports(order, room)
  }
}

fn drop_and_add_cheaply(edit order: Permutation) {
  require order.size() == order.room == 2049
  tested claim Packed.get.calls.size <= 9 * ((old order).spacing() + 1)
  tested claim Packed.widen never called

  order.drop()
  order.add()
}

test "a size that hovers around a power of two reads a few gaps for each call" {
  var rng = random.new(8), order = Permutation.from_list(rotation(2049), each(1, 5, 16))
  for _ in 0..20 {
    drop_and_add_cheaply(edit order)
    order.swap(2048, rng.below(2048))
  }
}

test "composing applies the first reordering first" {
  (turn, flip) = (Permutation.from_list([1, 2, 0]), Permutation.from_list([1, 0, 2]))
  expect turn.then(flip).to_list() == [0, 2, 1]
  expect flip.then(turn).to_list() == [2, 1, 0]
}

test "every small pair composes, and the result has the first one's spacing" {
  size = each(0..=4)
  for first in all_orders(size) {
    for second in all_orders(size) {
      both = Permutation.from_list(first, 2).then(Permutation.from_list(second, 5))
      expect_fresh(both, first.map(middle => second[middle]), 2)
    }
  }
}

test "different sizes don't compose" {
  expect Permutation.identity(3).then(Permutation.identity(4)) fails WrongSize {
    expected: 3,
    actual: 4,
  }
}

test "a wrong size is worded in the singular for one item" {
  (one, two) = (Permutation.identity(1), Permutation.identity(2))
  answer = ("{one.then(two).to_list()}") catch problem { "{problem}" }
  expect answer == "expected 1 item, but got 2"
}

expect "{WrongSize { expected: 3, actual: 4 }}" == "expected 3 items, but got 4"

test "equality looks at the reordering alone" {
  var swapped = Permutation.identity(20, 3)
  for item in reverse 0..19 { swapped.swap(item, 19) }
  expect swapped != Permutation.identity(20, 3)
  expect swapped == Permutation.from_list(swapped.to_list(), 7)
  expect Permutation.identity(2) != Permutation.identity(3)
}

test "two small permutations are equal just when their lists are" {
  lists = counting(5).flat_map(size => all_orders(size))
  for a in lists {
    for b in lists {
      expect (Permutation.from_list(a, 1) == Permutation.from_list(b, 3)) == (a == b)
    }
  }
}

test "cycles are listed from their lowest positions" {
  order = Permutation.from_list([3, 1, 5, 4, 0, 2])
  expect order.cycles() == [[0, 3, 4], [1], [2, 5]]
  expect order.cycle_from(4) == [4, 0, 3]
}

test "every small permutation's cycles list each position once" {
  for list in all_orders(each(0..=6)) {
    order = Permutation.from_list(list, 2)
    expect order.cycles() == cycles_of(list)
    expect order.cycles().flatten().sorted() == counting(list.size)

    var outlines = List<(Int, Int)>()
    order.each_cycle((start, length) => outlines.push((start, length)))
    expect outlines == cycles_of(list).map(cycle => (cycle[0], cycle.size))
  }
}

data FoundPair { start: Int }

test "each_cycle stops at its closure's first failure" {
  order = Permutation.from_list([0, 2, 1, 4, 3])
  expect order.each_cycle((start, length) => if length == 2 {
    fail FoundPair { start }
  }) fails FoundPair { start: 1 }
}

test "apply sends each item to its destination, and undo brings it back" {
  order = Permutation.from_list([2, 0, 1, 3])
  var names: List<Text> = ["ash", "birch", "cedar", "elm"]
  order.apply(edit names)
  expect names == ["birch", "cedar", "ash", "elm"]
  order.undo(edit names)
  expect names == ["ash", "birch", "cedar", "elm"]
}

test "every small permutation rearranges a list both ways" {
  for list in all_orders(each(0..=6)) {
    order = Permutation.from_list(list, 2)
    var applied = copy list, undone = counting(list.size)
    order.apply(edit applied)
    order.undo(edit undone)
    expect applied == counting(list.size) and undone == list
  }
}

unique type Ticket { number: Int }

test "items that can't be copied can be rearranged, in part of a list" {
  var tickets = List.filled_by(4, number => Ticket { number })
  Permutation.from_list([1, 2, 0]).apply(edit tickets[1..])
  expect tickets.map(ticket => ticket.number) == [0, 3, 1, 2]
}

test "a list of the wrong size is refused, and left as it was" {
  size = each(0, 2, 4)
  order = Permutation.from_list([1, 2, 0])
  var items = counting(size)
  expect order.apply(edit items) fails WrongSize { expected: 3, .. }
  expect order.undo(edit items) fails WrongSize { expected: 3, .. }
  expect items == counting(size)
}
