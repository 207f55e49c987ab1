// Plain lists that say what the answers should be. Nothing here uses the package.

// Every order of the positions 0..size.
pub fn all_orders(size: Int) -> List<List<Int>> {
  var orders: List<List<Int>> = [[]]
  for newest in 0..size {
    orders = orders.flat_map(
      order => List.filled_by(newest + 1, at => order[..at] + [newest] + order[at..])
    )
  }

  orders
}

// Each cycle starts at its lowest position, and they're in order of those.
pub fn cycles_of(list: [Int]) -> List<List<Int>> {
  var cycles = List<List<Int>>(), is_listed = List.filled(list.size, false)
  for start in 0..list.size {
    var cycle = List<Int>(), at = start
    while not is_listed[at] {
      is_listed[at] = true
      cycle.push(at)
      at = list[at]
    }

    if not cycle.is_empty() { cycles.push(cycle) }
  }

  cycles
}

// The last item and the last position go. Whatever went there takes the dropped item's position.
pub fn drop_last(edit list: List<Int>) -> Int? {
  freed = try list.pop()
  if list.find(list.size) is some(item) { list[item] = freed }
  freed
}

// A save that's written a bit at a time from FORMAT.md, whether or not it keeps the rules.
pub fn save_by_hand(list: [Int], spacing: Int, marked: [Int]) -> List<u8> {
  var width = 0, marks = List.filled(list.size, 0)
  while 1 << width < list.size { width += 1 }
  for position in marked { marks[position] = 1 }
  header = bit_row([1, list.size, spacing], 64)
  with_checksum(concat(["STETPERM", header, bit_row(list, width), bit_row(marks, 1)]))
}

fn bit_row(numbers: [Int], width: Int) -> List<u8> {
  var bytes = List.filled((numbers.size * width).ceil_div(64) * 8, u8(0))
  for bit in 0..numbers.size * width {
    bytes[bit / 8] |= u8((numbers[bit / width] >> (bit % width)) & 1) << (bit % 8)
  }

  bytes
}

pub fn with_checksum(bytes: [u8]) -> List<u8> {
  var register = 0xffff_ffff
  for byte in bytes {
    register ^= Int(byte)
    for _ in 0..8 { register = (register >> 1) ^ (register % 2 * 0xedb8_8320) }
  }

  bytes + bit_row([register ^ 0xffff_ffff], 64)
}

expect with_checksum("123456789").le64(9) == 0xcbf4_3926
expect all_orders(3).sorted() == [[0, 1, 2], [0, 2, 1], [1, 0, 2], [1, 2, 0], [2, 0, 1], [2, 1, 0]]
expect cycles_of([2, 1, 3, 0]) == [[0, 2, 3], [1]]
