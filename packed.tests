test width_below {
  0         => 0
  1         => 0
  2         => 1
  256       => 8
  257       => 9
  max_count => 48
}

fn Packed.list(self) -> List<Size> { List.filled_by(@size, index => @get(index)) }

test "a write changes one number, at every width" (writes: List<(u8, u64)>) {
  width = each(0..=48)
  var numbers = Packed.zeros(70, width), model = List<Size>.filled(70, 0)
  for (pick, bits) in writes {
    (index, value) = (Int(pick) % 70, Size(bits % (u64(1) << width)))
    numbers.set(index, value)
    model[index] = value
  }

  expect numbers.list() == model
}

test "a 0 can be written among numbers that have every bit set" {
  width = each(1..=48)
  largest = (1 << width) - 1
  var numbers = Packed.zeros(70, width)
  for index in 0..70 { numbers.set(index, largest) }
  for index in 0..70 {
    numbers.set(index, 0)
    expect numbers.list() == List<Size>.filled_by(70, i => if i == index { 0 } else { largest })
    numbers.set(index, largest)
  }
}

expect Packed.zeros(6400, 13).memory_bytes() == 6400 * 13 / 8 + 16
