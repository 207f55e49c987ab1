import random

test width_below {
  0         => 0
  1         => 0
  2         => 1
  256       => 8
  257       => 9
  max_count => 48
}

fn Packed.list(self) -> List<Size> { List.filled_by(@size, index => @get(index)) }

test "a write changes one number, at every width" (writes: List<(u8, u64)>) {
  width = each(0..=48)
  var numbers = Packed.zeros(70, width), model = List<Size>.filled(70, 0)
  for (pick, bits) in writes {
    (index, value) = (Int(pick) % 70, Size(bits % (u64(1) << width)))
    numbers.set(index, value)
    model[index] = value
  }

  expect numbers.list() == model
}

test "a 0 can be written among numbers that have every bit set" {
  width = each(1..=48)
  largest = (1 << width) - 1
  var numbers = Packed.zeros(70, width)
  for index in 0..70 { numbers.set(index, largest) }
  for index in 0..70 {
    numbers.set(index, 0)
    expect numbers.list() == List<Size>.filled_by(70, i => if i == index { 0 } else { largest })
    numbers.set(index, largest)
  }
}

expect Packed.zeros(6400, 13).memory_bytes(6400) == 6400 * 13 / 8 + 16

test "inserts and removals agree with a plain list, at every width" (seed: u8) {
  width = each(0..=48)
  var rng = random.new(seed), numbers = Packed.zeros(0, width), model = List<Size>()

  // It mostly grows, and then shrinks to nothing.
  for step in 0..200 {
    if step < 90 and rng.below(4) > 0 {
      (index, value) = (rng.below(model.size + 1), Size(rng.below(1 << width)))
      numbers.insert(index, value)
      model.insert(index, value)
    } else if not model.is_empty() {
      index = rng.below(model.size)
      numbers.remove(index)
      model.remove(index)
    }

    expect numbers.list() == model
  }

  expect numbers.words.size == 2 and numbers.memory_bytes(numbers.size) == 16
}

test "added numbers keep their values, from any width to any wider one" {
  width = each(0..=48)
  var rng = random.new(1), numbers = Packed.zeros(0, width)
  model = List<Size>.filled_by(70, _ => rng.below(1 << width))
  for number in model { numbers.add_last(number) }
  for wider in width..=48 {
    var widened = copy numbers
    widened.widen(wider)
    expect widened.width == wider and widened.list() == model
  }
}
