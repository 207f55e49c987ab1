// Plain lists of destinations, for both the tests and the scripts. Nothing here uses the package.

import random

pub fn counting(size: Int) -> List<Int> { List.filled_by(size, i => i) }

// One cycle through every position.
pub fn rotation(size: Int) -> List<Int> { List.filled_by(size, i => (i + 1) % size) }

pub fn reversal(size: Int) -> List<Int> { List.filled_by(size, i => size - 1 - i) }

pub fn shuffled(size: Int, edit rng: random.Rng) -> List<Int> {
  var list = counting(size)
  rng.shuffle(edit list)
  list
}

// These differ in how many shortcuts they have, where those are, and the order that they're met in.
pub type Shape = rotation | reversal | shuffle | most_shortcuts | thinning_out

pub fn draw(shape: Shape, size: Size, spacing: Size, edit rng: random.Rng) -> List<Int> {
  mixed = shuffled(size, edit rng)
  match shape {
    :rotation => List.filled_by(size, i => (i + mixed[0]) % size)
    :reversal => reversal(size)
    :shuffle => mixed
    :most_shortcuts => cycles_through(mixed, spacing + 1, size)

    // One cycle that wanders everywhere at first, and leaves each stretch for good at a drawn time.
    :thinning_out => {
      ends = List.filled_by(size.ceil_div(2048), _ => rng.below(2 * size))
      var visits = List<Int>()
      for time, position in mixed {
        if time < ends[position / 2048] { visits.push(position) }
      }

      cycles_through(visits, size, size)
    }
  }
}

// Cuts `visits` into cycles of this length. Any other item stays where it is.
fn cycles_through(visits: [Int], length: Size, size: Size) -> List<Int> {
  var list = counting(size)
  for cycle in visits.chunks(length) {
    for i, item in cycle { list[item] = cycle[(i + 1) % cycle.size] }
  }

  list
}
