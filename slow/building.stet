// More sizes and spacings for test/building.stet. To try them, run `stet run slow/building.stet`.

import ../permutation { Spacing }
import ../test/building { make_a_drawn_shape, spacings }
import ../test/lists { Shape }

// The last two are on either side of where there are too few shortcuts for a second walk.
const other_spacings: List<Spacing> = [1, 2, 6, 100, 15_625, 15_626]

fn main() {
  for spacing in spacings { make_a_drawn_shape(:shuffle, 10_000_000, spacing) }
  for spacing in other_spacings {
    for shape in Shape.all { make_a_drawn_shape(shape, 2_000_000, spacing) }
  }
}
