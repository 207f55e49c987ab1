// A swap only looks at the cycles of its two entries, and doesn't care how their positions are
// numbered. So these tests try every swap on every legal layout of one or two cycles up to some
// length, including those that only a long series of swaps would reach, and expect a legal one
// after.

import ./model { cycles_of }
import ./packed { Count }

// The rule at the top of shortcuts.stet, checked on a plain list.
fn is_legal(shortcuts: Shortcuts, list: [Int]) -> Bool {
  spacing = shortcuts.spacing
  for cycle in cycles_of(list) {
    var places = List<Int>()
    for place, position in cycle {
      if shortcuts.previous.has(Size(position)) { places.push(place) }
    }

    if places.is_empty() != (cycle.size < spacing) { return false }
    for i, place in places {
      before = places[(i + places.size - 1) % places.size]
      gap = if before < place { place - before } else { place - before + cycle.size }
      if gap > spacing or 2 * gap < spacing { return false }
      if shortcuts.previous.get(Size(cycle[place])) != cycle[before] { return false }
    }
  }

  true
}

// A cycle, and the lengths of its gaps in order.
data Layout { length: Int, gaps: List<Int> }

// Every legal cycle that has at most `max_gaps` gaps.
fn layouts(spacing: Int, max_gaps: Int) -> List<Layout> {
  var all = List.filled_by(spacing - 1, i => Layout { length: i + 1, gaps: [] })
  var gap_lists: List<List<Int>> = [[]]
  for _ in 0..max_gaps {
    gap_lists =
      gap_lists.flat_map(gaps => List.filled_by(spacing / 2 + 1, less => gaps + [spacing - less]))
    for gaps in gap_lists {
      if gaps.sum() >= spacing { all.push(Layout { length: gaps.sum(), gaps }) }
    }
  }

  all
}

// Numbers the cycles one after another, each with a shortcut at its start if it has any.
fn build(cycles: [Layout], spacing: Spacing) -> (List<Int>, Packed, Shortcuts) {
  size = Count(cycles.sum(cycle => cycle.length))
  var list = List<Int>(), previous = SparseMap.new(size)
  for cycle in cycles {
    start = list.size
    for i in 1..=cycle.length { list.push(start + i % cycle.length) }
    var at = 0
    for gap in cycle.gaps {
      previous.put(start + (at + gap) % cycle.length, start + at)
      at += gap
    }
  }

  var next = Packed.zeros(size, packed.width_below(size))
  for item, position in list { next.set(item, position) }
  (list, next, Shortcuts { spacing, previous })
}

// Tries each `a` in the first cycle with each other `b` in the last.
fn expect_swaps_stay_legal(cycles: [Layout], spacing: Spacing) {
  (list, next, shortcuts) = build(cycles, spacing)
  expect is_legal(shortcuts, list)
  for a in 0..cycles[0].length {
    for b in list.size - cycles[cycles.size - 1].length..list.size {
      if a == b { continue }
      var swapped_list = copy list, swapped_next = copy next, mended = copy shortcuts
      swapped_list.swap(a, b)
      mended.swap_entries(edit swapped_next, a, b)
      if not is_legal(mended, swapped_list) { panic("swapping {a} and {b} in {cycles}") }
    }
  }
}

test "every split of a cycle with up to four gaps leaves a legal layout" {
  set_time_limit(120s)
  spacing = each(1..=6)
  for cycle in layouts(spacing, 4) { expect_swaps_stay_legal([cycle], spacing) }
}

test "every join of two cycles with up to three gaps and two leaves a legal layout" {
  set_time_limit(120s)
  spacing = each(1..=6)
  for first in layouts(spacing, 3) {
    for second in layouts(spacing, 2) { expect_swaps_stay_legal([first, second], spacing) }
  }
}

// At these spacings there are too many layouts to try them all, so each gap is one of the two
// shortest or the longest.
fn extreme_layouts(spacing: Int, max_gaps: Int) -> List<Layout> {
  layouts(spacing, max_gaps)
    .filter(cycle => cycle.gaps.all(gap => gap <= spacing.ceil_div(2) + 1 or gap == spacing))
}

test "splits leave a legal layout at the default spacing, and an odd one beside it" {
  set_time_limit(120s)
  spacing = each(16, 17)
  for cycle in extreme_layouts(spacing, 3) { expect_swaps_stay_legal([cycle], spacing) }
}

test "joins leave a legal layout at the default spacing, and an odd one beside it" {
  set_time_limit(120s)
  spacing = each(16, 17)
  cycles = extreme_layouts(spacing, 2)
  for first in cycles {
    for second in cycles { expect_swaps_stay_legal([first, second], spacing) }
  }
}

test "the check refuses a gap that's too long or too short, and a shortcut on a short cycle" {
  gaps: List<Int> = each([5, 4], [4, 1], [3])
  (list, _, shortcuts) = build([Layout { length: gaps.sum(), gaps }], 4)
  expect not is_legal(shortcuts, list)
}
