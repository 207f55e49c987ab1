// Checks mending, restoring and building, in that order, against the rule for where shortcuts go.

import random
import ./helpers { pack }
import ./model { all_orders, cycles_of }
import ./test/lists { counting, rotation, shuffled }

// The rule at the top of shortcuts.stet, checked on a plain list.
fn is_legal(shortcuts: Shortcuts, list: [Int]) -> Bool {
  spacing = shortcuts.spacing
  for cycle in cycles_of(list) {
    var places = List<Int>()
    for place, position in cycle {
      if shortcuts.previous.has(Size(position)) { places.push(place) }
    }

    if places.is_empty() != (cycle.size < spacing) { return false }
    for i, place in places {
      before = places[(i + places.size - 1) % places.size]
      gap = if before < place { place - before } else { place - before + cycle.size }
      if gap > spacing or 2 * gap < spacing { return false }
      if shortcuts.previous.get(Size(cycle[place])) != cycle[before] { return false }
    }
  }

  true
}

// A cycle, and the lengths of its gaps in order.
data Layout { length: Int, gaps: List<Int> }

// Every legal cycle that has at most `max_gaps` gaps.
fn layouts(spacing: Int, max_gaps: Int) -> List<Layout> {
  var all = List.filled_by(spacing - 1, i => Layout { length: i + 1, gaps: [] })
  var gap_lists: List<List<Int>> = [[]]
  for _ in 0..max_gaps {
    gap_lists =
      gap_lists.flat_map(gaps => List.filled_by(spacing / 2 + 1, less => gaps + [spacing - less]))
    for gaps in gap_lists {
      if gaps.sum() >= spacing { all.push(Layout { length: gaps.sum(), gaps }) }
    }
  }

  all
}

// Numbers the cycles one after another, each with a shortcut at its start if it has any.
fn lay_out(cycles: [Layout], spacing: Spacing) -> (List<Int>, Packed, Shortcuts) {
  size = Count(cycles.sum(cycle => cycle.length))
  var list = List<Int>(), previous = SparseMap.new(size)
  for cycle in cycles {
    start = list.size
    for i in 1..=cycle.length { list.push(start + i % cycle.length) }
    var at = 0
    for gap in cycle.gaps {
      previous.put(start + (at + gap) % cycle.length, start + at)
      at += gap
    }
  }

  (list, pack(list), Shortcuts { spacing, previous })
}

// Tries each `a` in the first cycle with each other `b` in the last.
fn expect_swaps_stay_legal(cycles: [Layout], spacing: Spacing) {
  (list, next, shortcuts) = lay_out(cycles, spacing)
  expect is_legal(shortcuts, list)
  for a in 0..cycles[0].length {
    for b in list.size - cycles[cycles.size - 1].length..list.size {
      if a == b { continue }
      var swapped_list = copy list, swapped_next = copy next, mended = copy shortcuts
      swapped_list.swap(a, b)
      mended.swap_entries(edit swapped_next, a, b)
      if not is_legal(mended, swapped_list) { panic("swapping {a} and {b} in {cycles}") }
    }
  }
}

// Mending. A swap only looks at the cycles of its two entries, and doesn't care how their positions
// are numbered. So these tests try every swap on every legal layout of one or two cycles up to some
// length, including those that only a long series of swaps would reach.
test "every split of a cycle with up to four gaps leaves a legal layout" {
  set_time_limit(120s)
  spacing = each(1..=6)
  for cycle in layouts(spacing, 4) { expect_swaps_stay_legal([cycle], spacing) }
}

test "every join of two cycles with up to three gaps and two leaves a legal layout" {
  set_time_limit(120s)
  spacing = each(1..=6)
  for first in layouts(spacing, 3) {
    for second in layouts(spacing, 2) { expect_swaps_stay_legal([first, second], spacing) }
  }
}

// At these spacings there are too many layouts to try them all, so each gap is one of the two
// shortest or the longest.
fn extreme_layouts(spacing: Int, max_gaps: Int) -> List<Layout> {
  layouts(spacing, max_gaps)
    .filter(cycle => cycle.gaps.all(gap => gap <= spacing.ceil_div(2) + 1 or gap == spacing))
}

test "splits leave a legal layout at the default spacing, and an odd one beside it" {
  set_time_limit(120s)
  spacing = each(16, 17)
  for cycle in extreme_layouts(spacing, 3) { expect_swaps_stay_legal([cycle], spacing) }
}

test "joins leave a legal layout at the default spacing, and an odd one beside it" {
  set_time_limit(120s)
  spacing = each(16, 17)
  cycles = extreme_layouts(spacing, 2)
  for first in cycles {
    for second in cycles { expect_swaps_stay_legal([first, second], spacing) }
  }
}

test "is_legal refuses a gap that's too long or too short, and a shortcut on a short cycle" {
  gaps: List<Int> = each([5, 4], [4, 1], [3])
  (list, _, shortcuts) = lay_out([Layout { length: gaps.sum(), gaps }], 4)
  expect not is_legal(shortcuts, list)
}

// Leads each mark to the one before it on its cycle, however far that is.
fn linked_by_hand(list: [Int], spacing: Spacing, marks: RankedSet) -> Shortcuts {
  var previous = SparseMap.new(list.size)
  for cycle in cycles_of(list) {
    marked = cycle.filter(position => marks.has(position))
    for i, position in marked { previous.put(marked[(i + 1) % marked.size], position) }
  }

  Shortcuts { spacing, previous }
}

fn Shortcuts.links(self) -> List<(Int, Int)> {
  counting(@previous.keys.limit)
    .filter(position => @previous.has(position))
    .map(position => (position, Int(@previous.get(position))))
}

test "every set of marks on one or two short cycles is restored just if it's legal" {
  set_time_limit(120s)
  spacing = each(1..=10)
  lengths: List<Int> = each([9], [1, 8], [2, 7], [3, 6], [4, 5])
  (list, next, _) = lay_out(lengths.map(length => Layout { length, gaps: [] }), spacing)
  for code in 0..1 << 9 {
    var marks = RankedSet.new(9)
    for position in 0..9 {
      if (code >> position) & 1 == 1 { marks.toggle(position) }
    }

    by_hand = linked_by_hand(list, spacing, marks)
    restored = Shortcuts.restore(next, spacing, marks)
    expect (restored is not none) == is_legal(by_hand, list)
    if restored is some(shortcuts) { expect shortcuts.links() == by_hand.links() }
  }
}

test "restoring finds one wrong gap at each edge of a batch" {
  var gaps = List.filled(2 * legs_per_batch + 1, 4)
  gap = each(1, 2, 5)
  gaps[each(0, legs_per_batch - 1, legs_per_batch, 2 * legs_per_batch)] = gap
  (_, next, laid) = lay_out([Layout { length: gaps.sum(), gaps }], 4)
  restored = Shortcuts.restore(next, 4, laid.previous.keys)
  expect (restored is not none) == (gap == 2)
  if restored is some(shortcuts) { expect shortcuts.links() == laid.links() }
}

fn restores_cheaply(spacing: Spacing) -> Bool {
  tested claim Packed.get.calls.size <= 19 + 50

  (_, next, laid) =
    lay_out([Layout { length: 19, gaps: [] }, Layout { length: 50, gaps: [20, 10, 20] }], 20)
  Shortcuts.restore(next, spacing, laid.previous.keys) is not none
}

test "restoring takes at most one step from each position, whatever spacing is stated" {
  spacing = each(1, 19, 20, 21, Size.largest())
  expect restores_cheaply(spacing) == (spacing == 20)
}

// Mending has a walk of its own, which can lay a whole cycle too.
fn expect_same_each_way(list: [Int], spacing: Spacing) {
  next = pack(list)
  var mended = Shortcuts { spacing, previous: SparseMap.new(next.size) }
  for cycle in cycles_of(list) { mended.lay(next, cycle[0]) }
  for lists_gaps in [false, true] {
    built = Shortcuts.build(next, spacing, lists_gaps)
    expect is_legal(built, list) and built.links() == mended.links()
  }
}

test "building and mending lay the same shortcuts on every small permutation" {
  spacing = each(1..=6)
  for list in all_orders(each(0..=5)) { expect_same_each_way(list, spacing) }
}

test "building and mending lay the same shortcuts on one cycle, however short its last gap is" {
  spacing = each(1..=17)
  for size in 0..=4 * spacing { expect_same_each_way(rotation(size), spacing) }
}

test "building and mending lay the same shortcuts on a shuffle that fills several blocks" {
  var rng = random.new(1)
  expect_same_each_way(shuffled(4097, edit rng), each(1, 3, 16, 101, Size.largest()))
}
