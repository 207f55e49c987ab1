// The shortcuts that let a permutation be followed backward.
//
// A shortcut leads to the one before it on its cycle. A cycle that's shorter than the spacing has
// none. On any other, the gap from one shortcut to the next is at most the spacing, which bounds a
// lookup, and at least half of it, which bounds their memory.

import bitset { BitSet }
import ./mapping { cycle_length, cycle_of, distance, is_one_to_one, walk }
import ./packed { Count, Packed }
import ./ranked { RankedSet }
import ./sparse { SparseMap }
import ./tour { Tour, set_with_room }

part layout
part marking
part restoring
part proofs/counting
part proofs/gaps
part proofs/laying
part proofs/marking
part proofs/resizing
part proofs/restoring
part proofs/swapping

pub type Spacing = Size where it >= 1

// Each method has to be given the mapping that the shortcuts were made for, as `next`.
pub type Shortcuts { pub readonly spacing: Spacing, pub readonly previous: SparseMap }

// What a backward lookup found, and how many times it followed the mapping.
pub data Lookup { item: Size, steps: Size }

pub fn Shortcuts.new(next: Packed, spacing: Spacing) -> Shortcuts {
  proved require is_one_to_one(next)
  claim never panics
  claim terminates
  claim result.spacing == spacing and result.is_legal(next)

  // With so few gaps, a second walk couldn't take many side by side, and growing wastes little.
  if next.size / spacing < legs_per_batch { return Shortcuts.lay_each_cycle(next, spacing) }
  Shortcuts.mark_and_link(next, spacing)
}

// Adds each shortcut as one walk comes to it.
fn Shortcuts.lay_each_cycle(next: Packed, spacing: Spacing) -> Shortcuts {
  proved require is_one_to_one(next)
  claim never panics
  claim terminates
  claim result.spacing == spacing and result.is_legal(next)

  var shortcuts = Shortcuts { spacing, previous: SparseMap.new(next.size) }
  var tour: Tour? = Tour.new(next)
  proof mapping.cycles_start_lowest(next)
  for start in 0..next.size {
    invariant shortcuts.spacing == spacing and shortcuts.is_laid_below(next, start)
    invariant tour is some(so_far) and so_far.is_for(next) and so_far.has_cycles_below(next, start)

    if tour is some(so_far) and not so_far.has_passed(start) {
      shortcuts.lay(next, start, edit tour)
    }
  }

  shortcuts
}

// Walks forward to the first shortcut, which leads back to before `position`, and then walks
// forward again. The two walks add up to one gap.
pub fn Shortcuts.look_back(self, next: Packed, position: Size) -> Lookup {
  proved require @is_legal(next) and position < next.size
  claim never panics
  claim result.item < next.size and next.at(result.item) == position
  claim 1 <= result.steps <= @spacing
  claim result.steps == @gap_around(next, result.item)

  // `steps` is a true count: each read of a packed number is a step, or else the one shortcut.
  claim SparseMap.get.calls.size <= 1
  claim Packed.get.calls.size == result.steps + SparseMap.get.calls.size

  spec item = walk(next, position, cycle_length(next, position) - 1)
  proof mapping.walk_comes_back(next, position)
  proof is_in_a_gap(self, next, item)
  proof reaches_stop(self, next, item)
  spec (owner, jump) = (@owner(next, item), @reach(next, item))
  var at = position, has_jumped = false
  for steps in 1..=@spacing {
    invariant SparseMap.get.calls.size == Int(has_jumped)
    invariant Packed.get.calls.size == steps - 1 + Int(has_jumped)
    invariant if has_jumped {
      owner >= 0 and jump < steps <= @reach(next, owner) and at == walk(next, owner, steps - jump)
    } else {
      steps <= jump and at == walk(next, item, steps)
    }

    if not has_jumped and @previous.has(at) {
      at = @previous.get(at)
      has_jumped = true
    }

    following = next.get(at)
    proof if has_jumped {
      is_legal_at(self, next, owner)
      reaches_stop(self, next, owner)
      inside_gap(self, next, owner, steps - jump)
    }

    if following == position { return Lookup { item: at, steps } }
    at = following
  }

  panic("no gap between shortcuts is longer than the spacing")
}

// Swaps two entries of the mapping, which splits a cycle or joins two. That cuts only the gaps
// that the entries are in, so only those are laid again, however long the cycles are.
pub fn Shortcuts.swap_entries(edit self, edit next: Packed, a: Size, b: Size) {
  proved require @is_legal(next) and a < next.size and b < next.size
  claim never panics
  claim @spacing == old @spacing and next.is_swap_of(old next, a, b)
  claim @is_legal(next)

  gap_starts = [@gap_start(next, a), @gap_start(next, b)]
  next.swap(a, b)
  proof swap_cuts_two_gaps(self, next, old next, a, b)

  // Laying the first gap may take in the second, and remove its shortcut.
  var no_tour: Tour? = none
  for gap_start in gap_starts {
    if gap_start is some(start) and @previous.has(start) { @lay(next, start, edit no_tour) }
  }

  // Two short cycles may have become a long one. One that's cut from inside a gap is always short.
  if gap_starts is [none, none] { @lay(next, a, edit no_tour) }
}

// Ends the mapping with a new cycle of one, which needs a shortcut only at spacing 1.
pub fn Shortcuts.add_entry(edit self, edit next: Packed) {
  proved require @is_legal(next) and next.size < packed.max_count and next.size <= 1 << next.width
  claim never panics
  claim @spacing == old @spacing and mapping.has_one_more(next, old next)
  claim next.width == max(old next.width, packed.width_below(next.size))
  claim @is_legal(next)

  item = next.size
  if item == 1 << next.width { next.widen(next.width + 1) }
  next.push(item)
  @previous.grow()
  if @spacing == 1 { @previous.put(item, item) }
  proof adding_keeps_the_rule(self, next, old self, old next)
}

// The opposite: the mapping's last entry has to be a cycle of one.
pub fn Shortcuts.drop_entry(edit self, edit next: Packed) {
  proved require @is_legal(next) and next.size > 0 and next.at(next.size - 1) == next.size - 1
  claim never panics
  claim @spacing == old @spacing and mapping.has_one_more(old next, next)
  claim next.width == old next.width
  claim @is_legal(next)

  next.drop_last()
  @previous.shrink()
  proof dropping_keeps_the_rule(old self, old next, self, next)
}

// Gives back the room that dropped entries have left, here and in the mapping.
pub fn Shortcuts.trim(edit self, edit next: Packed) {
  proved require @is_legal(next)
  claim never panics
  claim @matches(old @spacing, old @previous.keys) and next.is_same_as(old next)
  claim next.width == packed.width_below(next.size)
  claim @is_legal(next)

  proof shortcuts_lead_inside(self, next)
  @previous.trim()
  next = next.repacked(packed.width_below(next.size))
  proof keeps_each_cycle(old self, old next, self, next)
}

pub fn Shortcuts.count(self) -> Size { @previous.count() }

pub fn Shortcuts.memory_bytes(self, room: Count) -> Int { @previous.memory_bytes(room) }

// The last shortcut at or before a position, or none if its cycle has none.
fn Shortcuts.gap_start(self, next: Packed, position: Size) -> Size? {
  proved require @is_legal(next) and position < next.size
  claim never panics
  claim terminates
  claim if result is some(start) {
    start == @owner(next, position) and start < next.size
  } else {
    @owner(next, position) == -1
  }

  proof is_in_a_gap(self, next, position)
  proof reaches_stop(self, next, position)
  var at = position
  spec var steps = 0
  loop {
    invariant 0 <= steps < @reach(next, position) and at == walk(next, position, steps)
    decreases @reach(next, position) - steps

    at = next.get(at)
    spec steps += 1
    prove at == walk(next, position, steps)
    if @previous.has(at) { return @previous.get(at) }
    if at == position { return none }
  }
}

// Lays shortcuts from `start` up to the next one that's far enough away to keep, or else all the
// way around. If there's a tour, it passes each position that's walked to.
fn Shortcuts.lay(edit self, next: Packed, start: Size, edit tour: Tour?) {
  proved require @can_lay_from(next, start)
  proved require if tour is some(so_far) { so_far.is_for(next) }
  claim never panics
  claim terminates
  claim if tour is some(so_far) { so_far.is_for(next) }
  claim @spacing == old @spacing and @has_mended(old self, next, start)
  claim if old tour is some(before) and not (old self).holds(start) {
    tour is some(after) and after.has_added_cycle(before, next, start)
  }

  spec run = Run { found: self, next, start }
  spec var steps = 0
  proof mapping.lap_covers_cycle(next, start)
  var at = start, last = start, gap = 0
  loop {
    invariant run.is_at(self, steps, last, gap) and at == run.at(steps)
    invariant 0 <= gap <= steps < run.lap() and gap < @spacing and last < next.size
    invariant last == start or (@ends_full_gap(next, last) and steps - gap >= @spacing)
    invariant if old tour is some(before) {
      tour is some(now) and now.has_added_steps(before, next, start, steps)
    }

    decreases run.lap() - steps

    spec was = self
    proof mapping.next_step(next, start, steps)
    proof finds_none_ahead(run, self, steps, last, gap, steps + 1)
    if edit tour is some(so_far) { so_far.pass(next, at) }
    at = next.get(at)
    gap += 1
    if at == start { break }
    if @previous.has(at) {
      if last != start or gap >= @min_gap() { break }
      @previous.remove(at)
    } else if gap == @spacing {
      @previous.put(at, last)
      proof opens_gap(run, self, was, steps, last, gap - 1)
      (last, gap) = (at, 0)
    }

    proof if gap > 0 { widens_gap(run, self, was, steps, last, gap - 1) }
    spec steps += 1
  }

  spec walked = self
  is_short_cycle = at == start and last == start and gap < @spacing
  if is_short_cycle {
    @previous.remove(start)
    proof clears_cycle(run, self, walked, steps, gap - 1)
  } else if gap >= @min_gap() {
    @previous.put(at, last)
    proof closes_gap(run, self, walked, steps, last, gap - 1)
  } else {
    middle = @move_back(next, last)
    spec moved = self
    proof shares_gap(run, moved, walked, steps, last, gap - 1, @min_gap())
    @previous.put(at, middle)
    proof closes_gap(run, self, moved, steps, middle, gap - 1 + @spacing - @min_gap())
  }
}

// Moves a shortcut from the end of a full gap to its middle, and returns where that is.
fn Shortcuts.move_back(edit self, next: Packed, shortcut: Size) -> Size {
  proved require @fits(next) and shortcut < next.size and @ends_full_gap(next, shortcut)
  claim never panics
  claim result == walk(next, (old @previous).at(shortcut), @min_gap())
  claim @has_moved(old self, shortcut, result)

  earlier = @previous.get(shortcut)
  middle = follow(next, earlier, @min_gap())
  @previous.remove(shortcut)
  @previous.put(middle, earlier)
  middle
}

fn Shortcuts.min_gap(self) -> Int { @spacing.ceil_div(2) }

// Where a position leads after some steps.
fn follow(next: Packed, start: Size, steps: Size) -> Size {
  proved require is_one_to_one(next) and start < next.size
  claim never panics
  claim result == walk(next, start, steps)

  var at = start
  for taken in 0..steps {
    invariant at == walk(next, start, taken)

    at = next.get(at)
  }

  at
}
