// The shortcuts that let a permutation be followed backward.
//
// A shortcut leads to the one before it on its cycle. A cycle that's shorter than the spacing has
// none. On any other, the gap from one shortcut to the next is at most the spacing, which bounds a
// lookup, and at least half of it, which bounds their memory.
//
// This file has the lookup, changes of size, and the rule for a short last gap. Of its parts:
// - layout states the rule above for claims.
// - building lays the shortcuts of a new mapping.
// - mending lays those of the gaps that a swap has cut.
// - restoring checks those of a save, and never moves one.
// - linking finds where marked shortcuts lead, for building and restoring.

import bitset { BitSet }
import ./mapping { cycle_length, cycle_of, distance, is_one_to_one, walk }
import ./packed { Count, Packed }
import ./ranked { RankedSet }
import ./scout { legs_per_batch }
import ./scratch { set_with_room }
import ./sparse { SparseMap }
import ./tour { Tour }

part shortcuts/layout
part shortcuts/building
part shortcuts/mending
part shortcuts/restoring
part shortcuts/linking
part proofs/building
part proofs/counting
part proofs/gaps
part proofs/laying
part proofs/linking
part proofs/resizing
part proofs/restoring
part proofs/swapping

pub type Spacing = Size where it >= 1

// Each method has to be given the mapping that the shortcuts were made for, as `next`.
pub type Shortcuts { pub readonly spacing: Spacing, pub readonly previous: SparseMap }

// What a backward lookup found, and how many times it followed the mapping.
pub data Lookup { item: Size, steps: Size }

// Walks forward to the first shortcut, which leads back to before `position`, and then walks
// forward again. The two walks add up to one gap.
pub fn Shortcuts.look_back(self, next: Packed, position: Size) -> Lookup {
  proved require @is_legal(next) and position < next.size
  claim never panics
  claim result.item < next.size and next.at(result.item) == position
  claim 1 <= result.steps <= @spacing
  claim result.steps == @gap_around(next, result.item)

  // `steps` is a true count: each read of a packed number is a step, or else the one shortcut.
  claim SparseMap.get.calls.size <= 1
  claim Packed.get.calls.size == result.steps + SparseMap.get.calls.size

  spec item = walk(next, position, cycle_length(next, position) - 1)
  proof mapping.walk_comes_back(next, position)
  proof is_in_a_gap(self, next, item)
  proof reaches_stop(self, next, item)
  spec (owner, jump) = (@owner(next, item), @reach(next, item))
  var at = position, has_jumped = false
  for steps in 1..=@spacing {
    invariant SparseMap.get.calls.size == Int(has_jumped)
    invariant Packed.get.calls.size == steps - 1 + Int(has_jumped)
    invariant if has_jumped {
      owner >= 0 and jump < steps <= @reach(next, owner) and at == walk(next, owner, steps - jump)
    } else {
      steps <= jump and at == walk(next, item, steps)
    }

    if not has_jumped and @previous.has(at) {
      at = @previous.get(at)
      has_jumped = true
    }

    following = next.get(at)
    proof if has_jumped {
      is_legal_at(self, next, owner)
      reaches_stop(self, next, owner)
      inside_gap(self, next, owner, steps - jump)
    }

    if following == position { return Lookup { item: at, steps } }
    at = following
  }

  panic("no gap between shortcuts is longer than the spacing")
}

// Ends the mapping with a new cycle of one, which needs a shortcut only at spacing 1.
pub fn Shortcuts.add_last(edit self, edit next: Packed) {
  proved require @is_legal(next) and next.size < packed.max_count and next.size <= 1 << next.width
  claim never panics
  claim @spacing == old @spacing and mapping.has_one_more(next, old next)
  claim next.width == max(old next.width, packed.width_below(next.size))
  claim @is_legal(next)

  item = next.size
  if item == 1 << next.width { next.widen(next.width + 1) }
  next.add_last(item)
  @previous.add_last()
  if @spacing == 1 { @previous.put(item, item) }
  proof adding_keeps_the_rule(self, next, old self, old next)
}

// The opposite: the mapping's last entry has to be a cycle of one.
pub fn Shortcuts.drop_last(edit self, edit next: Packed) {
  proved require @is_legal(next) and next.size > 0 and next.at(next.size - 1) == next.size - 1
  claim never panics
  claim @spacing == old @spacing and mapping.has_one_more(old next, next)
  claim next.width == old next.width
  claim @is_legal(next)

  next.drop_last()
  @previous.drop_last()
  proof dropping_keeps_the_rule(old self, old next, self, next)
}

// Gives back the room that dropped entries have left, here and in the mapping.
pub fn Shortcuts.trim(edit self, edit next: Packed) {
  proved require @is_legal(next)
  claim never panics
  claim @matches(old @spacing, old @previous.keys) and next.is_same_as(old next)
  claim next.width == packed.width_below(next.size)
  claim @is_legal(next)

  proof shortcuts_lead_inside(self, next)
  @previous.trim()
  next.trim(packed.width_below(next.size))
  proof keeps_each_cycle(old self, old next, self, next)
}

pub fn Shortcuts.count(self) -> Size { @previous.count() }

fn min_gap(spacing: Spacing) -> Int { spacing.ceil_div(2) }

// Building and mending both lay full gaps, and then a last one. If that's too short, the shortcut
// before it moves back to the middle of the full gap that begins at `earlier`. This returns that
// middle, or none if the last gap is long enough.
inline fn moved_back(next: Packed, spacing: Spacing, earlier: Size, last_gap: Int) -> Size? {
  proved require is_one_to_one(next) and earlier < next.size
  claim never panics
  claim (result is none) == (2 * last_gap >= spacing)
  claim if result is some(middle) { middle == walk(next, earlier, min_gap(spacing)) }

  if last_gap >= min_gap(spacing) { return none }
  var at = earlier
  for steps in 0..min_gap(spacing) {
    invariant at == walk(next, earlier, steps)

    at = next.get(at)
  }

  at
}
