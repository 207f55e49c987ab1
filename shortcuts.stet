// The shortcuts that let a permutation be followed backward.
//
// A shortcut leads to the one before it on its cycle. A cycle that's shorter than the spacing has
// none. On any other, the gap from one shortcut to the next is at most the spacing, which bounds a
// lookup, and at least half of it, which bounds their memory.

import bitset { BitSet }
import ./packed { Packed }
import ./sparse { SparseMap }

pub type Spacing = Size where it >= 1

// Each method has to be given the mapping that the shortcuts were made for, as `next`.
pub type Shortcuts { pub readonly spacing: Spacing, previous: SparseMap }

// What a backward lookup found, and how many times it followed the mapping.
pub data Lookup { item: Size, steps: Size }

pub fn Shortcuts.new(next: Packed, spacing: Spacing) -> Shortcuts {
  claim result.spacing == spacing

  var shortcuts = Shortcuts { spacing, previous: SparseMap.new(next.size) }
  var visited = BitSet.new()
  for start in 0..next.size {
    if not visited.has(start) {
      shortcuts.lay(next, start, position => visited.add(position))
    }
  }

  shortcuts
}

// Walks forward to the first shortcut, which leads back to before `position`, and then walks
// forward again. The two walks add up to one gap.
pub fn Shortcuts.look_back(self, next: Packed, position: Size) -> Lookup {
  claim result.item < next.size and next.at(result.item) == position
  claim 1 <= result.steps <= @spacing

  var at = position, has_jumped = false
  for steps in 1..=@spacing {
    if not has_jumped and @previous.has(at) {
      at = @previous.get(at)
      has_jumped = true
    }

    following = next.get(at)
    if following == position { return Lookup { item: at, steps } }
    at = following
  }

  panic("no gap between shortcuts is longer than the spacing")
}

pub fn Shortcuts.count(self) -> Size { @previous.count() }

pub fn Shortcuts.memory_bytes(self) -> Int { @previous.memory_bytes() }

// Lays shortcuts around the cycle that has `start`, and calls `visit` with each of its positions.
fn Shortcuts.lay(edit self, next: Packed, start: Size, visit: fn(Size)) {
  claim @spacing == old @spacing

  var at = start, last = start, gap = 0
  loop {
    at = next.get(at)
    visit(at)
    gap += 1
    if at == start { break }
    if gap == @spacing {
      @previous.put(at, last)
      (last, gap) = (at, 0)
    }
  }

  is_short_cycle = last == start and gap < @spacing
  if is_short_cycle { return }
  if gap < @min_gap() { last = @move_back(next, last) }
  @previous.put(at, last)
}

// Moves a shortcut from the end of a full gap to its middle, and returns where that is.
fn Shortcuts.move_back(edit self, next: Packed, shortcut: Size) -> Size {
  earlier = @previous.get(shortcut)
  var middle = earlier
  for _ in 0..@min_gap() { middle = next.get(middle) }
  @previous.remove(shortcut)
  @previous.put(middle, earlier)
  middle
}

fn Shortcuts.min_gap(self) -> Int { @spacing.ceil_div(2) }
