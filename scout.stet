// Speeds up a walk around the cycles of a mapping that's too large for the processor's cache.
//
// Each step of such a walk has to wait for memory before it knows where the next one is. So every
// 32nd position is a landmark, and a table says which landmark each one leads to. With that, the
// legs that lie ahead can be walked side by side, which brings them into the cache for about the
// time of one. The walk itself still reads the mapping, so its answers don't depend on any of this.

import ./mapping { cycle_length, is_one_to_one, walk }
import ./packed { Packed }

const landmark_every = 32

// This many legs are walked side by side, both here and in linking shortcuts. It can't be over 256,
// since walk_legs keeps each leg's index in a byte.
pub const legs_per_batch = 128

claim legs_per_batch <= 256

// A smaller mapping takes at most 2.5 MB, so it's in the cache already.
const min_scouted_size = 1 << 20

pub type Scout {
  next_landmark: Packed,  // This is empty if the mapping isn't worth scouting.
  cycle_start: Size = 0,  // The first landmark that the walk passed on this cycle.
  legs_ahead: Size = 0,
  next_batch: Size = 0,
}

pub fn Scout.new(next: Packed, min_size: Size = min_scouted_size) -> Scout {
  proved require is_one_to_one(next)
  claim never panics
  claim terminates
  claim result.is_for(next)

  count = if next.size < min_size { 0 } else { next.size.ceil_div(landmark_every) }
  var next_landmark = Packed.zeros(count, packed.width_below(count))
  for first in 0..count by legs_per_batch {
    invariant next_landmark.size == count
      and count <= 1 << next_landmark.width
      and stays_inside(next_landmark)

    var legs =
      List.filled_by(min(legs_per_batch, count - first), i => Size((first + i) * landmark_every))
    walk_legs(next, edit legs)
    for i, end in legs { next_landmark.set(first + i, end / landmark_every) }
  }

  Scout { next_landmark }
}

// All that a scout needs in order to return. Whether it prefetches the right legs is only tested.
pub spec fn Scout.is_for(self, next: Packed) -> Bool {
  is_one_to_one(next)
    and (@next_landmark.size == 0 or @next_landmark.size == next.size.ceil_div(landmark_every))
    and stays_inside(@next_landmark)
}

spec fn stays_inside(table: Packed) -> Bool {
  opaque

  every i in 0..table.size { table.at(i) < table.size }
}

// A walk calls this once for each position of a cycle, in order.
pub inline fn Scout.pass(edit self, next: Packed, position: Size) {
  proved require @is_for(next) and position < next.size
  claim @is_for(next)

  if position % landmark_every != 0 or @next_landmark.size == 0 { return }
  if @legs_ahead == 0 { @walk_batch(next, position / landmark_every) }
  @legs_ahead -= 1
}

fn Scout.walk_batch(edit self, next: Packed, landmark: Size) {
  proved require @is_for(next) and landmark < @next_landmark.size
  claim never panics
  claim terminates
  claim @legs_ahead > 0

  if landmark != @next_batch { @cycle_start = landmark }
  var legs = List<Size>(), ahead = landmark
  loop {
    decreases legs_per_batch - legs.size

    legs.push(ahead * landmark_every)
    ahead = @next_landmark.get(ahead)
    if ahead == @cycle_start or legs.size == legs_per_batch { break }
  }

  walk_legs(next, edit legs)
  (@legs_ahead, @next_batch) = (legs.size, ahead)
}

// Replaces each position with the first landmark that it leads to, taking a step of each in turn.
fn walk_legs(next: Packed, edit legs: [Size]) {
  proved require is_one_to_one(next) and legs.size <= legs_per_batch
  proved require every start in legs { start < next.size and start % landmark_every == 0 }
  claim never panics
  claim terminates
  claim every end in legs { end < next.size }

  // At the latest, a leg ends when it comes back to its own landmark.
  spec starts = legs
  prove every start in starts {
    1 <= cycle_length(next, start) <= next.size
      and walk(next, start, cycle_length(next, start)) == start
  } by {
    mapping.walk_comes_back(next, start)
  }

  spec var steps = 0
  var unfinished = [u8(0); legs_per_batch], count = legs.size
  for leg in 0..count { unfinished[leg] = u8(leg) }
  while count > 0 {
    invariant steps >= 0 and 0 <= count <= legs.size and every end in legs { end < next.size }
    invariant every j in 0..count { is_under_way(next, starts, legs, unfinished[j], steps) }

    // The unfinished legs stay in order, so none is listed twice and takes two steps in a turn.
    invariant every j in 0..count {
      every k in 0..j { unfinished[k] < unfinished[j] }
    }

    decreases next.size - steps

    var kept = 0
    for i in 0..count {
      invariant 0 <= kept <= i and every end in legs { end < next.size }
      invariant every j in i..count { is_under_way(next, starts, legs, unfinished[j], steps) }
      invariant every j in 0..count {
        every k in 0..j {
          kept <= j < i or kept <= k < i or unfinished[k] < unfinished[j]
        }
      }

      leg = unfinished[i]
      at = next.get(legs[leg])
      next.prefetch(at)
      legs[leg] = at
      unfinished[kept] = leg
      kept += Int(at % landmark_every != 0)
    }

    count = kept
    spec steps += 1
  }
}

// A leg has taken this many steps, and hasn't yet been all the way around its cycle.
spec fn is_under_way(next: Packed, starts: [Int], legs: [Int], leg: Int, steps: Int) -> Bool {
  0 <= leg < legs.size
    and leg < starts.size
    and legs[leg] == walk(next, starts[leg], steps)
    and steps < cycle_length(next, starts[leg])
}
