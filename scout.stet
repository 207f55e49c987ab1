// Speeds up a walk around the cycles of a mapping that's too large for the processor's cache.
//
// Each step of such a walk has to wait for memory before it knows where the next one is. So every
// 32nd position is a landmark, and a table says which landmark each one leads to. With that, the
// legs that lie ahead can be walked side by side, which brings them into the cache for about the
// time of one. The walk itself still reads the mapping, so its answers don't depend on any of this.

import ./packed { Packed }

const landmark_every = 32
const legs_per_batch = 128

// A smaller mapping takes at most 2.5 MB, so it's in the cache already.
const min_scouted_size = 1 << 20

pub type Scout {
  next_landmark: Packed,  // This is empty if the mapping isn't worth scouting.
  cycle_start: Size = 0,  // The first landmark that the walk passed on this cycle.
  legs_ahead: Size = 0,
  next_batch: Size = 0,
}

pub fn Scout.new(next: Packed, min_size: Size = min_scouted_size) -> Scout {
  count = if next.size < min_size { 0 } else { next.size.ceil_div(landmark_every) }
  var next_landmark = Packed.zeros(count, packed.width_below(count))
  for first in 0..count by legs_per_batch {
    var legs =
      List.filled_by(min(legs_per_batch, count - first), i => Size((first + i) * landmark_every))
    walk_legs(next, edit legs)
    for i, end in legs { next_landmark.set(first + i, end / landmark_every) }
  }

  Scout { next_landmark }
}

// A walk calls this once for each position of a cycle, in order.
pub inline fn Scout.pass(edit self, next: Packed, position: Size) {
  if position % landmark_every != 0 or @next_landmark.size == 0 { return }
  if @legs_ahead == 0 { @walk_batch(next, position / landmark_every) }
  @legs_ahead -= 1
}

fn Scout.walk_batch(edit self, next: Packed, landmark: Size) {
  claim @legs_ahead > 0

  if landmark != @next_batch { @cycle_start = landmark }
  var legs = List<Size>(), ahead = landmark
  loop {
    legs.push(ahead * landmark_every)
    ahead = @next_landmark.get(ahead)
    if ahead == @cycle_start or legs.size == legs_per_batch { break }
  }

  walk_legs(next, edit legs)
  (@legs_ahead, @next_batch) = (legs.size, ahead)
}

// Replaces each position with the first landmark that it leads to, taking a step of each in turn.
fn walk_legs(next: Packed, edit legs: [Size]) {
  var unfinished = [u8(0); legs_per_batch], count = legs.size
  for leg in 0..count { unfinished[leg] = u8(leg) }
  while count > 0 {
    var kept = 0
    for i in 0..count {
      leg = unfinished[i]
      at = next.get(legs[leg])
      next.prefetch(at)
      legs[leg] = at
      unfinished[kept] = leg
      kept += Int(at % landmark_every != 0)
    }

    count = kept
  }
}
