// The set of positions that a walk or a check borrows while it runs.

import bitset { BitSet }
import ./packed { Count }

// An empty set that takes one bit for each position below `limit`. One that grew as it was filled
// would double its capacity, and could take two.
pub fn set_with_room(limit: Count) -> BitSet {
  claim every position: Int { not result.has(position) }

  // BitSet has no call to reserve room, but it grows to fit a member, and stays that large when the
  // member goes. This uses `limit` and not the last position, since there may be no positions.
  var set = BitSet.new()
  set.add(limit)
  set.remove(limit)
  set
}
