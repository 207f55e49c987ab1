import random
import ./helpers { pack }
import ./model { cycles_of }
import ./test/lists { counting, rotation, shuffled }

test "a scout knows where each landmark leads, and is never ahead when a cycle ends" {
  var rng = random.new(3)
  list = each(
    shuffled(10_001, edit rng),
    shuffled(33, edit rng),
    rotation(4097),
    counting(70),
    counting(0),
  )
  next = pack(list)
  var scout = Scout.new(next, min_size: 0)
  for cycle in cycles_of(list) {
    landmarks = cycle.filter(position => position % 32 == 0).map(position => position / 32)
    for i, landmark in landmarks {
      expect scout.next_landmark.get(landmark) == landmarks[(i + 1) % landmarks.size]
    }

    for position in cycle { scout.pass(next, position) }
    expect scout.legs_ahead == 0
  }
}

expect Scout.new(pack(rotation(1000))).next_landmark.size == 0
