const limit = 2 * block_size + 70

// These are on both sides of the edges of words and blocks.
const edge_keys: List<Size> = [0, 1, 63, 64, 2047, 2048, 2049, 4095, 4096, limit - 1]

type Step = put(u8, u16) | remove(u8)

test "a SparseMap agrees with a Map" (steps: List<Step>) {
  var map = SparseMap.new(limit), model = Map<Size, Size>()
  for step in steps {
    match step {
      :put(pick, number) => {
        (key, value) = (edge_keys[Int(pick) % edge_keys.size], Int(number) % limit)
        map.put(key, value)
        model[key] = value
      }
      :remove(pick) => {
        key = edge_keys[Int(pick) % edge_keys.size]
        map.remove(key)
        _ = model.swap_remove(key)
      }
    }

    expect map.count() == model.size
    expect edge_keys.all(key => map.has(key) == model.has(key))
    expect model.all((key, value) => map.get(key) == value)
  }
}

test "every key can have a value, and removing them gives the room back" {
  var map = SparseMap.new(limit)
  empty_bytes = map.memory_bytes(limit)
  for key in reverse 0..limit { map.put(key, limit - 1 - key) }
  for key in 0..limit {
    expect map.get(key) == limit - 1 - key
    map.remove(key)
  }

  expect map.count() == 0 and map.memory_bytes(limit) == empty_bytes
}

test "a map that's made from its keys is like one that they were put in" {
  var grown = SparseMap.new(limit)
  for key in edge_keys { grown.put(key, 0) }
  map = SparseMap.zeros(grown.keys)
  expect map.count() == edge_keys.size and edge_keys.all(key => map.get(key) == 0)
  expect map.memory_bytes(limit) == grown.memory_bytes(limit)
}
