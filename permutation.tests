test "a list is accepted as it was given" {
  list: List<Int> = each([], [0], [1, 0], [2, 0, 1, 4, 3])
  order = Permutation.from_list(list)
  expect order.size() == list.size and order.to_list() == list
}

test "a repeated or missing position is named" {
  expect Permutation.from_list([0, 2, 2]) fails :repeated(2)
  expect Permutation.from_list([3, 1, 3, 1]) fails :repeated(3)
  expect Permutation.from_list([9, 1, 1]) fails :repeated(1)
  expect Permutation.from_list([1, 2, 3]) fails :missing(0)
  expect Permutation.from_list([0, -1, 2]) fails :missing(1)
  expect Permutation.from_list([0, 7, 7]) fails :missing(1)
  expect Permutation.from_list([0, Int.max_value(), Int.min_value()]) fails :missing(1)
}

expect "{NotAPermutation.repeated(4)}" == "position 4 is repeated"
expect "{NotAPermutation.missing(0)}" == "position 0 is missing"

test "every short list is refused unless it has each position once" {
  for size in 0..=4 {
    // Each digit in base 6 is an entry from -1 to 4.
    for code in 0..6.pow(size) {
      list = List.filled_by(size, place => code / 6.pow(place) % 6 - 1)
      order = Permutation.from_list(list) catch problem {
        match problem {
          :repeated(position) => expect list.count(entry => entry == position) > 1
          :missing(position) => expect position < size and not list.has(position)
        }

        continue
      }

      expect list.sorted() == List.filled_by(size, i => i)
      expect order.to_list() == list
    }
  }
}

test "from_fn asks for each item once, in order" {
  var asked = List<Int>()
  order = Permutation.from_fn(4, item => {
    asked.push(item)
    3 - item
  })

  expect asked == [0, 1, 2, 3] and order.to_list() == [3, 2, 1, 0]
}

data ReadFailed {}

test "from_fn passes on its source's failure" {
  expect Permutation.from_fn(4, item => if item < 2 {
    item
  } else {
    fail ReadFailed {}
  }) fails ReadFailed {}
}
