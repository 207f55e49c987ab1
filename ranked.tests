test "a RankedSet agrees with a list of Bools" (picks: List<u8>) {
  limit = each(1, 63, 64, 65, 192, 200)
  var set = RankedSet.new(limit), model = List.filled(limit, false)
  for pick in picks {
    position = Int(pick) % limit
    set.toggle(position)
    model[position] = not model[position]
  }

  expect List.filled_by(limit, position => set.has(position)) == model
  for from in 0..=limit by 64 {
    for to in from..=limit {
      expect set.count_in(from, to) == model[from..to].count(is_in => is_in)
    }
  }
}

expect RankedSet.new(0).count_in(0, 0) == 0
