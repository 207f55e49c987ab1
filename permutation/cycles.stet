// Listing a permutation's cycles.

part of permutation

// The positions that the mapping leads through from `start`, until it comes back there.
pub fn Permutation.cycle_from(self, start: Int) -> List<Int> {
  require 0 <= start < @size()
  claim never panics
  claim terminates
  claim result.size > 0 and result[0] == start
  claim every i, position in result { 0 <= position < @size() and (i == 0 or position != start) }
  claim every i in 1..result.size { @forward(result[i - 1]) == result[i] }
  claim @forward(result[result.size - 1]) == start

  var cycle: List<Int> = [start], at = @forward(start)
  proof mapping.walk_comes_back(@destinations, start)
  while at != start {
    invariant 1 <= cycle.size <= cycle_length(@destinations, start)
    invariant at == walk(@destinations, start, cycle.size)
    decreases cycle_length(@destinations, start) - cycle.size

    cycle.push(at)
    at = @forward(at)
  }

  cycle
}

// Every cycle, including those of one item. Each starts at its lowest position, and they're in
// order of those. That takes at least 64 bits for each item, which each_cycle avoids.
pub fn Permutation.cycles(self) -> List<List<Int>> {
  claim never panics
  claim terminates
  claim every position in 0..@size() { result.sum(cycle => cycle.count_of(position)) == 1 }
  claim every cycle in result { @is_cycle_from_lowest(cycle) }
  claim every i in 1..result.size {
    result[i - 1].first() is some(a) and result[i].first() is some(b) and a < b
  }

  var cycles = List<List<Int>>(), tour = Tour.new(@destinations)
  proof mapping.cycles_start_lowest(@destinations)
  for start in 0..@size() {
    invariant tour.has_cycles_below(@destinations, start)
    invariant every position in 0..@size() {
      cycles.sum(cycle => cycle.count_of(position))
        == Int(cycle_of(@destinations, position) < start)
    }

    invariant every cycle in cycles {
      @is_cycle_from_lowest(cycle) and cycle.size > 0 and cycle[0] < start
    }

    if tour.has_passed(start) { continue }
    var cycle = List<Int>()
    _ = tour.go_around(@destinations, start, (steps, position) => {
      // The list is the walk so far.
      invariant cycle.size == steps
        and every i, earlier in cycle { earlier == walk(@destinations, start, i) }

      cycle.push(position)
    })

    proof lap_is_a_cycle(self, start, cycle)
    cycles.push(cycle)
  }

  cycles
}

// Calls `visit` with each cycle's lowest position and its length, lowest first, until it fails. It
// needs about two bits of scratch space for each item.
pub fn Permutation.each_cycle<E>(self, visit: fn(Size, Size) fails E) fails E {
  claim before report_cycle(start, length, _) {
    start < @size() and start == @cycle_start(start) and length == @cycle_length(start)
  }

  claim before report_cycle(start, _, _) {
    every report_cycle(earlier, _, _) returned _ { earlier < start }
  }

  claim if succeeds {
    every start in 0..@size() {
      start != @cycle_start(start) or report_cycle(start, _, _) returned _
    }
  }

  var tour = Tour.new(@destinations)
  proof mapping.cycles_start_lowest(@destinations)
  for start in 0..@size() {
    invariant tour.has_cycles_below(@destinations, start)

    if tour.has_passed(start) { continue }
    report_cycle(start, tour.go_around(@destinations, start, (_, _) => {}), visit)
  }
}

// each_cycle calls its closure through this, so that its claims can name those calls.
inline fn report_cycle<E>(start: Size, length: Size, visit: fn(Size, Size) fails E) fails E {
  visit(start, length)
}

// Each position leads to the next, and the last leads back to the first, which is the lowest.
pub spec fn Permutation.is_cycle_from_lowest(self, cycle: [Int]) -> Bool {
  opaque

  cycle.size > 0
    and (every position in cycle { 0 <= position < @size() })
    and (every i in 1..cycle.size { @forward(cycle[i - 1]) == cycle[i] and cycle[0] < cycle[i] })
    and @forward(cycle[cycle.size - 1]) == cycle[0]
}

// The lowest position that the mapping leads to from this one, in any number of steps.
pub spec fn Permutation.cycle_start(self, position: Int) -> Int {
  cycle_of(@destinations, position)
}

// The fewest steps that bring a position back to itself.
pub spec fn Permutation.cycle_length(self, position: Int) -> Int {
  cycle_length(@destinations, position)
}
