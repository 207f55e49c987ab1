// A program that uses the package. Runners are stored in the order that they signed up, and one
// permutation maps between that and their finishing places.

import ../permutation { Permutation }

fn main() {
  var runners: List<Text> = ["Ada", "Bo", "Cy", "Di", "Eve"]
  var times: List<Text> = ["41:07", "38:52", "44:30", "47:15", "39:48"]

  // Ada came third, Bo came first, and so on. Places count from 0.
  var places = Permutation.from_list([2, 0, 3, 4, 1])
  Console.print("Ada came in place {places.forward(0) + 1}")
  Console.print("The winner is {runners[places.backward(0)]}")
  Console.print("The cycles are {places.cycles()}")

  // Bo and Eve had each other's timing chips.
  places.swap(1, 4)
  times.swap(1, 4)
  Console.print("After an appeal, the winner is {runners[places.backward(0)]}")
  places.each_cycle((start, length) => Console.print("A cycle of {length} starts at {start}"))

  // Prizes are announced from last place to first.
  last_first = Permutation.from_fn(5, place => 4 - place)
  announcements = places.then(last_first)
  announcements.apply(edit runners)
  announcements.apply(edit times)
  for i, runner in runners { Console.print("  {times[i]} {runner}") }

  announcements.undo(edit runners)
  Console.print("They signed up as {runners.join(", ")}")

  _ = Permutation.from_list([2, 0, 3, 2, 1]) catch problem {
    Console.print("A mistyped result is refused: {problem}")
  }
}
