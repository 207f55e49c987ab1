// Saves a permutation to a file and loads it again, a piece at a time, so that the whole save is
// never in memory. To try it, run `stet run demo/files.stet`.

import io
import ../permutation { BadSave, Permutation }

// The most steps that this program is willing to wait for a lookup.
const max_spacing = 64

data SpacingTooWide { spacing: Int }

// The file keeps its old contents unless the whole save is written.
fn save_to_file(order: Permutation, path: Path) { io.save_with(path, add => order.save(add)) }

fn load_from_file(path: Path) -> Permutation {
  // Whoever wrote the file, no lookup is slow.
  claim if succeeds {
    every position in 0..result.size() { result.backward_steps(position) <= max_spacing }
  }

  var file = io.reader(path)
  loaded = Permutation.load(() => file.next())
  if loaded.spacing() > max_spacing { fail SpacingTooWide { spacing: loaded.spacing() } }
  loaded
}

fn main() {
  var order = Permutation.from_fn(100_000, item => (item + 1) % 100_000)
  order.swap(0, 5)

  io.with_temp_folder(folder => {
    path: Path = "{folder}/order.perm"
    save_to_file(order, path)
    Console.print("Saved {io.open(path).size()} bytes")

    loaded = load_from_file(path)
    Console.print("The loaded one is equal: {loaded == order}")
    Console.print("Item {loaded.backward(1)} came to position 1")

    io.open_to_write(path).resize(1000)
    _ = load_from_file(path) catch BadSave(problem) {
      Console.print("Part of the file is refused: {problem}")
    }
  })
}
