// Times each call on a random permutation. Its arguments are the size and the spacing.

import random
import streams
import ../permutation { Count, Permutation, Spacing }

const lookups = 200_000

// A mapping that looks random and needs no table: it scrambles a number's bits, and does so again
// until the result is in range.
fn scramble(item: Int, size: Count) -> Int {
  bits = u64(size).bit_width()
  mask = (u64(1) << bits) - 1
  var number = u64(item)
  loop {
    for _ in 0..3 {
      number = (number *% 0x9e37_79b9_7f4a_7c15 +% 1) & mask
      number ^= number >> (bits / 2 + 1)
    }

    if number < u64(size) { return Int(number) }
  }
}

fn timed<T, E>(name: Str, count: Int, unit: Str, work: fn() -> T fails E) -> T fails E {
  start = Clock.monotonic()
  answer = work()
  nanoseconds = (Clock.monotonic() - start).float_seconds() * 1e9 / F64(count)
  Console.print("{name.pad_end(11)}{nanoseconds.to_fixed(1).pad_start(8)} ns per {unit}")
  answer
}

fn print_memory(order: Permutation) {
  bits = F64(order.memory_bytes()) * 8.0 / F64(order.size())
  Console.print(
    "{bits.to_fixed(2)} bits per item, with {order.shortcut_count().with_commas()} shortcuts"
  )
}

fn time_saving_and_loading(order: Permutation) {
  bytes = timed("to_bytes", order.size(), "item", () => order.to_bytes())
  _ = timed("from_bytes", order.size(), "item", () => Permutation.from_bytes(bytes))
  var at: Size = 0
  _ = timed(
    "load",
    order.size(),
    "item",
    () => Permutation.load(() => streams.next_from(bytes, edit at)),
  )
}

// The size goes up by a quarter, and comes down again and is trimmed. Then shuffled items go.
fn time_adding_and_dropping(edit order: Permutation) {
  count = order.size().ceil_div(4)
  time_each("add", count, () => { order.add() })
  time_each("drop added", count, () => { order.drop() })
  _ = timed("to_bytes", order.size(), "item", () => order.to_bytes())
  timed("trim", order.size(), "item", () => order.trim())
  time_each("drop", min(count, lookups), () => { order.drop() })
  print_memory(order)
}

// It reads the clock once in a hundred calls, which is enough to see the slow ones.
fn time_each(name: Str, count: Int, call: fn()) {
  var slowest = 0s
  timed(
    name,
    count,
    "call",
    () => for done in 0..count by 100 {
      start = Clock.monotonic()
      for _ in done..min(done + 100, count) { call() }
      slowest = max(slowest, Clock.monotonic() - start)
    },
  )

  Console.print("  the slowest hundred took {slowest}")
}

fn run(size: Count, spacing: Spacing) {
  var rng = random.new(1), checksum = 0
  var order = timed(
    "from_fn",
    size,
    "item",
    () => Permutation.from_fn(size, item => scramble(item, size), spacing),
  )
  print_memory(order)
  time_saving_and_loading(order)
  timed(
    "forward",
    lookups,
    "call",
    () => for _ in 0..lookups { checksum ^= order.forward(rng.below(size)) },
  )
  timed(
    "backward",
    lookups,
    "call",
    () => for _ in 0..lookups { checksum ^= order.backward(rng.below(size)) },
  )
  timed(
    "swap",
    lookups,
    "call",
    () => for _ in 0..lookups { order.swap(rng.below(size), rng.below(size)) },
  )
  print_memory(order)
  checksum ^= timed("then", size, "item", () => order.then(order).shortcut_count())
  timed("each_cycle", size, "item", () => order.each_cycle((_, length) => { checksum ^= length }))

  var items = List.filled_by(size, item => u32.wrap(item))
  timed("apply", size, "item", () => order.apply(edit items))
  timed("undo", size, "item", () => order.undo(edit items))
  time_adding_and_dropping(edit order)
  Console.print("checksum {checksum ^ Int(items[size - 1])}")
}

fn main() -> u8 {
  if Env.args().map(arg => arg.to_int()) is [some(size), some(spacing)]
      and size > 0
      and Count.of(size) is some(count)
      and Spacing.of(spacing) is some(steps) {
    run(count, steps)
    return 0
  }

  Log.line("usage: bench SIZE SPACING")
  2
}
