# Reviews

## 2027-01-08, at a0552f4
**No bug found.**

### What I tried
- 2,500 drawn histories of adds, drops, swaps, compositions and reloads, against plain lists in Python.
  Sizes ran from 0 to over 6,144, with many at the edge of a word, a power of two or a block. Spacings
  included 1, the size, one either side of it, and 2^56. Lookups, steps, cycles and `apply` all agreed.
- A reader and a writer made from FORMAT.md alone. The reader accepted every save of those histories.
  On 50,000 saves that were good, forged, cut, doubled or damaged in several ways at once, `load` and
  `from_bytes` both gave its verdict.
- Sixteen shapes of ten million items, such as rotations, a transpose, cycles of 15, 16 and 17, and one
  cycle that visits every 32nd position first. No call was slow on any of them.
- The process's memory while building, swapping, adding and dropping, up to a hundred million items,
  and while loading 2^24. Dropping to a tenth of a hundred million took it from 435 MB to 39 MB.
- README's examples in a program that adds the package. Such a program also ran with closures that keep
  state or fail, and with lists of records, NaNs and borrowed text. It could be released under
  `must only panic explicitly`, and could prove `claim never panics` on its own functions.

### For the owner to decide
None of these is counted as a bug, but each could hurt a user.
1. **A drop can run a program out of memory.** NOTES.md already asks about this. With a limit of one
   and a half times what 8,000,000 items hold, 1,000,000 drops succeed, and the next one stops the task.
   At about ninety million items, the process went from 435 MB to a peak of 744 MB. A user who drops
   items because memory is short is the likeliest to meet it.
2. **`load` never returns if its closure marks the end with an empty piece,** as many read calls do.
   README names this gap. After a whole good save, it asked 100,000,000 more times, until I returned
   none. Empty pieces have to be allowed, but a long run of them could be refused.
3. **A save chooses its own spacing, and so what each lookup costs.** README says that the bytes needn't
   be trusted. Ten million shuffled items load at spacing 2^56, and then one `backward` took 0.2 s and
   one `drop` 1.5 s, against 3 µs and 0.3 ms at spacing 16. A program that loads a stranger's save has
   to check `spacing()`, and README doesn't tell it to.
4. **Loading can be slower than building at the default spacing,** if the cycles are tiny. For a hundred
   million items, the reversal builds in 1.6 s and loads in 2.2 s, and the identity takes 1.8 s and
   2.1 s. A shuffle takes 10.6 s and 5.9 s. README's only exception is a huge cycle with few shortcuts.
5. **The allocator's spare room shows at spacings 3 and 4 too.** README warns of it at 1 and 2, and only
   while building. With 2^24 shuffled items, the process held 17 to 18% more than `memory_bytes()` once
   they were built. At spacing 4, it held 28% more after four million swaps.

### What's called proved
- `load`'s claims are about `ask_for_piece`, and none ties that helper to the user's closure. In a copy,
  I made it treat an empty piece as the end. `stet prove` still passed, though a good save in pieces was
  refused as cut short. A test caught it. So README should call that step only tested.
- README's rule that no call panics leaves out the spacing. A spacing of 0 panics.

## 2027-01-08, a second review, at 4fe45b2
**One small bug, about memory.** I saw no wrong answer and no lost data.

### Bug: building borrows more memory than README says
- **Input.** `Permutation.from_fn(n, i => (i + n - 1000) % n)` with `n = 10_000_000`, at the default
  spacing, inside `tasks.isolated` with a memory limit of 37,148,512 bytes. That's its `memory_bytes()`
  and three bits an item, which is the allowance that test/memory.stet gives.
- **Right answer.** It's built. README says that building borrows "two or three more bits for each
  item", and makes an exception only for spacings 1 and 2.
- **What it did.** The task was stopped for lack of memory. It fits with 3.4 bits an item.

Ordinary shuffles meet it too. With the same allowance, and the list held outside the task, `from_list`
was stopped on all 43 that I tried: 20 of 2,097,252 items, 20 of ten million and 3 of a hundred million.
`p.then(p)` was stopped on 41 of them. The worst that I measured needed about 4 bits an item. With no
limit, building a hundred million shuffled items raised the process's peak by 440 MB, where README's
figures allow 411 MB. That's 5.3 bits an item, and the process still held 438 MB of it on return.

### What else I tried
- The memory that loading, `each_cycle` and `apply` borrow, on nine permutations at each of three sizes.
  All stayed under three bits an item. So did the process, loading a hundred million from a file.
- Real files and pipes: a save piped through two loaders, two saves joined or spliced, endless bytes
  after one, a link, two writers at once, and a file replaced or overwritten while it was loaded. Each
  load succeeded with one of the saves, or was refused for a fitting reason.
- Eight tasks that add, swap and drop on one shared permutation, and save copies of it through a closure
  that waits. 700 frozen versions kept for undo, and `==` inside records, tuples and lists. All were
  right. Changing a permutation from its own `save` or `each_cycle` closure doesn't compile.
- Each call that takes an index, with -1, the largest Int and the item that was just dropped. All panic,
  as README says.
- The package's tests as Wasm, where 90 passed and 4 don't apply, and eight of them as JavaScript, which
  passed. The whole set hadn't finished as JavaScript after 280 s. `stet release` passes.

### For the owner to decide
1. **`memory_bytes()` and `shortcut_count()` take time in proportion to the size,** and README doesn't
   say so. At a hundred million items, a call takes 48 µs and 0.7 ms. So growing an empty permutation by
   `while p.memory_bytes() < 100_000_000 { p.add() }` took about three minutes, where thirty million
   adds alone take 1 s. I didn't count it, since these two may be meant only for occasional reports.
2. **`cycles()` can take 19 times the permutation's memory.** On the identity of ten million items, which
   holds 32 MB, the process reached 603 MB. That's the answer's own size, but README's only figure for
   listing cycles is the two or three bits that it borrows. `each_cycle` avoids it.
