# The format of a saved permutation
This is version 1. It's the same on every machine, and later releases will still load it.

A save is a series of *words*. A word is an unsigned 64-bit number in 8 bytes, lowest byte first.

| Starts at byte | Words | What it holds |
|-|-|-|
| 0 | 1 | The ASCII letters `STETPERM`, which are `53 54 45 54 50 45 52 4d`. |
| 8 | 1 | The version, which is 1. Any later version will start with the same two fields. |
| 16 | 1 | The size, `n`, from 0 to 2^48. |
| 24 | 1 | The spacing, from 1 to 2^56. |
| 32 | `D = ceil(n * w / 64)` | The destinations. |
| `32 + 8 * D` | `M = ceil(n / 64)` | The marks, which say where the shortcuts are. |
| `32 + 8 * (D + M)` | 1 | The checksum. Nothing follows it. |

`w` is the fewest bits that can hold `n - 1`, or 0 if `n` is 0 or 1. So it's 8 for 256 items, and 9
for 257.

The destinations and the marks are each a row of bits. Bit `k` of a row is in its byte `floor(k / 8)`,
where it's worth `2^(k mod 8)`. Each row is padded to a whole word with bits that must be 0.

- **Destinations.** The position that item `i` goes to is in the `w` bits from bit `i * w`, lowest bit
  first. Each position below `n` must appear exactly once.
- **Marks.** Bit `p` is 1 if position `p` has a shortcut. Where it leads isn't saved, since that's
  always the shortcut before it on its cycle, or itself if it's the only one.
- **Checksum.** The CRC-32 of all the bytes before it, so its four high bytes are 0. It's the CRC of
  zlib, gzip and PNG: the polynomial is `0xedb88320`, lowest bit first, and the register starts as
  `0xffffffff` and is inverted at the end. For the text `123456789` it's `0xcbf43926`.

## Where the shortcuts may be
A step leads from a position to its destination, and a cycle is the loop that such steps make.
- A cycle that's shorter than the spacing must have no shortcuts, and any other must have at least one.
- From each shortcut to the next on its cycle, or back to itself if it's the only one, there must be
  at most `spacing` steps, and at least `ceil(spacing / 2)`.

To meet that rule on a cycle of length `L >= spacing`, a writer can let `k = ceil(L / spacing)`, start
anywhere, and mark the position that's `floor(j * L / k)` steps on, for each `j` from 0 to `k - 1`.

## What a reader refuses
It gives the first of these reasons that applies.

| If | The reason is |
|-|-|
| Any of the first 8 bytes is there and is wrong | `:not_a_save` |
| The version is all there and isn't 1 | `:unknown_version(version)` |
| The size or the spacing is all there and is out of range | `:damaged` |
| The bytes end before the checksum does | `:cut_short` |
| The checksum is wrong, or a bit of padding is 1 | `:damaged` |
| A position is repeated or missing | `:repeated(position)` or `:missing(position)`, as for a list |
| The shortcuts break the rule above | `:damaged` |
| More bytes follow the checksum | `:trailing_bytes` |

## An example
This is `[2, 0, 1, 3]` at spacing 2.

    53 54 45 54 50 45 52 4d   STETPERM
    01 00 00 00 00 00 00 00   version 1
    04 00 00 00 00 00 00 00   4 items, so w is 2
    02 00 00 00 00 00 00 00   spacing 2
    d2 00 00 00 00 00 00 00   11 01 00 10 in binary, which from the right is 2, 0, 1, 3
    03 00 00 00 00 00 00 00   shortcuts at positions 0 and 1
    75 c0 d2 1f 00 00 00 00   the checksum
