# Notes

## Open questions about the spec
- **Smallest under which costs?** The spec gives no byte format. "Smallest" is taken to mean the
  fewest bytes in this package's own format, over every way to divide the values into stretches.
- **How wide is "fixed-width"?** It's taken to be 1 to 8 whole bytes. A flag in a literal stretch
  takes a byte, and a value of over 64 bits has to be split, or replaced by its number in a table.
- **Is a slice or a join "fresh"?** It's taken not to be, since dividing it again would mean
  expanding it. It's exact, but may be far larger than the same values packed afresh. Two noisy u32s
  and a million equal ones take 21 bytes fresh, and 4 MB if they're appended one at a time. A join
  could divide the values near its seam again, which would slow each append.
- **What does the limit count?** Values, and not bytes of memory. Under a limit that's more than
  memory holds, 20 bytes can make `unpack` stop the program. `unpack` could take a limit of its own.
- **What if a user's `from_code` accepts a code that no value has?** It's trusted not to. If it reads
  such a code as a stand-in, `count` misses it. Each read could check the code with `to_code`, but a
  mapping that rounds might then fail on its own saved data.
- **Should all damage be noticed?** It's taken that it needn't. There's no checksum, which would add
  bytes to every encoding, so a changed byte can load as other values.

## Rules that must always hold
1. I get back exactly the values that I packed, also after saving and loading them.
2. No other division into repeats, steps and literals is smaller than a fresh encoding.
3. Skipping, counting, slicing and joining give what they would give on my plain list.
4. None of those four expands a run, so a run of a trillion values costs no more than one of ten.
5. Input that stands for more values than my limit is refused before any value is produced.
6. Damaged or hostile bytes never crash or hang my program.

## Other rules
- Two values are the same if their codes are, so `count` tells 0.0 from -0.0, and can count a NaN.
- Every NaN is packed with the same code, since Stet has only one. Any other NaN pattern in loaded
  bytes is an unknown code. To read those, load them as u32 or u64.
- A reader that fails on an unknown code has moved past that value, and can go on.
- Skipping past the end stops at the end, and `skip` returns how many values it passed.
- Loading accepts input that's larger than it need be, such as padded varints, and refuses bytes
  after the last stretch.
- Saved bytes record the width but not the type, so they load as any type of that width.
