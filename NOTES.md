# Notes

## Open questions about the spec
- **Smallest under which costs?** The spec gives no byte format. "Smallest" is taken to mean the
  fewest bytes in this package's own format, over every way to divide the values into stretches.
- **How wide is "fixed-width"?** It's taken to be 1 to 8 whole bytes. A flag in a literal stretch
  takes a byte, and a value of over 64 bits has to be split, or replaced by its number in a table.
- **Is a slice or a join "fresh"?** It's taken not to be, since dividing it again would mean
  expanding it. It's exact, but may be larger than the same values packed afresh.
- **What does the limit count?** Values, and not bytes of memory.

## Rules that must always hold
1. I get back exactly the values that I packed, also after saving and loading them.
2. No other division into repeats, steps and literals is smaller than a fresh encoding.
3. Skipping, counting, slicing and joining give what they would give on my plain list.
4. None of those four expands a run, so a run of a trillion values costs no more than one of ten.
5. Input that stands for more values than my limit is refused before any value is produced.
6. Damaged or hostile bytes never crash or hang my program.

## Other rules
- Two values are the same if their codes are, so `count` tells 0.0 from -0.0, and can count a NaN.
- Every NaN is packed with the same code, since Stet has only one. Any other NaN pattern in loaded
  bytes is an unknown code. To read those, load them as u32 or u64.
- A reader that fails on an unknown code has moved past that value, and can go on.
- Skipping past the end stops at the end, and `skip` returns how many values it passed.
- Loading accepts input that's larger than it need be, such as padded varints, and refuses bytes
  after the last stretch.
- Saved bytes record the width but not the type, so they load as any type of that width.
