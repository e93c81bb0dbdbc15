# Notes

## Open questions about the spec
None.

## Rules that must always hold
1. I get back exactly the values that I packed or that a writer accepted, in order. That's also so
   after compacting them, and after saving and loading them within my limit, whether as one sequence
   or as several laid end to end.
2. No division into repeats, steps and literals is smaller than a fresh encoding, a writer's result
   or a compacted sequence.
3. Skipping, counting, slicing and joining give what they would give on my plain list.
4. Skipping, counting, slicing, joining, writing and compacting never expand a run, so a run of a
   trillion values costs no more than one of ten.
5. Input that stands for more values than my limit is refused before any value is produced.
6. Damaged or hostile bytes never crash or hang my program.
7. Input that ends partway through a part is refused. Whenever loading parts is refused, I'm told the
   byte where the refused part begins, and the bytes before it load under the same limit.
8. README.md's hourly example never loses an hour that it saved. Its bytes are in the log or were
   set aside, even if the example is killed while it recovers.

## Other rules
- Between divisions of equal size, either will do.
- Two values are the same if their codes are, so `count` tells 0.0 from -0.0, and can count a NaN.
- Every NaN is packed with the same code, since Stet has only one. Any other NaN pattern in loaded
  bytes is an unknown code. To read those, load them as u32 or u64.
- A reader that fails on an unknown code has moved past that value, and can go on.
- Skipping past the end stops at the end, and `skip` returns how many values it passed.
- Of a list's codes that are too wide, the first is reported.
- A writer's step may reach a code that stands for nothing, which is kept.
- Later writing doesn't change a result that was already taken.
- Loading accepts input that's larger than it need be, such as padded varints.
- A part is counted toward the limit only once it has passed its own check, so a half-written part
  is damaged even if it would have taken the log over the limit.
- The count in `PartOverLimit` may be over 2^56.
- An unknown code in a part is reported with its position in the whole sequence.
- Loading parts takes memory in proportion to the bytes, however many parts there are.
