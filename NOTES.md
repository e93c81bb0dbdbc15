# Notes

## Open questions about the spec
None.

## Rules that must always hold
1. I get back exactly the values that I packed, also after saving and loading them.
2. No other division into repeats, steps and literals is smaller than a fresh encoding.
3. Skipping, counting, slicing and joining give what they would give on my plain list.
4. None of those four expands a run, so a run of a trillion values costs no more than one of ten.
5. Input that stands for more values than my limit is refused before any value is produced.
6. Damaged or hostile bytes never crash or hang my program.
7. A writer's result holds exactly what it accepted, in order, and compacting changes no value.
8. No division into repeats, steps and literals is smaller than a writer's result or a compacted
   sequence.
9. Neither writing nor compacting expands a run.
10. Sequences that I saved and laid end to end load as exactly their values, in order, if together
    they're within my limit.
11. Input that ends partway through a part is refused.
12. README.md's hourly example never loses an hour that it saved. Its bytes are in the log or were
    set aside, even if the example is killed while it recovers.
13. Whenever loading parts is refused, I'm told the byte where the refused part begins, and the bytes
    before it load under the same limit.

## Other rules
- Smallest is by this package's own format. Between divisions of equal size, either will do.
- Widths are 1 to 8 whole bytes.
- Slices, joins and appends are exact, but needn't be smallest.
- The limit counts values, and is given only on loading.
- A user's mapping is trusted.
- There's no checksum.
- Two values are the same if their codes are, so `count` tells 0.0 from -0.0, and can count a NaN.
- Every NaN is packed with the same code, since Stet has only one. Any other NaN pattern in loaded
  bytes is an unknown code. To read those, load them as u32 or u64.
- A reader that fails on an unknown code has moved past that value, and can go on.
- Skipping past the end stops at the end, and `skip` returns how many values it passed.
- Loading accepts input that's larger than it need be, such as padded varints. `from_bytes` refuses
  bytes after the last stretch, and `from_parts` takes them as the next part.
- Saved bytes record the width but not the type, so they load as any type of that width.
- A writer refuses a negative count, a given value whose code is too wide, and anything that would
  take it past 2^56 values. A refused call adds nothing, and a count of zero is never refused.
- A call with several of those faults is refused for its count or its length, and not for its code,
  whose position might lie beyond 2^56. Of a list's wide codes, the first is reported.
- A writer's step is added to the code, and wraps at the width. A code that stands for nothing,
  whether a step reached it or a packed sequence held it, is kept, and is reported when it's read.
- Taking a result leaves the writer as it was, and later writing doesn't change that result.
- A writer's memory, and the time to take a result, grow with that result's saved size.
- Loading parts gives the bytes that joining them in order would. No bytes are an empty sequence,
  and an empty part may come anywhere.
- Each part is checked as if it were alone, and only then counted toward the limit. The first that
  fails either check refuses the whole input, so a half-written part is damaged even if it would have
  taken the log over the limit.
- `PartOverLimit` counts the values up to the end of the refused part, which may be over 2^56.
- An unknown code in a part is reported when it's read, with its position in the whole sequence.
- Loading parts takes time and memory in proportion to the bytes, however many parts there are.
