# Reviews

## 2027-01-07, at fa9b9ad
No bug was found in the package's calls. One was found in README.md's example of saving by the hour.

### Bug: the hourly example loses the hours that it says it keeps
**Input.** Build the program under "Saving by the hour" as it's written, and in an empty folder:
1. Run it 100 times. pump.log has 300 hours in 2,700 bytes.
2. Flip one bit in the second hour: change the byte at offset 13 from `70` to `71`. Run it again.
   pump.log is cut to its first hour, and pump.damaged has the other 2,691 bytes.
3. Leave a half-written hour, as a crash would, by `truncate -s -1 pump.log`. Run it again.

**Right answer.** The 298 undamaged hours that step 2 cut off are still in some file. The example
says "In case it's more, what's cut off is kept", and users will copy it.

**What it did.** pump.damaged has only the 8 bytes from step 3, and those 298 hours are gone. Both
runs exited with 0, and neither said that anything had been cut.

### For the owner to decide
Each of these was seen, and none breaks a stated rule.
- **Damage can load as other values, since there's no checksum.** The u8s 3, 200, 90, 17, 250, 41 cut
  to `01 06 16 03 c8`, and then the part `01 03 08 09`, load as 3, 200, 1, 3, 8, 9. An hour of u32s
  whose last bytes a crash left as zeros, `04 90 1c bc 70 00 00 00 00`, loads as 3,600 zeros.
- **Some crashes leave a log with no hint of where to cut it.** Nine zero bytes after whole hours are
  refused as "a width of 0", with no offset, so the hourly example then fails at every start. A
  half-written noisy hour with more hours after it was refused without an offset in 40,993 of 41,160
  cuts, and at a byte beyond that hour's start in 147 more.
- **The hourly example is only safe for one program at a time,** and README.md doesn't say so. Four
  copies that ran at once saved 2,400 hours, and pump.log ended with 2,332.
- **The limit is on all of the parts together,** as NOTES.md asks about. Its message can understate
  the log: three parts of 3 with a limit of 5 give "there are 6 packed values".
- **Saved bytes don't record their type.** The F32 1.0 loads as the u32 1065353216.
- **`unpack` can end the program.** With `max_values: max_size`, as in README.md's live log, the 14
  bytes of a trillion sevens load, and unpacking them runs out of memory. A negative `skip` panics.
- **`count` misses stand-ins.** If `from_code` reads unknown codes as `:other`, then `01 03 08 05`
  unpacks as three of them, and `count(:other)` is 0.

### What was tried
- About 280,000 calls from an outside program, at all eight widths, against a separate decoder and a
  quadratic search for the smallest size: packing, writing, compacting, slicing, joining, appending
  a sequence to itself, counting, skipping and both ways of loading. They had runs of up to 2^50,
  counts at the edges of header sizes, padded varints, and parts that were cut, changed, repeated or
  followed by zeros. Every answer and every refusal's message agreed.
- NaNs, signed zeros, the extreme Ints as values, steps and counts, and a writer of 2^56 values.
- Loading, compacting and writing one and four million repeats of seven patterns of parts, some
  after a 20 MB literal. Times grew about in proportion. A noisy year in 8,760 parts loaded in 27 ms.
- README.md's three programs print what it says. The hourly one also recovers through a link.

## 2027-01-07, at a5d66c8
A second review, of what the first didn't try. No new bug was found. The bug above, in the hourly
example, is still there, and its steps give the same result.

### For the owner to decide
Each of these was seen in the program under "Saving by the hour", and none breaks a stated rule.
- **It stops saving after 366 days,** and README.md doesn't say what to do then. After 2,928 runs
  the log is at its limit. The next run saves one more hour, and every later one fails at its start
  with "there are 31626000 packed values, but max_values is 31622400". The log, of 79 KB, is intact,
  but the program can't read any of it until its limit is raised.
- **Damage can look like that full log.** In a log of 300 hours, change the byte at offset 11 from
  `1c` to `9c`. It fails with "there are 235871264 packed values", and gives no offset to cut at.
- **Recovery makes private readings public.** If pump.log has mode 600, what's cut off goes to a new
  pump.damaged with mode 644, under the usual umask.

### What was tried
- Other builds. 33,000 random logs of 11 types gave the same bytes, values and messages in native,
  development, JavaScript and Wasm builds. They had runs of up to 2^56 values, and were written,
  sliced, joined, compacted, counted, skipped, and loaded from whole and changed parts.
- A user's project, through `stet add`, `stet release` and `stet prove deps`. It had a type that owns
  text, a type with one value, a sequence packed at build time, a copied reader, and one writer that
  200 tasks shared.
- Time and memory of `pack` and a writer on 20 million values of eight shapes, such as floats, many
  ties, jittery timestamps and runs of 33. They're in line with README.md's figures.
- 200,000 each of short slices, new readers, joins, appends and refused writes, on one and on 16
  million values. None took over 0.3 s. A literal that was appended past 2^26 values, where its
  header grows, stayed exact and smallest.
- The hourly example with each bit of one hour flipped, with a log cut at each byte of six hours, and
  with saves that failed partway at a limit on the file's size. It recovered from every cut and
  failed save with all of its whole hours.
