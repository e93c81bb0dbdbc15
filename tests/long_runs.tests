// Series of calls on runs that are far too long to expand.

import runpack { from_bytes, pack }
import ./model { noise }
import ./raw { Raw }

test "no call expands a long run of either kind that lies between other stretches" {
  step = each(0, 1, 6)
  var run = pack(List.filled_by(256, i => u8.wrap(8 + step * i)))
  for _ in 0..42 { run = run.join(run) }
  length = 1 << 50
  joined = pack(noise(5)).join(run).join(pack(noise(5)))
  whole = from_bytes<u8>(joined.to_bytes(), length + 10)
  expect whole.count(8) == length / 256 * step.gcd(256)
  expect whole.get(length + 4) == u8.wrap(8 - step)

  inner = try whole.slice(1, length + 9)
  var reader = inner.reader()
  expect reader.next() == 200 and reader.skip(length + 3) == length + 3
  expect (copy reader).list() == noise(4)
}

// If any of these calls stepped through the run, the test would reach its time limit.
fn check_long_run<n>(first: u64, step: u64) {
  if n > 1 { check_long_run<n - 1>(first, step) }

  mask = u64.max_value() >> (64 - 8 * n)
  length = 1 << 50
  bytes = model.saved_run(n, length, first & mask, step & mask)
  run = from_bytes<Raw<n>>(bytes, length)
  expect from_bytes<Raw<n>>(bytes, length - 1) fails :over_limit(_)

  // The run comes back to its first code after each 2^period_bits values.
  period_bits = max(8 * n - step.trailing_zeros(), 0)
  expect run.count(Raw<n> { code: first & mask }) == 1 << max(50 - period_bits, 0)

  last = Raw<n> { code: (first +% step *% u64(length - 1)) & mask }
  joined = (run.slice(1, length) else panic("the range is inside")).join(run)
  expect joined.get(length - 2) == last

  var reader = joined.reader()
  expect reader.next() == Raw<n> { code: (first +% step) & mask }
  reader.skip(2 * length - 3)
  expect reader.next() == last and reader.next() is none
}

test "at every width, no call expands a long run, whatever its step" (first: u64, any_step: u64) {
  step = each(u64(0), any_step, 0 -% any_step)
  check_long_run<8>(first, step)
}
