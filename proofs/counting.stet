// Why `occurrences_in_run` gives the number that stepping through the run would.
part of stretch

// Each round of Newton's method squares the error, and so squares any factor of it.
proof fn error_is_squared(odd: u64, guess: u64, factor: u64, rest: u64) {
  require 1 -% odd *% guess == factor *% rest

  claim 1 -% odd *% (guess *% (2 -% odd *% guess)) == (factor *% factor) *% (rest *% rest)

  prove 1 -% odd *% (guess *% (2 -% odd *% guess)) == (1 -% odd *% guess) *% (1 -% odd *% guess)
  prove (factor *% rest) *% (factor *% rest) == (factor *% factor) *% (rest *% rest)
}

proof fn first_error(odd: u64) {
  require odd & 1 == 1

  spec half = odd >> 1
  claim 1 -% odd *% odd == 4 *% (0 -% half *% half -% half)

  prove odd == 2 *% half +% 1 by bits
}

spec fn low_bits(number: u64, bits: Int) -> u64 {
  require 1 <= bits <= 64

  number & (u64.max_value() >> (64 - bits))
}

proof fn shifts_a_product(a: u64, b: u64, shift: Int) {
  require 0 <= shift < 64

  claim (a *% b) <<% shift == (a <<% shift) *% b

  power = u64(1) <<% shift
  shift_multiplies(a, shift)
  shift_multiplies(a *% b, shift)
  factors_swap(a, b, power)
}

proof fn factors_swap(a: u64, b: u64, c: u64) { claim a *% b *% c == a *% c *% b }

proof fn shift_multiplies(a: u64, shift: Int) {
  require 0 <= shift < 64

  claim a <<% shift == a *% (u64(1) <<% shift) by bits
}

proof fn shift_keeps_low_bits(a: u64, b: u64, bits: Int) {
  require 1 <= bits <= 64

  claim (low_bits(a, bits) == low_bits(b, bits)) == (a <<% (64 - bits) == b <<% (64 - bits)) by bits
}

proof fn products_agree(a: u64, b: u64, factor: u64, bits: Int) {
  require 1 <= bits <= 64

  claim if low_bits(a, bits) == low_bits(b, bits) {
    low_bits(a *% factor, bits) == low_bits(b *% factor, bits)
  }

  shift_keeps_low_bits(a, b, bits)
  shift_keeps_low_bits(a *% factor, b *% factor, bits)
  shifts_a_product(a, factor, 64 - bits)
  shifts_a_product(b, factor, 64 - bits)
}

proof fn inverse_cancels(odd: u64, inverted: u64, a: u64) {
  require odd *% inverted == 1

  claim odd *% a *% inverted == a and a *% inverted *% odd == a and a *% odd == odd *% a

  prove odd *% a *% inverted == (odd *% inverted) *% a
  prove a *% inverted *% odd == (odd *% inverted) *% a
}

proof fn inverse_solves(odd: u64, inverted: u64, index: u64, target: u64, bits: Int) {
  require 1 <= bits <= 64, odd *% inverted == 1

  claim (low_bits(odd *% index, bits) == low_bits(target, bits))
    == (low_bits(index, bits) == low_bits(target *% inverted, bits))

  inverse_cancels(odd, inverted, index)
  inverse_cancels(odd, inverted, target)
  products_agree(odd *% index, target, inverted, bits)
  products_agree(index, target *% inverted, odd, bits)
}

proof fn step_splits(step: u64, zeros: Int, width: Width) {
  require 0 < step <= max_code(width), zeros == step.trailing_zeros()

  claim zeros < 8 * width by bits
  claim (step >> zeros) & 1 == 1 and (step >> zeros) <<% zeros == step by bits
}

proof fn mask_shifts(number: u64, zeros: Int, width: Width) {
  require 0 <= zeros < 8 * width

  claim number & (max_code(width) >> zeros) == low_bits(number, 8 * width - zeros) by bits
}

proof fn covers_distance(first: u64, moved: u64, code: u64, width: Width) {
  require code <= max_code(width)

  claim ((first +% moved) & max_code(width) == code)
    == (moved & max_code(width) == step_between(first, code, width)) by bits
}

proof fn shift_undoes(number: u64, distance: u64, zeros: Int) {
  require 0 <= zeros < 64

  claim (number <<% zeros).trailing_zeros() >= zeros by bits
  claim if distance.trailing_zeros() >= zeros { (distance >> zeros) <<% zeros == distance } by bits
}

proof fn mask_comes_first(moved: u64, mask: u64, zeros: Int) {
  require 0 <= zeros < 64

  spec kept = moved & (mask >> zeros)
  claim (moved <<% zeros) & mask == kept <<% zeros
  claim (kept <<% zeros) >> zeros == kept
}

proof fn zeros_cancel(moved: u64, distance: u64, zeros: Int, width: Width) {
  require 0 <= zeros < 8 * width, distance <= max_code(width)

  spec bits = 8 * width - zeros
  claim ((moved <<% zeros) & max_code(width) == distance)
    == (distance.trailing_zeros() >= zeros
      and low_bits(moved, bits) == low_bits(distance >> zeros, bits))

  mask = max_code(width)
  prove distance & mask == distance by bits
  mask_shifts(moved, zeros, width)
  mask_shifts(distance >> zeros, zeros, width)
  mask_comes_first(moved, mask, zeros)
  mask_comes_first(distance >> zeros, mask, zeros)
  shift_undoes(moved & (mask >> zeros), distance, zeros)
}

// The indexes at which a run has a code are those whose low bits are one number.
proof fn meets_code(run: Run, width: Width, code: u64, zeros: Int, inverted: u64, index: Size) {
  require code <= max_code(width),
    0 <= zeros < 8 * width,
    (run.step >> zeros) <<% zeros == run.step,
    (run.step >> zeros) *% inverted == 1

  spec distance = step_between(run.first, code, width)
  spec bits = 8 * width - zeros
  claim (advance(run.first, run.step, index, width) == code)
    == (distance.trailing_zeros() >= zeros
      and low_bits(u64(index), bits) == low_bits((distance >> zeros) *% inverted, bits))

  odd = run.step >> zeros
  covers_distance(run.first, run.step *% u64(index), code, width)
  shifts_a_product(odd, u64(index), zeros)
  zeros_cancel(odd *% u64(index), distance, zeros, width)
  inverse_solves(odd, inverted, u64(index), distance >> zeros, bits)
}

// How many of the indexes below `count` have `first` as their low bits.
spec fn periods(count: u64, first: u64, bits: Int) -> u64 {
  require 1 <= bits <= 64

  if first >= count { 0 } else if bits == 64 { 1 } else { 1 +% ((count -% 1 -% first) >> bits) }
}

proof fn one_more_index(count: u64, first: u64, bits: Int) {
  require 1 <= bits <= 64, count < max_count, low_bits(first, bits) == first

  claim periods(count +% 1, first, bits)
    == periods(count, first, bits) + if low_bits(count, bits) == first { 1 } else { 0 }

  // These steps avoid a long search, which each user's first release would have to repeat.
  if first < count and bits < 64 {
    is_periods_apart(count, first, bits)
    period_starts(count -% first, bits)
    prove count +% 1 -% 1 -% first == count -% first and count -% 1 -% first == count -% first -% 1
  }
}

proof fn is_periods_apart(index: u64, first: u64, bits: Int) {
  require 1 <= bits < 64, low_bits(first, bits) == first

  claim (low_bits(index, bits) == first) == (low_bits(index -% first, bits) == 0) by bits
}

proof fn period_starts(index: u64, bits: Int) {
  require 1 <= bits < 64, index > 0

  claim index >> bits
    == ((index -% 1) >> bits) + if low_bits(index, bits) == 0 { 1 } else { 0 } by bits
}

proof fn counts_periods(codes: [u64], code: u64, first: u64, bits: Int) {
  require 1 <= bits <= 64,
    codes.size <= max_count,
    low_bits(first, bits) == first,
    every i in 0..codes.size { (codes[i] == code) == (low_bits(u64(i), bits) == first) }

  claim codes.count_of(code) == periods(u64(codes.size), first, bits)
  decreases codes.size

  if codes.size > 0 {
    counts_periods(codes[..codes.size - 1], code, first, bits)
    one_more_index(u64(codes.size - 1), first, bits)
  }
}

proof fn counts_steps(run: Run, count: Count, width: Width, code: u64, zeros: Int, inverted: u64) {
  require code <= max_code(width),
    0 <= zeros < 8 * width,
    (run.step >> zeros) <<% zeros == run.step,
    (run.step >> zeros) *% inverted == 1

  spec distance = step_between(run.first, code, width)
  spec bits = 8 * width - zeros
  spec first = low_bits((distance >> zeros) *% inverted, bits)
  spec codes = run_codes(run, count, width)
  claim codes.count_of(code)
    == if distance.trailing_zeros() < zeros { 0 } else { periods(u64(count), first, bits) }

  prove every i in 0..count {
    (codes[i] == code) == (distance.trailing_zeros() >= zeros and low_bits(u64(i), bits) == first)
  } by {
    meets_code(run, width, code, zeros, inverted, i)
  }

  if distance.trailing_zeros() >= zeros { counts_periods(codes, code, first, bits) }
}

proof fn counts_repeats(run: Run, count: Int, width: Width, code: u64) {
  require code <= max_code(width), run.step == 0, 0 <= count <= max_count

  claim run_codes(run, count, width).count_of(code)
    == if step_between(run.first, code, width) == 0 { count } else { 0 }
  decreases count

  covers_distance(run.first, 0, code, width)
  if count > 0 { counts_repeats(run, count - 1, width, code) }
}
