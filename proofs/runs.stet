// Why a Search needs only one start for a run, and can pass over the rest of a run that has won.
// Throughout, `from` is the earliest place from which the codes up to `end` are one step apart.
part of plan

spec fn best_run_start(codes: [u64], width: Width, from: Int, end: Int) -> Int {
  if end > from + 2 and least(codes, width, from + 1) == least(codes, width, from) {
    from + 1
  } else {
    from
  }
}

// One header for two stretches is no larger than their two.
proof fn headers_join(a: Int, b: Int) {
  require a >= 1, b >= 1

  claim header_bytes(a + b) <= max(header_bytes(a), header_bytes(b)) + 1

  if a + b > 32 { headers_grow((a + b + 127) / 128, max(a, b)) }
}

proof fn header_is_short(count: Int) {
  require count >= 1

  claim header_bytes(count) <= count
  decreases count

  if count > 32 { header_is_short((count + 127) / 128) }
}

proof fn least_grows(codes: [u64], width: Width, end: Int) {
  require 0 <= end < codes.size

  claim least(codes, width, end) <= least(codes, width, end + 1)

  prove every start in 0..end {
    least(codes, width, end) <= size_with_last(codes, width, false, start, end + 1)
  } by {
    literal_grows(codes, width, start, end, end + 1)
  }

  prove every start in 0..end {
    if fits(codes, width, true, start, end + 1) {
      least(codes, width, end) <= size_with_last(codes, width, true, start, end + 1)
    }
  } by {
    least_is_below(codes, width, true, start, end - 1, end)
    headers_grow(end - start, end + 1 - start)
  }

  least_is_above(codes, width, end, end + 1, least(codes, width, end))
}

// A division that ends in a literal pays at least a byte for each of its codes from `at` on.
proof fn literal_grows(codes: [u64], width: Width, start: Int, at: Int, end: Int) {
  require 0 <= start <= at < end <= codes.size

  claim least(codes, width, at) + (end - at) <= size_with_last(codes, width, false, start, end)

  if start < at {
    least_is_below(codes, width, false, start, at - 1, at)
    headers_grow(at - start, end - start)
  }
}

// Reaching a run's third code, or a later one, costs at least a header for the codes before it.
proof fn late_start_costs(codes: [u64], width: Width, from: Int, late: Int, end: Int) {
  require 0 <= from,
    from + 2 <= late <= end <= codes.size,
    steps_agree_from(codes, width, from, end)

  spec bound = least(codes, width, from) + header_bytes(late - from)
  claim bound <= least(codes, width, late)

  decreases late

  least_grows(codes, width, from)
  headers_join(1, late - from - 1)
  header_is_short(late - from)
  prove every start in from + 2..late {
    bound <= least(codes, width, start) + header_bytes(late - start)
  } by {
    late_start_costs(codes, width, from, start, end)
    headers_join(start - from, late - start)
  }

  prove every start in 0..from + 1 {
    bound <= size_with_last(codes, width, false, start, late)
  } by {
    literal_grows(codes, width, start, from, late)
  }

  least_is_above(codes, width, late - 1, late, bound)
}

proof fn run_starts_best(codes: [u64], width: Width, from: Int, end: Int) {
  require 0 <= from, from + 2 <= end <= codes.size, steps_agree_from(codes, width, from, end)

  spec best = best_run_start(codes, width, from, end)
  claim fits(codes, width, true, best, end)
  claim every start in 0..end - 1 {
    if fits(codes, width, true, start, end) {
      size_with_last(codes, width, true, best, end)
        <= size_with_last(codes, width, true, start, end)
    }
  } by {
    least_grows(codes, width, from)
    headers_join(1, end - from - 1)
    headers_grow(end - best, end - from)
    if start >= from + 2 {
      late_start_costs(codes, width, from, start, end)
      headers_join(start - from, end - start)
    }
  }
}

// A run that's the best last piece at `at` still is at `later`.
proof fn run_stays_best(codes: [u64], width: Width, from: Int, at: Int, later: Int, end: Int) {
  spec best = best_run_start(codes, width, from, at)

  require 0 <= from,
    from + 3 <= at <= later <= end <= codes.size,
    steps_agree_from(codes, width, from, end),
    is_best_last(codes, width, true, best, at)

  claim is_best_last(codes, width, true, best, later)

  decreases later

  if at < later {
    run_stays_best(codes, width, from, at, later - 1, end)
    run_starts_best(codes, width, from, later)
    headers_join(later - 1 - best, 1)
    size = size_with_last(codes, width, true, best, later)
    prove every start in 0..later { size <= size_with_last(codes, width, false, start, later) } by {
      literal_grows(codes, width, start, later - 1, later)
    }

    is_least(codes, width, true, best, later, size)
  }
}

// While a run is the best last piece, a literal's later start costs no more than an earlier one.
proof fn run_is_cheap(codes: [u64], width: Width, start: Int, earlier: Int, later: Int) {
  require start + 2 <= earlier <= later,
    is_best_last(codes, width, true, start, earlier),
    is_best_last(codes, width, true, start, later)

  claim literal_cost(codes, width, later) <= literal_cost(codes, width, earlier)

  if earlier < later {
    headers_join(earlier - start, later - earlier)
    header_is_short(later - earlier)
  }
}
