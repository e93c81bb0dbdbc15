// Takes a range of an encoding's codes, without expanding its runs.
part of encoding

// Copies the stretches that have the codes in start..end, and trims the first and the last.
pub fn Encoding.slice(self, start: Size, end: Size) -> Encoding {
  require start <= end <= @size

  claim result.width == @width
  claim result.codes() == @codes()[start..end]
  claim never panics
  claim terminates

  var sliced = Encoding { width: @width }
  for located in @stretches(start, end) {
    invariant _rest.reached() == end or start < min(@stretch_at(_rest.mark).end(), end)
    invariant sliced.codes() == @codes()[start..max(start, _rest.reached())]
    decreases end - _rest.reached()

    low = max(start, located.start)
    high = min(end, located.end())
    sliced.push(located.stretch.slice(low - located.start, high - located.start))
  }

  sliced
}
