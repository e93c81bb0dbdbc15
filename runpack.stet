// Packs a sequence of fixed-width values as repeats, steady steps and literal stretches, in the
// fewest bytes that those allow. The result can be read, counted, sliced and joined as it is.

pub module

// The guards in this file's generic code have to follow from types and `where` clauses. Claims
// don't cover a user's type whose methods use a port, so a guard that needed one would stop their
// release.
must not panic
must terminate

part proofs/runpack

import ./encoding { Encoding, Located }
import ./recording { Recording }
import ./refusals
import ./stretch { Run }

// The size of a code, from 1 to 8 bytes.
pub type Width = stretch.Width

// A type whose values map to unsigned integers of a fixed width, which are called their codes.
// `from_code` has to undo `to_code`, and two values count as the same if their codes are.
pub trait Packable: Owned {
  const width: Width
  to_code(self) -> u64

  // Returns none if no value has this code. If it returned a stand-in, `count` would miss that.
  from_code(code: u64) -> Self?
}

pub Bool is Packable {
  width = 1

  fn to_code(self) -> u64 {
    if self { 1 } else { 0 }
  }

  fn from_code(code: u64) -> Bool? {
    if code <= 1 { code == 1 } else { none }
  }
}

pub u8 is Packable {
  width = 1
  fn to_code(self) -> u64 { self }
  fn from_code(code: u64) -> u8? { u8.of(code) }
}

pub u16 is Packable {
  width = 2
  fn to_code(self) -> u64 { self }
  fn from_code(code: u64) -> u16? { u16.of(code) }
}

pub u32 is Packable {
  width = 4
  fn to_code(self) -> u64 { self }
  fn from_code(code: u64) -> u32? { u32.of(code) }
}

pub u64 is Packable {
  width = 8
  fn to_code(self) -> u64 { self }
  fn from_code(code: u64) -> u64? { code }
}

// A signed number's code is its two's complement.
pub i8 is Packable {
  width = 1
  fn to_code(self) -> u64 { u8.wrap(self) }
  fn from_code(code: u64) -> i8? { i8.wrap(try u8.of(code)) }
}

pub i16 is Packable {
  width = 2
  fn to_code(self) -> u64 { u16.wrap(self) }
  fn from_code(code: u64) -> i16? { i16.wrap(try u16.of(code)) }
}

pub i32 is Packable {
  width = 4
  fn to_code(self) -> u64 { u32.wrap(self) }
  fn from_code(code: u64) -> i32? { i32.wrap(try u32.of(code)) }
}

pub Int is Packable {
  width = 8
  fn to_code(self) -> u64 { u64.wrap(self) }
  fn from_code(code: u64) -> Int? { Int.wrap(code) }
}

// A float's code is its bits, so 0.0 and -0.0 differ. Stet has only one NaN, so the other NaN
// patterns are no value's code.
pub F32 is Packable {
  width = 4
  fn to_code(self) -> u64 { @bits() }

  fn from_code(code: u64) -> F32? {
    value = F32.from_bits(try u32.of(code))
    if value.bits() == code { value } else { none }
  }
}

pub F64 is Packable {
  width = 8
  fn to_code(self) -> u64 { @bits() }

  fn from_code(code: u64) -> F64? {
    value = F64.from_bits(code)
    if value.bits() == code { value } else { none }
  }
}

// A value was given a code that doesn't fit in its type's width.
pub data CodeTooWide { position: Size, code: u64, width: Int }

CodeTooWide is Shown {
  fn text(self) -> Text {
    "value {@position} has the code {@code}, which doesn't fit in {@width.with_noun("byte", "bytes")}"
  }
}

pub spec fn is_too_wide<T: Packable>(value: T) -> Bool { value.to_code() >= 1 << (8 * T.width) }

pub spec fn CodeTooWide.reports<T: Packable>(self, value: T, position: Int) -> Bool {
  @position == position and @code == value.to_code() and @width == T.width
}

// It's inline so that its callers' guards follow from its test, and not from a claim.
inline fn check_width(code: u64, position: Size, width: Width) fails CodeTooWide {
  if code > stretch.max_code(width) { fail CodeTooWide { position, code, width } }
}

// A value was read whose code `from_code` refuses.
pub data UnknownCode { position: Size, code: u64 }

UnknownCode is Shown {
  fn text(self) -> Text {
    "value {@position} has the code {@code}, which stands for nothing"
  }
}

// The most values that a Packed can stand for.
pub const max_size = stretch.max_count

// A join or a writer would have more than `max_size` values.
pub data TooLong {}

TooLong is Shown {
  fn text(self) -> Text { "a packed sequence can't have more than 2^56 values" }
}

// A writer was asked for fewer than no repeats or steps.
pub data NegativeCount { count: Int }

NegativeCount is Shown {
  fn text(self) -> Text {
    "can't write {@count} values, since a count can't be negative"
  }
}

// Why `from_bytes` refused its input.
pub type Refusal = refusals.Refusal
pub type WrongWidth = refusals.WrongWidth
pub type OverLimit = refusals.OverLimit

// Why `from_parts` refused its input. Whatever the kind, `offset()` is where the refused part
// begins.
pub type PartRefusal = refusals.PartRefusal
pub type PartWrongWidth = refusals.PartWrongWidth
pub type PartOverLimit = refusals.PartOverLimit

pub type Packed<T: Packable> { encoding: Encoding } where encoding.width == T.width

// The plain list of codes that a packed sequence stands for. The claims below are about this list.
pub spec fn Packed.codes(self) -> List<u64> { @encoding.codes() }

// The bytes that it's saved as.
pub spec fn Packed.saved(self) -> List<u8> { @encoding.saved() }

// Whether its codes are saved in no fewer bytes, however else they're divided into stretches.
pub spec fn Packed.is_smallest(self) -> Bool {
  every other: Packed<T> {
    if other.codes() == @codes() { @saved().size <= other.saved().size }
  }
}

pub spec fn all_codes<T: Packable>(parts: [Packed<T>]) -> List<u64> {
  parts.flat_map(each => each.codes())
}

// The bytes of several sequences, saved end to end.
pub spec fn all_saved<T: Packable>(parts: [Packed<T>]) -> List<u8> {
  parts.flat_map(each => each.saved())
}

// Returns the smallest encoding of the values, in time that's linear in their number.
pub fn pack<T: Packable>(values: [T]) -> Packed<T> fails CodeTooWide {
  claim fails == any value in values { is_too_wide(value) }
  claim if succeeds { result.codes() == values.map(value => value.to_code()) }
  claim if succeeds { result.is_smallest() }
  claim never panics
  claim terminates

  codes = values.map(value => value.to_code())
  for position, code in codes { check_width(code, position, T.width) }
  Packed { encoding: encoding.encode(codes, T.width) }
}

// Loads what `to_bytes` wrote, without expanding it. A few bytes can stand for 2^56 values, so it
// refuses input that has more than `max_values`. Codes aren't mapped to values until they're read.
pub fn from_bytes<T: Packable>(bytes: [u8], max_values: Size) -> Packed<T> fails Refusal {
  claim if succeeds { result.size() <= max_values }

  // What was saved loads as it was, unless it's over the limit.
  claim every original: Packed<T> {
    if original.saved() == bytes {
      if original.size() <= max_values {
        succeeds and result.codes() == original.codes() and result.saved() == bytes
      } else {
        fails :over_limit(_)
      }
    }
  }

  claim never panics
  claim terminates

  Packed { encoding: encoding.from_bytes(bytes, T.width, max_values) }
}

// Loads any number of saved sequences that were laid end to end, as if they were joined in order.
// Each is checked as `from_bytes` would, and together they can't have more than `max_values`.
// A refusal has the byte where its part begins, so the bytes before that can be loaded.
pub fn from_parts<T: Packable>(bytes: [u8], max_values: Size) -> Packed<T> fails PartRefusal {
  claim if succeeds { result.size() <= max_values }

  // What was saved end to end loads as exactly its codes, unless it's over the limit.
  claim every parts: List<Packed<T>> {
    if all_saved(parts) == bytes {
      if all_codes(parts).size <= max_values {
        succeeds and result.codes() == all_codes(parts)
      } else {
        fails :over_limit(_)
      }
    }
  } by {
    encodings_match(parts)
  }

  // Bytes that end partway through the last part are refused, as damaged where that part begins
  // unless the limit refuses them first.
  claim every parts: List<Packed<T>> {
    if parts.last() is some(last) and bytes.is_prefix_of(all_saved(parts)) {
      whole = parts[..parts.size - 1]
      if all_saved(whole).size < bytes.size < all_saved(parts).size {
        fails
          and if all_codes(whole).size <= max_values and last.size() <= max_values {
            fails :damaged(at) and at == all_saved(whole).size
          }
      }
    }
  } by {
    encodings_match(parts)
  }

  claim never panics
  claim terminates

  Packed { encoding: encoding.from_parts(bytes, T.width, max_values) }
}

// The number of values.
pub fn Packed.size(self) -> Size {
  claim result == @codes().size

  @encoding.size
}

// Returns every value. This is the only call that expands the runs.
pub fn Packed.unpack(self) -> List<T> fails UnknownCode {
  claim if succeeds {
    result.size == @size()
      and every i, code in @codes() { identical(some(result[i]), T.from_code(code)) }
  }

  claim if fails UnknownCode(e) {
    @codes().get(e.position) == e.code and T.from_code(e.code) is none
  }

  claim never panics
  claim terminates

  var values = List<T>()
  values.reserve(@size())
  for located in @encoding.stretches(0, @size()) {
    invariant values.size == _rest.reached()
    invariant every i, value in values { identical(some(value), T.from_code(@codes()[i])) }
    decreases @size() - values.size

    for index in 0..located.stretch.count {
      invariant values.size == located.start + index

      values.push(value_of<T>(located.stretch.code_at(index), located.start + index))
    }
  }

  values
}

// Returns the value at a position, or none if there isn't one. It takes logarithmic time.
pub fn Packed.get(self, position: Int) -> T? fails UnknownCode {
  claim if succeeds { (result is not none) == (0 <= position < @size()) }
  claim if @codes().get(position) is some(code) {
    if T.from_code(code) is none {
      fails UnknownCode(e) and e.position == position and e.code == code
    } else {
      succeeds and identical(result, T.from_code(code))
    }
  } else {
    succeeds
  }

  claim never panics
  claim terminates

  if not (0 <= position < @size()) { return none }
  value_of<T>(@encoding.locate(position).code_at(position), position)
}

// Returns how many times a value occurs, in time that depends only on the encoding's size.
pub fn Packed.count(self, value: T) -> Int {
  claim result == @codes().count_of(value.to_code())
  claim never panics
  claim terminates

  @encoding.occurrences(value.to_code())
}

// Returns the values in start..end, still packed, or none if that range isn't within the sequence.
pub fn Packed.slice(self, start: Int, end: Int) -> Packed<T>? {
  claim (result is not none) == (0 <= start <= end <= @size())
  claim if result is some(sliced) { sliced.codes() == @codes()[start..end] }
  claim never panics
  claim terminates

  if not (0 <= start <= end <= @size()) { return none }
  Packed { encoding: @encoding.slice(start, end) }
}

// Returns these values and then the other's, still packed. It's never larger than the two apart.
pub fn Packed.join(take self, other: Packed<T>) -> Packed<T> fails TooLong {
  claim fails == ((old self).size() + other.size() > max_size)
  claim if succeeds { result.codes() == (old self).codes() + other.codes() }
  claim never panics
  claim terminates

  var joined = take self
  joined.append(other)
  joined
}

// Joins in place, in time that depends on the size of the other's encoding and not of this one's.
pub fn Packed.append(edit self, other: Packed<T>) fails TooLong {
  claim fails == (old @size() + other.size() > max_size)
  claim if fails { identical(self, old self) }
  claim if succeeds { @codes() == (old self).codes() + other.codes() }
  claim never panics
  claim terminates

  if @size() + other.size() > max_size { fail TooLong {} }
  @encoding.append(other.encoding)
}

// Returns the same codes in the fewest bytes, in time and memory that depend only on the saved
// size.
pub fn Packed.compacted(self) -> Packed<T> {
  claim result.codes() == @codes() and result.is_smallest()
  claim never panics
  claim terminates

  Packed { encoding: @encoding.compacted() }
}

// Returns a reader that's at the first value.
pub fn Packed.reader(self) -> Reader<T> {
  claim result.codes() == @codes() and result.position == 0

  Reader { encoding: @encoding, position: 0, current: none }
}

pub fn Packed.to_bytes(self) -> List<u8> {
  claim result == @saved()
  claim never panics

  @encoding.to_bytes()
}

// The size of what `to_bytes` returns.
pub fn Packed.byte_size(self) -> Int {
  claim result == @saved().size
  claim never panics

  @encoding.byte_size()
}

// An iterator that produces one value at a time, and can skip ahead.
// `current` is the stretch that the last value came from.
pub type Reader<T: Packable> {
  encoding: read Encoding,
  pub readonly position: Size,
  current: Located?,
} where position <= encoding.size and (current is not some(last) or last.start <= position)
  claim if @current is some(last) { @encoding.holds(last) }

// All of the sequence's codes, including those that the reader has passed.
pub spec fn Reader.codes(self) -> List<u64> { @encoding.codes() }

pub Reader<T> is Iterator {
  // If it fails, it has still moved past that value.
  fn next(edit self) -> T? fails UnknownCode {
    claim @codes() == (old self).codes()
    claim @position == min(old @position + 1, @codes().size)
    claim if @codes().get(old @position) is some(code) {
      if T.from_code(code) is none {
        fails UnknownCode(e) and e.position == old @position and e.code == code
      } else {
        succeeds and identical(result, T.from_code(code))
      }
    } else {
      succeeds and result is none
    }

    claim never panics
    claim terminates

    position = @position
    if position >= @encoding.size { return none }
    located = match @current {
      some(last) if position < last.end() => last
      some(last) if position == last.end() => @encoding.stretch_at(last.next_mark())
      else => @encoding.locate(position)
    }

    @current = located
    @position += 1
    value_of<T>(located.code_at(position), position)
  }
}

// Moves past `count` values without producing them, or to the end if there aren't that many.
// Returns how many it passed.
pub fn Reader.skip(edit self, count: Size) -> ignorable Size {
  claim @codes() == (old self).codes()
  claim @position == min(old @position + count, @codes().size)
  claim result == @position - old @position
  claim never panics

  skipped = min(count, @encoding.size - @position)
  @position += skipped
  skipped
}

// Takes values as they arrive, in memory that depends on their packed size and not on their number.
// A call that's refused adds nothing.
pub type Writer<T: Packable> { recording: Recording } where recording.width() == T.width

// The codes of all that it has accepted, in order.
pub spec fn Writer.codes(self) -> List<u64> { @recording.codes() }

pub fn Writer.new() -> Writer<T> {
  claim result.codes() == []

  Writer { recording: Recording.new(T.width) }
}

// The number of values so far.
pub fn Writer.size(self) -> Size {
  claim result == @codes().size

  @recording.size()
}

// Adds one value, in constant time on average.
pub fn Writer.push(edit self, value: T) fails CodeTooWide | TooLong {
  claim if old @size() == max_size {
    fails TooLong
  } else if is_too_wide(value) {
    fails CodeTooWide(e) and e.reports(value, old @size())
  } else {
    succeeds and @codes() == old @codes() + [value.to_code()]
  }

  claim if fails { identical(self, old self) }
  claim never panics
  claim terminates

  if @size() == max_size { fail TooLong {} }
  code = value.to_code()
  check_width(code, @size(), T.width)
  @recording.push(code)
}

// Adds all of the values, or none of them.
pub fn Writer.extend(edit self, values: [T]) fails CodeTooWide | TooLong {
  claim if old @size() + values.size > max_size {
    fails TooLong
  } else if values.find_where(value => is_too_wide(value)) is some(index) {
    fails CodeTooWide(e) and e.reports(values[index], old @size() + index)
  } else {
    succeeds and @codes() == old @codes() + values.map(value => value.to_code())
  }

  claim if fails { identical(self, old self) }
  claim never panics
  claim terminates

  if values.size > max_size - @size() { fail TooLong {} }

  // Mapping each value twice saves keeping a list of their codes.
  for index, value in values { check_width(value.to_code(), @size() + index, T.width) }
  for value in values { @push(value) }
}

// Adds a value `count` times, in the same time for any count.
pub fn Writer.push_repeats(edit self, value: T, count: Int)
    fails NegativeCount | CodeTooWide | TooLong {
  claim if count < 0 {
    fails NegativeCount(e) and e.count == count
  } else if old @size() + count > max_size {
    fails TooLong
  } else if count > 0 and is_too_wide(value) {
    fails CodeTooWide(e) and e.reports(value, old @size())
  } else {
    succeeds
      and @size() == old @size() + count
      and (old @codes()).is_prefix_of(@codes())
      and every i in old @size()..@size() { @codes()[i] == value.to_code() }
  }

  claim if fails { identical(self, old self) }
  claim never panics
  claim terminates

  @push_steps(value, 0, count)
}

// Adds `count` values, in the same time for any count. Each code is the one before plus `step`,
// wrapped at the width. If one stands for nothing, that's reported when it's read.
pub fn Writer.push_steps(edit self, first: T, step: Int, count: Int)
    fails NegativeCount | CodeTooWide | TooLong {
  claim if count < 0 {
    fails NegativeCount(e) and e.count == count
  } else if old @size() + count > max_size {
    fails TooLong
  } else if count > 0 and is_too_wide(first) {
    fails CodeTooWide(e) and e.reports(first, old @size())
  } else {
    succeeds
      and @size() == old @size() + count
      and (old @codes()).is_prefix_of(@codes())
      and are_steps(@codes()[old @size()..], first.to_code(), step, T.width)
  }

  claim if succeeds and step == 0 {
    every i in old @size()..@size() { @codes()[i] == first.to_code() }
  }

  claim if fails { identical(self, old self) }
  claim never panics
  claim terminates

  if count == 0 { return }
  if count < 0 { fail NegativeCount { count } }
  if count > max_size - @size() { fail TooLong {} }
  code = first.to_code()
  check_width(code, @size(), T.width)
  run = Run { first: code, step: u64.wrap(step) & stretch.max_code(T.width) }
  proof stretch.run_adds_step(run, count, T.width, step)
  @recording.push_run(run, count)
}

// Adds a packed sequence's codes as they are, in time that depends on its saved size.
pub fn Writer.append(edit self, packed: Packed<T>) fails TooLong {
  claim fails == (old @size() + packed.size() > max_size)
  claim if fails { identical(self, old self) }
  claim if succeeds { @codes() == old @codes() + packed.codes() }
  claim never panics
  claim terminates

  if packed.size() > max_size - @size() { fail TooLong {} }
  @recording.append(packed.encoding)
}

// Returns the smallest encoding of the values so far, in time that depends on its saved size.
pub fn Writer.to_packed(self) -> Packed<T> {
  claim result.codes() == @codes() and result.is_smallest()
  claim never panics
  claim terminates

  Packed { encoding: @recording.smallest() }
}

pub spec fn are_steps(codes: [u64], first: u64, step: Int, width: Width) -> Bool {
  every i, code in codes {
    if i == 0 { code == first } else { code == (codes[i - 1] + step).floor_mod(1 << (8 * width)) }
  }
}

fn value_of<T: Packable>(code: u64, position: Size) -> T fails UnknownCode {
  T.from_code(code) else fail UnknownCode { position, code }
}
