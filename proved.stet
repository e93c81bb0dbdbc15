// The rules that take several calls, in terms of a user's own values.

import ./encoding
import ./runpack { Packable, Packed, Writer, from_bytes, from_parts, pack }

// What Packable asks of a type: a value's code fits in the width, and leads back to that value.
pub spec fn is_mapped_well<T: Packable>(value: T) -> Bool {
  value.to_code() < 1 << (8 * T.width) and identical(T.from_code(value.to_code()), some(value))
}

pub proof fn flags_are_mapped_well(flag: Bool) { claim is_mapped_well(flag) }

pub proof fn unsigned_numbers_are_mapped_well(a: u8, b: u16, c: u32, d: u64) {
  claim is_mapped_well(a) and is_mapped_well(b) and is_mapped_well(c) and is_mapped_well(d)
}

pub proof fn signed_numbers_are_mapped_well(a: i8, b: i16, c: i32, d: Int) {
  claim is_mapped_well(a) and is_mapped_well(b) and is_mapped_well(c) and is_mapped_well(d)
}

pub proof fn floats_are_mapped_well(single: F32, double: F64) {
  claim is_mapped_well(single) and is_mapped_well(double)
}

// Packable also asks that `from_code` accepts only a value's own code, since `count` looks for no
// other.
pub spec fn is_read_strictly<T: Packable>(code: u64) -> Bool {
  T.from_code(code) is not some(value) or value.to_code() == code
}

pub proof fn built_in_types_are_read_strictly(code: u64) {
  claim is_read_strictly<Bool>(code)
  claim is_read_strictly<u8>(code) and is_read_strictly<i8>(code)
  claim is_read_strictly<u16>(code) and is_read_strictly<i16>(code)
  claim is_read_strictly<u32>(code) and is_read_strictly<i32>(code)
  claim is_read_strictly<u64>(code) and is_read_strictly<Int>(code)
  claim is_read_strictly<F32>(code) and is_read_strictly<F64>(code)
}

pub proof fn count_agrees_with_unpack<T: Packable>(packed: Packed<T>, value: T) {
  require is_mapped_well(value), every code in packed.codes() { is_read_strictly<T>(code) }

  claim if packed.unpack() returns values {
    packed.count(value) == values.count(each => identical(each, value))
  }
}

pub proof fn values_come_back<T: Packable>(values: [T]) {
  require every value in values { is_mapped_well(value) }

  claim identical(pack(values).unpack(), values)
}

pub proof fn saved_values_come_back<T: Packable>(values: [T], limit: Size) {
  require values.size <= limit, every value in values { is_mapped_well(value) }

  claim identical(from_bytes<T>(pack(values).to_bytes(), limit).unpack(), values)
}

// However these values were shared out among the parts, they load again in order.
pub proof fn values_saved_in_parts_come_back<T: Packable>(
  parts: [Packed<T>],
  values: [T],
  bytes: [u8],
  limit: Size,
) {
  require values.size <= limit,
    every value in values { is_mapped_well(value) },
    runpack.all_codes(parts) == values.map(value => value.to_code()),
    runpack.all_saved(parts) == bytes

  claim identical(from_parts<T>(bytes, limit).unpack(), values)
}

// Whatever the bytes are, those before a refusal's offset load under the same limit. A cut at any
// later byte is still refused, so that's where the refused part begins.
pub proof fn refused_parts_say_where_to_cut<T: Packable>(bytes: [u8], limit: Size, cut: Int) {
  require 0 <= cut <= bytes.size

  claim if from_parts<T>(bytes, limit) fails refusal {
    refusal.offset() < bytes.size
      and (if cut == refusal.offset() { from_parts<T>(bytes[..cut], limit) succeeds })
      and if cut > refusal.offset() { from_parts<T>(bytes[..cut], limit) fails }
  }

  encoding.cut_keeps_sound_parts(bytes, cut, T.width, limit)
}

// However a writer was given these values, it returns them, in as many bytes as `pack` would.
pub proof fn writing_matches_packing<T: Packable>(writer: Writer<T>, values: [T]) {
  require every value in values { is_mapped_well(value) },
    writer.codes() == values.map(value => value.to_code())

  claim identical(writer.to_packed().unpack(), values)
  claim writer.to_packed().byte_size() == pack(values).byte_size()
}

pub proof fn unpacking_keeps_to_the_limit<T: Packable>(bytes: [u8], limit: Size) {
  claim if from_bytes<T>(bytes, limit) returns loaded and loaded.unpack() returns values {
    values.size <= limit
  }
}

pub proof fn unpacking_parts_keeps_to_the_limit<T: Packable>(bytes: [u8], limit: Size) {
  claim if from_parts<T>(bytes, limit) returns loaded and loaded.unpack() returns values {
    values.size <= limit
  }
}

// Reads all that some bytes stand for, going on past unknown codes, and returns how many it met.
pub fn reading_keeps_to_the_limit<T: Packable>(bytes: [u8], limit: Size) -> Int {
  claim result <= limit
  claim if from_bytes<T>(bytes, limit) returns loaded { result == loaded.size() }
  claim never panics
  claim terminates

  loaded = from_bytes<T>(bytes, limit) catch _ { return 0 }
  var reader = loaded.reader(), met = 0
  loop {
    invariant met == reader.position and reader.codes().size == loaded.size()
    decreases limit - met

    is_over = (reader.next() is none) catch _ { false }
    if is_over { return met }
    met += 1
  }
}
