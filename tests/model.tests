// A slow, plain account of the format, and a source of inputs. It calls none of the package's code.

import leb128
import random

// The fewest bytes that any division of the codes takes. It tries every kind of stretch, from every
// start to every end.
pub fn least_size(codes: [u64], width: Int) -> Int {
  var least = List.filled(codes.size + 1, Int.max_value())
  least[0] = 0
  for start in 0..codes.size {
    step = if start + 1 < codes.size {
      signed_step(codes[start], codes[start + 1], width)
    } else {
      0
    }

    var is_repeat = true, is_steady = true
    for end in start + 1..=codes.size {
      count = end - start
      is_repeat = is_repeat and codes[end - 1] == codes[start]
      is_steady =
        is_steady and (count == 1 or signed_step(codes[end - 2], codes[end - 1], width) == step)

      var payload = count * width
      if is_repeat { payload = min(payload, width) }
      if is_steady { payload = min(payload, width + step_size(step)) }
      least[end] = min(least[end], least[start] + header_size(count) + payload)
    }
  }

  least[codes.size]
}

// The saved size of `count` values, whose stretches take `body_size` bytes.
pub fn saved_size(count: Int, body_size: Int) -> Int {
  var size = 2 + body_size, rest = count
  while rest >= 128 {
    size += 1
    rest /= 128
  }

  size
}

pub fn header_size(count: Int) -> Int {
  var size = 1, longest = 32
  while count > longest {
    size += 1
    longest *= 128
  }

  size
}

// One byte holds a step from -64 to 63, and each further byte holds 128 times as much.
pub fn step_size(step: i128) -> Int {
  var size = 1, bound = i128(64)
  while not (-bound <= step < bound) {
    size += 1
    bound *= 128
  }

  size
}

// The shorter way around from one code to the next.
pub fn signed_step(code: u64, next: u64, width: Int) -> i128 {
  modulus = i128(1) << (8 * width)
  rise = (i128(next) - i128(code) + modulus) % modulus
  if rise >= modulus / 2 { rise - modulus } else { rise }
}

// The codes that saved bytes stand for, by README.md's account, or none if they're to be refused.
pub fn decode(bytes: [u8], width: Int, limit: Int) -> List<u64>? {
  modulus = i128(1) << (8 * width)
  var at = 0, codes = List<u64>()
  if (try read_code(bytes, edit at, 1)) != width { return none }
  size = try read_varint(bytes, edit at)
  if size > limit { return none }

  while at < bytes.size {
    header = try read_varint(bytes, edit at)
    (count, kind) = (header / 4 + 1, header % 4)
    if kind == 3 or codes.size + count > size { return none }
    if kind == 2 {
      for _ in 0..Int(count) { codes.push(u64(try read_code(bytes, edit at, width))) }
    } else {
      first = try read_code(bytes, edit at, width)
      zigzag = if kind == 0 { i128(0) } else { try read_varint(bytes, edit at) }
      if zigzag >= modulus { return none }
      step = if zigzag % 2 == 0 { zigzag / 2 } else { modulus - (zigzag + 1) / 2 }
      for i in 0..Int(count) { codes.push(u64((first + step * i) % modulus)) }
    }
  }

  if codes.size == size { codes } else { none }
}

fn read_code(bytes: [u8], edit at: Int, width: Int) -> i128? {
  var code = i128(0)
  for byte in reverse (try bytes.slice(at, at + width)) { code = code * 256 + byte }
  at += width
  code
}

// A varint has up to ten bytes.
fn read_varint(bytes: [u8], edit at: Int) -> i128? {
  var number = i128(0)
  for place in 0..10 {
    byte = try read_code(bytes, edit at, 1)
    number += (byte % 128) << (7 * place)
    if byte < 128 { return number }
  }

  none
}

// The saved bytes of a sequence that's one run, which may be far too long to pack.
pub fn saved_run(width: Int, count: Int, first: u64, step: u64) -> List<u8> {
  var bytes: List<u8> = [u8(width)]
  leb128.put(edit bytes, u64(count))
  leb128.put(edit bytes, u64((count - 1) * 4 + Int(step != 0)))
  bytes.extend(first.le_bytes()[..width])
  if step != 0 {
    leb128.put_zigzag(edit bytes, Int(signed_step(0, step, width)))
  }

  bytes
}

// Codes that are one step apart, which may be far too many to list.
pub data Spell { first: u64, step: u64, count: Int }

pub fn Spell.code_at(self, index: Int, width: Int) -> u64 {
  (@first +% @step *% u64(index)) & u64((i128(1) << (8 * width)) - 1)
}

pub fn codes_of(spells: [Spell], width: Int) -> List<u64> {
  spells.flat_map(spell => List.filled_by(spell.count, index => spell.code_at(index, width)))
}

// The same as `least_size`, for spells that are too long to list. It tries only the cuts within
// `reach` of a spell's end, and each kind of stretch between any two of those.
pub fn least_size_of_spells(spells: [Spell], width: Int, reach: Int) -> Int {
  var cuts = List<Int>(), codes = List<u64>(), steps = List<i128>(), total = 0
  for spell in spells {
    var index = 0
    while index < spell.count {
      // steps[i] leads to the code at cut i, and to any that were left out just before it.
      code = spell.code_at(index, width)
      before = if index > 0 { spell.code_at(index - 1, width) } else { codes.last() else 0 }
      cuts.push(total + index)
      codes.push(code)
      steps.push(signed_step(before, code, width))
      index = if index == reach { max(index + 1, spell.count - reach) } else { index + 1 }
    }

    total += spell.count
  }

  cuts.push(total)
  var least = List.filled(cuts.size, Int.max_value())
  least[0] = 0
  for start in 0..codes.size {
    step = if start + 1 < codes.size { steps[start + 1] } else { 0 }
    var is_steady = true
    for end in start + 1..cuts.size {
      count = cuts[end] - cuts[start]
      is_steady = is_steady and (end == start + 1 or steps[end - 1] == step)
      var payload = count * width
      if is_steady {
        payload = min(payload, width + if step == 0 { 0 } else { step_size(step) })
      }

      least[end] = min(least[end], least[start] + header_size(count) + payload)
    }
  }

  least[codes.size]
}

// Spells that are very short, or within two of one of the given lengths. They often carry on from
// the spell before, so that a code could go to either.
pub fn sample_spells(seed: u32, width: Int, number: Int, lengths: [Int]) -> List<Spell> {
  var rng = random.new(seed), spells = List<Spell>(), last = u64(0), step = u64(0)
  for _ in 0..number {
    next_step = match rng.below(5) {
      0 => u64(0)
      1 => step
      2 => u64.wrap(rng.below(140) - 70)
      else => any_word(edit rng) >> rng.below(64)
    }

    first = [last, last +% step, last +% next_step, any_word(edit rng)][rng.below(4)]
    length = if rng.below(2) == 0 { 3 } else { lengths[rng.below(lengths.size)] }
    step = next_step
    spell = Spell { first, step, count: length - 2 + rng.below(5) }
    spells.push(Spell { ..spell, first: spell.code_at(0, width) })
    last = spell.code_at(spell.count - 1, width)
  }

  spells
}

// Codes that hold still, climb, fall and turn noisy, in spells of up to `longest`.
pub fn sample(seed: u32, width: Int, spells: Int, longest: Int) -> List<u64> {
  mask = u64((i128(1) << (8 * width)) - 1)
  var rng = random.new(seed), codes = List<u64>(), code = u64(0)
  for _ in 0..spells {
    mood = rng.below(6)
    step = match mood {
      0 => u64(0)
      1 => u64.wrap(rng.below(140) - 70)
      else => any_word(edit rng) >> rng.below(64)
    }

    // A spell that goes on from the last code could give that code to either stretch.
    if rng.below(2) == 0 { code = any_word(edit rng) }
    count = 1 + rng.below(if rng.below(2) == 0 { min(4, longest) } else { longest })
    for _ in 0..count {
      code = match mood {
        0..=2 => code +% step
        3 => code +% u64(rng.below(2))
        else => any_word(edit rng)
      }

      codes.push(code & mask)
    }
  }

  codes
}

// No three neighbors are steady and no step is short, so any part of it is packed as one literal.
pub fn noise(count: Int) -> List<u8> { List.filled_by(count, i => u8(100 + i % 2 * 100)) }

// Copies of some saved bytes, with each kind of damage at each place.
pub fn damaged_copies(saved: [u8], byte: u8, width: Int) -> List<List<u8>> {
  var copies = List<List<u8>>()
  for at in 0..=saved.size {
    (before, after) = (saved[..at], saved[at..])
    copies.push(copy before)
    copies.push(concat([before, saved]))
    copies.push(concat([before, [byte], after]))
    if not after.is_empty() { copies.push(concat([before, [byte], after[1..]])) }

    // This makes a varint that starts here about as wide as a code.
    copies.push(concat([before, List.filled(width, byte | 0x80), after]))
  }

  copies
}

fn any_word(edit rng: random.Rng) -> u64 {
  (u64(rng.below(1 << 32)) << 32) | u64(rng.below(1 << 32))
}
