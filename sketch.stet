// What a stretch stands for, and how it's saved, in the terms that claims use. None of it is built.
part of stretch

// A stretch as proofs see it. It borrows nothing, so they can keep a list of them.
// `run` is none for a literal, and `stored` is empty for a run.
pub spec data Sketch { width: Width, count: Int, run: Run?, stored: List<u8> }
  where 1 <= count <= max_count and match run {
    some(r) => r.first <= max_code(width) and r.step <= max_code(width) and stored.size == 0
    none => stored.size == count * width
  }

pub spec fn Stretch.sketch(self) -> Sketch {
  claim result.width == @width and result.count == @count

  match @content {
    :run(run) => Sketch { width: @width, count: @count, run, stored: [] }
    :literal(stored) => Sketch { width: @width, count: @count, run: none, stored }
  }
}

pub spec fn Stretch.codes(self) -> List<u64> { @sketch().codes() }

pub spec fn Sketch.codes(self) -> List<u64> {
  opaque

  claim result.size == @count

  if @run is some(run) {
    run_codes(run, @count, @width)
  } else {
    stored_codes(@stored, @count, @width)
  }
}

pub spec fn run_codes(run: Run, count: Int, width: Width) -> List<u64> {
  require 0 <= count <= max_count
  claim result.size == count
  claim every i in 0..count { result[i] == advance(run.first, run.step, i, width) }

  if count == 0 { return [] }
  run_codes(run, count - 1, width) + [advance(run.first, run.step, count - 1, width)]
}

// The first `count` codes of a literal.
pub spec fn stored_codes(stored: [u8], count: Int, width: Width) -> List<u64> {
  require 0 <= count, count * width <= stored.size
  claim result.size == count
  decreases count

  if count == 0 { return [] }
  stored_codes(stored, count - 1, width) + [word(stored[(count - 1) * width..count * width])]
}

// The little-endian number in up to eight bytes.
pub spec fn word(bytes: [u8]) -> u64 {
  opaque

  u64(bytes.get(0) else 0)
    | (u64(bytes.get(1) else 0) <<% 8)
    | (u64(bytes.get(2) else 0) <<% 16)
    | (u64(bytes.get(3) else 0) <<% 24)
    | (u64(bytes.get(4) else 0) <<% 32)
    | (u64(bytes.get(5) else 0) <<% 40)
    | (u64(bytes.get(6) else 0) <<% 48)
    | (u64(bytes.get(7) else 0) <<% 56)
}

pub spec fn Sketch.bytes(self) -> List<u8> {
  opaque

  claim result.size >= 1

  saved_header(@kind(), @count) + @payload()
}

pub spec fn Sketch.kind(self) -> Kind {
  run = @run else return :literal
  if run.step == 0 { :repeat } else { :steps }
}

pub spec fn saved_header(kind: Kind, count: Int) -> List<u8> {
  require count >= 1

  leb128.encoding((count - 1) * 4 + Int(kind))
}

pub spec fn Sketch.payload(self) -> List<u8> {
  run = @run else return @stored
  first = saved_code(run.first, @width)
  if run.step == 0 { first } else { first + leb128.encoding(Int(to_zigzag(run.step, @width))) }
}

pub spec fn saved_code(code: u64, width: Width) -> List<u8> {
  opaque

  claim result.size == width and every k in 0..width { result[k] == u8.wrap(code >> (8 * k)) }

  range_list(0, width).map(k => u8.wrap(code >> (8 * k.clamp(0, 7))))
}

// One literal that has the codes of these two.
pub spec fn Sketch.merged_literal(self, next: Sketch) -> Sketch {
  require @run is none, next.run is none, next.width == @width, @count + next.count <= max_count

  Sketch { width: @width, count: @count + next.count, run: none, stored: @stored + next.stored }
}
