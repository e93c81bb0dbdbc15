// A sequence of codes, kept in its encoded form.
//
// Saved, it's one byte for the width, then the number of codes as a varint, and then the stretches.
// This file has how it's stored and saved. Each job that's done with it has a part in encoding/.

part encoding/building, encoding/joining, encoding/loading, encoding/searching, encoding/slicing
part proofs/building, proofs/encoding, proofs/loading

import leb128
import ./piece { Piece }
import ./plan
import ./refusals { OverLimit, PartOverLimit, PartRefusal, PartWrongWidth, Refusal, WrongWidth }
import ./stretch { Run, Sketch, Stretch, Width, max_count }

// A search reads up to this many headers, and in return the marks take only a byte per stretch.
const stretches_per_mark = 16

// Where a stretch starts, in codes and in bytes.
pub data Mark { start: Size, offset: Size }

// The body is the stretches, one after another, and `size` is the number of codes in them.
// `sketches` lists those stretches for proofs, and isn't stored.
pub type Encoding {
  pub readonly width: Width,
  pub readonly size: Size = 0,
  body: List<u8> = [],
  stretch_count: Size = 0,
  marks: List<Mark> = [],
  sketches: ProofOnly<List<Sketch>> = proof_only([]),
}
  claim all_have_width(@sketches, @width)
  claim @body == bytes_of(@sketches)
  claim @size == codes_of(@sketches).size
  claim @stretch_count == @sketches.size and @stretch_count <= @size
  claim @marks.size == (@stretch_count + stretches_per_mark - 1) / stretches_per_mark
  claim are_starts(@marks, @sketches)
  claim if @size == 0 { @marks.size == 0 } else { @marks.size > 0 and @marks[0].start == 0 }

// The plain list that an encoding stands for.
pub spec fn Encoding.codes(self) -> List<u64> {
  claim result.size == @size

  codes_of(@sketches)
}

// The bytes that it's saved as.
pub spec fn Encoding.saved(self) -> List<u8> { [u8(@width)] + leb128.encoding(@size) + @body }

spec fn codes_of(sketches: [Sketch]) -> List<u64> {
  last = sketches.last() else return []
  codes_of(sketches[..sketches.size - 1]) + last.codes()
}

spec fn bytes_of(sketches: [Sketch]) -> List<u8> {
  last = sketches.last() else return []
  bytes_of(sketches[..sketches.size - 1]) + last.bytes()
}

spec fn all_have_width(sketches: [Sketch], width: Width) -> Bool {
  every sketch in sketches { sketch.width == width }
}

pub fn Encoding.new(width: Width) -> Encoding { Encoding { width } }

// Adds a stretch as it is.
pub fn Encoding.push(edit self, next: Stretch) {
  require next.width == @width, @size + next.count <= max_count

  claim @sketches == old @sketches + [next.sketch()]
  claim @codes() == (old self).codes() + next.codes()
  claim @size == old @size + next.count and @width == old @width
  claim never panics

  if @stretch_count % stretches_per_mark == 0 {
    @marks.push(Mark { start: @size, offset: @body.size })
  }

  @stretch_count += 1
  next.write(edit @body)
  @size += next.count
  @sketches = proof_only(@sketches + [next.sketch()])
}

pub fn Encoding.to_bytes(self) -> List<u8> {
  claim result == @saved()

  var bytes: List<u8> = [u8(@width)]
  leb128.put(edit bytes, u64(@size))
  bytes.extend(@body)
  bytes
}

pub fn Encoding.byte_size(self) -> Int {
  claim result == @saved().size

  proof stretch.varint_takes(u64(@size))
  1 + stretch.varint_size(u64(@size)) + @body.size
}
