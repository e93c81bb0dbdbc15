// Adds one encoding to the end of another, without expanding their runs.
part of encoding

// Adds the other's codes at the end. The two stretches that meet become one if both are literals,
// or one carries on the other's run.
pub fn Encoding.append(edit self, other: Encoding) {
  require other.width == @width, @size + other.size <= max_count

  claim @codes() == (old self).codes() + other.codes() and @width == old @width
  claim never panics
  claim terminates

  for located in other.stretches(0, other.size) {
    invariant @codes() == (old self).codes() + other.codes()[.._rest.reached()]
    decreases other.size - _rest.reached()

    if not (located.start == 0 and @extend_last(located.stretch)) { @push(located.stretch) }
  }
}

// Makes `next` a part of the last stretch, or returns false if it can't be.
fn Encoding.extend_last(edit self, next: Stretch) -> Bool {
  require next.width == @width, @size + next.count <= max_count

  claim @codes() == if result { (old self).codes() + next.codes() } else { (old self).codes() }
  claim @width == old @width
  claim never panics

  if @size == 0 { return false }

  // Starting at the last mark, with no search, keeps many appends linear in their number.
  last = @locate_from(@stretch_at(@marks[@marks.size - 1]), @size - 1)
  offset = last.offset
  var rewritten = List<u8>()

  if last.stretch.merged_run(next) is some(run) and not run.is_wasteful_pair() {
    spec merged = run.sketch()
    proof last_is_replaced(@marks, @sketches, last.stretch.sketch(), merged)
    run.write(edit rewritten)
    @body.replace_range(offset, @body.size, rewritten)
    @sketches = proof_only(@sketches[..@sketches.size - 1] + [merged])
  } else if last.stretch.content is :literal(held) and next.content is :literal(more) {
    spec merged = last.stretch.sketch().merged_literal(next.sketch())
    proof stretch.literals_merge(last.stretch.sketch(), next.sketch())
    proof last_is_replaced(@marks, @sketches, last.stretch.sketch(), merged)

    // The literal's codes stay where they are, so that many small appends don't each copy them.
    codes_offset = last.end_offset - held.size
    stretch.put_header(edit rewritten, :literal, last.stretch.count + next.count)
    @body.replace_range(offset, codes_offset, rewritten)
    @body.extend(more)
    @sketches = proof_only(@sketches[..@sketches.size - 1] + [merged])
  } else {
    return false
  }

  @size += next.count
  true
}
