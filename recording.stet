// The codes that a writer has been given.
//
// The smallest division can change with each code that arrives, so it's only chosen when it's asked
// for. Until then the codes are kept as runs, each as long as it can be, so that noise is a series
// of pairs. No two neighbors could be one run, so they take at most a few times the smallest size.

import ./encoding { Encoding }
import ./stretch { Count, Run, Stretch, Width, max_count }

// The last run is kept apart from the others, since it can still grow.
pub type Recording { closed: Encoding, open: Run = Run { first: 0, step: 0 }, open_count: Size = 0 }
  where closed.size + open_count <= max_count
    and open.first <= stretch.max_code(closed.width)
    and open.step <= stretch.max_code(closed.width)

pub spec fn Recording.codes(self) -> List<u64> {
  claim result.size == @size()

  @closed.codes() + stretch.run_codes(@open, @open_count, @width())
}

pub fn Recording.new(width: Width) -> Recording { Recording { closed: Encoding.new(width) } }

pub fn Recording.width(self) -> Width { @closed.width }

pub fn Recording.size(self) -> Size { @closed.size + @open_count }

pub fn Recording.push(edit self, code: u64) {
  require code <= stretch.max_code(@width()), @size() < max_count

  claim @codes() == old @codes() + [code]
  claim @width() == old @width()
  claim never panics

  proof stretch.run_starts(Run { first: code, step: 0 }, 1, @width())
  @push_run(Run { first: code, step: 0 }, 1)
}

pub fn Recording.push_run(edit self, run: Run, count: Count) {
  require run.first <= stretch.max_code(@width()), run.step <= stretch.max_code(@width())
  require @size() + count <= max_count

  claim @codes() == old @codes() + stretch.run_codes(run, count, @width())
  claim @width() == old @width()
  claim never panics

  if @open_count > 0 {
    width = @width()
    open = Stretch { width, count: @open_count, content: :run(@open) }
    next = Stretch { width, count, content: :run(run) }
    proof stretch.has_run_codes(open)
    if open.merged_run(next) is some(merged) and merged.content is :run(longer) {
      @open = longer
      @open_count += count
      return
    }

    @open_count = 0
    @closed.push(open)
  }

  @open = run
  @open_count = count
}

pub fn Recording.append(edit self, other: Encoding) {
  require other.width == @width(), @size() + other.size <= max_count

  claim @codes() == old @codes() + other.codes()
  claim @width() == old @width()
  claim never panics
  claim terminates

  for located in other.stretches(0, other.size) {
    invariant @codes() == old @codes() + other.codes()[.._rest.reached()]
    decreases other.size - _rest.reached()

    @push_stretch(located.stretch)
  }
}

fn Recording.push_stretch(edit self, next: Stretch) {
  require next.width == @width(), @size() + next.count <= max_count

  claim @codes() == old @codes() + next.codes()
  claim @width() == old @width()
  claim never panics

  proof stretch.has_run_codes(next)
  match next.content {
    :run(run) => @push_run(run, next.count)
    :literal(_) => for index in 0..next.count {
      invariant @codes() == old @codes() + next.codes()[..index] and @width() == next.width

      @push(next.code_at(index))
    }
  }
}

pub fn Recording.smallest(self) -> Encoding {
  claim result.width == @width()
  claim result.codes() == @codes() and result.is_smallest()
  claim never panics
  claim terminates

  var whole = copy @closed
  if @open_count > 0 {
    open = Stretch { width: @width(), count: @open_count, content: :run(@open) }
    proof stretch.has_run_codes(open)
    whole.push(open)
  }

  whole.compacted()
}
