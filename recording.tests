import ./tests/model

fn check_held_size(recording: Recording) {
  expect recording.closed.byte_size() <= 4 * recording.smallest().byte_size()
}

test "a run takes no room as it grows, whatever its step and however it's cut up" (
  width: Width,
  any_step: u64,
) {
  // The last of these is the step that takes the most bytes.
  step = each(0, any_step, 1 << (8 * width - 1)) & stretch.max_code(width)
  spell = model.Spell { first: 0, step, count: 1000 }
  count = each(1, 2, 5)
  var recording = Recording.new(width)
  while recording.size() < spell.count {
    first = spell.code_at(recording.size(), width)
    recording.push_run(Run { first, step: if count == 1 { 0 } else { step } }, count)
  }

  expect recording.closed.size == 0
}

test "what's held is at most a few times the result, however it came" (seed: u32, width: Width) {
  var singly = Recording.new(width)
  for code in model.sample(seed, width, 40, each(2, 50)) { singly.push(code) }
  check_held_size(singly)

  var in_runs = Recording.new(width)
  for spell in model.sample_spells(seed, width, 40, [3]) {
    run = Run { first: spell.first, step: spell.step & stretch.max_code(width) }
    in_runs.push_run(run, spell.count)
  }

  check_held_size(in_runs)
}
