import ./audio
import ./drives { Timing }
import ./layout { Layout }
import ./samples { FewStripes, OneTo40, Sample }

const unthrottled = Policy {
  batch: 4,
  rate: 1_000_000_000,
  checkpoint_every: 100,
  interruptions: 0,
  pause: 1s,
}

// Fails disk 0, and rebuilds it with nothing else going on.
fn run(edit array: Array, policy: Policy) -> Rebuild {
  var drives = Drives(array.layout.disks, Timing { seek: 5ms, transfer: 1ms })
  var rebuild = Rebuild(0, policy, 0s)
  array.fail_disk(0)
  while not array.is_rebuilt(0) {
    before = rebuild.due
    rebuild.step(edit array, edit drives)
    expect rebuild.due >= before
  }

  rebuild
}

fn run_on_twelve_pieces(policy: Policy) -> Rebuild {
  var array = Array(Layout.conventional(3, 3, 12, 0))
  run(edit array, policy)
}

// A batch takes 4 ms to read, and its last write 1 ms more. The last flush takes 5 ms.
expect run_on_twelve_pieces(unthrottled).due == 3 * 5ms + 5ms

// The third batch can't start until 8 pieces' worth of time has passed.
expect run_on_twelve_pieces(Policy { ..unthrottled, rate: 2 }).due == 4s + 5ms + 5ms

test "an interruption costs its pause, and the pieces since the checkpoint" {
  policy = Policy { ..unthrottled, interruptions: 1 }
  expect run_on_twelve_pieces(policy).redone == 6
  expect run_on_twelve_pieces(Policy { ..policy, checkpoint_every: 4 }).redone == 2
  expect run_on_twelve_pieces(Policy { ..policy, checkpoint_every: 1 }).redone == 0
  expect 1s < run_on_twelve_pieces(policy).due < 1100ms
}

test "a rebuild meets every interruption, and still restores every block" (
  sample: Sample,
  stripes: FewStripes,
  batch: OneTo40,
  checkpoint_every: OneTo40,
  interruptions: u8,
  rate: Positive,
  pause: Delay,
) {
  var array = Array(sample.layout(stripes))
  rebuild = run(edit array, Policy { batch, rate, checkpoint_every, interruptions, pause })
  expect rebuild.interruptions == interruptions
  expect rebuild.redone <= Int(interruptions) * (checkpoint_every - 1)
  for block in 0..array.layout.audio_blocks() {
    piece = array.layout.piece_of_block(block)
    expect array.holds(array.layout.place(piece)) and array.read(piece) == audio.block(block)
  }
}

test "a rebuild is never more than one batch ahead of its rate" (
  sample: Sample,
  stripes: FewStripes,
  batch: OneTo40,
  rate: OneTo40,
  interruptions: u8,
) {
  var array = Array(sample.layout(stripes))
  rebuild = run(edit array, Policy { ..unthrottled, batch, rate, interruptions, pause: 0s })
  pieces = array.layout.slots(0) + rebuild.redone
  expect rebuild.due * rate >= (pieces - batch) * 1s
}

fn pieces_held(array: Array, disk: Int) -> Int {
  List
    .filled_by(array.layout.slots(disk), slot => Place { disk, slot })
    .count(place => array.holds(place))
}

test "the pieces that are rebuilt again are those that the spare held, and then didn't" (
  sample: Sample,
  stripes: FewStripes,
  batch: OneTo40,
  checkpoint_every: OneTo40,
  interruptions: OneTo40,
  second_failure: (u8, OneTo40)?,
) {
  var array = Array(sample.layout(stripes))
  var drives = Drives(sample.disks, Timing { seek: 5ms, transfer: 1ms })
  var rebuild = Rebuild(0, Policy { ..unthrottled, batch, checkpoint_every, interruptions }, 0s)
  var steps = 0, thrown_away = 0
  array.fail_disk(0)
  while not array.is_rebuilt(0) {
    held = pieces_held(array, 0)
    rebuild.step(edit array, edit drives)
    thrown_away += max(held - pieces_held(array, 0), 0)
    expect rebuild.redone == thrown_away

    steps += 1
    if second_failure is some((other, after_steps)) and after_steps == steps {
      array.fail_disk(sample.other_disk(0, other))
    }
  }
}
