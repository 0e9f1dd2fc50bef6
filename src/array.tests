import sim
import ./samples { FewStripes, Sample, disks_of }

fn expect_all_audio(array: Array) {
  for block in 0..array.layout.audio_blocks() {
    expect array.read(array.layout.piece_of_block(block)) == audio.block(block)
  }
}

test "every block reads back, with or without a dead disk" (sample: Sample, stripes: FewStripes) {
  var array = Array(sample.layout(stripes))
  expect_all_audio(array)
  array.fail_disk(Sim.below(sample.disks))
  expect_all_audio(array)
}

test "a block can't be read once its disk and another of its stripe are dead" {
  var array = Array(Sample.fano.layout(7))
  disks = disks_of(array.layout, 0)
  array.fail_disk(disks[0])
  array.fail_disk(disks[1])
  expect array.read(Piece { stripe: 0, position: 1 }) is none
  expect array.read(Piece { stripe: 0, position: 2 }) == audio.block(1)
}

type Step = rebuild(FewSlots) | checkpoint | interrupt
type FewSlots = Int where 1 <= it <= 8

fn Array.take_step(edit self, disk: Int, step: Step) {
  match step {
    :rebuild(slots) => for _ in 0..min(slots, @layout.slots(disk) - @filled(disk)) {
      @rebuild_slot(disk)
    }
    :checkpoint => @checkpoint(disk)
    :interrupt => @interrupt(disk)
  }
}

fn Array.finish_rebuild(edit self, disk: Int) {
  while @filled(disk) < @layout.slots(disk) { @rebuild_slot(disk) }
  @checkpoint(disk)
}

test "every block reads back throughout an interrupted rebuild" (
  sample: Sample,
  stripes: FewStripes,
  steps: List<Step>,
) {
  original = Array(sample.layout(stripes))
  disk = Sim.below(sample.disks)
  var array = copy original
  array.fail_disk(disk)
  for step in steps {
    array.take_step(disk, step)
    expect_all_audio(array)
  }

  array.finish_rebuild(disk)
  expect array.is_rebuilt(disk) and array.disks == original.disks
}

test "an interruption destroys what came after the checkpoint, and no more" {
  var array = Array(Sample.fano.layout(14))
  original = copy array.disks[0].slots
  array.fail_disk(0)
  steps: List<Step> = [:rebuild(2), :checkpoint, :rebuild(4)]
  for step in steps { array.take_step(0, step) }
  expect array.slots_since_checkpoint(0) == 4 and not array.is_rebuilt(0)

  array.interrupt(0)
  expect array.filled(0) == 2
  expect array.disks[0].slots == [original[0], original[1], garbage, garbage, garbage, garbage]
}

// Finds the lost stripes from the bits on the disks alone, and none of the array's bookkeeping.
fn unrecoverable(array: Array, original: Array) -> List<Int> {
  var damaged = List.filled(array.layout.stripes(), 0)
  for disk, contents in array.disks {
    for slot, bits in contents.slots {
      if bits != original.disks[disk].slots[slot] {
        damaged[array.layout.piece_at(Place { disk, slot }).stripe] += 1
      }
    }
  }

  List.filled_by(damaged.size, stripe => stripe).filter(stripe => damaged[stripe] >= 2)
}

test "after a second failure, exactly the unrecoverable stripes are lost, and no more later" (
  sample: Sample,
  stripes: FewStripes,
  before: List<Step>,
  after: List<(Bool, Step)>,
) {
  original = Array(sample.layout(stripes))
  first = Sim.below(sample.disks)
  second = Sim.below(sample.disks)
  var array = copy original
  array.fail_disk(first)
  for step in before { array.take_step(first, step) }
  array.fail_disk(second)
  lost = unrecoverable(array, original)
  expect array.lost_stripes() == lost

  for (is_first, step) in after {
    array.take_step(if is_first { first } else { second }, step)
  }

  array.finish_rebuild(first)
  array.finish_rebuild(second)
  expect array.lost_stripes() == lost and unrecoverable(array, original) == lost

  for block in 0..array.layout.audio_blocks() {
    piece = array.layout.piece_of_block(block)
    disk = array.layout.place(piece).disk
    is_gone = lost.has(piece.stripe) and (disk == first or disk == second)
    expect array.read(piece) == if is_gone { none } else { audio.block(block) }
  }
}

test "a second failure loses only the shared stripes that weren't rebuilt yet" {
  var array = Array(Layout.conventional(4, 2, 8, 0))
  array.fail_disk(0)
  array.take_step(0, :rebuild(2))
  array.fail_disk(1)
  array.interrupt(0)
  expect array.lost_stripes() == [4, 6]
}
