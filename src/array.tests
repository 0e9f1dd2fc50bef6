import sim
import ./samples { FewStripes, Sample, disks_of }

fn expect_all_audio(array: Array) {
  for block in 0..array.layout.audio_blocks() {
    expect array.read(array.layout.piece_of_block(block)) == audio.block(block)
  }
}

test "every block reads back, with or without a dead disk" (sample: Sample, stripes: FewStripes) {
  var array = Array(sample.layout(stripes))
  expect_all_audio(array)
  array.fail_disk(Sim.below(sample.disks))
  expect_all_audio(array)
}

test "a block can't be read once its disk and another of its stripe are dead" {
  var array = Array(Sample.fano.layout(7))
  disks = disks_of(array.layout, 0)
  array.fail_disk(disks[0])
  array.fail_disk(disks[1])
  expect array.read(Piece { stripe: 0, position: 1 }) is none
  expect array.read(Piece { stripe: 0, position: 2 }) == audio.block(1)
}

type Step = rebuild(FewSlots) | checkpoint | interrupt
type FewSlots = Int where 1 <= it <= 8

fn Array.take_step(edit self, disk: Int, step: Step) {
  match step {
    :rebuild(slots) => for _ in 0..min(slots, @layout.slots(disk) - @filled(disk)) {
      @rebuild_slot(disk)
    }
    :checkpoint => @checkpoint(disk)
    :interrupt => @interrupt(disk)
  }
}

fn Array.finish_rebuild(edit self, disk: Int) {
  while @filled(disk) < @layout.slots(disk) { @rebuild_slot(disk) }
  @checkpoint(disk)
}

test "every block reads back throughout an interrupted rebuild" (
  sample: Sample,
  stripes: FewStripes,
  steps: List<Step>,
) {
  original = Array(sample.layout(stripes))
  disk = Sim.below(sample.disks)
  var array = copy original
  array.fail_disk(disk)
  for step in steps {
    array.take_step(disk, step)
    expect_all_audio(array)
  }

  array.finish_rebuild(disk)
  expect array.is_rebuilt(disk) and array.disks == original.disks
}

test "an interruption destroys what came after the checkpoint, and no more" {
  var array = Array(Sample.fano.layout(14))
  original = copy array.disks[0].slots
  array.fail_disk(0)
  steps: List<Step> = [:rebuild(2), :checkpoint, :rebuild(4)]
  for step in steps { array.take_step(0, step) }
  expect array.slots_since_checkpoint(0) == 4 and not array.is_rebuilt(0)

  array.interrupt(0)
  expect array.filled(0) == 2
  expect array.disks[0].slots == [original[0], original[1], garbage, garbage, garbage, garbage]
}
