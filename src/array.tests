import sim
import ./samples { FewStripes, Sample, disks_of }

fn expect_all_audio(array: Array) {
  for block in 0..array.layout.audio_blocks() {
    expect array.read(array.layout.piece_of_block(block)) == audio.block(block)
  }
}

test "every block reads back, with or without a dead disk" (sample: Sample, stripes: FewStripes) {
  var array = Array(sample.layout(stripes))
  expect_all_audio(array)
  array.fail_disk(Sim.below(sample.disks))
  expect_all_audio(array)
}

test "a block can't be read once its disk and another of its stripe are dead" {
  var array = Array(Sample.fano.layout(7))
  disks = disks_of(array.layout, 0)
  array.fail_disk(disks[0])
  array.fail_disk(disks[1])
  expect array.read(Piece { stripe: 0, position: 1 }) is none
  expect array.read(Piece { stripe: 0, position: 2 }) == audio.block(1)
}
