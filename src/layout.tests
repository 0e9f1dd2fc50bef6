import ./samples { FewStripes, Sample, disks_of }

test "no stripe has two pieces on one disk" (sample: Sample, stripes: FewStripes) {
  layout = sample.layout(stripes)
  expect layout.stripes() >= stripes
  for stripe in 0..layout.stripes() { expect Set.of(disks_of(layout, stripe)).size == layout.width }
}

test "every pair of disks shares equally many stripes" (sample: Sample, stripes: FewStripes) {
  if not sample.is_declustered { return }
  layout = sample.layout(stripes)
  rows = List.filled_by(layout.stripes(), stripe => disks_of(layout, stripe))
  pairs = layout.disks * (layout.disks - 1)
  for a in 0..layout.disks {
    for b in 0..a {
      shared = rows.count(row => row.has(a) and row.has(b))
      expect layout.shared_stripes(a, b) == shared
      expect shared * pairs == rows.size * layout.width * (layout.width - 1)
    }
  }
}

test "each slot holds one piece, and each piece has a slot" (sample: Sample, stripes: FewStripes) {
  layout = sample.layout(stripes)
  var pieces = Set<Piece>()
  for disk in 0..layout.disks {
    for slot in 0..layout.slots(disk) {
      piece = layout.piece_at(Place { disk, slot })
      expect piece.stripe < layout.stripes() and pieces.add(piece)
      expect layout.place(piece) == Place { disk, slot }
    }
  }

  expect pieces.size == layout.stripes() * layout.width
}

test "audio fills every piece but the parity" (sample: Sample, stripes: FewStripes) {
  layout = sample.layout(stripes)
  for block in 0..layout.audio_blocks() {
    piece = layout.piece_of_block(block)
    expect piece.position < layout.width and layout.block_of_piece(piece) == block
  }
}

test "parity is spread evenly over as many repeats as the width" {
  layout = Sample.fano.layout(21)
  var counts = [0; 7]
  for stripe in 0..21 {
    counts[disks_of(layout, stripe)[layout.parity_position(stripe)]] += 1
  }

  expect counts == [3; 7]
}

test "conventional groups leave spare disks idle, but not the one that's named" {
  plain = Layout.conventional(8, 3, 3, 0)
  expect plain.stripes() == 4
  expect [disks_of(plain, 0), disks_of(plain, 1), disks_of(plain, 2)]
    == [[0, 1, 2], [3, 4, 5], [0, 1, 2]]
  expect plain.slots(6) == 0 and plain.slots(7) == 0
  expect disks_of(Layout.conventional(8, 3, 3, 7), 1) == [3, 4, 7]
}
