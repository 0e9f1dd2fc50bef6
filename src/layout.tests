import ./samples { FewStripes, Sample, design_for, disks_of, disks_with_stripes }

test "no stripe has two pieces on one disk" (sample: Sample, stripes: FewStripes) {
  layout = sample.layout(stripes)
  expect layout.stripes() >= stripes
  for stripe in 0..layout.stripes() { expect Set.of(disks_of(layout, stripe)).size == layout.width }
}

test "every pair of disks shares equally many stripes" (sample: Sample, stripes: FewStripes) {
  if not sample.is_declustered { return }
  layout = sample.layout(stripes)
  rows = List.filled_by(layout.stripes(), stripe => disks_of(layout, stripe))
  pairs = layout.disks * (layout.disks - 1)
  for a in 0..layout.disks {
    for b in 0..a {
      shared = rows.count(row => row.has(a) and row.has(b))
      expect layout.shared_stripes(a, b) == shared
      expect shared * pairs == rows.size * layout.width * (layout.width - 1)
    }
  }
}

test "each slot holds one piece, and each piece has a slot" (sample: Sample, stripes: FewStripes) {
  layout = sample.layout(stripes)
  var pieces = Set<Piece>()
  for disk in 0..layout.disks {
    for slot in 0..layout.slots(disk) {
      piece = layout.piece_at(Place { disk, slot })
      expect piece.stripe < layout.stripes() and pieces.add(piece)
      expect layout.place(piece) == Place { disk, slot }
    }
  }

  expect pieces.size == layout.stripes() * layout.width
}

test "audio fills every piece but the parity" (sample: Sample, stripes: FewStripes) {
  layout = sample.layout(stripes)
  for block in 0..layout.audio_blocks() {
    piece = layout.piece_of_block(block)
    expect piece.position < layout.width and layout.block_of_piece(piece) == block
  }
}

test "parity is spread evenly over as many repeats as the width" {
  layout = Sample.fano.layout(21)
  var counts = [0; 7]
  for stripe in 0..21 {
    counts[disks_of(layout, stripe)[layout.parity_position(stripe)]] += 1
  }

  expect counts == [3; 7]
}

test "conventional groups leave spare disks idle, but not the one that's named" {
  plain = Layout.conventional(8, 3, 3, 0)
  expect plain.stripes() == 4
  expect [disks_of(plain, 0), disks_of(plain, 1), disks_of(plain, 2)]
    == [[0, 1, 2], [3, 4, 5], [0, 1, 2]]
  expect plain.slots(6) == 0 and plain.slots(7) == 0
  expect disks_of(Layout.conventional(8, 3, 3, 7), 1) == [3, 4, 7]
}

test "the idle disks are those with no stripe, and there are as many whichever disk is named" {
  (width, groups, idle) = each((2, 4, 0), (3, 2, 2), (5, 1, 3))
  layout = Layout.conventional(8, width, 5, each(0..8))
  used = disks_with_stripes(layout)
  for disk in 0..8 { expect layout.is_idle(disk) == not used.has(disk) }
  expect layout.rows() == groups and layout.idle_disks() == idle
}

// Counts the pieces on each disk, stripe by stripe.
fn pieces_by_disk(layout: Layout) -> List<Int> {
  var counts = List.filled(layout.disks, 0)
  for stripe in 0..layout.stripes() {
    for disk in disks_of(layout, stripe) { counts[disk] += 1 }
  }

  counts
}

test "the fullest disk is the one with the most pieces" (sample: Sample, stripes: FewStripes) {
  layout = sample.layout(stripes)
  expect layout.most_slots() == pieces_by_disk(layout).max()
}

test "the fullest disk is found when some are idle" {
  expect Layout.conventional(13, 4, 1300, each(0..13)).most_slots() == 434
}

test "a capacity gets as many whole repeats as fit" {
  (disks, width) = each((3, 2), (5, 4), (6, 3), (7, 3), (7, 4), (9, 3), (10, 4), (13, 4))
  design = design_for(disks, width)
  for capacity in 1..=40 {
    stripes = stripes_that_fit(design, capacity)
    one_more = Layout.declustered(design, (stripes else 0) + 1)
    expect pieces_by_disk(one_more).any(count => count > capacity)

    if capacity % design.blocks_per_disk() == 0 { expect stripes == disks * capacity / width }
    layout = Layout.declustered(design, stripes else continue)
    expect layout.stripes() == stripes and pieces_by_disk(layout).all(count => count <= capacity)
  }
}
