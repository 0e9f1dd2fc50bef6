fn block_count(disks: DiskCount, width: Width) -> Int? { find(disks, width)?.design.blocks.size }

test "every projective plane that fits is found" {
  q = each(2, 3, 4, 5, 7, 8, 9, 11, 13)
  disks = q * q + q + 1
  expect block_count(disks, q + 1) == disks
  expect block_count(disks, disks - q - 1) == disks
}

test "affine geometries have each pair of disks in one block" {
  (disks, width) = each((9, 3), (16, 4), (25, 5), (27, 3), (49, 7), (64, 4), (64, 8), (256, 16))
  expect find(disks, width)?.design.blocks_per_pair == 1
}

// Families are ranked and refused by their listed sizes, so one that's too large hides a design.
fn expect_exact_sizes(disks: DiskCount, width: Width, max_blocks: Size) {
  for candidate in candidates(disks, width, max_blocks) {
    if candidate.family is :differences(_) { continue }  // A later test has these.
    blocks = construct(candidate, disks, width) else panic("only a search can fail")
    expect blocks.size == candidate.blocks
    expect Design.checked(disks, width, blocks) is not none
  }
}

test "every orbit on a few disks is a design, of just the size that it's listed with" {
  disks = each(3..=20)

  // No orbit in a field or on a line is larger than this, so none of those is left out.
  for width in 2..disks { expect_exact_sizes(disks, width, 20 * 19 * 18) }
}

test "so is every small orbit on more disks" (disks: DiskCount, width: Width) {
  if width < disks { expect_exact_sizes(disks, width, 3_000) }
}

// `find` panics if what the search gives it is unbalanced.
test "the search finds small designs where there's no field" {
  expect block_count(15, 7) == 15   // An odd ring.
  expect block_count(22, 4) == 154  // An even ring.
  expect block_count(24, 6) == 92   // An odd ring and a hub.
  expect block_count(15, 5) == 42   // An even ring and a hub.
  expect block_count(36, 6) == 210
}

expect find(5, 5) is none and find(5, 8) is none

fn nearby_sizes(disks: DiskCount, width: Width) -> List<(Int, Int)> {
  nearby(disks, width).map(design => (Int(design.disks), Int(design.width)))
}

test "the nearest sizes that work are suggested" {
  expect find(36, 18) is none
  expect nearby_sizes(36, 18) == [(37, 18), (33, 18)]
  expect nearby_sizes(5, 8) == [(5, 4), (9, 8)]
}

test "there's a suggestion at the ends of the ranges" {
  expect nearby_sizes(3, 256) == [(3, 2)]
  expect nearby_sizes(256, 256) == [(256, 255)]
}

// Among these sizes, all that are narrower than the disk count have a design.
test "a stripe that's too wide is offered the two least changes that make it fit" {
  (disks, excess) = (each(3..=8), each(0..=4))
  width = disks + excess
  expect nearby_sizes(disks, width) == [(disks, disks - 1), (width + 1, width)]
}

// On q² + 1 disks, the orbit of a circle of q + 1 has only q(q² + 1) blocks.
test "an orbit that's far smaller than its group is found, and preferred" {
  q = each(7, 13)
  expect block_count(q * q + 1, q + 1) == q * (q * q + 1)
}
