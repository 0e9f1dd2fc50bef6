// Counts a design's blocks two ways, to show that balanced pairs make for equally loaded disks.
part of design

// How many blocks `disk` shares with each disk below `end`, in all. It shares its own with itself.
spec fn meetings(blocks: [Block], disk: u8, end: Int) -> Int {
  if end <= 0 or end > max_disks { return 0 }
  meetings(blocks, disk, end - 1) + blocks_with(blocks, disk, u8(end - 1))
}

// How many blocks each disk below `end` is in, in all.
spec fn memberships(blocks: [Block], end: Int) -> Int {
  if end <= 0 or end > max_disks { return 0 }
  memberships(blocks, end - 1) + blocks_with(blocks, u8(end - 1), u8(end - 1))
}

spec fn members_below(block: [u8], end: Int) -> Int {
  if end <= 0 or end > max_disks { return 0 }
  members_below(block, end - 1) + Int(block.has(u8(end - 1)))
}

proof fn members_fill_the_block(block: [u8], end: Int) {
  require 0 <= end <= max_disks, is_disk_set(block, end, block.size)
  claim members_below(block, end) == block.size

  if end > 0 {
    if block.last() == u8(end - 1) {
      members_fill_the_block(block[..block.size - 1], end - 1)
    } else {
      members_fill_the_block(block, end - 1)
    }
  }
}

proof fn last_block_adds_its_members(blocks: [Block], disk: u8, end: Int) {
  require blocks.size > 0, 0 <= end <= max_disks

  spec rest = blocks[..blocks.size - 1]
  spec last = blocks[blocks.size - 1]
  claim memberships(blocks, end) == memberships(rest, end) + members_below(last, end)
  claim meetings(blocks, disk, end)
    == meetings(rest, disk, end) + if last.has(disk) { members_below(last, end) } else { 0 }

  if end > 0 { last_block_adds_its_members(blocks, disk, end - 1) }
}

proof fn count_by_blocks(blocks: [Block], disk: u8, disks: DiskCount, width: Width) {
  require every block in blocks { is_disk_set(block, disks, width) }
  claim memberships(blocks, disks) == blocks.size * width
  claim meetings(blocks, disk, disks) == blocks_with(blocks, disk, disk) * width

  if blocks.size > 0 {
    count_by_blocks(blocks[..blocks.size - 1], disk, disks, width)
    last_block_adds_its_members(blocks, disk, disks)
    members_fill_the_block(blocks[blocks.size - 1], disks)
  }
}

proof fn count_by_partners(design: Design, disk: u8, end: Int) {
  require disk < design.disks, 0 <= end <= design.disks
  claim meetings(design.blocks, disk, end)
    == if disk < end {
      (end - 1) * design.blocks_per_pair + blocks_with(design.blocks, disk, disk)
    } else {
      end * design.blocks_per_pair
    }

  if end > 0 { count_by_partners(design, disk, end - 1) }
}

proof fn pairs_fix_the_load(design: Design, disk: u8) {
  require disk < design.disks
  claim blocks_with(design.blocks, disk, disk) * (design.width - 1)
    == (design.disks - 1) * design.blocks_per_pair

  count_by_blocks(design.blocks, disk, design.disks, design.width)
  count_by_partners(design, disk, design.disks)
}

proof fn count_by_disks(design: Design, disk: u8, end: Int) {
  require disk < design.disks, 0 <= end <= design.disks
  claim memberships(design.blocks, end) == end * blocks_with(design.blocks, disk, disk)

  if end > 0 {
    count_by_disks(design, disk, end - 1)

    // The pairs fix the same load for both disks.
    pairs_fix_the_load(design, disk)
    pairs_fix_the_load(design, u8(end - 1))
  }
}

pub proof fn each_disk_has_its_share(design: Design, disk: u8) {
  require disk < design.disks
  claim blocks_with(design.blocks, disk, disk) * design.disks == design.blocks.size * design.width

  count_by_blocks(design.blocks, disk, design.disks, design.width)
  count_by_disks(design, disk, design.disks)
}
