// Balanced incomplete block designs. A design's points are disks, and each of its blocks is a set
// of disks that one stripe can use.
part proofs/design

pub const max_disks = 256  // A disk's number is one byte.

pub type DiskCount = Int where 3 <= it <= max_disks
pub type Width = Int where 2 <= it <= max_disks
pub type Block = List<u8>

// The only way to get one is from `Design.checked`, so no construction has to be trusted.
pub type Design {
  pub readonly disks: DiskCount,
  pub readonly width: Width,
  pub readonly blocks: List<Block>,
  pub readonly blocks_per_pair: Int,
}
  claim @width < @disks and @blocks.size > 0 and @blocks_per_pair > 0

  // Each block names `width` different disks.
  claim every block in @blocks { is_disk_set(block, @disks, @width) }

  // Every pair of disks is in equally many blocks.
  claim every a in 0..@disks {
    every b in 0..@disks {
      if a != b { blocks_with(@blocks, u8(a), u8(b)) == @blocks_per_pair }
    }
  }

pub spec fn is_disk_set(block: [u8], disks: Int, width: Int) -> Bool {
  block.size == width and (every disk in block { disk < disks }) and every i in 0..block.size {
    every j in 0..i { block[j] < block[i] }
  }
}

pub spec fn blocks_with(blocks: [Block], a: u8, b: u8) -> Int {
  blocks.count(block => block.has(a) and block.has(b))
}

// Returns none unless the blocks form a design. Each has to list its disks in rising order.
pub fn Design.checked(disks: DiskCount, width: Width, take blocks: List<Block>) -> Design? {
  claim if result is some(design) {
    design.disks == disks and design.width == width and design.blocks == old blocks
  }

  if width >= disks or blocks.is_empty() { return none }
  if not blocks.all(block => is_valid_block(block, disks, width)) { return none }

  blocks_per_pair = count_partners(blocks, 0)[1]
  if blocks_per_pair == 0 { return none }
  for a in 0..disks {
    partners = count_partners(blocks, u8(a))
    for b in 0..disks {
      if a != b and partners[b] != blocks_per_pair { return none }
    }
  }

  Design { disks, width, blocks, blocks_per_pair }
}

pub fn Design.blocks_per_disk(self) -> Int {
  claim every disk in 0..@disks { result == blocks_with(@blocks, u8(disk), u8(disk)) } by {
    each_disk_has_its_share(self, u8(disk))
  }

  @blocks.size * @width / @disks
}

fn is_valid_block(block: [u8], disks: DiskCount, width: Width) -> Bool {
  claim result == is_disk_set(block, disks, width)

  if block.size != width { return false }
  for i in 1..block.size {
    if block[i - 1] >= block[i] { return false }
  }

  block[width - 1] < disks
}

// Returns how many blocks each disk shares with `disk`.
fn count_partners(blocks: [Block], disk: u8) -> [Int; max_disks] {
  proved require every block in blocks {
    every i in 0..block.size {
      every j in 0..i { block[j] < block[i] }
    }
  }

  claim every other in 0..max_disks { result[other] == blocks_with(blocks, disk, u8(other)) }

  var counts = [0; max_disks]
  for block in blocks {
    if block.has(disk) { count_members(block, edit counts) }
  }

  counts
}

fn count_members(block: [u8], edit counts: [Int; max_disks]) {
  proved require every i in 0..block.size {
    every j in 0..i { block[j] < block[i] }
  }

  claim every disk in 0..max_disks {
    counts[disk] == (old counts)[disk] + Int(block.has(u8(disk)))
  }

  for member in block { counts[member] += 1 }
}
