// Designs that are the orbit of one block. If a group of permutations can take any pair of disks to
// any other pair, the images of any block under that group cover all pairs equally.
import ./design { Block, DiskCount, Width }

// Says which disk each disk moves to.
type Permutation = List<u8>

// Every set of `width` disks, which is the orbit under all permutations.
pub fn complete(disks: DiskCount, width: Width) -> List<Block> {
  rotate = List.filled_by(disks, disk => u8((disk + 1) % disks))
  swap_first_two = List.filled_by(disks, disk => u8(if disk < 2 { 1 - disk } else { disk }))
  orbit(List.filled_by(width, disk => u8(disk)), [rotate, swap_first_two])
}

// Returns none if the count is over `limit`.
pub fn complete_size(disks: DiskCount, width: Width, limit: Size) -> Int? {
  var size = 1
  for chosen in 0..min(width, disks - width) {
    size = size * (disks - chosen) / (chosen + 1)
    if size > limit { return none }
  }

  size
}

fn orbit(base: Block, generators: [Permutation]) -> List<Block> {
  var found = Set<Block>(), image = Block(), visited = 0
  found.put(base.sorted())
  while visited < found.size {
    for generator in generators {
      image.clear()
      for disk in found.key_at(visited) { image.push(generator[disk]) }
      image.sort()
      found.add(image)
    }

    visited += 1
  }

  found.into_list()
}

expect complete(4, 2).sorted() == [[0, 1], [0, 2], [0, 3], [1, 2], [1, 3], [2, 3]]
expect complete(10, 4).size == 210 and complete_size(10, 4, 210) == 210
expect complete_size(10, 4, 209) is none and complete_size(256, 128, 1 << 22) is none
