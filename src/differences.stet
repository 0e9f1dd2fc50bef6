// Searches for difference families, for the sizes that no field suits.
//
// The disks stand in a ring, and the design is every rotation of a few base blocks. It's balanced
// if each distance around the ring comes up equally often inside the base blocks. One disk may
// stand outside the ring, as a hub that rotation leaves in place.
import random
import ./design { Block, DiskCount, Width, max_disks }

// The search is limited by moves and not by time, so that every machine finds the same design.
const max_moves = 1_000_000

// Beyond these it seldom succeeds, and each failure takes most of a second.
const max_width = 12
const max_disks_times_width = 640

pub data Shape {
  ring_size: Int,
  ring_blocks: Int,  // base blocks that lie wholly on the ring
  hub_blocks: Int,   // base blocks that have the hub too
}

pub fn Shape.blocks(self) -> Int { @ring_size * (@ring_blocks + @hub_blocks) }

// Lists some shapes whose counts work out. More base blocks make a larger design, but one that's
// easier to find.
pub fn shapes(disks: DiskCount, width: Width) -> List<Shape> {
  var listed = List<Shape>()
  if width > max_width or disks * width > max_disks_times_width { return listed }

  // In a ring of even size, opposite disks give their distance twice, so its count has to be even.
  pairs = width * (width - 1)
  for multiple in [1, 2, 4, 8] {
    ring_blocks = multiple * (disks - 1) / pairs.gcd(disks - 1)
    if disks % 2 == 1 or ring_blocks * pairs / (disks - 1) % 2 == 0 {
      listed.push(Shape { ring_size: disks, ring_blocks, hub_blocks: 0 })
    }

    hub_blocks = multiple * width / width.gcd(disks)
    if disks % 2 == 0 or hub_blocks * (width - 1) % 2 == 0 {
      listed.push(Shape {
        ring_size: disks - 1,
        ring_blocks: hub_blocks * (disks - width) / width,
        hub_blocks,
      })
    }
  }

  listed
}

// Moves one disk of one base block at a time, and keeps a move if it evens out the distances, or by
// chance if it's only a little worse.
pub fn search(shape: Shape, width: Width) -> List<Block>? {
  var rng = random.new(0)
  var bases = random_bases(shape, width, edit rng)
  var tally = Tally(bases, shape.ring_size)
  for _ in 0..max_moves {
    if tally.error == 0 { return rotations(bases, shape.ring_size, width) }

    edit base = bases[rng.below(bases.size)]
    to = u8(rng.below(shape.ring_size))
    if base.has(to) { continue }
    base.swap(0, rng.below(base.size))

    // Each further unit of error is a sixteenth as likely to be tolerated.
    tolerated = tally.error + Int(rng.next().trailing_zeros()) / 4
    tally.move(base[0], to, base[1..])
    if tally.error <= tolerated { base[0] = to } else { tally.move(to, base[0], base[1..]) }
  }

  none
}

// The hub is left out of its blocks, which are one disk short.
fn random_bases(shape: Shape, width: Width, edit rng: random.Rng) -> List<Block> {
  ring = List.filled_by(shape.ring_size, disk => u8(disk))
  var bases = List<Block>()
  for _ in 0..shape.ring_blocks { bases.push(rng.sample(ring, width)) }
  for _ in 0..shape.hub_blocks { bases.push(rng.sample(ring, width - 1)) }
  bases
}

fn rotations(bases: [Block], ring_size: Int, width: Width) -> List<Block> {
  var blocks = List<Block>()
  for base in bases {
    for turn in 0..ring_size {
      var block = base.map(disk => u8((disk + turn) % ring_size))
      if block.size < width { block.push(u8(ring_size)) }
      block.sort()
      blocks.push(block)
    }
  }

  blocks
}

type Tally {
  ring_size: Int,
  excess: [Int; max_disks / 2 + 1],  // how many more pairs are at each distance than should be
  error: Int,                        // the sum of the squares of those
}

fn Tally.new(bases: [Block], ring_size: Int) -> Tally {
  var tally = Tally { ring_size, excess: [0; max_disks / 2 + 1], error: 0 }
  per_distance = bases.sum(base => base.size * (base.size - 1)) / (ring_size - 1)
  for distance in 1..=ring_size / 2 {
    tally.add(distance, -if 2 * distance == ring_size { per_distance / 2 } else { per_distance })
  }

  for base in bases {
    for i, disk in base {
      for other in base[..i] { tally.add(tally.distance(disk, other), 1) }
    }
  }

  tally
}

fn Tally.move(edit self, from: u8, to: u8, others: [u8]) {
  for other in others {
    @add(@distance(from, other), -1)
    @add(@distance(to, other), 1)
  }
}

fn Tally.add(edit self, distance: Int, pairs: Int) {
  @error += pairs * (2 * @excess[distance] + pairs)
  @excess[distance] += pairs
}

fn Tally.distance(self, a: u8, b: u8) -> Int {
  gap = (Int(a) - Int(b)).abs()
  min(gap, @ring_size - gap)
}
