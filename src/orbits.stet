// Designs that are the orbit of one block. If a group of permutations can take any pair of disks to
// any other pair, the images of any block under that group cover all pairs equally.
import ./design { Block, DiskCount, Width }
import ./field { Field, prime_base }

// Says which disk each disk moves to.
type Permutation = List<u8>

// Every set of `width` disks, which is the orbit under all permutations.
pub fn complete(disks: DiskCount, width: Width) -> List<Block> {
  swap_first_two = List.filled_by(disks, disk => u8(if disk < 2 { 1 - disk } else { disk }))
  orbit(List.filled_by(width, disk => u8(disk)), [rotation(disks), swap_first_two])
}

// Returns none if the count is over `limit`.
pub fn complete_size(disks: DiskCount, width: Width, limit: Size) -> Int? {
  var size = 1
  for chosen in 0..min(width, disks - width) {
    size = size * (disks - chosen) / (chosen + 1)
    if size > limit { return none }
  }

  size
}

// The disks are a field's elements, and the group is the maps from x to ax + b.
pub fn affine(disks: DiskCount, width: Width) -> List<Block> {
  numbers = Field(disks)
  orbit(symmetric_block(numbers, width, 1), affine_maps(numbers))
}

// Returns the number of blocks, or none if there's no field of this size.
pub fn affine_size(disks: DiskCount, width: Width) -> Int? {
  _ = try prime_base(disks)
  numbers = Field(disks)
  infinity = numbers.order
  disks * (disks - 1) / maps_fixing(numbers, symmetric_block(numbers, width, 1), [infinity])
}

// The disks are a field's elements and one more for infinity, and the group is the maps from x to
// (ax + b) / (cx + d).
pub fn projective_line(disks: DiskCount, width: Width) -> List<Block> {
  numbers = Field(disks - 1)
  infinity = numbers.order
  var generators = affine_maps(numbers)
  for edit generator in generators { generator.push(u8(infinity)) }
  generators.push(List.filled_by(disks, x => {
    u8(if x == 0 { infinity } else if x == infinity { 0 } else { numbers.inverse(x) })
  }))

  orbit(symmetric_block(numbers, width, 2), generators)
}

pub fn projective_line_size(disks: DiskCount, width: Width) -> Int? {
  _ = try prime_base(disks - 1)

  // The group takes any three disks to any others, so then the orbit has every set of disks.
  if min(width, disks - width) <= 3 { return complete_size(disks, width, disks.pow(3)) }

  numbers = Field(disks - 1)
  block = symmetric_block(numbers, width, 2)
  disks * (disks - 1) * (disks - 2) / maps_fixing(numbers, block, block.map(disk => Int(disk)))
}

// Singer's construction. The plane's points are the elements of a field of order q³, apart from a
// factor in its subfield of order q. Multiplying by the generator rotates the points, and takes the
// line through 1 and the generator to every other line.
pub fn projective_plane(disks: DiskCount, width: Width) -> List<Block> {
  q = width - 1
  numbers = Field(q * q * q)
  var line: Block = [0, 1]
  for step in 0..q - 1 {
    point = numbers.add(numbers.power(1), numbers.power(step * disks))
    line.push(u8(numbers.log(point) % disks))
  }

  orbit(line, [rotation(disks)])
}

pub fn projective_plane_size(disks: DiskCount, width: Width) -> Int? {
  q = width - 1
  if disks == q * q + q + 1 and prime_base(q) is not none { disks } else { none }
}

fn rotation(disks: DiskCount) -> Permutation {
  List.filled_by(disks, disk => u8((disk + 1) % disks))
}

fn affine_maps(numbers: Field) -> List<Permutation> {
  [
    List.filled_by(numbers.order, x => u8(numbers.add(x, 1))),
    List.filled_by(numbers.order, x => u8(numbers.multiply(x, numbers.power(1)))),
  ]
}

// The orbit is smaller if more maps leave the block in place. So the block is made from cosets of
// the largest multiplicative subgroup that fits, and up to `fixed_points` of 0 and infinity.
fn symmetric_block(numbers: Field, width: Width, fixed_points: Int) -> Block {
  subgroup = symmetry(numbers.order, width, fixed_points)
  var block = Block()
  for coset in 0..min(width, numbers.order - 1) / subgroup {
    for step in 0..subgroup {
      block.push(u8(numbers.power(coset + step * (numbers.order - 1) / subgroup)))
    }
  }

  if block.size < width { block.push(0) }
  if block.size < width { block.push(u8(numbers.order)) }
  block
}

// Returns the order of that subgroup.
fn symmetry(order: Int, width: Width, fixed_points: Int) -> Int {
  var best = 1
  for fixed in 0..=min(fixed_points, width - 1) { best = max(best, (order - 1).gcd(width - fixed)) }
  best
}

// Counts the maps that leave the block in place. The group has that many maps for each block of the
// orbit.
//
// Just one map takes three given points to 0, infinity and 1. So this counts the choices of them
// that give the block the same image as the first choice does. Each is a point of the block, except
// that if the group leaves infinity in place, that's the only one of the `poles`.
fn maps_fixing(numbers: Field, block: Block, poles: [Int]) -> Int {
  gaps = logs_of_gaps(numbers)
  period = numbers.order - 1

  // Dividing by the point that goes to 1 subtracts its logarithm. The table covers two periods, so
  // that the innermost loop needs no remainder.
  first = logs_of_image(gaps, block, block[0], poles[poles.size - 1], period)
  is_in_image = List.filled_by(2 * period, log => first.has((log + first[0]) % period))

  var count = 0
  for zero in block {
    for pole in poles {
      if zero == pole { continue }
      logs = logs_of_image(gaps, block, zero, pole, period)
      count += logs.count(one => logs.all(log => is_in_image[log - one + period]))
    }
  }

  count
}

// Tabulates the logarithm of x - y. A gap to infinity cancels out of a ratio, so it's given as 0.
fn logs_of_gaps(numbers: Field) -> List<List<Int>> {
  infinity = numbers.order
  List.filled_by(infinity + 1, y => List.filled_by(infinity + 1, x => {
    if x == y or x == infinity or y == infinity { 0 } else { numbers.log(numbers.subtract(x, y)) }
  }))
}

// Returns the logarithm of (x - zero) / (x - pole) for each of the block's other points.
fn logs_of_image(gaps: [List<Int>], block: Block, zero: Int, pole: Int, period: Int) -> List<Int> {
  block
    .filter(x => x != zero and x != pole)
    .map(x => (gaps[zero][x] - gaps[pole][x]).floor_mod(period))
}

fn orbit(base: Block, generators: [Permutation]) -> List<Block> {
  var found = Set<Block>(), image = Block(), visited = 0
  found.put(base.sorted())
  while visited < found.size {
    for generator in generators {
      image.clear()
      for disk in found.key_at(visited) { image.push(generator[disk]) }
      image.sort()
      found.add(image)
    }

    visited += 1
  }

  found.into_list()
}

expect complete(4, 2).sorted() == [[0, 1], [0, 2], [0, 3], [1, 2], [1, 3], [2, 3]]
expect complete(10, 4).size == 210 and complete_size(10, 4, 210) == 210
expect complete_size(10, 4, 209) is none and complete_size(256, 128, 1 << 22) is none
