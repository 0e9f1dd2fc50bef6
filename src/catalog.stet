// Chooses the smallest design that the known families have for a size.
import ./design { Block, Design, DiskCount, Width, max_disks }
import ./differences
import ./orbits

// A design whose blocks name more disks than this in all is too large a table to be practical.
const max_table_entries = 1 << 22

const enough_suggestions = 2

pub type Family =
  | projective_plane
  | complete
  | affine
  | projective_line
  | differences(differences.Shape)

pub data Found { family: Family, is_complement: Bool, design: Design }

// A construction that's worth trying, and how many blocks it gives.
data Candidate { family: Family, blocks: Int }

pub fn find(disks: DiskCount, width: Width) -> Found? {
  claim if result is some(found) { found.design.disks == disks and found.design.width == width }

  if width >= disks { return none }

  // The disks that a design's blocks leave out form a design too, so build the narrower one.
  is_complement = 2 <= disks - width < width
  built_width = if is_complement { disks - width } else { width }
  for candidate in candidates(disks, built_width, max_table_entries / width) {
    var blocks = construct(candidate, disks, built_width) else continue
    if is_complement { blocks = blocks.map(block => complement(block, disks)) }
    design = Design.checked(disks, width, blocks) else panic("a construction is unbalanced")
    return Found { family: candidate.family, is_complement, design }
  }

  none
}

pub spec fn is_in_catalog(design: Design) -> Bool {
  opaque
  find(design.disks, design.width) is some(found) and found.design == design
}

// Returns the nearest sizes that have a design, and differ in only the disks or only the width.
pub fn nearby(disks: DiskCount, width: Width) -> List<Design> {
  // Asking for a suggested size gives the very design that was suggested.
  claim every design in result { is_in_catalog(design) }
  claim every design in result { (design.disks == disks) != (design.width == width) }

  var designs = List<Design>()
  var directions: List<(Int, Int)> = [(0, -1), (0, 1), (1, 0), (-1, 0)]
  for distance in 1..max_disks {
    // Each direction gives one suggestion at most.
    directions.retain(((more_disks, more_width)) => {
      other_disks = DiskCount.of(disks + more_disks * distance) else return false
      other_width = Width.of(width + more_width * distance) else return false
      found = find(other_disks, other_width) else return true
      designs.push(found.design)
      false
    })

    if designs.size >= enough_suggestions { break }
  }

  designs
}

// Lists the smallest first.
fn candidates(disks: DiskCount, width: Width, max_blocks: Size) -> List<Candidate> {
  var families: List<Family> = [:projective_plane, :complete, :affine, :projective_line]
  for shape in differences.shapes(disks, width) { families.push(:differences(shape)) }

  var listed = List<Candidate>()
  for family in families {
    size: Int? = match family {
      :projective_plane => orbits.projective_plane_size(disks, width)
      :complete => orbits.complete_size(disks, width, max_blocks)
      :affine => orbits.affine_size(disks, width)
      :projective_line => orbits.projective_line_size(disks, width)
      :differences(shape) => shape.blocks()
    }

    if size is some(blocks) and blocks <= max_blocks { listed.push(Candidate { family, blocks }) }
  }

  listed.sorted_by(candidate => candidate.blocks)
}

// Only a search can come back with nothing.
fn construct(candidate: Candidate, disks: DiskCount, width: Width) -> List<Block>? {
  match candidate.family {
    :projective_plane => orbits.projective_plane(disks, width)
    :complete => orbits.complete(disks, width)
    :affine => orbits.affine(disks, width)
    :projective_line => orbits.projective_line(disks, width)
    :differences(shape) => differences.search(shape, width)
  }
}

fn complement(block: Block, disks: DiskCount) -> Block {
  List.filled_by(disks, disk => u8(disk)).filter(disk => not block.has(disk))
}
