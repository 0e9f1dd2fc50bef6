// Chooses the smallest design that the known families have for a size.
import ./design { Block, Design, DiskCount, Width }
import ./orbits

// A design whose blocks name more disks than this in all is too large a table to be practical.
const max_table_entries = 1 << 22

pub table Family | description: Str {
  complete       | "every set of disks"
}

pub data Found { family: Family, design: Design }

// A construction that's worth trying, and the most blocks that it can give.
data Candidate { family: Family, blocks: Int }

pub fn find(disks: DiskCount, width: Width) -> Found? {
  claim if result is some(found) { found.design.disks == disks and found.design.width == width }

  if width >= disks { return none }
  for candidate in candidates(disks, width) {
    blocks = construct(candidate, disks, width) else continue
    design = Design.checked(disks, width, blocks) else panic("a construction is unbalanced")
    return Found { family: candidate.family, design }
  }

  none
}

// Lists the smallest first.
fn candidates(disks: DiskCount, width: Width) -> List<Candidate> {
  max_blocks = max_table_entries / width
  var listed = List<Candidate>()
  if orbits.complete_size(disks, width, max_blocks) is some(blocks) {
    listed.push(Candidate { family: :complete, blocks })
  }

  listed.sorted_by(candidate => candidate.blocks)
}

fn construct(candidate: Candidate, disks: DiskCount, width: Width) -> List<Block>? {
  match candidate.family {
    :complete => orbits.complete(disks, width)
  }
}
