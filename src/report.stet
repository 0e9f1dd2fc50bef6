// Words the results for the engineer.
import ./catalog { Family, Found }
import ./design { Design, DiskCount, Width }
import ./layout { Capacity, Layout }

table family_name(family: Family) -> Str {
  :projective_plane => "a projective plane"
  :complete         => "every set of disks"
  :affine           => "an orbit in a finite field"
  :projective_line  => "an orbit on a projective line"
  :differences(_)   => "a difference family"
}

pub fn design_summary(found: Found) -> Text {
  design = found.design
  complement = if found.is_complement { "the complement of " } else { "" }
  "Design for {design.disks} disks and width {design.width}: "
    + "{complement}{family_name(found.family)}.\n"
    + "It has {design.blocks.size.with_commas()} blocks. "
    + "Each disk is in {design.blocks_per_disk().with_commas()}, "
    + "and each pair of disks in {design.blocks_per_pair.with_commas()}.\n"
}

pub fn capacity_line(capacity: Capacity, declustered: Layout, conventional: Layout) -> Text {
  "Capacity is {capacity.with_commas()}. "
    + "The fullest disk holds {declustered.most_slots().with_commas()} declustered, "
    + "and {conventional.most_slots().with_commas()} conventional.\n"
}

pub fn design_blocks(design: Design) -> Text {
  var text = ""
  for block in design.blocks { text.add("{block.map(disk => "{disk}").join(" ")}\n") }
  text
}

pub fn no_design(disks: DiskCount, width: Width, nearby: [Design]) -> Text {
  var text = "found no design for {disks} disks and width {width}"
  if width >= disks { text.add(", since a stripe has to leave some disk out") }
  text.add(".\nNearby sizes that work:")
  for design in nearby {
    text.add("\n  {design.disks} disks and width {design.width}")
    text.add(" ({design.blocks.size.with_commas()} blocks)")
  }

  text
}
