// Words the results for the engineer.
import ./catalog { Family, Found }
import ./design { Design }

table family_name(family: Family) -> Str {
  :projective_plane => "a projective plane"
  :complete         => "every set of disks"
  :affine           => "an orbit in a finite field"
  :projective_line  => "an orbit on a projective line"
  :differences(_)   => "a difference family"
}

pub fn design_summary(found: Found) -> Text {
  design = found.design
  complement = if found.is_complement { "the complement of " } else { "" }
  "Design for {design.disks} disks and width {design.width}: "
    + "{complement}{family_name(found.family)}.\n"
    + "It has {design.blocks.size.with_commas()} blocks. "
    + "Each disk is in {design.blocks_per_disk().with_commas()}, "
    + "and each pair of disks in {design.blocks_per_pair.with_commas()}.\n"
}

pub fn design_blocks(design: Design) -> Text {
  var text = ""
  for block in design.blocks { text.add("{block.map(disk => "{disk}").join(" ")}\n") }
  text
}
