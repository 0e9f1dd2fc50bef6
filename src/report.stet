// Words the results for the engineer.
import ./catalog { Found }
import ./design { Design }

pub fn design_summary(found: Found) -> Text {
  design = found.design
  complement = if found.is_complement { "the complement of " } else { "" }
  "Design for {design.disks} disks and width {design.width}: "
    + "{complement}{found.family.description}.\n"
    + "It has {design.blocks.size.with_commas()} blocks. "
    + "Each disk is in {design.blocks_per_disk().with_commas()}, "
    + "and each pair of disks in {design.blocks_per_pair.with_commas()}.\n"
}

pub fn design_blocks(design: Design) -> Text {
  var text = ""
  for block in design.blocks { text.add("{block.map(disk => "{disk}").join(" ")}\n") }
  text
}
