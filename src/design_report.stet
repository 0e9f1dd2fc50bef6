// Words a design, or the sizes that are suggested when there's none.
import ./catalog { Found }
import ./design { Design, DiskCount, Width }
import ./report_parts { design_summary }

pub fn report(found: Found, lists_blocks: Bool) -> Text {
  var text = design_summary(found)
  if lists_blocks {
    for block in found.design.blocks { text.add("{block.map(disk => "{disk}").join(" ")}\n") }
  }

  text
}

pub fn no_design(disks: DiskCount, width: Width, nearby: [Design]) -> Text {
  var text = "found no design for {disks} disks and width {width}"
  if width >= disks { text.add(", since a stripe has to leave some disk out") }
  text.add(".\nNearby sizes that work:")
  for design in nearby {
    text.add("\n  {design.disks} disks and width {design.width}")
    text.add(" ({design.blocks.size.with_commas()} blocks)")
  }

  text
}
