// decluster: plans and simulates the rebuild of a disk array with declustered parity.
import cli
import io
import ./catalog { Found }
import ./design { DiskCount, Width }
import ./report

// Spreads parity stripes over disks using block designs.
type Command =
  | design(disks: DiskCount, width: Width, DesignOptions)  // construct a block design

data DesignOptions {
  blocks: Bool,  // list the disks of each block
}

Command is cli.Cli
DesignOptions is cli.Cli

type NoDesign { disks: DiskCount, width: Width }

fn find_design(disks: DiskCount, width: Width) -> Found {
  catalog.find(disks, width) else fail NoDesign { disks, width }
}

fn run(command: Command) -> Text {
  match command {
    :design(disks, width, options) => {
      found = find_design(disks, width)
      var text = report.design_summary(found)
      if options.blocks { text.add(report.design_blocks(found.design)) }
      text
    }
  }
}

fn main() -> u8 {
  command = cli.read<Command>("decluster") catch e { return cli.report(e) }
  text = run(command) catch e {
    nearby = catalog.nearby(e.disks, e.width)
    io.print_error("decluster: {report.no_design(e.disks, e.width, nearby)}")
    return 1
  }

  io.with_stdout(add => add(text)) catch e {
    return io.report(3, "decluster: the output is incomplete: {e}")
  }

  0
}
