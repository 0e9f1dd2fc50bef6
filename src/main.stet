// decluster: plans and simulates the rebuild of a disk array with declustered parity.
import cli
import io
import ./catalog { Found }
import ./clocks { end_of_clock, max_years }
import ./design { Design, DiskCount, Width }
import ./design_report
import ./drives { Delay, Period, Timing }
import ./layout { Capacity }
import ./plan
import ./plan_report
import ./playout { Station, StreamCount }
import ./rebuild { InterruptionCount, Policy, Positive }
import ./report_parts
import ./scenario { Failure, Scenario }
import ./simulation
import ./simulation_report
import ./trials { TrialCount, Trials }

// How many late reads and lost stripes a report lists without --all.
const short_list = 5

// The most that --stripes times the width may be, or --capacity times the disks. Each piece takes
// some 18 bytes of memory.
const max_pieces = 500_000_000

// No run is started that's over the limit in README.md.
claim before simulation.compare(design, scenario) { scenario.stripes * design.width <= 500_000_000 }
claim before plan.make(design, trials, _, _) { trials.base.stripes * design.width <= 500_000_000 }

// No disk in the declustered layout holds more pieces than the capacity.
claim before report_parts.capacity_line(capacity, declustered, _) {
  every disk in 0..declustered.disks { declustered.pieces_on(disk) <= capacity }
}

// Spreads parity stripes over disks using block designs, and shows what a rebuild does to playout.
type Command =
  | design(disks: DiskCount, width: Width, DesignOptions)      // construct a block design
  | simulate(disks: DiskCount, width: Width, SimulateOptions)  // fail a disk, and rebuild it
  | plan(disks: DiskCount, width: Width, PlanOptions)          // find a throttle that's safe

data DesignOptions {
  blocks: Bool,  // list the disks of each block
}

data SimulateOptions {
  // pieces that a disk has room for, with parity, in place of --stripes (1 to 500000000 / DISKS)
  capacity: Text?,
  stripes: Stripes = 1_000_000,          // at most 500000000 / WIDTH, rounded up to whole repeats
  first: u8 = 0,                         // the disk that fails, counting from 0
  second: u8?,                           // another disk that fails
  after: Wait?,                          // how long after the first it fails
  interruptions: InterruptionCount = 3,  // of each rebuild, evenly spaced
  pause: Delay = 30s,                    // how long an interruption lasts
  checkpoint: Positive = 1_000,          // pieces rebuilt between checkpoints
  batch: Positive = 48,                  // stripes that the rebuild asks for at once
  rate: Positive = 100,                  // pieces a second, by waiting between batches
  streams: StreamCount = 32,             // audio streams that are playing
  block_time: Period = 6s,               // how long a block of audio plays for
  buffer: Delay = 250ms,                 // how long before it's needed a block is asked for
  seek: Delay = 8ms,                     // the time to reach a distant block
  transfer: Period = 6ms,                // the time to read or write a block
  seed: Int = 1,                         // chooses where and when each stream starts
  all: Bool,                             // list every late read and lost stripe
}
  where (second is none) == (after is none), "--second and --after go together",
    second != first, "--second is the disk that has already failed"

const usual = SimulateOptions { capacity: none, second: none, after: none, all: false }

data PlanOptions {
  batches: Numbers = Numbers { items: [8, 16, 32, 64] },  // to try as --batch, with commas
  rates: Numbers = Numbers { items: [50, 100, 200] },  // to try as --rate, with commas
  trials: TrialCount?,  // each fails the next disk, with the next seed; DISKS by default
  margin: Delay = 50ms,  // the least slack that's safe
  // pieces that a disk has room for, with parity, in place of --stripes (1 to 500000000 / DISKS)
  capacity: Text?,
  stripes: Stripes = usual.stripes,  // at most 500000000 / WIDTH, rounded up to whole repeats
  interruptions: InterruptionCount = usual.interruptions,  // of each rebuild, evenly spaced
  pause: Delay = usual.pause,  // how long an interruption lasts
  checkpoint: Positive = usual.checkpoint,  // pieces rebuilt between checkpoints
  streams: StreamCount = usual.streams,  // audio streams that are playing
  block_time: Period = usual.block_time,  // how long a block of audio plays for
  buffer: Delay = usual.buffer,  // how long before it's needed a block is asked for
  seek: Delay = usual.seek,  // the time to reach a distant block
  transfer: Period = usual.transfer,  // the time to read or write a block
  seed: Int = usual.seed,  // of the first trial
}

data Numbers { items: List<Positive> }

Numbers is Shown {
  fn text(self) -> Text { @items.map(item => "{item}").join(",") }
}

Numbers is FromText {
  misfit = "must be numbers from 1 to 1000000000, with commas between them"

  fn read(text: Str) -> Numbers? {
    var items = List<Positive>()
    for item in text.split(',') { items.push(try Positive.of(try item.to_int())) }
    Numbers { items }
  }
}

type Stripes = Int where it >= 1  // The most depends on the width.
type Wait = Duration where it >= 0s

Command is cli.Cli
DesignOptions is cli.Cli

SimulateOptions is cli.Cli {
  capacity as "--capacity N", first as "--fail DISK", second as "--second DISK"
}

PlanOptions is cli.Cli {
  batches as "--batches LIST", rates as "--rates LIST", capacity as "--capacity N"
}

type NoDesign { disks: DiskCount, width: Width }

// This looks at the words, since the parser stops at a bad value without seeing the other option.
fn refuse_stripes_with_capacity() {
  names = Env.args().map(word => "{word.cut('=').0}")
  if names.has("--stripes") and names.has("--capacity") {
    fail cli.invalid("decluster", "--capacity and --stripes can't be used together")
  }
}

fn read_command() -> Command {
  command = cli.read<Command>("decluster") catch e {
    refuse_stripes_with_capacity()
    fail e
  }

  refuse_stripes_with_capacity()
  command
}

// The option is read as text, so that even a number past 64 bits is told the most that it can be.
fn capacity_for(option: Text?, disks: DiskCount) -> Capacity? {
  text = try option
  most = max_pieces / disks
  if text.to_int() is some(pieces) and 1 <= pieces <= most { return pieces }
  fail cli.invalid("decluster", "--capacity must be an integer from 1 to {most} for {disks} disks")
}

// If there's a capacity, replaces the scenario's stripes with as many as fit.
fn fit(scenario: Scenario, design: Design, capacity: Capacity?) -> Scenario {
  claim if succeeds and capacity is some(room) {
    result.stripes.ceil_div(design.blocks.size) * design.blocks_per_disk() <= room
      and result.stripes * design.width <= design.disks * room
  }

  claim if succeeds { result == Scenario { ..scenario, stripes: result.stripes } }
  claim if capacity is none { succeeds and result == scenario }

  room = capacity else return scenario
  stripes = layout.stripes_that_fit(design, room) else {
    least = design.blocks_per_disk()
    fail cli.invalid("decluster", "--capacity must be at least {least} to hold the design once")
  }

  Scenario { ..scenario, stripes }
}

fn scenario_for(options: SimulateOptions, disks: DiskCount, width: Width) -> Scenario {
  if options.first >= disks {
    fail cli.invalid("decluster", "--fail is past the last disk")
  }

  var second_failure: Failure? = none
  if (options.second, options.after) is (some(disk), some(at)) {
    if disk >= disks {
      fail cli.invalid("decluster", "--second is past the last disk")
    }

    second_failure = Failure { disk, at }
  }

  max_stripes = max_pieces / width
  if options.stripes > max_stripes {
    fail cli.invalid("decluster", "--stripes must be at most {max_stripes} for width {width}")
  }

  Scenario {
    stripes: options.stripes,
    timing: Timing { seek: options.seek, transfer: options.transfer },
    station: Station {
      streams: options.streams,
      block_time: options.block_time,
      buffer: options.buffer,
      seed: options.seed,
    },
    policy: Policy {
      batch: options.batch,
      rate: options.rate,
      checkpoint_every: options.checkpoint,
      interruptions: options.interruptions,
      pause: options.pause,
    },
    failed_disk: options.first,
    second_failure,
    max_listed: if options.all { Int.max_value() } else { short_list },
  }
}

fn trials_for(options: PlanOptions, disks: DiskCount, width: Width) -> Trials {
  first_trial = SimulateOptions {
    ..usual,
    stripes: options.stripes,
    interruptions: options.interruptions,
    pause: options.pause,
    checkpoint: options.checkpoint,
    streams: options.streams,
    block_time: options.block_time,
    buffer: options.buffer,
    seek: options.seek,
    transfer: options.transfer,
    seed: options.seed,
  }

  base = scenario_for(first_trial, disks, width)
  count = options.trials else disks
  max_seed = Int.max_value() - (count - 1)
  if options.seed > max_seed {
    fail cli.invalid("decluster", "--seed must be at most {max_seed} with --trials {count}")
  }

  Trials { base, count }
}

fn too_long() -> cli.Error {
  cli.invalid("decluster", "that would take more than {max_years} years")
}

fn find_design(disks: DiskCount, width: Width) -> Found {
  catalog.find(disks, width) else fail NoDesign { disks, width }
}

fn run(command: Command) -> Text {
  match command {
    :design(disks, width, options) =>
      design_report.report(find_design(disks, width), options.blocks)
    :simulate(disks, width, options) => {
      capacity = capacity_for(options.capacity, disks)
      asked = scenario_for(options, disks, width)
      found = find_design(disks, width)
      scenario = fit(asked, found.design, capacity)
      both = simulation.compare(found.design, scenario)
      if max(both.declustered.elapsed, both.conventional.elapsed) > end_of_clock { fail too_long() }

      var text = report_parts.design_summary(found)
      if capacity is some(room) {
        text.add(
          report_parts.capacity_line(room, both.declustered.layout, both.conventional.layout)
        )
      }

      text + simulation_report.report(scenario, both)
    }
    :plan(disks, width, options) => {
      settings = trials.settings(options.batches.items, options.rates.items)
      capacity = capacity_for(options.capacity, disks)
      asked = trials_for(options, disks, width)
      found = find_design(disks, width)
      to_run = Trials { ..asked, base: fit(asked.base, found.design, capacity) }
      made = plan.make(found.design, to_run, settings, options.margin) catch _ { fail too_long() }

      var text = report_parts.design_summary(found)
      if capacity is some(room) {
        // Whichever disk a trial fails, its fullest disks hold as much as the first trial's.
        (declustered, conventional) = simulation.layouts(found.design, to_run.base)
        text.add(report_parts.capacity_line(room, declustered, conventional))
      }

      text + plan_report.report(disks, to_run, made)
    }
  }
}

fn suggest_sizes(size: NoDesign) -> u8 {
  nearby = catalog.nearby(size.disks, size.width)
  io.print_error("decluster: {design_report.no_design(size.disks, size.width, nearby)}")
  1
}

fn main() -> u8 {
  command = read_command() catch e { return cli.report(e) }
  text = run(command) catch e {
    return match e {
      cli.Error(error) => cli.report(error)
      NoDesign(size) => suggest_sizes(size)
    }
  }

  io.with_stdout(add => add(text)) catch e {
    return io.report(3, "decluster: the output is incomplete: {e}")
  }

  0
}
