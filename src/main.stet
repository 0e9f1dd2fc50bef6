// decluster: plans and simulates the rebuild of a disk array with declustered parity.
import cli
import io
import ./catalog { Found }
import ./clocks { end_of_clock, max_years }
import ./design { Design, DiskCount, Width }
import ./design_report
import ./drives { Delay, Period, Timing }
import ./layout { Capacity }
import ./plan
import ./plan_report
import ./playout { Station, StreamCount }
import ./rebuild { InterruptionCount, Policy, Positive }
import ./report_parts
import ./scenario { Failure, Scenario }
import ./simulation
import ./simulation_report
import ./trials { Setting, TrialCount, Trials }

// How many late reads and lost stripes a report lists without --all.
pub const short_list = 5

const default_seed = 1

// The most that --stripes times the width may be, or --capacity times the disks. Each piece takes
// some 18 bytes of memory.
const max_pieces = 500_000_000

// No run is started that's over the limit in README.md.
claim before simulation.compare(design, scenario) { scenario.stripes * design.width <= 500_000_000 }
claim before plan.make(design, trials, _, _) { trials.base.stripes * design.width <= 500_000_000 }

// No disk in the declustered layout holds more pieces than the capacity.
claim before report_parts.capacity_line(capacity, declustered, _) {
  every disk in 0..declustered.disks { declustered.pieces_on(disk) <= capacity }
}

// Spreads parity stripes over disks using block designs, and shows what a rebuild does to playout.
type Command =
  | design(disks: DiskCount, width: Width, DesignOptions)      // construct a block design
  | simulate(disks: DiskCount, width: Width, SimulateOptions)  // fail a disk, and rebuild it
  | plan(disks: DiskCount, width: Width, PlanOptions)          // find a throttle that's safe

data DesignOptions {
  blocks: Bool,  // list the disks of each block
}

// The help lists the options in this order, with each group's in its place.
data SimulateOptions {
  size: SizeOptions,
  failures: FailureOptions,
  interruptions: InterruptionOptions,
  throttle: ThrottleOptions,
  station: StationOptions,
  seed: Int = default_seed,  // chooses where and when each stream starts
  all: Bool,                 // list every late read and lost stripe
}
  // These are here and not on FailureOptions, so that any option's bad value is refused first.
  where (failures.second is none) == (failures.after is none), "--second and --after go together",
    failures.second != failures.first, "--second is the disk that has already failed"

data PlanOptions {
  batches: Numbers = Numbers { items: [8, 16, 32, 64] },  // to try as --batch, with commas
  rates: Numbers = Numbers { items: [50, 100, 200] },  // to try as --rate, with commas
  trials: TrialCount?,  // each fails the next disk, with the next seed; DISKS by default
  margin: Delay = 50ms,  // the least slack that's safe
  size: SizeOptions,
  interruptions: InterruptionOptions,
  station: StationOptions,
  seed: Int = default_seed,  // of the first trial
}

data SizeOptions {
  // pieces that a disk has room for, with parity, in place of --stripes (1 to 500000000 / DISKS)
  capacity: Text?,
  stripes: Stripes = 1_000_000,  // at most 500000000 / WIDTH, rounded up to whole repeats
}

data FailureOptions {
  first: u8 = 0,  // the disk that fails, counting from 0
  second: u8?,    // another disk that fails
  after: Wait?,   // how long after the first it fails
}

data InterruptionOptions {
  count: InterruptionCount = 3,  // of each rebuild, evenly spaced
  pause: Delay = 30s,            // how long an interruption lasts
  checkpoint: Positive = 1_000,  // pieces rebuilt between checkpoints
}

data ThrottleOptions {
  batch: Positive = 48,  // stripes that the rebuild asks for at once
  rate: Positive = 100,  // pieces a second, by waiting between batches
}

data StationOptions {
  streams: StreamCount = 32,  // audio streams that are playing
  block_time: Period = 6s,    // how long a block of audio plays for
  buffer: Delay = 250ms,      // how long before it's needed a block is asked for
  seek: Delay = 8ms,          // the time to reach a distant block
  transfer: Period = 6ms,     // the time to read or write a block
}

data Numbers { items: List<Positive> }

Numbers is Shown {
  fn text(self) -> Text { @items.map(item => "{item}").join(",") }
}

Numbers is FromText {
  misfit = "must be numbers from 1 to 1000000000, with commas between them"

  fn read(text: Str) -> Numbers? {
    var items = List<Positive>()
    for item in text.split(',') { items.push(try Positive.of(try item.to_int())) }
    Numbers { items }
  }
}

type Stripes = Int where it >= 1  // The most depends on the width.
type Wait = Duration where it >= 0s

Command is cli.Cli
DesignOptions is cli.Cli
SimulateOptions is cli.Cli
PlanOptions is cli.Cli { batches as "--batches LIST", rates as "--rates LIST" }
SizeOptions is cli.Cli { capacity as "--capacity N" }
FailureOptions is cli.Cli { first as "--fail DISK", second as "--second DISK" }
InterruptionOptions is cli.Cli { count as "--interruptions N" }
ThrottleOptions is cli.Cli
StationOptions is cli.Cli

// What `simulate` or `plan` was asked to run, before it's checked. A plan leaves the failures and
// the throttle at their defaults, since each of its trials and settings puts in its own.
data Request {
  disks: DiskCount,
  width: Width,
  size: SizeOptions,
  failures: FailureOptions = FailureOptions { second: none, after: none },
  interruptions: InterruptionOptions,
  throttle: ThrottleOptions = ThrottleOptions {},
  station: StationOptions,
  seed: Int,
  all: Bool = false,
  trials: TrialCount = 1,
}

// A request that has passed its checks.
data Prepared { found: Found, capacity: Capacity?, scenario: Scenario }

type NoDesign { disks: DiskCount, width: Width }

// This looks at the words, since the parser stops at a bad value without seeing the other option.
fn refuse_stripes_with_capacity() {
  names = Env.args().map(word => "{word.cut('=').0}")
  if names.has("--stripes") and names.has("--capacity") {
    fail cli.invalid("decluster", "--capacity and --stripes can't be used together")
  }
}

fn read_command() -> Command {
  command = cli.read<Command>("decluster") catch e {
    refuse_stripes_with_capacity()
    fail e
  }

  refuse_stripes_with_capacity()
  command
}

fn SimulateOptions.request(self, disks: DiskCount, width: Width) -> Request {
  SimulateOptions { size, failures, interruptions, throttle, station, seed, all } = self
  Request { disks, width, size, failures, interruptions, throttle, station, seed, all }
}

fn PlanOptions.request(self, disks: DiskCount, width: Width) -> Request {
  PlanOptions { size, interruptions, station, seed, .. } = self
  Request { disks, width, size, interruptions, station, seed, trials: @trials else disks }
}

// Each step can refuse the request, and the user sees only the first refusal. So their order is
// part of the program's behavior, and so is the order of the checks in `scenario_for`.
fn prepare(request: Request) -> Prepared {
  capacity = capacity_for(request.size.capacity, request.disks)
  asked = scenario_for(request)
  found = find_design(request.disks, request.width)
  Prepared { scenario: fit(asked, found.design, capacity), found, capacity }
}

// The option is read as text, so that even a number past 64 bits is told the most that it can be.
fn capacity_for(option: Text?, disks: DiskCount) -> Capacity? {
  text = try option
  most = max_pieces / disks
  if text.to_int() is some(pieces) and 1 <= pieces <= most { return pieces }
  fail cli.invalid("decluster", "--capacity must be an integer from 1 to {most} for {disks} disks")
}

fn scenario_for(request: Request) -> Scenario {
  Request { disks, width, size, failures, interruptions, throttle, station, seed, .. } = request
  if failures.first >= disks {
    fail cli.invalid("decluster", "--fail is past the last disk")
  }

  var second_failure: Failure? = none
  if (failures.second, failures.after) is (some(disk), some(at)) {
    if disk >= disks {
      fail cli.invalid("decluster", "--second is past the last disk")
    }

    second_failure = Failure { disk, at }
  }

  max_stripes = max_pieces / width
  if size.stripes > max_stripes {
    fail cli.invalid("decluster", "--stripes must be at most {max_stripes} for width {width}")
  }

  max_seed = Int.max_value() - (request.trials - 1)
  if seed > max_seed {
    fail cli.invalid(
      "decluster",
      "--seed must be at most {max_seed} with --trials {request.trials}",
    )
  }

  Scenario {
    stripes: size.stripes,
    timing: Timing { seek: station.seek, transfer: station.transfer },
    station: Station {
      streams: station.streams,
      block_time: station.block_time,
      buffer: station.buffer,
      seed,
    },
    policy: Policy {
      batch: throttle.batch,
      rate: throttle.rate,
      checkpoint_every: interruptions.checkpoint,
      interruptions: interruptions.count,
      pause: interruptions.pause,
    },
    failed_disk: failures.first,
    second_failure,
    max_listed: if request.all { Int.max_value() } else { short_list },
  }
}

fn find_design(disks: DiskCount, width: Width) -> Found {
  catalog.find(disks, width) else fail NoDesign { disks, width }
}

// If there's a capacity, replaces the scenario's stripes with as many as fit.
fn fit(scenario: Scenario, design: Design, capacity: Capacity?) -> Scenario {
  claim if succeeds and capacity is some(room) {
    result.stripes.ceil_div(design.blocks.size) * design.blocks_per_disk() <= room
      and result.stripes * design.width <= design.disks * room
  }

  claim if succeeds { result == Scenario { ..scenario, stripes: result.stripes } }
  claim if capacity is none { succeeds and result == scenario }

  room = capacity else return scenario
  stripes = layout.stripes_that_fit(design, room) else {
    least = design.blocks_per_disk()
    fail cli.invalid("decluster", "--capacity must be at least {least} to hold the design once")
  }

  Scenario { ..scenario, stripes }
}

// The line on capacity is asked for only if it's needed, since a plan has to build layouts for it.
fn Prepared.heading(self, capacity_line: fn(Capacity) -> Text) -> Text {
  var text = report_parts.design_summary(@found)
  if @capacity is some(room) { text.add(capacity_line(room)) }
  text
}

fn too_long() -> cli.Error {
  cli.invalid("decluster", "that would take more than {max_years} years")
}

fn run_simulation(request: Request) -> Text {
  prepared = prepare(request)
  both = simulation.compare(prepared.found.design, prepared.scenario)
  if max(both.declustered.elapsed, both.conventional.elapsed) > end_of_clock { fail too_long() }

  heading = prepared.heading(room => {
    report_parts.capacity_line(room, both.declustered.layout, both.conventional.layout)
  })

  heading + simulation_report.report(prepared.scenario, both)
}

fn run_plan(request: Request, settings: [Setting], margin: Delay) -> Text {
  prepared = prepare(request)
  to_run = Trials { base: prepared.scenario, count: request.trials }
  made = plan.make(prepared.found.design, to_run, settings, margin) catch _ { fail too_long() }

  heading = prepared.heading(room => {
    // Whichever disk a trial fails, its fullest disks hold as much as the first trial's.
    (declustered, conventional) = simulation.layouts(prepared.found.design, to_run.base)
    report_parts.capacity_line(room, declustered, conventional)
  })

  heading + plan_report.report(request.disks, to_run, made)
}

fn run(command: Command) -> Text {
  match command {
    :design(disks, width, options) =>
      design_report.report(find_design(disks, width), options.blocks)
    :simulate(disks, width, options) => run_simulation(options.request(disks, width))
    :plan(disks, width, options) => {
      settings = trials.settings(options.batches.items, options.rates.items)
      run_plan(options.request(disks, width), settings, options.margin)
    }
  }
}

fn suggest_sizes(size: NoDesign) -> u8 {
  nearby = catalog.nearby(size.disks, size.width)
  io.print_error("decluster: {design_report.no_design(size.disks, size.width, nearby)}")
  1
}

fn main() -> u8 {
  command = read_command() catch e { return cli.report(e) }
  text = run(command) catch e {
    return match e {
      cli.Error(error) => cli.report(error)
      NoDesign(size) => suggest_sizes(size)
    }
  }

  io.with_stdout(add => add(text)) catch e {
    return io.report(3, "decluster: the output is incomplete: {e}")
  }

  0
}
