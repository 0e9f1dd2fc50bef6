// Runs the playout and the rebuilds together, from the first failure until no disk is missing.
import ./array { Array, one_failure_loses_nothing, one_rebuild_makes_it_whole }
import ./audio
import ./design { Design }
import ./drives { Drives, ExtraLoad, Timing }
import ./layout { Layout, StripeCount }
import ./playout { Playout, Station, Tally }
import ./rebuild { Policy, Rebuild }

pub data Failure { disk: Int, at: Duration }

pub data Scenario {
  stripes: StripeCount,
  timing: Timing,
  station: Station,
  policy: Policy,
  failed_disk: Int,  // It fails at time 0.
  second_failure: Failure? = none,
  max_listed: Int,  // late reads to keep the details of
}

pub data Repair {
  disk: Int,
  failed_at: Duration,
  took: Duration,  // since it failed, including any wait for the other disk's rebuild
  redone: Int,
}

pub data Outcome {
  layout: Layout,
  repairs: List<Repair>,
  // If a second disk failed during the first one's rebuild, how many slots that had rebuilt.
  rebuilt_in_time: Int?,
  elapsed: Duration,
  extra_loads: List<ExtraLoad>,
  playout: Tally,
  late_without_failure: Int,  // in the same playout, for the same time
  lost_stripes: List<Int>,
  intact_blocks: Int,
  array: ProofOnly<Array>,  // as the simulation left it
}

pub data Comparison { declustered: Outcome, conventional: Outcome }

pub spec fn loses_nothing(outcome: Outcome) -> Bool {
  outcome.lost_stripes.is_empty()
    and outcome.intact_blocks == outcome.layout.audio_blocks()
    and outcome.array.layout == outcome.layout
    and outcome.array.is_whole()
}

pub fn compare(design: Design, scenario: Scenario) -> Comparison {
  // Every pair of disks shares equally many stripes.
  spec repeats = scenario.stripes.ceil_div(design.blocks.size)
  claim result.declustered.layout.each_pair_shares(repeats * design.blocks_per_pair)
  claim every outcome in [result.declustered, result.conventional] {
    outcome.layout.disks == design.disks
      and outcome.layout.width == design.width
      and outcome.layout.stripes() >= scenario.stripes
  }

  claim if scenario.second_failure is none {
    loses_nothing(result.declustered) and loses_nothing(result.conventional)
  }

  declustered = Layout.declustered(design, scenario.stripes)
  conventional =
    Layout.conventional(design.disks, design.width, declustered.stripes(), scenario.failed_disk)

  // The groups may round up to a few more stripes. Those aren't played, so the streams are the
  // same.
  library_blocks = declustered.audio_blocks()
  Comparison {
    declustered: simulate_layout(declustered, scenario, library_blocks),
    conventional: simulate_layout(conventional, scenario, library_blocks),
  }
}

fn simulate_layout(take layout: Layout, scenario: Scenario, library_blocks: Int) -> Outcome {
  claim result.layout == old layout
  claim if scenario.second_failure is none { loses_nothing(result) }

  var world = World(layout, scenario, library_blocks)
  world.array.fail_disk(scenario.failed_disk)
  world.coming_failure = scenario.second_failure
  var repairs = List<Repair>()
  repairs.push(world.repair(Failure { disk: scenario.failed_disk, at: 0s }, scenario.policy))

  // Disks are rebuilt one at a time, in the order that they fail.
  if scenario.second_failure is some(second) {
    // If the second failure is still to come, the healthy time until then is skipped.
    if world.coming_failure.take() is not none { world.array.fail_disk(second.disk) }
    repairs.push(world.repair(Failure { ..second, at: min(second.at, world.now) }, scenario.policy))
  }

  prove every stripe in 0..layout.stripes() {
    if scenario.second_failure is none { not world.array.lacks_two(stripe) }
  } by {
    if scenario.second_failure is none {
      one_failure_loses_nothing(world.array, scenario.failed_disk, stripe)
    }
  }

  prove if scenario.second_failure is none { world.array.is_whole() } by {
    one_rebuild_makes_it_whole(world.array, scenario.failed_disk)
  }

  lost_stripes = world.array.lost_stripes()
  prove if lost_stripes.size > 0 {
    0 <= lost_stripes[0] < layout.stripes() and world.array.lacks_two(lost_stripes[0])
  }

  Outcome {
    repairs,
    rebuilt_in_time: world.rebuilt_in_time,
    elapsed: max(world.now, world.drives.idle_at()),
    extra_loads: world.drives.extra_loads(),
    playout: world.playout.tally,
    late_without_failure: late_without_failure(layout, scenario, library_blocks, world.now),
    lost_stripes,
    intact_blocks: count_intact_blocks(world.array),
    array: proof_only(world.array),
    layout,
  }
}

fn late_without_failure(
  layout: Layout,
  scenario: Scenario,
  library_blocks: Int,
  end: Duration,
) -> Int {
  var world = World(layout, scenario, library_blocks)
  world.advance_to(end)
  world.playout.tally.late
}

// Reads every block back, and compares it with what was written.
fn count_intact_blocks(array: Array) -> Int {
  spec is_none_lost = every stripe in 0..array.layout.stripes() { not array.lacks_two(stripe) }
  claim if is_none_lost { result == array.layout.audio_blocks() }

  var intact = 0
  for block in 0..array.layout.audio_blocks() {
    bits = array.read(array.layout.piece_of_block(block)) else continue
    if bits != audio.block(block) { panic("a block didn't read back as it was written") }
    intact += 1
  }

  intact
}

type World {
  array: Array,
  drives: Drives,
  playout: Playout,
  now: Duration = 0s,
  coming_failure: Failure? = none,
  rebuilt_in_time: Int? = none,
}

fn World.new(layout: Layout, scenario: Scenario, library_blocks: Int) -> World {
  claim result.array.layout == layout
  claim result.array.is_whole_except(scenario.failed_disk)

  World {
    array: Array(layout),
    drives: Drives(layout.disks, scenario.timing),
    playout: Playout(scenario.station, library_blocks, scenario.max_listed),
  }
}

fn World.repair(edit self, failure: Failure, policy: Policy) -> Repair {
  claim @array.layout == old @array.layout and @array.is_rebuilt(failure.disk)
  claim if old @coming_failure is none and (old @array).is_whole_except(failure.disk) {
    @coming_failure is none and @array.is_whole_except(failure.disk)
  }

  var rebuild = Rebuild(failure.disk, policy, @now)
  loop {
    // A failure comes before whatever else happens at the same time.
    if @coming_failure is some(second) and second.at <= rebuild.due {
      @advance_to(second.at)
      @rebuilt_in_time = @array.filled(failure.disk)
      @array.fail_disk(second.disk)
      @coming_failure = none
    }

    @advance_to(rebuild.due)
    if @array.is_rebuilt(failure.disk) { break }
    rebuild.step(edit @array, edit @drives)
  }

  Repair {
    disk: failure.disk,
    failed_at: failure.at,
    took: @now - failure.at,
    redone: rebuild.redone,
  }
}

fn World.advance_to(edit self, time: Duration) {
  @playout.run_until(time, @array, edit @drives)
  @now = time
}
