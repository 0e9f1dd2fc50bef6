// Runs the playout and the rebuilds together, from the first failure until no disk is missing.
import parallel
import ./array {
  Array, DoubleFailure, one_disk_ruins_nothing, one_failure_loses_nothing,
  one_rebuild_makes_it_whole, rebuilding_destroys_no_more, second_failure_destroys,
  spared_blocks_are_readable, two_rebuilds_recover_the_rest, whole_arrays_are_equal,
}
import ./audio
import ./design { Design }
import ./drives { Delay, Drives, ExtraLoad, Timing, end_of_clock }
import ./layout { Layout, StripeCount }
import ./playout { Playout, Station, Tally }
import ./rebuild { Policy, Rebuild }

pub data Failure { disk: Int, at: Duration }

pub data Scenario {
  stripes: StripeCount,
  timing: Timing,
  station: Station,
  policy: Policy,
  failed_disk: Int,  // It fails at time 0.
  second_failure: Failure? = none,
  // How long the station plays on between the first rebuild and a later failure. Tests shorten it.
  max_played_wait: Delay = 1h,
  max_listed: Int,  // late reads to keep the details of
} where second_failure?.disk != failed_disk

pub data Repair {
  disk: Int,
  failed_at: Duration,
  took: Duration,  // since it failed, including any wait for the other disk's rebuild
  redone: Int,
}

pub data Outcome {
  layout: Layout,
  repairs: List<Repair>,
  // If a second disk failed during the first one's rebuild, how many slots that had rebuilt.
  rebuilt_in_time: Int?,
  elapsed: Duration,  // including any wait between the rebuilds, whether played or skipped
  skipped: Duration,  // the part of that wait that wasn't played
  extra_loads: List<ExtraLoad>,
  playout: Tally,
  late_without_failure: Int,  // in the same playout, for as long as it was played
  lost_stripes: List<Int>,
  intact_blocks: Int,
  array: ProofOnly<Array>,  // as the simulation left it
}

// Leaves out any wait between the end of the first rebuild and the second failure.
pub fn Outcome.elapsed_without_wait(self) -> Duration {
  [first, second] = @repairs else return @elapsed
  @elapsed - max(second.failed_at - first.took, 0s)
}

pub data Comparison { declustered: Outcome, conventional: Outcome }

pub spec fn loses_nothing(outcome: Outcome) -> Bool {
  outcome.lost_stripes.is_empty()
    and outcome.intact_blocks == outcome.layout.audio_blocks()
    and outcome.array.layout == outcome.layout
    and outcome.array.is_whole()
    and outcome.playout.missing == 0
}

spec fn double_failure(
  layout: Layout,
  first: Int,
  rebuilt_in_time: Int?,
  second: Int,
) -> DoubleFailure {
  all_slots = if 0 <= first < layout.disks { layout.slots(first) } else { 0 }
  DoubleFailure { first, rebuilt: rebuilt_in_time else all_slots, second }
}

// If a second disk fails, exactly the stripes that can't be recovered are listed, once each.
// They've really lost those pieces, and every other piece is back on its disk.
pub spec fn loses_just_what_it_must(outcome: Outcome, first: Int, second: Int) -> Bool {
  opaque
  layout = outcome.layout
  lost = outcome.lost_stripes
  failures = double_failure(layout, first, outcome.rebuilt_in_time, second)
  (every stripe in lost { failures.ruins(layout, stripe) })
    and (every stripe in 0..layout.stripes() {
      lost.has(stripe) or not failures.ruins(layout, stripe)
    })
    and (every i in 1..lost.size { lost[i - 1] < lost[i] })
    and outcome.array.layout == layout
    and outcome.array.has_recovered_from(failures)
    and outcome.intact_blocks == failures.spared_blocks(layout)
}

// The second disk fails when it's due, however long after the first rebuild that is.
pub spec fn meets_each_failure(repairs: [Repair], scenario: Scenario) -> Bool {
  repairs.size == 1 + Int(scenario.second_failure is not none)
    and repairs[0].disk == scenario.failed_disk
    and repairs[0].failed_at == 0s
    and if scenario.second_failure is some(second) {
      repairs[1].disk == second.disk and repairs[1].failed_at == second.at
    }
}

// What's left of the wait between the first rebuild and the second failure, after the played part.
pub spec fn unplayed_wait(first: Repair, scenario: Scenario) -> Duration {
  second = scenario.second_failure else return 0s
  second.at - min(second.at, first.took + scenario.max_played_wait)
}

// How full the disks are doesn't depend on which one fails, so it's the same in a plan's every
// trial.
pub spec fn are_filled_by(
  declustered: Layout,
  conventional: Layout,
  design: Design,
  repeats: Int,
) -> Bool {
  groups = design.disks / design.width
  declustered.fullest_holds(repeats * design.blocks_per_disk())
    and conventional.fullest_holds((repeats * design.blocks.size).ceil_div(groups))
}

// Returns the declustered layout, and the conventional one that holds its stripes.
pub fn layouts(design: Design, scenario: Scenario) -> (Layout, Layout) {
  spec repeats = scenario.stripes.ceil_div(design.blocks.size)
  claim are_filled_by(result.0, result.1, design, repeats)
  claim result.0.each_pair_shares(repeats * design.blocks_per_pair)
  claim result.0.stripes() == repeats * design.blocks.size
  claim every layout in [result.0, result.1] {
    layout.disks == design.disks
      and layout.width == design.width
      and layout.stripes() >= scenario.stripes
  }

  declustered = Layout.declustered(design, scenario.stripes)
  conventional =
    Layout.conventional(design.disks, design.width, declustered.stripes(), scenario.failed_disk)
  (declustered, conventional)
}

pub fn compare(design: Design, scenario: Scenario) -> Comparison {
  // Every pair of disks shares equally many stripes.
  spec repeats = scenario.stripes.ceil_div(design.blocks.size)
  claim result.declustered.layout.each_pair_shares(repeats * design.blocks_per_pair)
  claim every outcome in [result.declustered, result.conventional] {
    outcome.layout.disks == design.disks
      and outcome.layout.width == design.width
      and outcome.layout.stripes() >= scenario.stripes
  }

  claim are_filled_by(result.declustered.layout, result.conventional.layout, design, repeats)

  claim if scenario.second_failure is none {
    loses_nothing(result.declustered) and loses_nothing(result.conventional)
  }

  claim if scenario.second_failure is some(second) {
    loses_just_what_it_must(result.declustered, scenario.failed_disk, second.disk)
      and loses_just_what_it_must(result.conventional, scenario.failed_disk, second.disk)
  }

  // A second failure after the first rebuild has ended loses no stripe.
  claim every outcome in [result.declustered, result.conventional] {
    if scenario.second_failure is some(second) and second.at > outcome.repairs[0].took {
      outcome.lost_stripes.is_empty()
    }
  }

  claim every outcome in [result.declustered, result.conventional] {
    outcome.skipped == unplayed_wait(outcome.repairs[0], scenario)
  }

  // Both layouts face the same playout, on the same disks, with the same failures and throttle.
  claim before Playout.new(station, blocks, _) {
    station == scenario.station and blocks == repeats * design.blocks.size * (design.width - 1)
  }

  claim before Drives.new(_, timing) { timing == scenario.timing }
  claim before Rebuild.new(_, policy, _) { policy == scenario.policy }
  claim meets_each_failure(result.declustered.repairs, scenario)
  claim meets_each_failure(result.conventional.repairs, scenario)

  (declustered, conventional) = layouts(design, scenario)

  // The groups may round up to a few more stripes. Those aren't played, so the streams are the
  // same.
  library_blocks = declustered.audio_blocks()
  Comparison {
    declustered: simulate_layout(declustered, scenario, library_blocks),
    conventional: simulate_layout(conventional, scenario, library_blocks),
  }
}

fn simulate_layout(take layout: Layout, scenario: Scenario, library_blocks: Int) -> Outcome {
  claim result.layout == old layout
  claim if scenario.second_failure is none { loses_nothing(result) }
  claim if scenario.second_failure is some(second) {
    loses_just_what_it_must(result, scenario.failed_disk, second.disk)
  }

  claim meets_each_failure(result.repairs, scenario)
  claim result.skipped == unplayed_wait(result.repairs[0], scenario)
  claim if scenario.second_failure is some(second) and second.at > result.repairs[0].took {
    result.lost_stripes.is_empty()
  }

  claim if play(Array(old layout), scenario, library_blocks) returns played {
    result.repairs == played.1
      and result.playout == played.0.playout.tally
      and result.elapsed == played.0.elapsed()
  }

  (world, repairs) = play(Array(layout), scenario, library_blocks)
  prove every stripe in 0..layout.stripes() {
    if scenario.second_failure is none { not world.array.lacks_two(stripe) }
  } by {
    if scenario.second_failure is none {
      one_failure_loses_nothing(world.array, scenario.failed_disk, stripe)
    }
  }

  lost_stripes = world.array.lost_stripes()
  prove if lost_stripes.size > 0 {
    0 <= lost_stripes[0] < layout.stripes() and world.array.lacks_two(lost_stripes[0])
  }

  prove if scenario.second_failure is not none and world.rebuilt_in_time is none {
    lost_stripes.is_empty()
  } by {
    if scenario.second_failure is some(second) {
      failures = double_failure(layout, scenario.failed_disk, none, second.disk)
      one_disk_ruins_nothing(layout, failures)
    }
  }

  Outcome {
    repairs,
    rebuilt_in_time: world.rebuilt_in_time,
    elapsed: world.elapsed(),
    skipped: world.playout.skipped,
    extra_loads: world.drives.extra_loads(),
    playout: world.playout.tally,
    late_without_failure: late_without_failure(layout, scenario, library_blocks, world.now),
    lost_stripes,
    intact_blocks: count_intact_blocks(world.array),
    array: proof_only(world.array),
    layout,
  }
}

fn play(take array: Array, scenario: Scenario, library_blocks: Int) -> (World, List<Repair>) {
  proved require array.is_whole_except(scenario.failed_disk)

  var world = World(array, scenario, library_blocks)
  repairs = world.run(scenario)
  (world, repairs)
}

fn late_without_failure(
  layout: Layout,
  scenario: Scenario,
  library_blocks: Int,
  end: Duration,
) -> Int {
  var world = World(Array(layout), scenario, library_blocks)
  world.advance_to(end)
  world.playout.tally.late
}

// Reads every block back, and compares it with what was written.
fn count_intact_blocks(array: Array) -> Int {
  spec is_none_lost = every stripe in 0..array.layout.stripes() { not array.lacks_two(stripe) }
  claim if is_none_lost { result == array.layout.audio_blocks() }
  claim result == array.readable_blocks(array.layout.audio_blocks())

  var intact = 0
  for block in 0..array.layout.audio_blocks() {
    invariant intact == array.readable_blocks(block)

    found = array.read(array.layout.piece_of_block(block))
    prove array.can_read(block) == (found is not none)
    bits = found else continue
    if bits != audio.block(block) { panic("a block didn't read back as it was written") }
    intact += 1
  }

  intact
}

// The figures that a plan needs from one layout's run.
pub type Rehearsal {
  pub readonly took: Duration,
  pub readonly late: Int,
  pub readonly least_slack: Duration?,  // It's none if no audio was read.
}
  claim if @least_slack is some(slack) and slack >= 0s { @late == 0 }

pub fn Rehearsal.new(took: Duration, tally: Tally) -> Rehearsal {
  proved require (tally.least_slack is none) == (tally.reads == 0)
  proved require if tally.least_slack is some(slack) and slack >= 0s { tally.late == 0 }

  Rehearsal { took, late: tally.late, least_slack: tally.least_slack }
}

// It has the full simulation's figures, and `simulate` wouldn't refuse that for its length.
pub spec fn Rehearsal.agrees_with(self, outcome: Outcome) -> Bool {
  outcome.repairs.size == 1
    and @took == outcome.repairs[0].took
    and @late == outcome.playout.late
    and @least_slack == outcome.playout.least_slack
    and (@least_slack is none) == (outcome.playout.reads == 0)
    and outcome.elapsed <= end_of_clock
}

pub data Rehearsals { declustered: List<Rehearsal>, conventional: List<Rehearsal> }

// A run has gone past `end_of_clock`.
pub data TooLong {}

// Gives what `compare` would for a single failure, with each policy in place of the scenario's own.
// It's far quicker, since it fills each layout's disks only once and doesn't read them back.
pub fn rehearse(design: Design, scenario: Scenario, policies: [Policy]) -> Rehearsals {
  require scenario.second_failure is none
  claim if succeeds {
    result.declustered.size == policies.size and result.conventional.size == policies.size
  }

  claim if succeeds {
    every i in 0..policies.size {
      if compare(design, Scenario { ..scenario, policy: policies[i] }) returns full {
        result.declustered[i].agrees_with(full.declustered)
          and result.conventional[i].agrees_with(full.conventional)
      }
    }
  }

  (declustered, conventional) = layouts(design, scenario)
  library_blocks = declustered.audio_blocks()

  // Two arrays at once take the memory that `compare` does. More threads would take more.
  both = parallel.both_complete(
    () => rehearse_layout(declustered, scenario, policies, library_blocks),
    () => rehearse_layout(conventional, scenario, policies, library_blocks),
  )

  Rehearsals { declustered: both.0, conventional: both.1 }
}

fn rehearse_layout(
  take layout: Layout,
  scenario: Scenario,
  policies: [Policy],
  library_blocks: Int,
) -> List<Rehearsal> {
  proved require scenario.second_failure is none

  claim if succeeds {
    result.size == policies.size and every i in 0..policies.size {
      if simulate_layout(
        old layout,
        Scenario { ..scenario, policy: policies[i] },
        library_blocks,
      ) returns outcome {
        result[i].agrees_with(outcome)
      }
    }
  }

  var array = Array(layout), rehearsals = List<Rehearsal>()
  spec fresh = array
  for at, policy in policies {
    // A rebuild leaves the array as good as new, so the next can use it again.
    invariant identical(array, fresh) and rehearsals.size == at
    invariant every i in 0..at {
      if simulate_layout(
        old layout,
        Scenario { ..scenario, policy: policies[i] },
        library_blocks,
      ) returns outcome {
        rehearsals[i].agrees_with(outcome)
      }
    }

    (world, repairs) = play(array, Scenario { ..scenario, policy }, library_blocks)
    if world.elapsed() > end_of_clock { fail TooLong {} }

    rehearsals.push(Rehearsal(repairs[0].took, world.playout.tally))
    array = take world.array
    proof whole_arrays_are_equal(array, fresh, scenario.failed_disk)
  }

  rehearsals
}

type World {
  array: Array,
  drives: Drives,
  playout: Playout,
  now: Duration = 0s,  // This leaves out the time that the playout has skipped.
  coming_failure: Failure? = none,
  rebuilt_in_time: Int? = none,
}

fn World.new(take array: Array, scenario: Scenario, library_blocks: Int) -> World {
  claim result.array == old array
  claim result.playout.tally.missing == 0 and result.playout.skipped == 0s

  World {
    drives: Drives(array.layout.disks, scenario.timing),
    playout: Playout(scenario.station, library_blocks, scenario.max_listed),
    array,
  }
}

fn World.elapsed(self) -> Duration { max(@now, @drives.idle_at()) + @playout.skipped }

// Fails the scenario's disks, and plays on until they're rebuilt.
fn World.run(edit self, scenario: Scenario) -> List<Repair> {
  proved require @array.is_whole_except(scenario.failed_disk) and @rebuilt_in_time is none
  proved require @playout.skipped == 0s
  claim terminates
  claim @array.layout == old @array.layout and 0 <= scenario.failed_disk < @array.layout.disks
  claim if scenario.second_failure is some(second) {
    failures = double_failure(@array.layout, scenario.failed_disk, @rebuilt_in_time, second.disk)
    @array.has_recovered_from(failures)
      and @array.has_lost_stripes_to(failures)
      and @array.readable_blocks(@array.layout.audio_blocks())
        == failures.spared_blocks(@array.layout)
  } else {
    @array.is_whole_except(scenario.failed_disk)
      and @array.is_whole()
      and @array.is_rebuilt(scenario.failed_disk)
      and @playout.tally.missing == old @playout.tally.missing
  }

  claim before Rebuild.new(_, policy, _) { policy == scenario.policy }
  claim meets_each_failure(result, scenario)
  claim @playout.skipped == unplayed_wait(result[0], scenario)
  claim if scenario.second_failure is some(second) {
    (@rebuilt_in_time is none) == (second.at > result[0].took)
  }

  first = scenario.failed_disk
  @array.fail_disk(first)
  @coming_failure = scenario.second_failure
  first_repair = @repair(Failure { disk: first, at: 0s }, scenario.policy)
  second = scenario.second_failure else {
    proof one_rebuild_makes_it_whole(@array, first)
    return [first_repair]
  }

  // The station plays on, so that its buffers can refill. Playing for years would take too long.
  if @coming_failure is not none {
    @advance_to(min(second.at, @now + scenario.max_played_wait))
    @playout.skip(second.at - @now)
    @fail_second_disk(first, second.disk)
  }

  spec failures = double_failure(@array.layout, first, @rebuilt_in_time, second.disk)
  spec before = @array
  prove before.has_suffered(failures) and before.is_rebuilt(first)

  second_repair = @repair(second, scenario.policy)
  proof rebuilding_destroys_no_more(before, @array, second.disk)
  proof two_rebuilds_recover_the_rest(@array, failures)
  proof spared_blocks_are_readable(@array, failures)
  [first_repair, second_repair]
}

fn World.fail_second_disk(edit self, first: Int, second: Int) {
  // At most one of the pieces that count as rebuilt is still to be written.
  proved require @drives.has_written(first, @array.filled(first) - 1, @now)
  claim @array.layout == old @array.layout
  claim identical(self, World { ..old self, array: @array, coming_failure: none })
  claim if 0 <= first < @array.layout.disks and first != second and (old @array).is_rebuilt(first) {
    @array.is_rebuilt(first)
  }

  claim if 0 <= first < @array.layout.disks and (old @array).is_whole_except(first) {
    @array.has_suffered(DoubleFailure { first, rebuilt: (old @array).filled(first), second })
  } by {
    second_failure_destroys(old @array, @array, first, second)
  }

  @array.fail_disk(second)
  @coming_failure = none
}

fn World.repair(edit self, failure: Failure, policy: Policy) -> Repair {
  proved require if @coming_failure is not none {
    @array.is_whole_except(failure.disk) and @array.filled(failure.disk) == 0
  }

  claim 0 <= failure.disk < @array.layout.disks
  claim @array.layout == old @array.layout and @array.is_rebuilt(failure.disk)
  claim if old @coming_failure is none and (old @array).is_whole_except(failure.disk) {
    @coming_failure is none
      and @array.is_whole_except(failure.disk)
      and @playout.tally.missing == old @playout.tally.missing
  }

  claim @has_only_rebuilt(failure.disk, old self)
  claim @playout.skipped == old @playout.skipped
  claim before Rebuild.new(_, used, _) { used == policy }
  claim result.disk == failure.disk and result.failed_at == failure.at
  claim result.took == @now + @playout.skipped - failure.at
  claim if old @coming_failure is some(second) { (@coming_failure is none) == (second.at <= @now) }
  claim if @coming_failure is not none {
    @drives.has_written(failure.disk, @array.filled(failure.disk), @now)
  }

  var rebuild = Rebuild(failure.disk, policy, @now)
  loop {
    decreases (Int(@coming_failure is not none), rebuild.steps_left(@array))
    invariant rebuild.disk == failure.disk and @array.layout == old @array.layout
    invariant @has_only_rebuilt(failure.disk, old self)
    invariant if old @coming_failure is some(second) and @coming_failure is none {
      second.at <= rebuild.due
    }

    invariant if old @coming_failure is none and (old @array).is_whole_except(failure.disk) {
      @playout.tally.missing == old @playout.tally.missing
    }

    invariant if @coming_failure is not none {
      @drives.has_written(failure.disk, @array.filled(failure.disk), rebuild.due)
    }

    invariant if @coming_failure is some(second) {
      @drives.has_written(failure.disk, @array.filled(failure.disk) - 1, second.at)
    }

    // A failure comes before whatever else happens at the same time.
    if @coming_failure is some(second) and second.at <= rebuild.due {
      @advance_to(second.at)
      @rebuilt_in_time = @array.filled(failure.disk)
      @fail_second_disk(failure.disk, second.disk)
    }

    @advance_to(rebuild.due)
    if @array.is_rebuilt(failure.disk) { break }

    spec before = @array
    rebuild.step(edit @array, edit @drives)
    proof rebuilding_destroys_no_more(before, @array, failure.disk)
  }

  Repair {
    disk: failure.disk,
    failed_at: failure.at,
    took: @now + @playout.skipped - failure.at,
    redone: rebuild.redone,
  }
}

// Since `start`, nothing has been lost, unless the failure that was coming has come.
spec fn World.has_only_rebuilt(self, disk: Int, start: World) -> Bool {
  was_whole = start.array.is_whole_except(disk)
  if @coming_failure == start.coming_failure {
    return @rebuilt_in_time == start.rebuilt_in_time
      and @array.has_same_losses(start.array)
      and @array.differs_only_on(disk, start.array)
      and (not was_whole or @array.is_whole_except(disk))
  }

  @coming_failure is none
    and start.coming_failure is some(second)
    and @rebuilt_in_time is some(rebuilt)
    and (not was_whole
      or @array.has_suffered(DoubleFailure { first: disk, rebuilt, second: second.disk }))
}

fn World.advance_to(edit self, time: Duration) {
  claim identical(self, World { ..old self, playout: @playout, drives: @drives, now: time })
  claim @playout.skipped == old @playout.skipped
  claim identical(@drives.written_at, old @drives.written_at)
  claim if @array.lacks_one_disk_at_most() { @playout.tally.missing == old @playout.tally.missing }

  @playout.run_until(time, @array, edit @drives)
  @now = time
}
