// Simulates one scenario in both layouts, and gathers the figures that compare them.
import ./array { Array, one_disk_ruins_nothing, one_failure_loses_nothing }
import ./audio
import ./clocks { ElapsedTime }
import ./design { Design }
import ./drives { Drives, ExtraLoad }
import ./layout { Layout }
import ./playout { Playout, Tally }
import ./rebuild { Rebuild }
import ./scenario { Scenario }
import ./world {
  Repair, double_failure, late_without_failure, meets_each_failure, play, unplayed_wait,
}

pub data Outcome {
  layout: Layout,
  repairs: List<Repair>,
  // If a second disk failed during the first one's rebuild, how many slots that had rebuilt.
  rebuilt_in_time: Int?,
  elapsed: ElapsedTime,  // including any wait between the rebuilds, whether played or skipped
  skipped: Duration,     // the part of that wait that wasn't played
  extra_loads: List<ExtraLoad>,
  playout: Tally,
  late_without_failure: Int,  // in the same playout, for as long as it was played
  lost_stripes: List<Int>,
  intact_blocks: Int,
  array: ProofOnly<Array>,  // as the simulation left it
}

// Leaves out any wait between the end of the first rebuild and the second failure.
pub fn Outcome.elapsed_without_wait(self) -> Duration {
  [first, second] = @repairs else return @elapsed
  @elapsed - max(second.failed_at - first.took, 0s)
}

pub data Comparison { declustered: Outcome, conventional: Outcome }

pub spec fn loses_nothing(outcome: Outcome) -> Bool {
  outcome.lost_stripes.is_empty()
    and outcome.intact_blocks == outcome.layout.audio_blocks()
    and outcome.array.layout == outcome.layout
    and outcome.array.is_whole()
    and outcome.playout.missing == 0
}

// If a second disk fails, exactly the stripes that can't be recovered are listed, once each.
// They've really lost those pieces, and every other piece is back on its disk.
pub spec fn loses_just_what_it_must(outcome: Outcome, first: Int, second: Int) -> Bool {
  opaque
  layout = outcome.layout
  lost = outcome.lost_stripes
  failures = double_failure(layout, first, outcome.rebuilt_in_time, second)
  (every stripe in lost { failures.ruins(layout, stripe) })
    and (every stripe in 0..layout.stripes() {
      lost.has(stripe) or not failures.ruins(layout, stripe)
    })
    and (every i in 1..lost.size { lost[i - 1] < lost[i] })
    and outcome.array.layout == layout
    and outcome.array.has_recovered_from(failures)
    and outcome.intact_blocks == failures.spared_blocks(layout)
}

// How full the disks are doesn't depend on which one fails, so it's the same in a plan's every
// trial.
pub spec fn are_filled_by(
  declustered: Layout,
  conventional: Layout,
  design: Design,
  repeats: Int,
) -> Bool {
  groups = design.disks / design.width
  declustered.fullest_holds(repeats * design.blocks_per_disk())
    and conventional.fullest_holds((repeats * design.blocks.size).ceil_div(groups))
}

// Returns the declustered layout, and the conventional one that holds its stripes.
pub fn layouts(design: Design, scenario: Scenario) -> (Layout, Layout) {
  spec repeats = scenario.stripes.ceil_div(design.blocks.size)
  claim are_filled_by(result.0, result.1, design, repeats)
  claim result.0.each_pair_shares(repeats * design.blocks_per_pair)
  claim result.0.stripes() == repeats * design.blocks.size
  claim every layout in [result.0, result.1] {
    layout.disks == design.disks
      and layout.width == design.width
      and layout.stripes() >= scenario.stripes
  }

  declustered = Layout.declustered(design, scenario.stripes)
  conventional =
    Layout.conventional(design.disks, design.width, declustered.stripes(), scenario.failed_disk)
  (declustered, conventional)
}

pub fn compare(design: Design, scenario: Scenario) -> Comparison {
  // Every pair of disks shares equally many stripes.
  spec repeats = scenario.stripes.ceil_div(design.blocks.size)
  claim result.declustered.layout.each_pair_shares(repeats * design.blocks_per_pair)
  claim every outcome in [result.declustered, result.conventional] {
    outcome.layout.disks == design.disks
      and outcome.layout.width == design.width
      and outcome.layout.stripes() >= scenario.stripes
  }

  claim are_filled_by(result.declustered.layout, result.conventional.layout, design, repeats)

  claim if scenario.second_failure is none {
    loses_nothing(result.declustered) and loses_nothing(result.conventional)
  }

  claim if scenario.second_failure is some(second) {
    loses_just_what_it_must(result.declustered, scenario.failed_disk, second.disk)
      and loses_just_what_it_must(result.conventional, scenario.failed_disk, second.disk)
  }

  // A second failure after the first rebuild has ended loses no stripe.
  claim every outcome in [result.declustered, result.conventional] {
    if scenario.second_failure is some(second) and second.at > outcome.repairs[0].took {
      outcome.lost_stripes.is_empty()
    }
  }

  claim every outcome in [result.declustered, result.conventional] {
    outcome.skipped == unplayed_wait(outcome.repairs[0], scenario)
  }

  // Both layouts face the same playout, on the same disks, with the same failures and throttle.
  claim before Playout.new(station, blocks, _) {
    station == scenario.station and blocks == repeats * design.blocks.size * (design.width - 1)
  }

  claim before Drives.new(_, timing) { timing == scenario.timing }
  claim before Rebuild.new(_, policy, _) { policy == scenario.policy }
  claim meets_each_failure(result.declustered.repairs, scenario)
  claim meets_each_failure(result.conventional.repairs, scenario)

  (declustered, conventional) = layouts(design, scenario)

  // The groups may round up to a few more stripes. Those aren't played, so the streams are the
  // same.
  library_blocks = declustered.audio_blocks()
  Comparison {
    declustered: simulate_layout(declustered, scenario, library_blocks),
    conventional: simulate_layout(conventional, scenario, library_blocks),
  }
}

pub fn simulate_layout(take layout: Layout, scenario: Scenario, library_blocks: Int) -> Outcome {
  claim result.layout == old layout
  claim if scenario.second_failure is none { loses_nothing(result) }
  claim if scenario.second_failure is some(second) {
    loses_just_what_it_must(result, scenario.failed_disk, second.disk)
  }

  claim meets_each_failure(result.repairs, scenario)
  claim result.skipped == unplayed_wait(result.repairs[0], scenario)
  claim if scenario.second_failure is some(second) and second.at > result.repairs[0].took {
    result.lost_stripes.is_empty()
  }

  claim if play(Array(old layout), scenario, library_blocks) returns played {
    result.repairs == played.1
      and result.playout == played.0.playout.tally
      and result.elapsed == played.0.elapsed()
  }

  (world, repairs) = play(Array(layout), scenario, library_blocks)
  prove every stripe in 0..layout.stripes() {
    if scenario.second_failure is none { not world.array.lacks_two(stripe) }
  } by {
    if scenario.second_failure is none {
      one_failure_loses_nothing(world.array, scenario.failed_disk, stripe)
    }
  }

  lost_stripes = world.array.lost_stripes()
  prove if lost_stripes.size > 0 {
    0 <= lost_stripes[0] < layout.stripes() and world.array.lacks_two(lost_stripes[0])
  }

  prove if scenario.second_failure is not none and world.rebuilt_in_time is none {
    lost_stripes.is_empty()
  } by {
    if scenario.second_failure is some(second) {
      failures = double_failure(layout, scenario.failed_disk, none, second.disk)
      one_disk_ruins_nothing(layout, failures)
    }
  }

  Outcome {
    repairs,
    rebuilt_in_time: world.rebuilt_in_time,
    elapsed: world.elapsed(),
    skipped: world.clocks.skipped,
    extra_loads: world.drives.extra_loads(),
    playout: world.playout.tally,
    late_without_failure: late_without_failure(
      layout, scenario, library_blocks, world.clocks.played,
    ),
    lost_stripes,
    intact_blocks: count_intact_blocks(world.array),
    array: proof_only(world.array),
    layout,
  }
}

// Reads every block back, and compares it with what was written.
fn count_intact_blocks(array: Array) -> Int {
  spec is_none_lost = every stripe in 0..array.layout.stripes() { not array.lacks_two(stripe) }
  claim if is_none_lost { result == array.layout.audio_blocks() }
  claim result == array.readable_blocks(array.layout.audio_blocks())

  var intact = 0
  for block in 0..array.layout.audio_blocks() {
    invariant intact == array.readable_blocks(block)

    found = array.read(array.layout.piece_of_block(block))
    prove array.can_read(block) == (found is not none)
    bits = found else continue
    if bits != audio.block(block) { panic("a block didn't read back as it was written") }
    intact += 1
  }

  intact
}
