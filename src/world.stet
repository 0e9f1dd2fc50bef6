// Runs one layout's playout and rebuilds together, from the first failure until no disk is missing.
import ./array {
  Array, DoubleFailure, one_rebuild_makes_it_whole, rebuilding_destroys_no_more,
  second_failure_destroys, spared_blocks_are_readable, two_rebuilds_recover_the_rest,
}
import ./clocks { Clocks, ElapsedTime, PlayedTime }
import ./drives { Drives }
import ./layout { Layout }
import ./playout { Playout }
import ./rebuild { Policy, Rebuild }
import ./scenario { Failure, Scenario }

pub data Repair {
  disk: Int,
  failed_at: ElapsedTime,
  took: Duration,  // since it failed, including any wait for the other disk's rebuild
  redone: Int,
}

pub type World {
  pub readonly array: Array,
  pub readonly drives: Drives,
  pub readonly playout: Playout,
  pub readonly clocks: Clocks = Clocks(),
  coming_failure: Failure? = none,
  pub readonly rebuilt_in_time: Int? = none,
}

pub fn play(take array: Array, scenario: Scenario, library_blocks: Int) -> (World, List<Repair>) {
  proved require array.is_whole_except(scenario.failed_disk)

  var world = World(array, scenario, library_blocks)
  repairs = world.run(scenario)
  (world, repairs)
}

pub fn late_without_failure(
  layout: Layout,
  scenario: Scenario,
  library_blocks: Int,
  end: PlayedTime,
) -> Int {
  var world = World(Array(layout), scenario, library_blocks)
  world.advance_to(end)
  world.playout.tally.late
}

fn World.new(take array: Array, scenario: Scenario, library_blocks: Int) -> World {
  claim result.array == old array
  claim result.playout.tally.missing == 0 and result.clocks.skipped == 0s

  World {
    drives: Drives(array.layout.disks, scenario.timing),
    playout: Playout(scenario.station, library_blocks, scenario.max_listed),
    array,
  }
}

pub fn World.elapsed(self) -> ElapsedTime {
  @clocks.to_elapsed(max(@clocks.played, @drives.idle_at()))
}

pub fn World.into_array(take self) -> Array { take @array }

// Fails the scenario's disks, and plays on until they're rebuilt.
fn World.run(edit self, scenario: Scenario) -> List<Repair> {
  proved require @array.is_whole_except(scenario.failed_disk) and @rebuilt_in_time is none
  proved require @clocks.skipped == 0s
  claim terminates
  claim @array.layout == old @array.layout and 0 <= scenario.failed_disk < @array.layout.disks
  claim if scenario.second_failure is some(second) {
    failures = double_failure(@array.layout, scenario.failed_disk, @rebuilt_in_time, second.disk)
    @array.has_recovered_from(failures)
      and @array.has_lost_stripes_to(failures)
      and @array.readable_blocks(@array.layout.audio_blocks())
        == failures.spared_blocks(@array.layout)
  } else {
    @array.is_whole_except(scenario.failed_disk)
      and @array.is_whole()
      and @array.is_rebuilt(scenario.failed_disk)
      and @playout.tally.missing == old @playout.tally.missing
  }

  claim before Rebuild.new(_, policy, _) { policy == scenario.policy }
  claim meets_each_failure(result, scenario)
  claim @clocks.skipped == unplayed_wait(result[0], scenario)
  claim if scenario.second_failure is some(second) {
    (@rebuilt_in_time is none) == (second.at > result[0].took)
  }

  first = scenario.failed_disk
  @array.fail_disk(first)
  @coming_failure = scenario.second_failure
  first_repair = @repair(Failure { disk: first, at: 0s }, scenario.policy)
  second = scenario.second_failure else {
    proof one_rebuild_makes_it_whole(@array, first)
    return [first_repair]
  }

  // The station plays on, so that its buffers can refill. Playing for years would take too long.
  if @coming_failure is not none {
    @advance_to(min(@clocks.to_played(second.at), @clocks.played + scenario.max_played_wait))
    @clocks.skip_to(second.at)
    @fail_second_disk(first, second.disk)
  }

  spec failures = double_failure(@array.layout, first, @rebuilt_in_time, second.disk)
  spec before = @array
  prove before.has_suffered(failures) and before.is_rebuilt(first)

  second_repair = @repair(second, scenario.policy)
  proof rebuilding_destroys_no_more(before, @array, second.disk)
  proof two_rebuilds_recover_the_rest(@array, failures)
  proof spared_blocks_are_readable(@array, failures)
  [first_repair, second_repair]
}

fn World.fail_second_disk(edit self, first: Int, second: Int) {
  // At most one of the pieces that count as rebuilt is still to be written.
  proved require @drives.has_written(first, @array.filled(first) - 1, @clocks.played)
  claim @array.layout == old @array.layout
  claim identical(self, World { ..old self, array: @array, coming_failure: none })
  claim if 0 <= first < @array.layout.disks and first != second and (old @array).is_rebuilt(first) {
    @array.is_rebuilt(first)
  }

  claim if 0 <= first < @array.layout.disks and (old @array).is_whole_except(first) {
    @array.has_suffered(DoubleFailure { first, rebuilt: (old @array).filled(first), second })
  } by {
    second_failure_destroys(old @array, @array, first, second)
  }

  @array.fail_disk(second)
  @coming_failure = none
}

fn World.repair(edit self, failure: Failure, policy: Policy) -> Repair {
  proved require if @coming_failure is not none {
    @array.is_whole_except(failure.disk) and @array.filled(failure.disk) == 0
  }

  // If a failure is still to come, nothing has been skipped, so the claims need no conversion.
  proved require if @coming_failure is not none { @clocks.skipped == 0s }
  claim 0 <= failure.disk < @array.layout.disks
  claim @array.layout == old @array.layout and @array.is_rebuilt(failure.disk)
  claim if old @coming_failure is none and (old @array).is_whole_except(failure.disk) {
    @coming_failure is none
      and @array.is_whole_except(failure.disk)
      and @playout.tally.missing == old @playout.tally.missing
  }

  claim @has_only_rebuilt(failure.disk, old self)
  claim @clocks.skipped == old @clocks.skipped
  claim before Rebuild.new(_, used, _) { used == policy }
  claim result.disk == failure.disk and result.failed_at == failure.at
  claim result.took == @clocks.played + @clocks.skipped - failure.at
  claim if old @coming_failure is some(second) {
    (@coming_failure is none) == (second.at <= @clocks.played)
  }

  claim if @coming_failure is not none {
    @drives.has_written(failure.disk, @array.filled(failure.disk), @clocks.played)
  }

  var rebuild = Rebuild(failure.disk, policy, @clocks.played)
  loop {
    decreases (Int(@coming_failure is not none), rebuild.steps_left(@array))
    invariant rebuild.disk == failure.disk and @array.layout == old @array.layout
    invariant @has_only_rebuilt(failure.disk, old self)
    invariant if old @coming_failure is some(second) and @coming_failure is none {
      second.at <= rebuild.due
    }

    invariant if old @coming_failure is none and (old @array).is_whole_except(failure.disk) {
      @playout.tally.missing == old @playout.tally.missing
    }

    invariant if @coming_failure is not none {
      @drives.has_written(failure.disk, @array.filled(failure.disk), rebuild.due)
    }

    invariant if @coming_failure is some(second) {
      @drives.has_written(failure.disk, @array.filled(failure.disk) - 1, second.at)
    }

    // A failure comes before whatever else happens at the same time.
    if @coming_failure is some(second) and @clocks.to_played(second.at) <= rebuild.due {
      @advance_to(@clocks.to_played(second.at))
      @rebuilt_in_time = @array.filled(failure.disk)
      @fail_second_disk(failure.disk, second.disk)
    }

    @advance_to(rebuild.due)
    if @array.is_rebuilt(failure.disk) { break }

    spec before = @array
    rebuild.step(edit @array, edit @drives)
    proof rebuilding_destroys_no_more(before, @array, failure.disk)
  }

  Repair {
    disk: failure.disk,
    failed_at: failure.at,
    took: @clocks.to_elapsed(@clocks.played) - failure.at,
    redone: rebuild.redone,
  }
}

fn World.advance_to(edit self, time: PlayedTime) {
  claim identical(self, World { ..old self, playout: @playout, drives: @drives, clocks: @clocks })
  claim @clocks.played == time and @clocks.skipped == old @clocks.skipped
  claim identical(@drives.written_at, old @drives.written_at)
  claim if @array.lacks_one_disk_at_most() { @playout.tally.missing == old @playout.tally.missing }

  @playout.run_until(time, @clocks, @array, edit @drives)
  @clocks.play_to(time)
}

// Since `start`, nothing has been lost, unless the failure that was coming has come.
spec fn World.has_only_rebuilt(self, disk: Int, start: World) -> Bool {
  was_whole = start.array.is_whole_except(disk)
  if @coming_failure == start.coming_failure {
    return @rebuilt_in_time == start.rebuilt_in_time
      and @array.has_same_losses(start.array)
      and @array.differs_only_on(disk, start.array)
      and (not was_whole or @array.is_whole_except(disk))
  }

  @coming_failure is none
    and start.coming_failure is some(second)
    and @rebuilt_in_time is some(rebuilt)
    and (not was_whole
      or @array.has_suffered(DoubleFailure { first: disk, rebuilt, second: second.disk }))
}

pub spec fn double_failure(
  layout: Layout,
  first: Int,
  rebuilt_in_time: Int?,
  second: Int,
) -> DoubleFailure {
  all_slots = if 0 <= first < layout.disks { layout.slots(first) } else { 0 }
  DoubleFailure { first, rebuilt: rebuilt_in_time else all_slots, second }
}

// The second disk fails when it's due, however long after the first rebuild that is.
pub spec fn meets_each_failure(repairs: [Repair], scenario: Scenario) -> Bool {
  repairs.size == 1 + Int(scenario.second_failure is not none)
    and repairs[0].disk == scenario.failed_disk
    and repairs[0].failed_at == 0s
    and if scenario.second_failure is some(second) {
      repairs[1].disk == second.disk and repairs[1].failed_at == second.at
    }
}

// What's left of the wait between the first rebuild and the second failure, after the played part.
pub spec fn unplayed_wait(first: Repair, scenario: Scenario) -> Duration {
  second = scenario.second_failure else return 0s
  second.at - min(second.at, first.took + scenario.max_played_wait)
}
