import ./drives { Delay, Timing }
import ./plain { Figures }
import ./playout { Station }
import ./rebuild { Policy }
import ./samples { FewStripes, OneTo20, Sample, Tiny, base, busy, design_for, disks_of }
import ./scenario { Failure }

const medium = Scenario {
  ..base,
  stripes: 700,
  station: Station { streams: 8, block_time: 1s, buffer: 250ms, seed: 1 },
  policy: Policy { batch: 64, rate: 100, checkpoint_every: 50, interruptions: 0, pause: 1s },
  max_listed: 1_000_000,
}

const quiet_station = Station { streams: 1, block_time: 24h, buffer: 1s, seed: 1 }

test "the survivors share a rebuild evenly, where a group's few bear all of it" {
  both = compare(design_for(7, 3), Scenario { ..medium, station: quiet_station, failed_disk: 6 })
  expect both.declustered.playout.reads == 0
  expect both.declustered.extra_loads.map(load => load.reads) == [100, 100, 100, 100, 100, 100, 0]
  expect both.conventional.extra_loads.map(load => load.reads) == [0, 0, 0, 350, 350, 0, 0]
}

test "declustering keeps the music playing through batches that stall a group" {
  both = compare(design_for(25, 4), Scenario { ..medium, stripes: 20_000 })
  expect both.declustered.playout.late == 0
  expect both.conventional.playout.late > 0 and both.conventional.late_without_failure == 0
  expect both.conventional.playout.first_late.size == both.conventional.playout.late
}

test "small batches keep a group's music playing too" {
  scenario = Scenario { ..medium, stripes: 20_000, policy: Policy { ..medium.policy, batch: 8 } }
  expect compare(design_for(25, 4), scenario).conventional.playout.late == 0
}

test "a single failure loses nothing, however often it's interrupted" (
  sample: Sample,
  stripes: FewStripes,
  batch: OneTo20,
  checkpoint_every: OneTo20,
  interruptions: u8,
  disk: u8,
) {
  policy = Policy { ..medium.policy, batch, checkpoint_every, interruptions }
  scenario = Scenario { ..medium, stripes, policy, failed_disk: Int(disk) % sample.disks }
  both = compare(sample.design(), scenario)
  for outcome in [both.declustered, both.conventional] {
    expect outcome.lost_stripes.is_empty() and outcome.playout.missing == 0
    expect outcome.intact_blocks == outcome.layout.stripes() * (sample.width - 1)
  }
}

// At one piece a second, exactly `seconds` + 1 are rebuilt by half a second past that.
test "a second failure loses the shared stripes that the rebuild hadn't reached" (
  sample: Sample,
  stripes: FewStripes,
  seconds: OneTo20,
  other: u8,
) {
  layout = sample.layout(stripes)
  second = sample.other_disk(0, other)
  scenario = Scenario {
    ..medium,
    station: quiet_station,
    policy: Policy { ..medium.policy, batch: 1, rate: 1 },
    second_failure: Failure { disk: second, at: seconds * 1s + 500ms },
  }

  var expected = List<Int>(), seen = 0
  for stripe in 0..layout.stripes() {
    disks = disks_of(layout, stripe)
    if disks.has(0) { seen += 1 }
    if disks.has(0) and disks.has(second) and seen > seconds + 1 { expected.push(stripe) }
  }

  outcome = simulate_layout(layout, scenario, layout.audio_blocks())
  expect outcome.lost_stripes == expected
  expect outcome.repairs.map(repair => repair.disk) == [0, second]
  expect expected.size <= layout.audio_blocks() - outcome.intact_blocks <= 2 * expected.size
}

test "a second failure finds at most one piece more rebuilt than the spare had time to write" (
  sample: Sample,
  stripes: FewStripes,
  timing: (OneTo20, OneTo20),
  policy: (OneTo20, Tiny, Tiny),
  millis: u8,
) {
  (seek, transfer) = (timing.0 * 1ms, timing.1 * 1ms)
  (batch, checkpoint_every, interruptions) = (policy.0 * 3, policy.1 + 1, policy.2)
  at = Int(millis) * 1ms
  both = compare(sample.design(), Scenario {
    ..medium,
    stripes,
    timing: Timing { seek, transfer },
    policy: Policy { batch, rate: 1_000, checkpoint_every, interruptions, pause: 1ms },
    second_failure: Failure { disk: 1, at },
  })

  for outcome in [both.declustered, both.conventional] {
    written = (outcome.rebuilt_in_time else outcome.layout.slots(0)) - 1
    expect transfer * written + seek * (written / checkpoint_every) <= at
  }
}

test "a second failure during a pause also loses what the interruption threw away" {
  // Ten pieces are rebuilt and the first eight are checkpointed, before an hour's pause.
  policy = Policy { ..medium.policy, checkpoint_every: 4, interruptions: 1, pause: 1h }
  scenario = Scenario { ..medium, policy, second_failure: Failure { disk: 1, at: 30m } }
  outcome = simulate_layout(Layout.conventional(3, 3, 20, 0), scenario, 40)
  expect outcome.lost_stripes == List.filled_by(12, i => 8 + i)
  expect outcome.playout.missing > 0
}

test "a second failure after the rebuild loses nothing, and the wait is in neither rebuild's time" {
  scenario = Scenario { ..medium, second_failure: Failure { disk: 1, at: 1000h } }
  outcome = compare(design_for(7, 3), scenario).declustered
  expect outcome.lost_stripes.is_empty() and outcome.repairs.size == 2
  expect outcome.repairs.all(repair => 2s < repair.took < 4s)
  expect 1000h < outcome.elapsed < 1000h + 4s
}

// Each rebuild pauses for a few blocks, and is over in six minutes. The second failure comes later.
fn far_apart(minutes: u8, buffer: Delay) -> Scenario {
  Scenario {
    ..medium,
    stripes: 12,
    station: Station { streams: 1, block_time: 1m, buffer, seed: 1 },
    policy: Policy { ..medium.policy, interruptions: 1, pause: 5m },
    second_failure: Failure { disk: 1, at: 6m + Int(minutes) * 1m },
  }
}

test "a stream plays through both rebuilds, and up to an hour between them" (
  sample: Sample,
  minutes: u8,
) {
  both = compare(sample.design(), far_apart(minutes, buffer: 10s))
  for outcome in [both.declustered, both.conventional] {
    wait = 6m + Int(minutes) * 1m - outcome.repairs[0].took
    played = outcome.repairs[0].took + min(wait, 1h) + outcome.repairs[1].took
    expect played / 1m <= outcome.playout.reads <= played / 1m + 1
    expect outcome.playout.late == 0
  }
}

test "a late read is listed at a time when the station was playing" (sample: Sample, minutes: u8) {
  // With no buffer, every read is late, and is needed just as it's asked for.
  both = compare(sample.design(), far_apart(minutes, buffer: 0s))
  failed_at = 6m + Int(minutes) * 1m
  for outcome in [both.declustered, both.conventional] {
    times = outcome.playout.first_late.map(read => read.needed_at)
    expect times.size == outcome.playout.reads and times.is_sorted()
    expect not times.any(time => outcome.repairs[0].took + 1h <= time < failed_at)
    expect 4 <= times.count(time => time >= failed_at) <= 6
  }
}

fn figures_of(outcome: Outcome) -> Figures {
  Figures {
    repairs: outcome.repairs,
    rebuilt_in_time: outcome.rebuilt_in_time,
    elapsed: outcome.elapsed,
    skipped: outcome.skipped,
    extra_loads: outcome.extra_loads,
    playout: outcome.playout,
    late_without_failure: outcome.late_without_failure,
    lost_stripes: outcome.lost_stripes,
    intact_blocks: outcome.intact_blocks,
  }
}

// The plain version plays one library on both layouts, and gives them one scenario.
fn compare_with_plain(design: Design, scenario: Scenario) -> Comparison {
  stripes = scenario.stripes.round_up(design.blocks.size)
  library_blocks = stripes * (design.width - 1)
  declustered = Layout.declustered(design, stripes)
  groups = Layout.conventional(design.disks, design.width, stripes, scenario.failed_disk)

  both = compare(design, scenario)
  expect figures_of(both.declustered) == plain.figures(declustered, scenario, library_blocks)
  expect figures_of(both.conventional) == plain.figures(groups, scenario, library_blocks)
  both
}

// Times are a few microseconds, so that many things happen at the same instant.
test "every figure is that of a plain version" (
  sample: Sample,
  stripes: FewStripes,
  timing: (Tiny, Tiny),
  station: (Tiny, OneTo20, OneTo20, Int),
  policy: (Tiny, OneTo20, Tiny, Tiny, OneTo20),
  first: u8,
  second: (u8, u8, Bool)?,
  max_played_wait: u8,
  max_listed: OneTo20,
) {
  failed_disk = Int(first) % sample.disks
  scenario = Scenario {
    stripes,
    timing: Timing { seek: timing.0 * 1us, transfer: (timing.1 + 1) * 1us },
    station: Station {
      streams: station.0 + 1,
      block_time: station.1 * 1us,
      buffer: (station.2 - 1) * 1us,
      seed: station.3,
    },
    policy: Policy {
      batch: policy.0 + 1,
      rate: policy.1 * 70_000,
      checkpoint_every: policy.2 + 1,
      interruptions: policy.3,
      pause: (policy.4 - 1) * 1us,
    },
    failed_disk,
    second_failure: second.map(((further, micros, is_far)) => Failure {
      disk: sample.other_disk(failed_disk, further),
      at: Int(micros) * if is_far { 20us } else { 1us },
    }),
    max_played_wait: Int(max_played_wait) * 1us,
    max_listed,
  }

  _ = compare_with_plain(sample.design(), scenario)
}

test "the groups play the design's library, even when they round up to more stripes" {
  both = compare_with_plain(design_for(7, 3), busy)
  expect both.declustered.layout.stripes() == 7 and both.conventional.layout.stripes() == 8
}

test "with no buffer, every read would be late with no failure too" {
  // One stream asks every 1.006 s, so it reads 100 or 101 times during a pause of 100.6 s.
  scenario = Scenario {
    ..medium,
    stripes: 7,
    timing: Timing { seek: 0s, transfer: 6ms },
    station: Station { streams: 1, block_time: 1s, buffer: 0s, seed: 1 },
    policy: Policy { ..medium.policy, interruptions: 1, pause: 100600ms },
  }

  both = compare(design_for(7, 3), scenario)
  for outcome in [both.declustered, both.conventional] {
    expect 100 <= outcome.late_without_failure <= 101
  }
}

test "a second failure at any instant gives the plain version's figures" {
  design = design_for(7, 3)
  timing = Timing { ..busy.timing, seek: each(0us, 3us) }
  max_played_wait = 20us
  last = 200  // This is after both layouts' first rebuilds, and the waits that are played.
  for micros in 0..=last {
    second_failure = Failure { disk: 1, at: micros * 1us }
    both = compare_with_plain(design, Scenario { ..busy, timing, second_failure, max_played_wait })
    for outcome in [both.declustered, both.conventional] {
      expect outcome.lost_stripes.is_empty() or outcome.rebuilt_in_time is not none
      if micros == last {
        expect outcome.rebuilt_in_time is none
        expect outcome.repairs[0].took + max_played_wait < second_failure.at
      }
    }
  }
}
