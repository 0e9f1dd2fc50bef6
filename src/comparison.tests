import ./catalog
import ./drives { Timing }
import ./playout { LateRead, Station, Tally }
import ./rebuild { Policy }

// A real outcome, but with these reads and losses in place of its own.
fn outcome_with(playout: Tally, lost_stripes: [Int] = []) -> Outcome {
  found = catalog.find(7, 3) else panic("it has a design")
  scenario = Scenario {
    stripes: 7,
    timing: Timing { seek: 8ms, transfer: 6ms },
    station: Station { streams: 1, block_time: 1s, buffer: 250ms, seed: 1 },
    policy: Policy { batch: 1, rate: 100, checkpoint_every: 1, interruptions: 0, pause: 0s },
    failed_disk: 0,
    max_listed: 0,
  }

  Outcome { ..simulation.compare(found.design, scenario).declustered, playout, lost_stripes }
}

test "the music keeps playing only if some audio was read, and none was late or lost" {
  on_time = Tally { reads: 9_000 }
  once = Tally { ..on_time, late: 1, longest_gap: 1us }
  often = Tally { ..on_time, late: 47, longest_gap: 2s }
  expect verdict(outcome_with(on_time)) == "the music keeps playing"
  expect verdict(outcome_with(Tally { reads: 1 })) == "the music keeps playing"
  expect verdict(outcome_with(Tally {})) == "the rebuild ends before any audio is read"
  expect verdict(outcome_with(once)) == "the music stops 1 time, for up to 0.001ms"
  expect verdict(outcome_with(often)) == "the music stops 47 times, for up to 2.000s"
  expect verdict(outcome_with(on_time, [0])) == "1 stripe is lost"
  expect verdict(outcome_with(Tally {}, [0])) == "1 stripe is lost"
  expect verdict(outcome_with(often, [2, 5]))
    == "the music stops 47 times, for up to 2.000s, and 2 stripes are lost"
}

test "each late read and lost stripe is either listed or counted as left out" {
  first_late: List<LateRead> = [
    LateRead { stream: 4, needed_at: 1500ms, late_by: 3ms },
    LateRead { stream: 0, needed_at: 78s, late_by: 20ms },
  ]
  tally = Tally { reads: 90, late: 5, longest_gap: 31ms, first_late }
  expected = """
    Groups: the music stops 5 times, for up to 31ms, and 3 stripes are lost.
      At 1.500s, stream 4 waits 3ms.
      At 1m18s, stream 0 waits 20ms.
      --all lists 3 more.
      Stripe 1 is lost.
      Stripe 4 is lost.
      --all lists 1 more.

    """
  expect findings("Groups", outcome_with(tally, [1, 4, 6]), 2) == expected
}
