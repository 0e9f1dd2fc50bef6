import ./drives { Delay }
import ./playout { LateRead, Station, Tally }
import ./rebuild { Policy }
import ./samples { FewStripes, Sample, base, design_for, disks_with_stripes }
import ./scenario { Failure }

const one_stream = Scenario {
  ..base,
  stripes: 7,
  station: Station { streams: 1, block_time: 1s, buffer: 250ms, seed: 1 },
  policy: Policy { batch: 1, rate: 100, checkpoint_every: 1, interruptions: 0, pause: 0s },
}

// A real outcome, but with these reads and losses in place of its own.
fn outcome_with(playout: Tally, lost_stripes: [Int] = []) -> Outcome {
  Outcome { ..simulation.compare(design_for(7, 3), one_stream).declustered, playout, lost_stripes }
}

test "the music keeps playing only if some audio was read, and none was late or lost" {
  on_time = Tally { reads: 9_000 }
  once = Tally { ..on_time, late: 1, longest_gap: 1us }
  often = Tally { ..on_time, late: 47, longest_gap: 2s }
  expect verdict(outcome_with(on_time)) == "the music keeps playing"
  expect verdict(outcome_with(Tally { reads: 1 })) == "the music keeps playing"
  expect verdict(outcome_with(Tally {})) == "the rebuild ends before any audio is read"
  expect verdict(outcome_with(once)) == "the music stops 1 time, for up to 0.001ms"
  expect verdict(outcome_with(often)) == "the music stops 47 times, for up to 2.000s"
  expect verdict(outcome_with(on_time, [0])) == "1 stripe is lost"
  expect verdict(outcome_with(Tally {}, [0])) == "1 stripe is lost"
  expect verdict(outcome_with(often, [2, 5]))
    == "the music stops 47 times, for up to 2.000s, and 2 stripes are lost"
}

test "each late read and lost stripe is either listed or counted as left out" {
  first_late: List<LateRead> = [
    LateRead { stream: 4, needed_at: 1500ms, late_by: 3ms },
    LateRead { stream: 0, needed_at: 78s, late_by: 20ms },
  ]
  tally = Tally { reads: 90, late: 5, longest_gap: 31ms, first_late }
  expected = """
    Groups: the music stops 5 times, for up to 31ms, and 3 stripes are lost.
      At 1.500s, stream 4 waits 3ms.
      At 1m18s, stream 0 waits 20ms.
      --all lists 3 more.
      Stripe 1 is lost.
      Stripe 4 is lost.
      --all lists 1 more.

    """
  expect findings("Groups", outcome_with(tally, [1, 4, 6]), 2) == expected
}

// Any disk fails, and perhaps any other, during its rebuild or after it.
type Drawn { sample: Sample, stripes: FewStripes, first: u8, second: (u8, u8)? }

// Returns the results, and each line of their report as a list of words.
fn Drawn.simulate(self, max_played_wait: Delay = 1h) -> (Comparison, List<List<Text>>) {
  failed_disk = Int(@first) % @sample.disks
  second_failure = @second.map(((further, wait)) => Failure {
    disk: @sample.other_disk(failed_disk, further),
    at: Int(wait) * 2ms,
  })

  scenario = Scenario {
    ..one_stream,
    stripes: @stripes,
    failed_disk,
    second_failure,
    max_played_wait,
  }

  both = simulation.compare(@sample.design(), scenario)
  text = report(scenario, both)
  (both, text.lines().map(line => line.words().map(word => "{word}")))
}

fn row_of(lines: [List<Text>], label: Str) -> List<Text> {
  row = lines.first_where(line => line.join(" ").starts_with(label)) else panic("it has the row")
  copy row[label.words().count()..]
}

test "the report accounts for every extra read, whichever disk made it" (drawn: Drawn) {
  (both, lines) = drawn.simulate()
  disk_rows = lines.filter(line => line.first()?.to_int() is not none)
  for column, outcome in [both.declustered, both.conventional] {
    loads = outcome.extra_loads
    shown = disk_rows.filter_map(row => row[1 + 2 * column].to_int())
    expect shown.sum() == loads.sum(load => load.reads)

    loaded = row_of(lines, "Survivors with extra load")[3 * column..][..3].join(" ")
    expect loaded == "{loads.count(load => load.reads > 0)} of {disk_rows.size}"

    busiest = loads.map(load => load.busy).max() else panic("it has disks")
    wait = max((outcome.repairs.get(1)?.failed_at else 0s) - outcome.repairs[0].took, 0s)
    share = percent(busiest, outcome.elapsed - wait)
    expect row_of(lines, "Busiest one's extra time")[column] == share
  }
}

test "the report calls a disk idle exactly when no stripe uses it" (drawn: Drawn) {
  (both, lines) = drawn.simulate()
  for column, outcome in [both.declustered, both.conventional] {
    used = disks_with_stripes(outcome.layout)
    for disk in 0..outcome.layout.disks {
      cell = if outcome.repairs.any(repair => repair.disk == disk) {
        row_of(lines, "Time to rebuild disk {disk} ")[column]
      } else {
        row_of(lines, "{disk} ")[2 * column]
      }

      expect (cell == "idle") == not used.has(disk)
    }
  }
}

test "the report gives each layout's time that wasn't played, unless there's none" (
  drawn: Drawn,
  played_millis: u8,
) {
  max_played_wait = Int(played_millis) * 1ms
  (both, lines) = drawn.simulate(max_played_wait)
  unplayed = [both.declustered, both.conventional].map(outcome => {
    [first, second] = outcome.repairs else return 0s
    max(second.failed_at - first.took - max_played_wait, 0s)
  })

  label = "Wait skipped, not played"
  found = lines.find_where(line => line.join(" ").starts_with(label))
  expect (found is not none) == unplayed.any(time => time > 0s)
  if found is some(at) {
    expect lines[at - 1].join(" ").contains("fails during that")
    expect row_of(lines, label) == unplayed.map(time => time_text(time))
  }
}
