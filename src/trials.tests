import ./drives { Timing }
import ./playout { Tally }
import ./samples { Sample }
import ./catalog

fn summary_of(slacks: [Duration?]) -> Summary {
  trials = slacks.map(least_slack => {
    reads = Int(least_slack is not none)
    Rehearsal(1s, Tally { reads, late: Int((least_slack else 0s) < 0s), least_slack })
  })

  var summary = Summary(Setting { batch: 1, rate: 1 }, trials[0])
  for number in 1..trials.size { summary.add(number, trials[number]) }
  summary
}

test "the settings are by batch and then by rate, whatever the lists' order and repeats" {
  expect settings([32, 4, 32], [100, 9, 9]).map(setting => (setting.batch, setting.rate))
    == [(4, 9), (4, 100), (32, 9), (32, 100)]
}

test "the earliest trial with the least slack is the tightest" {
  summary = summary_of([5ms, -3ms, 0s, -3ms])
  expect summary.least_slack == -3ms and summary.tightest_trial == 1
}

test "one trial that reads no audio leaves a setting unread, and the others still count" {
  var slacks: List<Duration?> = [-1ms, -2ms, -3ms]
  slacks[each(0..3)] = none
  summary = summary_of(slacks)
  expect summary.least_slack is none and summary.late == 2
}

const base = Scenario {
  stripes: 20,
  timing: Timing { seek: 8ms, transfer: 6ms },
  station: Station { streams: 3, block_time: 300ms, buffer: 30ms, seed: 1 },
  policy: Policy { batch: 48, rate: 100, checkpoint_every: 5, interruptions: 0, pause: 0s },
  failed_disk: 0,
  max_listed: 0,
}

type Few = Int where 1 <= it <= 12

test "a survey gives the worst figures of the trials' full simulations" (
  sample: Sample,
  count: Few,
  throttles: (Few, Few, Few),
  seed: i32,
) {
  design = catalog.find(sample.disks, sample.width)?.design else panic("every sample has a design")
  tried = settings([throttles.0, throttles.1], [throttles.2 * 20])
  trials = Trials { base: Scenario { ..base, station: Station { ..base.station, seed } }, count }
  survey = trials.survey(design, tried)
  for i, setting in tried {
    runs = List.filled_by(count, number => simulation.compare(design, Scenario {
      ..base,
      station: Station { ..base.station, seed: Int(seed) + number },
      policy: Policy { ..base.policy, batch: setting.batch, rate: setting.rate },
      failed_disk: number % sample.disks,
    }))

    expect_summary(survey.declustered[i], setting, runs.map(both => both.declustered))
    expect_summary(survey.conventional[i], setting, runs.map(both => both.conventional))
  }
}

fn expect_summary(summary: Summary, setting: Setting, outcomes: [simulation.Outcome]) {
  expect summary.setting == setting
  expect summary.longest_rebuild == outcomes.map(outcome => outcome.repairs[0].took).max()
  expect summary.late == outcomes.sum(outcome => outcome.playout.late)
  if outcomes.any(outcome => outcome.playout.reads == 0) {
    expect summary.least_slack is none
    return
  }

  slacks = outcomes.filter_map(outcome => outcome.playout.least_slack)
  least = slacks.min() else panic("there's a trial")
  expect summary.least_slack == least and summary.tightest_trial == slacks.find(least)
}
