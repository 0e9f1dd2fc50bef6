import ./samples { OneTo12, Sample, base, rehearsal_with, simulate_trials }
import ./simulation { Outcome }

fn summary_of(slacks: [Duration?]) -> Summary {
  trials = slacks.map(least_slack => rehearsal_with(1s, least_slack))
  var summary = Summary(Setting { batch: 1, rate: 1 }, trials[0])
  for number in 1..trials.size { summary.add(number, trials[number]) }
  summary
}

test "the settings are by batch and then by rate, whatever the lists' order and repeats" {
  expect settings([32, 4, 32], [100, 9, 9]).map(setting => (setting.batch, setting.rate))
    == [(4, 9), (4, 100), (32, 9), (32, 100)]
}

test "the earliest trial with the least slack is the tightest" {
  summary = summary_of([5ms, -3ms, 0s, -3ms])
  expect summary.least_slack == -3ms and summary.tightest_trial == 1
}

test "one trial that reads no audio leaves a setting unread, and the others still count" {
  var slacks: List<Duration?> = [-1ms, -2ms, -3ms]
  slacks[each(0..3)] = none
  summary = summary_of(slacks)
  expect summary.least_slack is none and summary.late == 2
}

test "a survey gives the worst figures of the trials' full simulations" (
  sample: Sample,
  count: OneTo12,
  throttles: (OneTo12, OneTo12, OneTo12),
  seed: i32,
) {
  design = sample.design()
  tried = settings([throttles.0, throttles.1], [throttles.2 * 20])
  first = Scenario { ..base, stripes: 20, station: Station { ..base.station, seed } }
  survey = Trials { base: first, count }.survey(design, tried)
  for i, setting in tried {
    runs = simulate_trials(design, first, setting, count)
    expect_summary(survey.declustered[i], setting, runs.map(both => both.declustered))
    expect_summary(survey.conventional[i], setting, runs.map(both => both.conventional))
  }
}

fn expect_summary(summary: Summary, setting: Setting, outcomes: [Outcome]) {
  expect summary.setting == setting
  expect summary.longest_rebuild == outcomes.map(outcome => outcome.repairs[0].took).max()
  expect summary.late == outcomes.sum(outcome => outcome.playout.late)
  if outcomes.any(outcome => outcome.playout.reads == 0) {
    expect summary.least_slack is none
    return
  }

  slacks = outcomes.filter_map(outcome => outcome.playout.least_slack)
  least = slacks.min() else panic("there's a trial")
  expect summary.least_slack == least and summary.tightest_trial == slacks.find(least)
}
