// Puts every setting of the throttle through the same trials, and keeps the worst that each meets.
import ./design { Design, DiskCount }
import ./playout { Station }
import ./rebuild { Policy, Positive }
import ./rehearsal { Rehearsal, rehearse }
import ./scenario { Scenario }

pub type TrialCount = Int where 1 <= it <= 1_000_000

pub data Setting { batch: Positive, rate: Positive }

// Each trial is `base` with its own failed disk and seed, and a setting's batch and rate.
pub data Trials { base: Scenario, count: TrialCount }
  where base.second_failure is none, base.station.seed <= Int.max_value() - (count - 1)

// One setting's figures in one layout, over all of its trials.
pub type Summary {
  pub readonly setting: Setting,
  pub readonly longest_rebuild: Duration,
  pub readonly late: Int,
  pub readonly least_slack: Duration?,  // It's none if any trial read no audio.
  pub readonly tightest_trial: Int = 0,
  pub readonly history: ProofOnly<List<Rehearsal>>,  // by trial
}
  // Every trial's late reads are counted.
  claim @late == @history.sum(trial => trial.late)

  // The longest rebuild is some trial's, and no trial has a longer one.
  claim any trial in @history { trial.took == @longest_rebuild }
  claim every trial in @history { trial.took <= @longest_rebuild }

  // The tightest trial is the earliest that has the least slack.
  claim 0 <= @tightest_trial < @history.size
  claim @history[@tightest_trial].least_slack == @least_slack
  claim if @least_slack is some(least) {
    every number in 0..@history.size {
      @history[number].least_slack is some(slack)
        and (least < slack or (least == slack and number >= @tightest_trial))
    }
  }

// Each layout has a summary for each setting.
pub data Survey { declustered: List<Summary>, conventional: List<Summary> }

// Returns each batch with each rate, once, by batch and then by rate.
pub fn settings(batches: [Positive], rates: [Positive]) -> List<Setting> {
  sorted_rates = sorted_without_repeats(rates)
  sorted_without_repeats(batches)
    .flat_map(batch => sorted_rates.map(rate => Setting { batch, rate }))
}

fn sorted_without_repeats(numbers: [Positive]) -> List<Positive> {
  var sorted = numbers.sorted()
  sorted.dedup()
  sorted
}

pub fn Trials.scenario(self, number: Int, disks: DiskCount) -> Scenario {
  require 0 <= number < @count

  station = Station { ..@base.station, seed: @base.station.seed + number }
  Scenario { ..@base, station, failed_disk: number % disks }
}

fn Trials.policies(self, settings: [Setting]) -> List<Policy> {
  settings.map(setting => Policy { ..@base.policy, batch: setting.batch, rate: setting.rate })
}

spec fn lists_each(summaries: [Summary], settings: [Setting], trials: Int) -> Bool {
  summaries.size == settings.size and every i in 0..settings.size {
    summaries[i].setting == settings[i] and summaries[i].history.size == trials
  }
}

spec fn records(summaries: [Summary], number: Int, rehearsals: [Rehearsal]) -> Bool {
  summaries.size == rehearsals.size
    and every i in 0..summaries.size { summaries[i].history.get(number) == rehearsals[i] }
}

pub fn Trials.survey(self, design: Design, settings: [Setting]) -> Survey {
  // Every setting, in both layouts, is summed up from the same trials, and from all of them.
  claim if succeeds {
    lists_each(result.declustered, settings, @count)
      and lists_each(result.conventional, settings, @count)
  }

  claim if succeeds {
    every number in 0..@count {
      if rehearse(design, @scenario(number, design.disks), @policies(settings)) returns both {
        records(result.declustered, number, both.declustered)
          and records(result.conventional, number, both.conventional)
      }
    }
  }

  policies = @policies(settings)
  first = rehearse(design, @scenario(0, design.disks), policies)
  var survey = Survey {
    declustered: List.filled_by(settings.size, i => Summary(settings[i], first.declustered[i])),
    conventional: List.filled_by(settings.size, i => Summary(settings[i], first.conventional[i])),
  }

  for number in 1..@count {
    invariant every done in 0..number {
      if rehearse(design, @scenario(done, design.disks), policies) returns ran {
        records(survey.declustered, done, ran.declustered)
          and records(survey.conventional, done, ran.conventional)
      }
    }

    both = rehearse(design, @scenario(number, design.disks), policies)
    add_trial(edit survey.declustered, number, both.declustered)
    add_trial(edit survey.conventional, number, both.conventional)
  }

  survey
}

fn add_trial(edit summaries: [Summary], number: Int, rehearsals: [Rehearsal]) {
  proved require rehearsals.size == summaries.size
  proved require every summary in summaries { summary.history.size == number }
  claim every i in 0..summaries.size {
    summaries[i].setting == (old summaries)[i].setting
      and summaries[i].history == (old summaries)[i].history + [rehearsals[i]]
  }

  for i, edit summary in summaries { summary.add(number, rehearsals[i]) }
}

pub fn Summary.new(setting: Setting, first: Rehearsal) -> Summary {
  Summary {
    setting,
    longest_rebuild: first.took,
    late: first.late,
    least_slack: first.least_slack,
    history: proof_only([first]),
  }
}

fn Summary.add(edit self, number: Int, trial: Rehearsal) {
  proved require number == @history.size

  @history = proof_only(@history + [trial])
  @longest_rebuild = max(@longest_rebuild, trial.took)
  @late += trial.late
  least = @least_slack else return
  if trial.least_slack is some(slack) and slack >= least { return }
  @least_slack = trial.least_slack
  @tightest_trial = number
}
