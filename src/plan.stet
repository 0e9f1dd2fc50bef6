// Chooses the throttle and the buffer that keep the music playing, for each layout.
import ./design { Design }
import ./drives { Delay }
import ./layout { Layout }
import ./playout { Station }
import ./scenario { Scenario }
import ./trials { Setting, Summary, Survey, Trials }

const max_doublings = 4

pub data SafeSetting {
  setting: Setting,
  longest_rebuild: Duration,
  least_slack: Duration,
  tightest_trial: Int,
}

pub type Choice = best(SafeSetting) | none_safe | all_unread | may_overload

// If no setting is safe, `buffer` is the longest that was tried.
pub data Advice { buffer: Delay, choice: Choice }

pub data Plan { as_given: Survey, declustered: Advice, conventional: Advice }

pub fn make(design: Design, trials: Trials, settings: [Setting], margin: Delay) -> Plan {
  claim if succeeds and trials.survey(design, settings) returns survey {
    identical(result.as_given, survey)
  }

  // The buffer is the one that was given, or that doubled up to four times.
  claim if succeeds {
    every advice in [result.declustered, result.conventional] {
      any times in [1, 2, 4, 8, 16] { advice.buffer == trials.base.station.buffer * times }
    }
  }

  // Just the layouts that may be overloaded are told so, in place of any setting or longer buffer.
  spec grouped_disks = design.disks / design.width * design.width
  claim if succeeds {
    heeds_the_load(result.declustered, trials.base, design.disks)
  }

  claim if succeeds {
    heeds_the_load(result.conventional, trials.base, grouped_disks)
  }

  // Any other advice is the right choice from a survey at the buffer that it names.
  claim if succeeds
      and with_buffer(trials, result.declustered.buffer).survey(design, settings) returns survey {
    result.declustered.choice is :may_overload
      or is_right(result.declustered.choice, survey.declustered, margin)
  }

  claim if succeeds
      and with_buffer(trials, result.conventional.buffer).survey(design, settings) returns survey {
    result.conventional.choice is :may_overload
      or is_right(result.conventional.choice, survey.conventional, margin)
  }

  var buffer = trials.base.station.buffer
  as_given = trials.survey(design, settings)

  // The groups leave as many disks idle in every trial as in the first, which fails disk 0.
  idle = Layout.conventional(design.disks, design.width, trials.base.stripes, 0).idle_disks()
  var declustered = first_advice(trials.base, design.disks, as_given.declustered, margin)
  var conventional = first_advice(trials.base, design.disks - idle, as_given.conventional, margin)
  for _ in 0..max_doublings {
    if declustered.choice is not :none_safe and conventional.choice is not :none_safe { break }
    if buffer == 0s { break }  // Doubling it would only repeat the trials.
    buffer = Delay.of(buffer * 2) else break

    // Both layouts run, since `simulate` refuses these options if either would take too long.
    longer = with_buffer(trials, buffer).survey(design, settings)
    if declustered.choice is :none_safe {
      declustered = Advice { buffer, choice: choose(longer.declustered, margin) }
    }

    if conventional.choice is :none_safe {
      conventional = Advice { buffer, choice: choose(longer.conventional, margin) }
    }
  }

  Plan { as_given, declustered, conventional }
}

// Judges a layout that uses this many disks, at the buffer as given. Trials can't rule out an
// overload, since a buffer may merely outlast their rebuilds.
fn first_advice(base: Scenario, disks: Int, summaries: [Summary], margin: Delay) -> Advice {
  Station { streams, block_time, buffer, .. } = base.station
  may_overload = (base.timing.seek + base.timing.transfer) * streams >= block_time * disks
  Advice { buffer, choice: if may_overload { :may_overload } else { choose(summaries, margin) } }
}

fn with_buffer(trials: Trials, buffer: Delay) -> Trials {
  station = Station { ..trials.base.station, buffer }
  Trials { ..trials, base: Scenario { ..trials.base, station } }
}

// While a block plays, the disks have more time than it takes to seek and read one for each stream.
// This is in exact numbers, since a Duration stops growing.
spec fn has_time_to_spare(scenario: Scenario, disks: Int) -> Bool {
  read_time = scenario.timing.seek.micros() + scenario.timing.transfer.micros()
  scenario.station.block_time.micros() * disks > read_time * scenario.station.streams
}

spec fn heeds_the_load(advice: Advice, scenario: Scenario, disks: Int) -> Bool {
  if has_time_to_spare(scenario, disks) { return advice.choice is not :may_overload }
  advice.choice is :may_overload and advice.buffer == scenario.station.buffer
}

spec fn is_safe(summary: Summary, margin: Duration) -> Bool {
  summary.least_slack is some(slack) and slack >= margin
}

spec fn describes(chosen: SafeSetting, summary: Summary) -> Bool {
  chosen.setting == summary.setting
    and chosen.longest_rebuild == summary.longest_rebuild
    and chosen.least_slack == summary.least_slack
    and chosen.tightest_trial == summary.tightest_trial
}

// Ties go to more slack, then the smaller batch, then the lower rate.
spec fn beats(other: Summary, chosen: SafeSetting) -> Bool {
  slack = other.least_slack else return false
  if other.longest_rebuild != chosen.longest_rebuild {
    return other.longest_rebuild < chosen.longest_rebuild
  }

  if slack != chosen.least_slack { return slack > chosen.least_slack }
  if other.setting.batch != chosen.setting.batch {
    return other.setting.batch < chosen.setting.batch
  }

  other.setting.rate < chosen.setting.rate
}

spec fn is_right(choice: Choice, summaries: [Summary], margin: Duration) -> Bool {
  match choice {
    :best(best) => (any summary in summaries {
      is_safe(summary, margin) and describes(best, summary)
    }) and every other in summaries { not (is_safe(other, margin) and beats(other, best)) }
    :none_safe => (every summary in summaries { not is_safe(summary, margin) })
      and any summary in summaries { summary.least_slack is not none }
    :all_unread => every summary in summaries { summary.least_slack is none }
    :may_overload => false  // No survey shows that.
  }
}

fn choose(summaries: [Summary], margin: Delay) -> Choice {
  claim is_right(result, summaries, margin)

  // Whatever the rule, the advised setting read audio in every trial, and none of it was late.
  claim if result is :best(best) {
    any summary in summaries {
      summary.setting == best.setting
        and every trial in summary.history { trial.least_slack is not none and trial.late == 0 }
    }
  }

  if summaries.all(summary => summary.least_slack is none) { return :all_unread }

  safe = summaries.filter_map(summary => as_safe(summary, margin))
  best = safe.min_by(candidate => candidate.rank()) else return :none_safe
  :best(best)
}

fn as_safe(summary: Summary, margin: Delay) -> SafeSetting? {
  least_slack = try summary.least_slack
  if least_slack < margin { return none }
  SafeSetting {
    setting: summary.setting,
    longest_rebuild: summary.longest_rebuild,
    least_slack,
    tightest_trial: summary.tightest_trial,
  }
}

// The lowest is the best.
fn SafeSetting.rank(self) -> (Duration, Duration, Int, Int) {
  (@longest_rebuild, -@least_slack, @setting.batch, @setting.rate)
}
