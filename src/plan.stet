// Chooses the throttle and the buffer that keep the music playing, for each layout.
import ./design { Design }
import ./drives { Delay }
import ./playout { Station }
import ./simulation { Scenario }
import ./trials { Setting, Summary, Survey, Trials }

const max_doublings = 4

pub data SafeSetting {
  setting: Setting,
  longest_rebuild: Duration,
  least_slack: Duration,
  tightest_trial: Int,
}

pub type Choice = best(SafeSetting) | none_safe | all_unread

// If no setting is safe, `buffer` is the longest that was tried.
pub data Advice { buffer: Delay, choice: Choice }

pub data Plan { as_given: Survey, declustered: Advice, conventional: Advice }

pub fn make(design: Design, trials: Trials, settings: [Setting], margin: Delay) -> Plan {
  var buffer = trials.base.station.buffer
  as_given = trials.survey(design, settings)
  var declustered = Advice { buffer, choice: choose(as_given.declustered, margin) }
  var conventional = Advice { buffer, choice: choose(as_given.conventional, margin) }
  for _ in 0..max_doublings {
    if declustered.choice is not :none_safe and conventional.choice is not :none_safe { break }
    if buffer == 0s { break }  // Doubling it would only repeat the trials.
    buffer = Delay.of(buffer * 2) else break

    // Both layouts run, since `simulate` refuses these options if either would take too long.
    longer = with_buffer(trials, buffer).survey(design, settings)
    if declustered.choice is :none_safe {
      declustered = Advice { buffer, choice: choose(longer.declustered, margin) }
    }

    if conventional.choice is :none_safe {
      conventional = Advice { buffer, choice: choose(longer.conventional, margin) }
    }
  }

  Plan { as_given, declustered, conventional }
}

fn with_buffer(trials: Trials, buffer: Delay) -> Trials {
  station = Station { ..trials.base.station, buffer }
  Trials { ..trials, base: Scenario { ..trials.base, station } }
}

fn choose(summaries: [Summary], margin: Delay) -> Choice {
  if summaries.all(summary => summary.least_slack is none) { return :all_unread }

  safe = summaries.filter_map(summary => as_safe(summary, margin))
  best = safe.min_by(candidate => candidate.rank()) else return :none_safe
  :best(best)
}

fn as_safe(summary: Summary, margin: Delay) -> SafeSetting? {
  least_slack = try summary.least_slack
  if least_slack < margin { return none }
  SafeSetting {
    setting: summary.setting,
    longest_rebuild: summary.longest_rebuild,
    least_slack,
    tightest_trial: summary.tightest_trial,
  }
}

// The lowest is the best.
fn SafeSetting.rank(self) -> (Duration, Duration, Int, Int) {
  (@longest_rebuild, -@least_slack, @setting.batch, @setting.rate)
}
