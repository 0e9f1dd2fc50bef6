// Words a plan: a table of the settings, and then the advice for each layout.
import unicode { Align, format_table }
import ./design { DiskCount }
import ./drives { Delay }
import ./plan { Advice, Plan }
import ./report_parts { time_text }
import ./trials { Summary, Survey, Trials }

pub fn report(disks: DiskCount, trials: Trials, plan: Plan) -> Text {
  sections = [
    "Each setting meets {trials.count.with_noun("trial", "trials")}, "
      + "failing {min(trials.count, disks)} of the {disks} disks.\n",
    settings_table(plan.as_given),
    "Declustered: {advice_text(plan.declustered, trials, disks)}.\n",
    "Conventional: {advice_text(plan.conventional, trials, disks)}.\n",
  ]
  sections.join("\n")
}

fn settings_table(survey: Survey) -> Text {
  var rows: List<List<Text>> = [
    ["", "", "declustered", "", "", "conventional", "", ""],
    ["Batch", "Rate", "rebuild", "late", "slack", "rebuild", "late", "slack"],
  ]
  for i, summary in survey.declustered {
    setting: List<Text> = [summary.setting.batch.with_commas(), summary.setting.rate.with_commas()]
    rows.push(setting + cells(summary) + cells(survey.conventional[i]))
  }

  format_table(rows, List.filled(8, Align.right))
}

fn cells(summary: Summary) -> List<Text> {
  [time_text(summary.longest_rebuild), summary.late.with_commas(), slack_text(summary.least_slack)]
}

fn slack_text(slack: Duration?) -> Text {
  time = slack else return "unread"
  if time < 0s { "-{time_text(-time)}" } else { time_text(time) }
}

fn advice_text(advice: Advice, trials: Trials, disks: DiskCount) -> Text {
  buffer = exact_milliseconds(advice.buffer)
  match advice.choice {
    :may_overload => "no advice, since the streams may overload even healthy disks"
    :all_unread => "no advice, since every setting has a trial that reads no audio"
    :none_safe => "no setting is safe, with buffers up to {buffer}"
    :best(best) => {
      is_doubled = advice.buffer > trials.base.station.buffer
      tightest = trials.scenario(best.tightest_trial, disks)
      (if is_doubled { "the buffer is too short, so use" } else { "use" })
        + " --batch {best.setting.batch} --rate {best.setting.rate} --buffer {buffer}.\n"
        + "  The rebuild takes up to {time_text(best.longest_rebuild)}. "
        + "The least slack is {slack_text(best.least_slack)}, "
        + "with --fail {tightest.failed_disk} --seed {tightest.station.seed}"
    }
  }
}

// `--buffer` reads this back as the same time.
fn exact_milliseconds(time: Delay) -> Text {
  digits = "{time.ms()}.{(time.micros() % 1000).zero_pad(3)}"
  "{digits.without_trailing_zeros()}ms"
}

expect [0s, 1us, 120400us, 4s, 24h - 10us].map(time => exact_milliseconds(time))
  == ["0ms", "0.001ms", "120.4ms", "4000ms", "86399999.99ms"]
