import ./drives { Timing }
import ./plan_report
import ./rebuild { Policy }
import ./samples { OneTo6, Sample, base, disks_with_stripes, rehearsal_with, simulate_trials }
import ./simulation { Outcome }

fn row(batch: Int, rate: Int, took: Duration, least_slack: Duration?) -> Summary {
  Summary(Setting { batch, rate }, rehearsal_with(took, least_slack))
}

test "the quickest safe setting is chosen, and ties go to slack, then batch, then rate" {
  // Each is beaten by the one before, on just the first thing that tells them apart.
  ranked = [
    row(9, 9, 1h, 50ms),
    row(8, 8, 1h + 1us, 60001us),
    row(6, 6, 1h + 1us, 60ms),
    row(6, 7, 1h + 1us, 60ms),
    row(7, 5, 1h + 1us, 60ms),
  ]
  not_safe = [row(1, 1, 1s, 49999us), row(1, 2, 1s, none)]
  rest = ranked[each(0..5)..]
  expect choose(rest + not_safe, 50ms) is :best(best) and best.setting == rest[0].setting
  expect choose(not_safe + rest.reversed(), 50ms) == choose(rest, 50ms)
}

test "an unread setting isn't safe even with no margin, but a read that's just in time is" {
  unread = row(1, 1, 1s, none)
  just_in_time = row(2, 1, 2s, 0s)
  expect choose([unread, unread], 0s) == :all_unread
  expect choose([unread, row(2, 1, 2s, -1us)], 0s) == :none_safe
  expect choose([unread, just_in_time], 0s) is :best(best) and best.setting == just_in_time.setting
}

test "the buffer is doubled four times at most, and never past 24 hours" {
  (given, longest) =
    each((0s, 0s), (1us, 16us), (90m, 24h), (12h, 24h), (6h + 1us, 12h + 2us), (24h, 24h))
  slow = Setting { batch: 1, rate: 1 }
  plan = make(Sample.fano.design(), with_buffer(Trials { base, count: 1 }, given), [slow], 24h)
  expect plan.declustered == Advice { buffer: longest, choice: :none_safe }
  expect plan.conventional == plan.declustered
}

data Drawn {
  sample: Sample,
  count: OneTo6,
  batches: (OneTo6, OneTo6),
  rates: (OneTo6, OneTo6),
  buffer: u8,
  margin: u8,
  seed: u8,
}

// What `simulate` finds in each trial.
fn Drawn.outcomes(self, is_declustered: Bool, setting: Setting, buffer: Delay) -> List<Outcome> {
  first = Scenario { ..base, station: Station { ..base.station, buffer, seed: @seed } }
  simulate_trials(@sample.design(), first, setting, @count)
    .map(both => if is_declustered { both.declustered } else { both.conventional })
}

fn is_safe_in(outcomes: [Outcome], margin: Duration) -> Bool {
  outcomes.all(outcome => outcome.playout.least_slack is some(slack) and slack >= margin)
}

fn longest_of(outcomes: [Outcome]) -> Duration {
  outcomes.map(outcome => outcome.repairs[0].took).max() else panic("there's a trial")
}

test "full simulations bear out the advice, and find nothing quicker and no shorter buffer" (
  drawn: Drawn,
) {
  settings =
    trials.settings([drawn.batches.0, drawn.batches.1], [drawn.rates.0.pow(3), drawn.rates.1 * 9])
  given = Int(drawn.buffer) * 300us
  margin = Int(drawn.margin) * 1ms
  station = Station { ..base.station, buffer: given, seed: drawn.seed }
  plan = make(
    drawn.sample.design(),
    Trials { base: Scenario { ..base, station }, count: drawn.count },
    settings,
    margin,
  )
  for (is_declustered, advice) in [(true, plan.declustered), (false, plan.conventional)] {
    buffers = [given, given * 2, given * 4, given * 8, given * 16]
    expect buffers.has(advice.buffer)
    for shorter in buffers.filter(buffer => buffer < advice.buffer) {
      expect not settings.any(
        setting => is_safe_in(drawn.outcomes(is_declustered, setting, shorter), margin)
      )
    }

    runs = settings.map(setting => drawn.outcomes(is_declustered, setting, advice.buffer))
    safe = runs.filter(outcomes => is_safe_in(outcomes, margin))
    is_unread = runs.all(outcomes => outcomes.any(outcome => outcome.playout.reads == 0))
    match advice.choice {
      :best(best) => {
        advised = drawn.outcomes(is_declustered, best.setting, advice.buffer)
        expect advised.all(outcome => outcome.playout.reads > 0 and outcome.playout.late == 0)
        expect is_safe_in(advised, margin) and longest_of(advised) == best.longest_rebuild
        expect safe.all(outcomes => longest_of(outcomes) >= best.longest_rebuild)
      }
      :none_safe => expect safe.is_empty() and not is_unread and advice.buffer == given * 16
      :all_unread => expect is_unread and advice.buffer == given
      :may_overload => panic("three streams overload no sample")
    }
  }
}

// The buffer outlasts these rebuilds, so their tables show no sign of an overload.
test "a layout gets advice just when the disks that hold its stripes can carry the streams" (
  sample: Sample,
  seek: OneTo6,
  transfer: OneTo6,
  reads_per_block_time: OneTo6,
  streams: (OneTo6, OneTo6),
) {
  timing = Timing { seek: (seek - 1) * 1ms, transfer: transfer * 1ms }
  block_time = (timing.seek + timing.transfer) * reads_per_block_time
  station = Station { streams: streams.0 * streams.1, block_time, buffer: 1h, seed: 1 }
  policy = Policy { ..base.policy, interruptions: 1, pause: block_time }
  scenario = Scenario { ..base, timing, station, policy }
  design = sample.design()
  plan = make(design, Trials { base: scenario, count: 2 }, [Setting { batch: 8, rate: 900 }], 0s)

  (declustered, conventional) = simulation.layouts(design, scenario)
  for (layout, advice) in [(declustered, plan.declustered), (conventional, plan.conventional)] {
    used = disks_with_stripes(layout)
    expect (advice.choice is :best(_)) == (station.streams < reads_per_block_time * used.size)
  }
}

test "a layout may be overloaded from exactly its limit, and then its buffer isn't doubled" {
  // A read takes 14 ms, so 42 streams take 84 ms of seven disks' time, or 98 ms of six's.
  overloaded = Advice { buffer: 30ms, choice: :may_overload }
  doubled = Advice { buffer: 480ms, choice: :none_safe }
  (block_time, expected) = each(
    (84ms, (overloaded, overloaded)),
    (84001us, (doubled, overloaded)),
    (98ms, (doubled, overloaded)),
    (98001us, (doubled, doubled)),
  )
  scenario = Scenario { ..base, station: Station { ..base.station, streams: 42, block_time } }
  plan = make(
    Sample.fano.design(),
    Trials { base: scenario, count: 1 },
    [Setting { batch: 8, rate: 900 }],
    1h,
  )
  expect (plan.declustered, plan.conventional) == expected
}

test "what a plan says of a layout is true of its full simulations" (drawn: Drawn) {
  settings = trials.settings([drawn.batches.0, drawn.batches.1], [drawn.rates.0 * 100])
  margin = Int(drawn.margin) * 2ms
  station = Station { ..base.station, seed: drawn.seed }
  to_run = Trials { base: Scenario { ..base, station }, count: drawn.count }
  plan = make(drawn.sample.design(), to_run, settings, margin)
  report = plan_report.report(drawn.sample.disks, to_run, plan)
  for (name, advice) in [("Declustered", plan.declustered), ("Conventional", plan.conventional)] {
    line = report.lines().first_where(text => text.starts_with(name)) else panic("it has the line")
    runs = settings.map(setting => drawn.outcomes(name == "Declustered", setting, advice.buffer))
    is_any_safe = runs.any(outcomes => is_safe_in(outcomes, margin))
    is_unread = runs.all(outcomes => outcomes.any(outcome => outcome.playout.reads == 0))
    expect line.contains("use --batch") == is_any_safe
    expect line.contains("every setting has a trial that reads no audio") == is_unread
    expect line.contains("no setting is safe") == not (is_any_safe or is_unread)
  }
}
