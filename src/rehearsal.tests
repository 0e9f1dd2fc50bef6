import ./playout { Station }
import ./samples { FewStripes, OneTo20, Sample, Tiny, busy }

fn rehearsal_of(outcome: Outcome) -> Rehearsal {
  Rehearsal {
    took: outcome.repairs[0].took,
    late: outcome.playout.late,
    least_slack: outcome.playout.least_slack,
  }
}

test "a rehearsal gives a full simulation's figures, whatever was rehearsed before it" (
  sample: Sample,
  stripes: FewStripes,
  throttles: List<(OneTo20, OneTo20, OneTo20, Tiny)>,
  buffer: OneTo20,
  seed: Int,
  disk: u8,
) {
  design = sample.design()
  station = Station { ..busy.station, block_time: 30us, buffer: buffer * 1us, seed }
  scenario = Scenario { ..busy, stripes, station, failed_disk: Int(disk) % sample.disks }
  policies = throttles.map(((batch, rate, checkpoint_every, interruptions)) => {
    Policy { batch, rate: rate * 70_000, checkpoint_every, interruptions, pause: 40us }
  })

  full = policies.map(policy => compare(design, Scenario { ..scenario, policy }))
  expect rehearse(design, scenario, policies) == Rehearsals {
    declustered: full.map(both => rehearsal_of(both.declustered)),
    conventional: full.map(both => rehearsal_of(both.conventional)),
  }
}
