// Runs one of a plan's trials with many throttles, and keeps only the figures that a plan needs.
import parallel
import ./array { Array, whole_arrays_are_equal }
import ./clocks { end_of_clock }
import ./design { Design }
import ./layout { Layout }
import ./playout { Tally }
import ./rebuild { Policy }
import ./scenario { Scenario }
import ./simulation { Outcome, compare, layouts, simulate_layout }
import ./world { play }

// The figures that a plan needs from one layout's run.
pub type Rehearsal {
  pub readonly took: Duration,
  pub readonly late: Int,
  pub readonly least_slack: Duration?,  // It's none if no audio was read.
}
  claim if @least_slack is some(slack) and slack >= 0s { @late == 0 }

pub fn Rehearsal.new(took: Duration, tally: Tally) -> Rehearsal {
  proved require (tally.least_slack is none) == (tally.reads == 0)
  proved require if tally.least_slack is some(slack) and slack >= 0s { tally.late == 0 }

  Rehearsal { took, late: tally.late, least_slack: tally.least_slack }
}

// It has the full simulation's figures, and `simulate` wouldn't refuse that for its length.
pub spec fn Rehearsal.agrees_with(self, outcome: Outcome) -> Bool {
  outcome.repairs.size == 1
    and @took == outcome.repairs[0].took
    and @late == outcome.playout.late
    and @least_slack == outcome.playout.least_slack
    and (@least_slack is none) == (outcome.playout.reads == 0)
    and outcome.elapsed <= end_of_clock
}

pub data Rehearsals { declustered: List<Rehearsal>, conventional: List<Rehearsal> }

// A run has gone past `end_of_clock`.
pub data TooLong {}

// Gives what `compare` would for a single failure, with each policy in place of the scenario's own.
// It's far quicker, since it fills each layout's disks only once and doesn't read them back.
pub fn rehearse(design: Design, scenario: Scenario, policies: [Policy]) -> Rehearsals {
  require scenario.second_failure is none
  claim if succeeds {
    result.declustered.size == policies.size and result.conventional.size == policies.size
  }

  claim if succeeds {
    every i in 0..policies.size {
      if compare(design, Scenario { ..scenario, policy: policies[i] }) returns full {
        result.declustered[i].agrees_with(full.declustered)
          and result.conventional[i].agrees_with(full.conventional)
      }
    }
  }

  (declustered, conventional) = layouts(design, scenario)
  library_blocks = declustered.audio_blocks()

  // Two arrays at once take the memory that `compare` does. More threads would take more.
  both = parallel.both_complete(
    () => rehearse_layout(declustered, scenario, policies, library_blocks),
    () => rehearse_layout(conventional, scenario, policies, library_blocks),
  )

  Rehearsals { declustered: both.0, conventional: both.1 }
}

fn rehearse_layout(
  take layout: Layout,
  scenario: Scenario,
  policies: [Policy],
  library_blocks: Int,
) -> List<Rehearsal> {
  proved require scenario.second_failure is none

  claim if succeeds {
    result.size == policies.size and every i in 0..policies.size {
      if simulate_layout(
        old layout,
        Scenario { ..scenario, policy: policies[i] },
        library_blocks,
      ) returns outcome {
        result[i].agrees_with(outcome)
      }
    }
  }

  var array = Array(layout), rehearsals = List<Rehearsal>()
  spec fresh = array
  for at, policy in policies {
    // A rebuild leaves the array as good as new, so the next can use it again.
    invariant identical(array, fresh) and rehearsals.size == at
    invariant every i in 0..at {
      if simulate_layout(
        old layout,
        Scenario { ..scenario, policy: policies[i] },
        library_blocks,
      ) returns outcome {
        rehearsals[i].agrees_with(outcome)
      }
    }

    (world, repairs) = play(array, Scenario { ..scenario, policy }, library_blocks)
    if world.elapsed() > end_of_clock { fail TooLong {} }

    rehearsals.push(Rehearsal(repairs[0].took, world.playout.tally))
    array = world.into_array()
    proof whole_arrays_are_equal(array, fresh, scenario.failed_disk)
  }

  rehearsals
}
