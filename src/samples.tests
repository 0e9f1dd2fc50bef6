// The inputs and helpers that several modules' tests share.
import ./catalog
import ./design { Design }
import ./drives { Timing }
import ./layout { Layout, Piece }
import ./playout { Station, Tally }
import ./rebuild { Policy }
import ./rehearsal { Rehearsal }
import ./scenario { Scenario }
import ./simulation { Comparison }
import ./trials { Setting }

pub type Tiny = Int where 0 <= it <= 5
pub type OneTo6 = Int where 1 <= it <= 6
pub type OneTo12 = Int where 1 <= it <= 12
pub type OneTo20 = Int where 1 <= it <= 20
pub type OneTo40 = Int where 1 <= it <= 40
pub type FewStripes = Int where 1 <= it <= 60

pub table Sample       | disks: Int | width: Int | is_declustered: Bool {
  mirrors              | 4          | 2          | true
  fano                 | 7          | 3          | true
  wide                 | 5          | 4          | true
  affine               | 9          | 3          | true
  groups               | 6          | 3          | false
  groups_and_idle_disk | 7          | 3          | false
}

pub fn design_for(disks: Int, width: Int) -> Design {
  catalog.find(disks, width)?.design else panic("it has a design")
}

pub fn Sample.design(self) -> Design { design_for(@disks, @width) }

pub fn Sample.layout(self, stripes: FewStripes) -> Layout {
  if not @is_declustered { return Layout.conventional(@disks, @width, stripes, 0) }
  Layout.declustered(@design(), stripes)
}

// Turns a drawn number into any disk but `disk`.
pub fn Sample.other_disk(self, disk: Int, drawn: u8) -> Int {
  (disk + 1 + Int(drawn) % (@disks - 1)) % @disks
}

pub fn disks_of(layout: Layout, stripe: Int) -> List<Int> {
  List.filled_by(layout.width, position => layout.place(Piece { stripe, position }).disk)
}

// This goes stripe by stripe, so that it doesn't rely on the layout's own counts.
pub fn disks_with_stripes(layout: Layout) -> Set<Int> {
  var used = Set<Int>()
  for stripe in 0..layout.stripes() { used.extend(disks_of(layout, stripe)) }
  used
}

// A run that's quick enough to repeat for each trial of a plan. Tests change what they need.
pub const base = Scenario {
  stripes: 14,
  timing: Timing { seek: 8ms, transfer: 6ms },
  station: Station { streams: 3, block_time: 300ms, buffer: 30ms, seed: 1 },
  policy: Policy { batch: 48, rate: 100, checkpoint_every: 5, interruptions: 0, pause: 0s },
  failed_disk: 0,
  max_listed: 0,
}

// Its times are a few microseconds, so that many things happen at the same instant.
pub const busy = Scenario {
  stripes: 7,
  timing: Timing { seek: 3us, transfer: 2us },
  station: Station { streams: 5, block_time: 9us, buffer: 6us, seed: 1 },
  policy: Policy { batch: 2, rate: 100_000, checkpoint_every: 2, interruptions: 2, pause: 40us },
  failed_disk: 0,
  max_listed: 1_000,
}

// What `simulate` finds in each of a setting's trials, worked out with none of a plan's code.
pub fn simulate_trials(
  design: Design,
  first: Scenario,
  setting: Setting,
  count: Int,
) -> List<Comparison> {
  List.filled_by(count, number => simulation.compare(design, Scenario {
    ..first,
    station: Station { ..first.station, seed: first.station.seed + number },
    policy: Policy { ..first.policy, batch: setting.batch, rate: setting.rate },
    failed_disk: number % design.disks,
  }))
}

// A rehearsal that made one read with this slack, or none.
pub fn rehearsal_with(took: Duration, least_slack: Duration?) -> Rehearsal {
  reads = Int(least_slack is not none)
  Rehearsal(took, Tally { reads, late: Int((least_slack else 0s) < 0s), least_slack })
}
