// Words a simulation's results, with the two layouts side by side.
import unicode { Align, format_table }
import ./report_parts { time_text }
import ./scenario { Scenario }
import ./simulation { Comparison, Outcome }

pub fn report(scenario: Scenario, both: Comparison) -> Text {
  sections = [
    setup(scenario, both),
    totals(both),
    survivors(both),
    findings("Declustered", both.declustered, scenario.max_listed),
    findings("Conventional", both.conventional, scenario.max_listed),
  ]
  sections.join("\n")
}

fn setup(scenario: Scenario, both: Comparison) -> Text {
  shared = both.declustered.layout.shared_stripes(0, 1)
  var text = "Declustered: each pair of disks shares {shared.with_noun("stripe", "stripes")}.\n"
  groups = both.conventional.layout
  text.add("Conventional: {groups.rows().with_noun("group", "groups")} of {groups.width} disks")
  idle = groups.idle_disks()
  text.add(if idle == 0 { ".\n" } else { ", and {idle} left idle.\n" })

  text.add("Disk {scenario.failed_disk} fails")
  if scenario.second_failure is some(second) {
    text.add(", and disk {second.disk} fails {time_text(second.at)} later")
  }

  text.add(", with {scenario.station.streams.with_noun("stream", "streams")} playing. ")
  text.add(
    "A rebuild meets {scenario.policy.interruptions.with_noun("interruption", "interruptions")}.\n"
  )
  text
}

fn totals(both: Comparison) -> Text {
  var rows: List<List<Text>> = [["", "declustered", "conventional"]]
  disks = surviving_disks(both)
  has_skipped = both.declustered.skipped > 0s or both.conventional.skipped > 0s
  conventional = total_rows(both.conventional, disks, has_skipped)
  for i, (label, value) in total_rows(both.declustered, disks, has_skipped) {
    rows.push([label, value, conventional[i].1])
  }

  format_table(rows, [:left, :right, :right])
}

fn total_rows(outcome: Outcome, surviving: [Int], shows_skipped: Bool) -> List<(Text, Text)> {
  var rows: List<(Text, Text)> = [("Stripes", outcome.layout.stripes().with_commas())]
  for i, repair in outcome.repairs {
    if i > 0 {
      is_too_soon = outcome.rebuilt_in_time is not none
      rows.push(("Disk {repair.disk} fails during that", if is_too_soon { "yes" } else { "no" }))
      if shows_skipped {
        rows.push(("Wait skipped, not played", time_text(outcome.skipped)))
      }
    }

    took = if outcome.layout.is_idle(repair.disk) { "idle" } else { time_text(repair.took) }
    rows.push(("Time to rebuild disk {repair.disk}", took))
  }

  loads = surviving.map(disk => outcome.extra_loads[disk])
  busiest = loads.map(load => load.busy).max() else panic("two failures leave a disk")
  rows.append([
    ("Pieces rebuilt again", outcome.repairs.sum(repair => repair.redone).with_commas()),
    ("Survivors with extra load", "{loads.count(load => load.reads > 0)} of {loads.size}"),
    ("Busiest one's extra time", percent(busiest, outcome.elapsed_without_wait())),
    ("Audio reads", outcome.playout.reads.with_commas()),
    ("Late audio reads", outcome.playout.late.with_commas()),
    ("Late with no failure", outcome.late_without_failure.with_commas()),
    ("Reads of lost audio", outcome.playout.missing.with_commas()),
    ("Stripes lost", outcome.lost_stripes.size.with_commas()),
    ("Blocks lost", (outcome.layout.audio_blocks() - outcome.intact_blocks).with_commas()),
    ("Blocks read back as written", outcome.intact_blocks.with_commas()),
  ])
  rows
}

// With two failures, one disk can bear extra load before it fails, and the other's spare afterward.
fn surviving_disks(both: Comparison) -> List<Int> {
  List.filled_by(both.declustered.layout.disks, disk => disk).filter(disk => {
    has_failed = both.declustered.repairs.any(repair => repair.disk == disk)
    reads = both.declustered.extra_loads[disk].reads + both.conventional.extra_loads[disk].reads
    not has_failed or reads > 0
  })
}

fn survivors(both: Comparison) -> Text {
  var rows: List<List<Text>> = [
    ["", "declustered", "", "conventional", ""],
    ["Survivor", "extra reads", "extra time", "extra reads", "extra time"],
  ]
  for disk in surviving_disks(both) {
    rows.push(["{disk}"] + load_cells(both.declustered, disk) + load_cells(both.conventional, disk))
  }

  format_table(rows, List.filled(5, Align.right))
}

fn load_cells(outcome: Outcome, disk: Int) -> List<Text> {
  if outcome.layout.is_idle(disk) { return ["idle", "-"] }
  load = outcome.extra_loads[disk]
  [load.reads.with_commas(), percent(load.busy, outcome.elapsed_without_wait())]
}

fn findings(name: Str, outcome: Outcome, max_listed: Int) -> Text {
  var text = "{name}: {verdict(outcome)}.\n"
  for read in outcome.playout.first_late {
    text.add("  At {time_text(read.needed_at)}, stream {read.stream}")
    text.add(" waits {time_text(read.late_by)}.\n")
  }

  text.add(unlisted(outcome.playout.late - outcome.playout.first_late.size))
  listed = outcome.lost_stripes.first_items(max_listed)
  for stripe in listed { text.add("  Stripe {stripe} is lost.\n") }
  text.add(unlisted(outcome.lost_stripes.size - listed.size))
  text
}

fn unlisted(count: Int) -> Text {
  if count == 0 { "" } else { "  --all lists {count.with_commas()} more.\n" }
}

fn verdict(outcome: Outcome) -> Text {
  // The engineer is never told that all is well after a late read or a lost stripe.
  claim if outcome.playout.late > 0 { result.starts_with("the music stops ") }
  claim (result == "the music keeps playing")
    == (outcome.playout.late <= 0
      and outcome.lost_stripes.is_empty()
      and outcome.playout.reads != 0)

  var problems = List<Text>()
  if outcome.playout.late > 0 {
    problems.push(
      "the music stops {outcome.playout.late.with_noun("time", "times")}, "
        + "for up to {time_text(outcome.playout.longest_gap)}"
    )
  }

  if not outcome.lost_stripes.is_empty() {
    problems.push("{outcome.lost_stripes.size.with_noun("stripe is", "stripes are")} lost")
  }

  if not problems.is_empty() { return problems.join(", and ") }
  if outcome.playout.reads == 0 { return "the rebuild ends before any audio is read" }
  "the music keeps playing"
}

fn percent(part: Duration, whole: Duration) -> Text {
  if whole == 0s { return "0.0%" }  // There was nothing left to rebuild from.
  "{(100.0 * part.float_seconds() / whole.float_seconds()).to_fixed(1)}%"
}
