// Words what the reports share: their opening lines, and lengths of time.
import ./catalog { Family, Found }
import ./layout { Capacity, Layout }

table family_name(family: Family) -> Str {
  :projective_plane => "a projective plane"
  :complete         => "every set of disks"
  :affine           => "an orbit in a finite field"
  :projective_line  => "an orbit on a projective line"
  :differences(_)   => "a difference family"
}

pub fn design_summary(found: Found) -> Text {
  design = found.design
  complement = if found.is_complement { "the complement of " } else { "" }
  "Design for {design.disks} disks and width {design.width}: "
    + "{complement}{family_name(found.family)}.\n"
    + "It has {design.blocks.size.with_commas()} blocks. "
    + "Each disk is in {design.blocks_per_disk().with_commas()}, "
    + "and each pair of disks in {design.blocks_per_pair.with_commas()}.\n"
}

pub fn capacity_line(capacity: Capacity, declustered: Layout, conventional: Layout) -> Text {
  "Capacity is {capacity.with_commas()}. "
    + "The fullest disk holds {declustered.most_slots().with_commas()} declustered, "
    + "and {conventional.most_slots().with_commas()} conventional.\n"
}

pub fn time_text(time: Duration) -> Text {
  if time < 1s { return "{time}" }
  seconds = time.seconds()
  if time < 1m { return "{seconds}.{(time.ms() % 1000).zero_pad(3)}s" }
  minutes = seconds / 60
  if time < 1h { return "{minutes}m{(seconds % 60).zero_pad(2)}s" }
  "{minutes / 60}h{(minutes % 60).zero_pad(2)}m{(seconds % 60).zero_pad(2)}s"
}

expect [1us, 250ms, 1050ms, 59999ms, 61s, 3601s].map(time => time_text(time))
  == ["0.001ms", "250ms", "1.050s", "59.999s", "1m01s", "1h00m01s"]
