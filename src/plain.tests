// A slow, plain version of a whole simulation, written from README.md and NOTES.md. It goes a
// microsecond at a time, and keeps a set of the pieces that are gone. All that it takes from the
// real code is which disks each stripe uses, and which of those has each block.
import random
import ./drives { ExtraLoad }
import ./layout { Layout }
import ./playout { LateRead, Tally }
import ./samples { disks_of }
import ./scenario { Scenario }
import ./world { Repair }

pub data Figures {
  repairs: List<Repair> = [],
  rebuilt_in_time: Int? = none,
  elapsed: Duration = 0s,
  skipped: Duration = 0s,
  extra_loads: List<ExtraLoad>,
  playout: Tally = Tally {},
  late_without_failure: Int = 0,
  lost_stripes: List<Int> = [],
  intact_blocks: Int = 0,
}

type Stream { block: Int, ask_at: Duration, needed_at: Duration }

type Disk {
  stripes: List<Int>,  // by slot
  gone: Set<Int> = Set(),
  failed_at: Duration? = none,
  head: Int = 0,
  free_at: Duration = 0s,
}

type Model {
  layout: Layout,
  scenario: Scenario,
  library_blocks: Int,
  disks: List<Disk>,
  streams: List<Stream>,
  now: Duration = 0s,
  skipped: Duration = 0s,
  done: Int = 0,                // slots of the disk that's being rebuilt
  unsaved: List<Int> = [],      // the stripes that were passed since the last checkpoint
  slacks: List<Duration> = [],  // of each read that arrived
  figures: Figures,
}

pub fn figures(layout: Layout, scenario: Scenario, library_blocks: Int) -> Figures {
  var model = Model(layout, scenario, library_blocks)
  model.fail_once(scenario.failed_disk)
  model.rebuild(scenario.failed_disk)
  rebuilt_in_time = copy model.figures.rebuilt_in_time  // A failure from here on isn't during it.
  if scenario.second_failure is some(second) {
    model.wait_until(min(second.at, model.now + scenario.max_played_wait))
    if model.now < second.at { model.skip_to(second.at) }
    model.fail_once(second.disk)
    model.rebuild(second.disk)
  }

  var healthy = Model(layout, Scenario { ..scenario, second_failure: none }, library_blocks)
  healthy.wait_until(model.now - model.skipped)
  Figures {
    ..model.figures,
    rebuilt_in_time,
    elapsed: max(model.now, model.disks.map(disk => disk.free_at).max() else 0s),
    skipped: model.skipped,
    playout: Tally { ..model.figures.playout, least_slack: model.slacks.min() },
    late_without_failure: healthy.figures.playout.late,
    lost_stripes: numbers(layout.stripes()).filter(stripe => model.is_lost(stripe)),
    intact_blocks: numbers(layout.audio_blocks()).count(block => model.can_read(block)),
  }
}

fn numbers(count: Int) -> List<Int> { List.filled_by(count, number => number) }

fn Model.new(layout: Layout, scenario: Scenario, library_blocks: Int) -> Model {
  disks = List.filled_by(layout.disks, disk => Disk {
    stripes: numbers(layout.stripes()).filter(stripe => disks_of(layout, stripe).has(disk)),
  })

  var rng = random.new(scenario.station.seed), streams = List<Stream>()
  for _ in 0..scenario.station.streams {
    block = rng.below(library_blocks)
    ask_at = rng.below(scenario.station.block_time.micros()) * 1us
    streams.push(Stream { block, ask_at, needed_at: ask_at + scenario.station.buffer })
  }

  extra_loads = List.filled(layout.disks, ExtraLoad {})
  Model { layout, scenario, library_blocks, disks, streams, figures: Figures { extra_loads } }
}

fn Model.fail_once(edit self, disk: Int) {
  if @disks[disk].failed_at is not none { return }
  @disks[disk].failed_at = @now
  @disks[disk].gone = Set.of(@disks[disk].stripes)
  @unsaved.clear()
}

fn Model.is_lost(self, stripe: Int) -> Bool { @disks.count(disk => disk.gone.has(stripe)) >= 2 }

// Returns the block's stripe and disk.
fn Model.home(self, block: Int) -> (Int, Int) {
  piece = @layout.piece_of_block(block)
  (piece.stripe, disks_of(@layout, piece.stripe)[piece.position])
}

fn Model.can_read(self, block: Int) -> Bool {
  (stripe, disk) = @home(block)
  not (@disks[disk].gone.has(stripe) and @is_lost(stripe))
}

// Within one microsecond, a failure comes first, then the rebuild, and then the streams in order.
fn Model.wait_until(edit self, time: Duration) {
  loop {
    if @scenario.second_failure is some(second) and second.at == @now {
      if @disks[second.disk].failed_at is none { @figures.rebuilt_in_time = @done }
      @fail_once(second.disk)
    }

    if @now >= time { break }
    for stream in 0..@streams.size {
      while @streams[stream].ask_at == @now { @play(stream) }
    }

    @now += 1us
  }
}

// The streams and disks stay as they stand, so whatever they were going to do is put off.
fn Model.skip_to(edit self, time: Duration) {
  @skipped = time - @now
  @now = time
  for edit disk in @disks { disk.free_at += @skipped }
  for edit stream in @streams {
    stream.ask_at += @skipped
    stream.needed_at += @skipped
  }
}

fn Model.play(edit self, stream: Int) {
  Stream { block, needed_at, .. } = copy @streams[stream]
  (stripe, disk) = @home(block)
  var arrival = @now
  if not @can_read(block) {
    @figures.playout.missing += 1
  } else if @disks[disk].gone.has(stripe) {
    arrival = @read_around(disk, stripe)
  } else {
    arrival = @access(disk, stripe, is_extra: false)
  }

  if @can_read(block) { @slacks.push(needed_at - arrival) }
  edit tally = @figures.playout
  tally.reads += 1
  late_by = max(arrival - needed_at, 0s)
  if late_by > 0s {
    tally.late += 1
    tally.longest_gap = max(tally.longest_gap, late_by)
    tally.first_late.push(LateRead { stream, needed_at, late_by })
    tally.first_late.truncate(@scenario.max_listed)
  }

  next_needed_at = needed_at + late_by + @scenario.station.block_time
  @streams[stream] = Stream {
    block: if block + 1 == @library_blocks { 0 } else { block + 1 },
    ask_at: max(arrival, next_needed_at - @scenario.station.buffer),
    needed_at: next_needed_at,
  }
}

fn Model.rebuild(edit self, disk: Int) {
  policy = copy @scenario.policy
  stripes = copy @disks[disk].stripes
  var stops =
    numbers(policy.interruptions).map(i => stripes.size * (i + 1) / (policy.interruptions + 1))
  var redone = 0, throttled_until = @now
  @done = 0
  @wait_until(@now)
  while @done < stripes.size {
    if stops.first() == @done {
      stops.remove(0)
      redone += @unsaved.count(stripe => not @disks[disk].gone.has(stripe))
      @disks[disk].gone.extend(@unsaved)
      @done -= @unsaved.size
      @unsaved.clear()
      @wait_until(max(@now + policy.pause, throttled_until))
      continue
    }

    batch = stripes[@done..].first_items(policy.batch)
    throttled_until = @now + (batch.size * 1_000_000).ceil_div(policy.rate) * 1us
    var arrivals = List<Duration>()
    for stripe in batch {
      arrivals.push(if @is_lost(stripe) { @now } else { @read_around(disk, stripe) })
    }

    for i, stripe in batch {
      @wait_until(arrivals[i])
      if stops.first() == @done { break }

      var written_at = @now
      if not @is_lost(stripe) {
        @disks[disk].gone.swap_remove(stripe)
        written_at = @access(disk, stripe, is_extra: false)
      }

      @done += 1
      @unsaved.push(stripe)
      if @done == stripes.size or @unsaved.size == policy.checkpoint_every {
        @unsaved.clear()
        written_at = @work(disk, @scenario.timing.seek)
      }

      @wait_until(written_at)
      if i == batch.size - 1 and @done < stripes.size { @wait_until(throttled_until) }
    }
  }

  failed_at = @disks[disk].failed_at else panic("only a disk that failed is rebuilt")
  @figures.repairs.push(Repair { disk, failed_at, took: @now - failed_at, redone })
}

// These three return when the work will be done.
fn Model.read_around(edit self, disk: Int, stripe: Int) -> Duration {
  var done_at = @now
  for other in disks_of(@layout, stripe) {
    if other != disk {
      done_at = max(done_at, @access(other, stripe, is_extra: true))
    }
  }

  done_at
}

fn Model.access(edit self, disk: Int, stripe: Int, is_extra: Bool) -> Duration {
  timing = copy @scenario.timing
  slot = @disks[disk].stripes.find(stripe) else panic("the stripe uses the disk")
  skipped = timing.transfer * (slot - @disks[disk].head)
  cost = timing.transfer + if 0s <= skipped < timing.seek { skipped } else { timing.seek }
  @disks[disk].head = slot + 1
  if is_extra {
    @figures.extra_loads[disk].reads += 1
    @figures.extra_loads[disk].busy += cost
  }

  @work(disk, cost)
}

fn Model.work(edit self, disk: Int, cost: Duration) -> Duration {
  done_at = max(@disks[disk].free_at, @now) + cost
  @disks[disk].free_at = done_at
  done_at
}
