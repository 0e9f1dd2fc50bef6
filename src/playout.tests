import ./drives { Timing }
import ./layout { Layout, Place }
import ./samples { Sample, disks_of }

// Every access takes 10 ms, since a seek is free.
fn three_drives() -> Drives { Drives(3, Timing { seek: 0s, transfer: 10ms }) }

fn one_group() -> Array { Array(Layout.conventional(3, 3, 30, 0)) }

// One stream, which asks for block 0 at time 0. That's on disk 1, since disk 0 has its parity.
fn one_stream(buffer: Delay) -> Playout {
  var playout = Playout(Station { streams: 1, block_time: 1s, buffer, seed: 0 }, 60, max_listed: 2)
  first = Request { stream: 0, block: 0, asked_at: 0s, needed_at: buffer }
  playout.requests.replace_first(first, is_earlier)
  playout
}

test "a block that arrives just as it's needed isn't late" {
  var playout = one_stream(10ms), drives = three_drives()
  playout.run_until(100s, Clocks(), one_group(), edit drives)
  expect playout.tally == Tally { reads: 100, least_slack: 0s }
}

test "a late block puts off the rest of its stream" {
  var playout = one_stream(7ms), drives = three_drives()
  playout.run_until(3s, Clocks(), one_group(), edit drives)
  expect playout.tally.late == 3 and playout.tally.longest_gap == 3ms
  expect playout.tally.least_slack == -3ms
  expect playout.tally.first_late == [
    LateRead { stream: 0, needed_at: 7ms, late_by: 3ms },
    LateRead { stream: 0, needed_at: 1010ms, late_by: 3ms },
  ]
}

test "a block on a dead disk waits for the rest of its stripe" {
  var playout = one_stream(15ms), drives = three_drives(), array = one_group()
  array.fail_disk(1)
  _ = drives.access(Place { disk: 0, slot: 9 }, 0s)
  playout.run_until(1s, Clocks(), array, edit drives)
  expect playout.tally.first_late == [LateRead { stream: 0, needed_at: 15ms, late_by: 5ms }]
  expect drives.extra_loads().map(load => load.reads) == [1, 0, 1]
}

test "lost audio is counted, and the stream plays on" {
  var playout = one_stream(15ms), drives = three_drives(), array = one_group()
  array.fail_disk(0)
  array.fail_disk(1)
  playout.run_until(60s, Clocks(), array, edit drives)
  expect playout.tally == Tally { reads: 60, missing: 40, least_slack: 5ms }
}

test "a read of lost audio has no slack" {
  var playout = one_stream(15ms), drives = three_drives(), array = one_group()
  array.fail_disk(0)
  array.fail_disk(1)
  playout.run_until(1s, Clocks(), array, edit drives)
  expect playout.tally == Tally { reads: 1, missing: 1, least_slack: none }
}

test "more streams than the disks can serve are late, but their queues stay bounded" {
  station = Station { streams: 600, block_time: 1s, buffer: 100ms, seed: 1 }
  var playout = Playout(station, 60), drives = three_drives()
  playout.run_until(20s, Clocks(), one_group(), edit drives)
  expect playout.tally.late > playout.tally.reads / 2
  expect drives.idle_at() <= 20s + 600 * 10ms
}

type Millis = Int where 0 <= it <= 40
type Start { block: u8, at: Millis }
type Starts = List<Start> where 1 <= it.size <= 8

type PlainStream { block: Int, ask_at: Int?, needed_at: Int, awaited: Int = 0 }

// A plain version, which goes a millisecond at a time, with a real queue for each disk. Each read
// takes 10 ms. Returns the number of reads, and how late each late one was.
fn play_plainly(
  layout: Layout,
  dead_disk: Int?,
  starts: [Start],
  block_time: Int,
  buffer: Int,
  end: Int,
) -> (Int, List<Int>) {
  var streams = starts.map(start => PlainStream {
    block: Int(start.block) % 60,
    ask_at: start.at,
    needed_at: start.at + buffer,
  })

  var queues = List.filled(layout.disks, List<Int>()), worked = List.filled(layout.disks, 0)
  var reads = 0, gaps = List<Int>(), now = 0
  while now < end or queues.any(queue => queue.size > 0) {
    for number, stream in copy streams {
      if now >= end or stream.ask_at != now { continue }
      piece = layout.piece_of_block(stream.block)
      home = layout.place(piece).disk
      disks = disks_of(layout, piece.stripe).filter(disk => (disk == home) != (dead_disk == home))
      for disk in disks { queues[disk].push(number) }
      streams[number] = PlainStream { ..stream, ask_at: none, awaited: disks.size }
      reads += 1
    }

    now += 1
    for disk in 0..layout.disks {
      if queues[disk].size > 0 { worked[disk] += 1 }
      if worked[disk] < 10 { continue }
      worked[disk] = 0
      edit stream = streams[queues[disk].remove(0)]
      stream.awaited -= 1
      if stream.awaited > 0 { continue }
      if now > stream.needed_at { gaps.push(now - stream.needed_at) }
      stream.needed_at = max(stream.needed_at, now) + block_time
      stream.ask_at = max(stream.needed_at - buffer, now)
      stream.block = (stream.block + 1) % 60
    }
  }

  (reads, gaps)
}

test "the late reads are those of a plain version" (
  sample: Sample,
  is_degraded: Bool,
  starts: Starts,
  spare_time: Millis,
  buffer: Millis,
) {
  var array = Array(sample.layout(60))
  if is_degraded { array.fail_disk(0) }
  block_time = spare_time + 1
  station = Station { streams: 1, block_time: block_time * 1ms, buffer: buffer * 1ms, seed: 0 }
  var playout = Playout(station, 60, max_listed: 1_000)
  playout.requests.clear()
  for stream, start in starts {
    block = Int(start.block) % 60
    first = Request {
      stream,
      block,
      asked_at: start.at * 1ms,
      needed_at: (start.at + buffer) * 1ms,
    }

    playout.requests.push(first, is_earlier)
  }

  var drives = Drives(sample.disks, Timing { seek: 0s, transfer: 10ms })
  playout.run_until(300ms, Clocks(), array, edit drives)

  dead_disk: Int? = if is_degraded { 0 } else { none }
  (reads, gaps) = play_plainly(array.layout, dead_disk, starts, block_time, buffer, 300)
  expect playout.tally.reads == reads and playout.tally.late == gaps.size
  expect playout.tally.first_late.map(read => read.late_by.ms()).sorted() == gaps.sorted()
  expect playout.tally.longest_gap.ms() == (gaps.max() else 0)
}
