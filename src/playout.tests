import ./drives { Timing }
import ./layout { Layout, Place }

// Every access takes 10 ms, since a seek is free.
fn three_drives() -> Drives { Drives(3, Timing { seek: 0s, transfer: 10ms }) }

fn one_group() -> Array { Array(Layout.conventional(3, 3, 30, 0)) }

// One stream, which asks for block 0 at time 0. That's on disk 1, since disk 0 has its parity.
fn one_stream(buffer: Delay) -> Playout {
  var playout = Playout(Station { streams: 1, block_time: 1s, buffer, seed: 0 }, 60, max_listed: 2)
  first = Request { stream: 0, block: 0, asked_at: 0s, needed_at: buffer }
  playout.requests.replace_first(first, is_earlier)
  playout
}

test "a block that arrives just as it's needed isn't late" {
  var playout = one_stream(10ms), drives = three_drives()
  playout.run_until(100s, one_group(), edit drives)
  expect playout.tally == Tally { reads: 100 }
}

test "a late block puts off the rest of its stream" {
  var playout = one_stream(7ms), drives = three_drives()
  playout.run_until(3s, one_group(), edit drives)
  expect playout.tally.late == 3 and playout.tally.longest_gap == 3ms
  expect playout.tally.first_late == [
    LateRead { stream: 0, needed_at: 7ms, late_by: 3ms },
    LateRead { stream: 0, needed_at: 1010ms, late_by: 3ms },
  ]
}

test "a block on a dead disk waits for the rest of its stripe" {
  var playout = one_stream(15ms), drives = three_drives(), array = one_group()
  array.fail_disk(1)
  _ = drives.access(Place { disk: 0, slot: 9 }, 0s)
  playout.run_until(1s, array, edit drives)
  expect playout.tally.first_late == [LateRead { stream: 0, needed_at: 15ms, late_by: 5ms }]
  expect drives.extra_loads().map(load => load.reads) == [1, 0, 1]
}

test "lost audio is counted, and the stream plays on" {
  var playout = one_stream(15ms), drives = three_drives(), array = one_group()
  array.fail_disk(0)
  array.fail_disk(1)
  playout.run_until(60s, array, edit drives)
  expect playout.tally == Tally { reads: 60, missing: 40 }
}

test "more streams than the disks can serve are late, but their queues stay bounded" {
  station = Station { streams: 600, block_time: 1s, buffer: 100ms, seed: 1 }
  var playout = Playout(station, 60), drives = three_drives()
  playout.run_until(20s, one_group(), edit drives)
  expect playout.tally.late > playout.tally.reads / 2
  expect drives.idle_at() <= 20s + 600 * 10ms
}
