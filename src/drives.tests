const timing = Timing { seek: 8ms, transfer: 3ms }

test "only a slot that's far ahead or behind costs a whole seek" {
  expect [5, 6, 7, 8, 4].map(slot => timing.service_time(5, slot)) == [3ms, 6ms, 9ms, 11ms, 11ms]
}

test "a request waits for earlier ones on its own disk, and for no others" {
  var drives = Drives(2, timing)
  expect drives.access(Place { disk: 0, slot: 50 }, 0s) == 11ms
  expect drives.access(Place { disk: 0, slot: 51 }, 1ms) == 14ms
  expect drives.access(Place { disk: 1, slot: 50 }, 1ms) == 12ms
  expect drives.flush(0, 2ms) == 22ms
  expect drives.access(Place { disk: 1, slot: 51 }, 1s) == 1003ms
  expect drives.idle_at() == 1003ms
  expect drives.extra_loads() == [ExtraLoad {}, ExtraLoad {}]
}

test "reading around a piece is extra load on the rest of its stripe, and waits for the slowest" {
  layout = Layout.conventional(4, 3, 100, 0)
  var drives = Drives(4, timing)
  _ = drives.access(Place { disk: 2, slot: 90 }, 0s)
  expect drives.read_rest_of_stripe(layout, Piece { stripe: 50, position: 0 }, 0s) == 22ms

  one_read = ExtraLoad { reads: 1, busy: 11ms }
  expect drives.extra_loads() == [ExtraLoad {}, one_read, one_read, ExtraLoad {}]
}
