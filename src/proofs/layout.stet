// Carries a count of shared disks from a design's blocks to a layout's rows, and on to its stripes.
part of layout

spec fn has_disk(row: [Place], disk: Int) -> Bool {
  any place in row { place.disk == disk }
}

spec fn rows_with(places: [List<Place>], a: Int, b: Int) -> Int {
  places.count(row => has_disk(row, a) and has_disk(row, b))
}

proof fn rows_share_as_blocks_do(places: [List<Place>], blocks: [Block], a: u8, b: u8) {
  require places.size == blocks.size
  require every i in 0..blocks.size {
    places[i].size == blocks[i].size
      and every j in 0..blocks[i].size { places[i][j].disk == blocks[i][j] }
  }

  claim rows_with(places, a, b) == blocks_with(blocks, a, b)

  if blocks.size > 0 {
    spec last = blocks.size - 1
    rows_share_as_blocks_do(places[..last], blocks[..last], a, b)
  }
}

spec fn shared_before(layout: Layout, a: Int, b: Int, end: Int) -> Int {
  range_list(0, end).count(stripe => layout.spans(stripe, a) and layout.spans(stripe, b))
}

proof fn repeats_share_alike(layout: Layout, a: Int, b: Int, repeats: Int) {
  require 0 <= repeats <= layout.repeats
  claim shared_before(layout, a, b, repeats * layout.places.size)
    == repeats * rows_with(layout.places, a, b)

  if repeats > 0 {
    repeats_share_alike(layout, a, b, repeats - 1)
    repeat_shares_as_rows_do(layout, a, b, repeats - 1, layout.places.size)
  }
}

proof fn repeat_shares_as_rows_do(layout: Layout, a: Int, b: Int, repeat: Int, rows: Int) {
  require 0 <= repeat < layout.repeats, 0 <= rows <= layout.places.size

  spec start = repeat * layout.places.size
  claim shared_before(layout, a, b, start + rows)
    == shared_before(layout, a, b, start) + rows_with(layout.places[..rows], a, b)

  if rows > 0 {
    repeat_shares_as_rows_do(layout, a, b, repeat, rows - 1)
    stripe_spans_its_row(layout, repeat, rows - 1, a)
    stripe_spans_its_row(layout, repeat, rows - 1, b)
  }
}

proof fn stripe_spans_its_row(layout: Layout, repeat: Int, row: Int, disk: Int) {
  require 0 <= repeat < layout.repeats, 0 <= row < layout.places.size

  spec stripe = repeat * layout.places.size + row
  claim layout.spans(stripe, disk) == has_disk(layout.places[row], disk)
}

proof fn separate_rows_share_no_disk(places: [List<Place>], disk: Int) {
  require every i in 0..places.size {
    every j in 0..i {
      not (has_disk(places[i], disk) and has_disk(places[j], disk))
    }
  }

  claim rows_with(places, disk, disk) <= 1

  if places.size > 0 { separate_rows_share_no_disk(places[..places.size - 1], disk) }
}

spec fn empty_disks_before(layout: Layout, end: Int) -> Int {
  range_list(0, end).count(disk => layout.pieces_on(disk) == 0)
}

proof fn empty_disks_are_idle(layout: Layout, disks: [Int]) {
  require disks.size <= layout.disks, every i in 0..disks.size { disks[i] == i }
  claim disks.count(disk => layout.is_idle(disk)) == empty_disks_before(layout, disks.size)

  if disks.size > 0 {
    spec last = disks.size - 1
    empty_disks_are_idle(layout, disks[..last])
    repeats_share_alike(layout, last, last, layout.repeats)
  }
}

// The rows take the disks in order, except that the last row ends with `last`.
spec fn is_grouped(layout: Layout, last: Int) -> Bool {
  rows = layout.places.size
  rows * layout.width - 1 <= last < layout.disks and every i in 0..rows {
    every j in 0..layout.width {
      layout.places[i][j].disk
        == if i == rows - 1 and j == layout.width - 1 { last } else { i * layout.width + j }
    }
  }
}

proof fn groups_leave_the_rest_empty(layout: Layout, last: Int) {
  require is_grouped(layout, last)

  spec grouped = layout.places.size * layout.width
  claim layout.disks_with_no_stripe() == layout.disks - grouped

  prove every disk in 0..layout.disks {
    (layout.pieces_on(disk) == 0) == (disk >= grouped - 1 and disk != last)
  } by {
    repeats_share_alike(layout, disk, disk, layout.repeats)
    groups_have_just_their_disks(layout, last, disk)
  }

  count_empty_disks(layout, grouped - 1, last, layout.disks)
}

proof fn groups_have_just_their_disks(layout: Layout, last: Int, disk: Int) {
  require is_grouped(layout, last), disk >= 0

  spec rows = layout.places.size
  claim (rows_with(layout.places, disk, disk) > 0)
    == (disk < rows * layout.width - 1 or disk == last)

  if disk < rows * layout.width - 1 {
    prove layout.places[disk / layout.width][disk % layout.width].disk == disk
  }
}

proof fn count_empty_disks(layout: Layout, from: Int, used: Int, end: Int) {
  require 0 <= from <= used, end >= 0
  require every disk in 0..end {
    (layout.pieces_on(disk) == 0) == (disk >= from and disk != used)
  }

  claim empty_disks_before(layout, end) == max(end - from, 0) - Int(used < end)

  if end > 0 { count_empty_disks(layout, from, used, end - 1) }
}

// As many repeats fit in the whole array's room as fit in one disk's.
proof fn repeats_fit_alike(disks: Int, width: Int, blocks: Int, per_disk: Int, capacity: Int) {
  require disks > 0, width > 0, blocks > 0, capacity >= 0, per_disk * disks == blocks * width
  claim per_disk > 0 and disks * capacity / width / blocks == capacity / per_disk

  spec repeats = capacity / per_disk
  prove repeats * blocks * width <= disks * capacity < (repeats + 1) * blocks * width
}
