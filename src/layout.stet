// Says where each piece of each stripe is kept.
//
// A layout is a pattern of rows, which is repeated down the disks. Each row is one stripe's disks.
// Only one repeat is tabulated, so the tables don't grow with the disks.
part proofs/layout

import random
import ./design {
  Block, Design, DiskCount, Width, blocks_with, each_disk_has_its_share, is_disk_set,
}

pub type StripeCount = Int where 1 <= it <= 1 << 48
pub type Capacity = Int where 1 <= it <= 1 << 40  // of one disk, in pieces

// A stripe has a piece at each position from 0 to the width. One is parity, and the rest are audio.
pub data Piece { stripe: Int, position: Int }

pub data Place { disk: Int, slot: Int }

pub type Layout {
  pub readonly disks: DiskCount,
  pub readonly width: Width,
  repeats: Int,
  places: List<List<Place>>,  // of one repeat, by row and position
  pieces: List<List<Piece>>,  // of one repeat, by disk and slot
}
  claim @repeats >= 1 and @places.size >= 1 and @repeats * @places.size <= 1 << 49
  claim @pieces.size == @disks and every row in @places { row.size == @width }
  claim every column in @pieces { column.size <= @places.size }

  // Each table undoes the other.
  claim places_are_listed(@places, @pieces)
  claim pieces_are_placed(@places, @pieces)
  claim lists_each_row_once(@places, @pieces)

  // A row's disks are in rising order, so they're all different.
  claim every row in @places {
    every i in 0..row.size {
      every j in 0..i { row[j].disk < row[i].disk }
    }
  }

spec fn places_are_listed(places: [List<Place>], pieces: [List<Piece>]) -> Bool {
  every stripe in 0..places.size {
    every position in 0..places[stripe].size {
      lists(pieces, places[stripe][position], stripe, position)
    }
  }
}

spec fn lists(pieces: [List<Piece>], place: Place, stripe: Int, position: Int) -> Bool {
  0 <= place.disk < pieces.size
    and 0 <= place.slot < pieces[place.disk].size
    and pieces[place.disk][place.slot].stripe == stripe
    and pieces[place.disk][place.slot].position == position
}

spec fn pieces_are_placed(places: [List<Place>], pieces: [List<Piece>]) -> Bool {
  every disk in 0..pieces.size {
    every slot in 0..pieces[disk].size { is_placed(places, pieces[disk][slot], disk, slot) }
  }
}

spec fn is_placed(places: [List<Place>], piece: Piece, disk: Int, slot: Int) -> Bool {
  0 <= piece.stripe < places.size
    and 0 <= piece.position < places[piece.stripe].size
    and places[piece.stripe][piece.position].disk == disk
    and places[piece.stripe][piece.position].slot == slot
}

spec fn lists_each_row_once(places: [List<Place>], pieces: [List<Piece>]) -> Bool {
  opaque
  every disk in 0..pieces.size { pieces[disk].size == rows_with(places, disk, disk) }
}

pub fn Layout.has_piece(self, piece: Piece) -> Bool {
  0 <= piece.stripe < @stripes() and 0 <= piece.position < @width
}

pub fn Layout.has_place(self, place: Place) -> Bool {
  0 <= place.disk < @disks and 0 <= place.slot < @slots(place.disk)
}

// No stripe puts two of its pieces on one disk.
pub proof fn pieces_are_on_different_disks(layout: Layout, a: Piece, b: Piece) {
  require layout.has_piece(a), layout.has_piece(b), a.stripe == b.stripe, a.position != b.position
  claim layout.place(a).disk != layout.place(b).disk
}

pub spec fn Layout.spans(self, stripe: Int, disk: Int) -> Bool {
  0 <= stripe < @stripes()
    and any position in 0..@width { @place(Piece { stripe, position }).disk == disk }
}

// This goes by `place`, stripe by stripe, as the simulation's reads and writes do.
pub spec fn Layout.stripes_with(self, a: Int, b: Int) -> Int {
  opaque
  range_list(0, @stripes()).count(stripe => @spans(stripe, a) and @spans(stripe, b))
}

// A stripe has at most one piece on a disk, so this counts the stripes that reach it.
pub spec fn Layout.pieces_on(self, disk: Int) -> Int { @stripes_with(disk, disk) }

pub spec fn Layout.fullest_holds(self, pieces: Int) -> Bool {
  opaque
  (every disk in 0..@disks { @pieces_on(disk) <= pieces })
    and any disk in 0..@disks { @pieces_on(disk) == pieces }
}

pub spec fn Layout.disks_with_no_stripe(self) -> Int {
  opaque
  empty_disks_before(self, @disks)
}

pub spec fn Layout.each_pair_shares(self, stripes: Int) -> Bool {
  every a in 0..@disks {
    every b in 0..@disks { a == b or @stripes_with(a, b) == stripes }
  }
}

// Returns the most stripes that fit on disks with room for `capacity` pieces each, or none if no
// repeat of the design does. Part of a repeat would leave some pairs sharing more than others.
pub fn stripes_that_fit(design: Design, capacity: Capacity) -> StripeCount? {
  // It takes every whole repeat that fits, and no more.
  spec repeats_with_room = capacity / design.blocks_per_disk()
  claim (result is none) == (repeats_with_room == 0)
  claim if result is some(count) {
    count == repeats_with_room * design.blocks.size
      and count * design.width <= design.disks * capacity
  }

  // If the disks can be filled evenly, they are.
  spec full = design.disks * capacity / design.width
  claim if full > 0 and full % design.blocks.size == 0 { result == full }

  proof each_disk_has_its_share(design, 0)
  proof repeats_fit_alike(
    design.disks,
    design.width,
    design.blocks.size,
    design.blocks_per_disk(),
    capacity,
  )
  stripes = design.disks * capacity / design.width
  repeats = stripes / design.blocks.size
  if repeats == 0 { return none }
  repeats * design.blocks.size
}

// Has at least `stripes` stripes. It takes whole repeats of the design to keep the pairs equal.
pub fn Layout.declustered(design: Design, stripes: StripeCount) -> Layout {
  spec repeats = stripes.ceil_div(design.blocks.size)
  claim result.disks == design.disks and result.width == design.width
  claim result.stripes() == repeats * design.blocks.size
  claim result.each_pair_shares(repeats * design.blocks_per_pair)
  claim result.fullest_holds(repeats * design.blocks_per_disk())

  // A design lists similar blocks together. Shuffled, a short stretch of work reaches many disks.
  var rows = copy design.blocks, rng = random.new(0)
  rng.shuffle(edit rows)
  layout = Layout.repeating(rows, design.disks, design.width, stripes)
  prove every a in 0..design.disks {
    every b in 0..design.disks {
      layout.stripes_with(a, b) == repeats * blocks_with(design.blocks, u8(a), u8(b))
    }
  } by {
    // Shuffling changes no count.
    prove blocks_with(rows, u8(a), u8(b)) == blocks_with(design.blocks, u8(a), u8(b))
    rows_share_as_blocks_do(layout.places, rows, u8(a), u8(b))
    repeats_share_alike(layout, a, b, layout.repeats)
  }

  layout
}

// Splits the disks into separate parity groups. Any that are left over stay idle, but never
// `used_disk`, so that its failure can be compared.
pub fn Layout.conventional(
  disks: DiskCount,
  width: Width,
  stripes: StripeCount,
  used_disk: Int,
) -> Layout {
  require width <= disks, 0 <= used_disk < disks
  claim result.fullest_holds(stripes.ceil_div(disks / width))
  claim result.disks_with_no_stripe() == disks % width

  groups = disks / width
  var rows = List.filled_by(groups, group => List.filled_by(width, i => u8(group * width + i)))
  if used_disk >= groups * width { rows[groups - 1][width - 1] = u8(used_disk) }
  layout = Layout.repeating(rows, disks, width, stripes)
  prove every disk in 0..disks { layout.pieces_on(disk) <= layout.repeats } by {
    repeats_share_alike(layout, disk, disk, layout.repeats)
    separate_rows_share_no_disk(layout.places, disk)
  }

  prove layout.pieces_on(0) == layout.repeats by {
    repeats_share_alike(layout, 0, 0, layout.repeats)
    prove has_disk(layout.places[0], 0)
  }

  prove layout.disks_with_no_stripe() == disks % width by {
    groups_leave_the_rest_empty(layout, max(used_disk, groups * width - 1))
  }

  layout
}

fn Layout.repeating(rows: [Block], disks: DiskCount, width: Width, stripes: StripeCount) -> Layout {
  require rows.size > 0
  proved require every row in rows { is_disk_set(row, disks, width) }
  claim result.disks == disks and result.width == width
  claim result.repeats == stripes.ceil_div(rows.size) and result.places.size == rows.size
  claim every i in 0..rows.size {
    every j in 0..width { result.places[i][j].disk == rows[i][j] }
  }

  var places = List<List<Place>>(), pieces = List.filled(disks, List<Piece>())
  for stripe, row in rows {
    invariant every d in 0..disks { pieces[d].size == blocks_with(rows[..stripe], u8(d), u8(d)) }

    places.push([])
    for position, disk in row {
      invariant places[stripe].size == position and every k in 0..stripe { places[k].size == width }
      invariant places_are_listed(places, pieces) and pieces_are_placed(places, pieces)
      invariant every d in 0..disks {
        pieces[d].size <= stripe + Int(position > 0 and d <= row[position - 1])
      }

      invariant every k in 0..position { places[stripe][k].disk == row[k] }
      invariant every d in 0..disks {
        pieces[d].size
          == blocks_with(rows[..stripe], u8(d), u8(d)) + Int(row[..position].has(u8(d)))
      }

      places[stripe].push(Place { disk, slot: pieces[disk].size })
      pieces[disk].push(Piece { stripe, position })
    }
  }

  prove every d in 0..disks { pieces[d].size == rows_with(places, d, d) } by {
    rows_share_as_blocks_do(places, rows, u8(d), u8(d))
  }

  Layout { disks, width, repeats: stripes.ceil_div(rows.size), places, pieces }
}

// In a conventional layout, each row is a parity group.
pub fn Layout.rows(self) -> Int { @places.size }

pub fn Layout.stripes(self) -> Int { @repeats * @places.size }

// Returns how many pieces the disk holds.
pub fn Layout.slots(self, disk: Int) -> Int { @repeats * @pieces[disk].size }

pub fn Layout.is_idle(self, disk: Int) -> Bool { @slots(disk) == 0 }

pub fn Layout.idle_disks(self) -> Int {
  claim result == @disks_with_no_stripe()

  proof empty_disks_are_idle(self, List.filled_by(@disks, disk => disk))
  List.filled_by(@disks, disk => disk).count(disk => @is_idle(disk))
}

// Returns how many pieces the fullest disk holds.
pub fn Layout.most_slots(self) -> Int {
  claim @fullest_holds(result)

  prove every disk in 0..@disks { @slots(disk) == @pieces_on(disk) } by {
    repeats_share_alike(self, disk, disk, @repeats)
  }

  List.filled_by(@disks, disk => @slots(disk)).max() else panic("a layout has disks")
}

pub fn Layout.shared_stripes(self, a: Int, b: Int) -> Int {
  claim result == @stripes_with(a, b)

  proof repeats_share_alike(self, a, b, @repeats)
  @repeats
    * @places.count(row => row.any(place => place.disk == a) and row.any(place => place.disk == b))
}

pub fn Layout.place(self, piece: Piece) -> Place {
  require @has_piece(piece)
  claim never panics
  claim @has_place(result) and @piece_at(result) == piece

  repeat = piece.stripe / @places.size
  first = @places[piece.stripe % @places.size][piece.position]
  depth = @pieces[first.disk].size
  Place { disk: first.disk, slot: repeat * depth + first.slot }
}

pub fn Layout.piece_at(self, place: Place) -> Piece {
  require @has_place(place)
  claim never panics
  claim @has_piece(result)

  depth = @pieces[place.disk].size
  first = @pieces[place.disk][place.slot % depth]
  Piece { stripe: place.slot / depth * @places.size + first.stripe, position: first.position }
}

// Parity moves along by one in each repeat, so `width` repeats give all of a row's disks a turn.
pub fn Layout.parity_position(self, stripe: Int) -> Int {
  (stripe / @places.size + stripe % @places.size) % @width
}

// The blocks of audio are numbered from 0, a stripe at a time.
pub fn Layout.audio_blocks(self) -> Int { @stripes() * (@width - 1) }

pub fn Layout.piece_of_block(self, block: Int) -> Piece {
  require 0 <= block < @audio_blocks()
  claim never panics
  claim @has_piece(result) and @block_of_piece(result) == block

  stripe = block / (@width - 1)
  index = block % (@width - 1)
  Piece { stripe, position: if index < @parity_position(stripe) { index } else { index + 1 } }
}

// Returns none for a parity piece.
pub fn Layout.block_of_piece(self, piece: Piece) -> Int? {
  parity = @parity_position(piece.stripe)
  if piece.position == parity { return none }
  piece.stripe * (@width - 1) + piece.position - Int(piece.position > parity)
}
