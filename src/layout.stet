// Says where each piece of each stripe is kept.
//
// A layout is a pattern of rows, which is repeated down the disks. Each row is one stripe's disks.
// Only one repeat is tabulated, so the tables don't grow with the disks.
import random
import ./design { Block, Design, DiskCount, Width, is_disk_set }

pub type StripeCount = Int where it >= 1

// A stripe has a piece at each position from 0 to the width. One is parity, and the rest are audio.
pub data Piece { stripe: Int, position: Int }

pub data Place { disk: Int, slot: Int }

pub type Layout {
  pub readonly disks: DiskCount,
  pub readonly width: Width,
  repeats: Int,
  places: List<List<Place>>,  // of one repeat, by row and position
  pieces: List<List<Piece>>,  // of one repeat, by disk and slot
}

// Has at least `stripes` stripes. It takes whole repeats of the design to keep the pairs equal.
pub fn Layout.declustered(design: Design, stripes: StripeCount) -> Layout {
  // A design lists similar blocks together. Shuffled, a short stretch of work reaches many disks.
  var rows = copy design.blocks, rng = random.new(0)
  rng.shuffle(edit rows)
  Layout.repeating(rows, design.disks, design.width, stripes)
}

// Splits the disks into separate parity groups. Any that are left over stay idle, but never
// `used_disk`, so that its failure can be compared.
pub fn Layout.conventional(
  disks: DiskCount,
  width: Width,
  stripes: StripeCount,
  used_disk: Int,
) -> Layout {
  require width <= disks, 0 <= used_disk < disks

  groups = disks / width
  var rows = List.filled_by(groups, group => List.filled_by(width, i => u8(group * width + i)))
  if used_disk >= groups * width { rows[groups - 1][width - 1] = u8(used_disk) }
  Layout.repeating(rows, disks, width, stripes)
}

fn Layout.repeating(rows: [Block], disks: DiskCount, width: Width, stripes: StripeCount) -> Layout {
  require rows.size > 0
  proved require every row in rows { is_disk_set(row, disks, width) }

  var places = List<List<Place>>(), pieces = List.filled(disks, List<Piece>())
  for stripe, row in rows {
    var row_places = List<Place>()
    for position, disk in row {
      row_places.push(Place { disk, slot: pieces[disk].size })
      pieces[disk].push(Piece { stripe, position })
    }

    places.push(row_places)
  }

  Layout { disks, width, repeats: stripes.ceil_div(rows.size), places, pieces }
}

pub fn Layout.stripes(self) -> Int { @repeats * @places.size }

// Returns how many pieces the disk holds.
pub fn Layout.slots(self, disk: Int) -> Int { @repeats * @pieces[disk].size }

pub fn Layout.place(self, piece: Piece) -> Place {
  first = @places[piece.stripe % @places.size][piece.position]
  Place {
    disk: first.disk,
    slot: piece.stripe / @places.size * @pieces[first.disk].size + first.slot,
  }
}

pub fn Layout.piece_at(self, place: Place) -> Piece {
  depth = @pieces[place.disk].size
  first = @pieces[place.disk][place.slot % depth]
  Piece { stripe: place.slot / depth * @places.size + first.stripe, position: first.position }
}

// Parity moves along by one in each repeat, so `width` repeats give all of a row's disks a turn.
pub fn Layout.parity_position(self, stripe: Int) -> Int {
  (stripe / @places.size + stripe % @places.size) % @width
}

// The blocks of audio are numbered from 0, a stripe at a time.
pub fn Layout.audio_blocks(self) -> Int { @stripes() * (@width - 1) }

pub fn Layout.piece_of_block(self, block: Int) -> Piece {
  stripe = block / (@width - 1)
  index = block % (@width - 1)
  Piece { stripe, position: if index < @parity_position(stripe) { index } else { index + 1 } }
}

// Returns none for a parity piece.
pub fn Layout.block_of_piece(self, piece: Piece) -> Int? {
  parity = @parity_position(piece.stripe)
  if piece.position == parity { return none }
  piece.stripe * (@width - 1) + piece.position - Int(piece.position > parity)
}
