// The disks' contents, and what failures do to them. Nothing here knows about time.
import ./audio
import ./layout { Layout, Piece, Place }

// What a slot holds when its contents are gone, so that a read that trusted it would be noticed.
const garbage: u64 = 0xdead_dead_dead_dead

type Disk {
  slots: List<u64>,
  filled: Int,          // The slots below this have been written. A blank spare starts at 0.
  checkpoint: Int,      // The slots below this have been flushed, and will survive an interruption.
  is_hole: List<Bool>,  // The slots that the rebuild passed, but couldn't recover.
}

pub type Array { pub readonly layout: Layout, disks: List<Disk> }

// Fills the disks with the made-up audio and its parity.
pub fn Array.new(take layout: Layout) -> Array {
  var disks = List<Disk>()
  for disk in 0..layout.disks {
    size = layout.slots(disk)
    slots = List.filled_by(size, slot => written(layout, layout.piece_at(Place { disk, slot })))
    disks.push(Disk { slots, filled: size, checkpoint: size, is_hole: List.filled(size, false) })
  }

  Array { layout, disks }
}

fn written(layout: Layout, piece: Piece) -> u64 {
  if layout.block_of_piece(piece) is some(block) { return audio.block(block) }
  var parity: u64 = 0
  for index in 0..layout.width - 1 {
    parity ^= audio.block(piece.stripe * (layout.width - 1) + index)
  }

  parity
}

// Whether the place holds its piece, so that it can be read without the rest of its stripe.
pub fn Array.holds(self, place: Place) -> Bool {
  disk = @disks[place.disk]
  place.slot < disk.filled and not disk.is_hole[place.slot]
}

// Returns none if the piece is gone, and so is another of its stripe.
pub fn Array.read(self, piece: Piece) -> u64? {
  place = @layout.place(piece)
  if @holds(place) { @disks[place.disk].slots[place.slot] } else { @reconstruct(piece) }
}

fn Array.reconstruct(self, piece: Piece) -> u64? {
  var bits: u64 = 0
  for position in 0..@layout.width {
    if position == piece.position { continue }
    place = @layout.place(Piece { stripe: piece.stripe, position })
    if not @holds(place) { return none }
    bits ^= @disks[place.disk].slots[place.slot]
  }

  bits
}

// Returns the stripes that have lost more pieces than their parity can make up for.
pub fn Array.lost_stripes(self) -> List<Int> {
  var lost = List<Int>()
  for stripe in 0..@layout.stripes() {
    if @is_lost(stripe) { lost.push(stripe) }
  }

  lost
}

pub fn Array.is_lost(self, stripe: Int) -> Bool {
  var missing = 0
  for position in 0..@layout.width {
    if not @holds(@layout.place(Piece { stripe, position })) { missing += 1 }
  }

  missing >= 2
}

// The disk dies, and a blank spare takes its place.
pub fn Array.fail_disk(edit self, disk: Int) {
  // A piece that's only in another spare's cache may have just become the last copy, so flush it.
  for edit other in @disks { other.checkpoint = other.filled }

  @disks[disk].slots.fill(garbage)
  @disks[disk].filled = 0
  @disks[disk].checkpoint = 0
}

// Returns the slot that the disk's rebuild has reached.
pub fn Array.filled(self, disk: Int) -> Int { @disks[disk].filled }

pub fn Array.is_rebuilt(self, disk: Int) -> Bool { @disks[disk].checkpoint == @layout.slots(disk) }

pub fn Array.slots_since_checkpoint(self, disk: Int) -> Int {
  @disks[disk].filled - @disks[disk].checkpoint
}

// Rebuilds the next slot from the rest of its stripe, or leaves a hole if the stripe is lost.
pub fn Array.rebuild_slot(edit self, disk: Int) {
  require @filled(disk) < @layout.slots(disk)

  slot = @filled(disk)
  bits = @reconstruct(@layout.piece_at(Place { disk, slot }))
  edit spare = @disks[disk]
  spare.slots[slot] = bits else garbage
  spare.is_hole[slot] = bits is none
  spare.filled += 1
}

pub fn Array.checkpoint(edit self, disk: Int) { @disks[disk].checkpoint = @disks[disk].filled }

// What was written since the checkpoint was only in the spare's cache, so it's gone, and the
// rebuild has to resume from there.
pub fn Array.interrupt(edit self, disk: Int) {
  edit spare = @disks[disk]
  spare.slots[spare.checkpoint..spare.filled].fill(garbage)
  spare.filled = spare.checkpoint
}
