// The disks' contents, and what failures do to them. Nothing here knows about time.
// The terms that the claims use are in specs/array.stet, and the lemmas in proofs/array.stet.
part specs/array, proofs/array

import ./audio
import ./layout { Layout, Piece, Place, pieces_are_on_different_disks }

// What a slot holds when its contents are gone, so that a read that trusted it would be noticed.
const garbage: u64 = 0xdead_dead_dead_dead

type Disk {
  slots: List<u64>,
  filled: Int,          // The slots below this have been written. A blank spare starts at 0.
  checkpoint: Int,      // The slots below this have been flushed, and will survive an interruption.
  is_hole: List<Bool>,  // The slots that the rebuild passed, but couldn't recover.
}

pub type Array { pub readonly layout: Layout, disks: List<Disk> }
  claim @disks.size == @layout.disks
  claim every disk in 0..@disks.size { is_sound(@disks[disk], disk, @layout) }
  claim every stripe in 0..@layout.stripes() { is_settled(@disks, @layout, stripe) }

// Fills the disks with the made-up audio and its parity.
pub fn Array.new(take layout: Layout) -> Array {
  claim result.layout == old layout and every disk: Int { result.is_whole_except(disk) }
  claim every disk in 0..result.layout.disks { result.is_rebuilt(disk) }

  var disks = List<Disk>()
  for disk in 0..layout.disks {
    invariant disks.size == disk and every done in 0..disk { is_sound(disks[done], done, layout) }

    size = layout.slots(disk)
    slots = List.filled_by(size, slot => written(layout, layout.piece_at(Place { disk, slot })))
    disks.push(Disk { slots, filled: size, checkpoint: size, is_hole: List.filled(size, false) })
  }

  Array { layout, disks }
}

fn written(layout: Layout, piece: Piece) -> u64 {
  require layout.has_piece(piece)
  claim result == original(layout, piece)

  if layout.block_of_piece(piece) is some(block) { return audio.block(block) }
  var parity: u64 = 0
  for index in 0..layout.width - 1 {
    invariant parity == xor_of_audio(piece.stripe * (layout.width - 1), index)

    parity ^= audio.block(piece.stripe * (layout.width - 1) + index)
  }

  parity
}

// Whether the place holds its piece, so that it can be read without the rest of its stripe.
pub fn Array.holds(self, place: Place) -> Bool {
  disk = @disks[place.disk]
  place.slot < disk.filled and not disk.is_hole[place.slot]
}

// Returns none if the piece is gone, and so is another of its stripe.
pub fn Array.read(self, piece: Piece) -> u64? {
  require @layout.has_piece(piece)
  claim if result is some(bits) { bits == original(@layout, piece) }
  claim (result is none) == (@lacks(piece.stripe, piece.position) and @lacks_two(piece.stripe))

  place = @layout.place(piece)
  if @holds(place) { @disks[place.disk].slots[place.slot] } else { @reconstruct(piece) }
}

fn Array.reconstruct(self, piece: Piece) -> u64? {
  require @layout.has_piece(piece)
  claim if result is some(bits) { bits == original(@layout, piece) }
  claim (result is none)
    == any other in 0..@layout.width { other != piece.position and @lacks(piece.stripe, other) }

  var bits: u64 = 0
  for position in 0..@layout.width {
    invariant bits == xor_of_others(@layout, piece, position)

    if position == piece.position { continue }
    place = @layout.place(Piece { stripe: piece.stripe, position })
    if not @holds(place) { return none }
    bits ^= @disks[place.disk].slots[place.slot]
  }

  proof others_give_piece(@layout, piece, @layout.width)
  bits
}

// Returns the stripes that have lost more pieces than their parity can make up for.
pub fn Array.lost_stripes(self) -> List<Int> {
  claim every stripe in result { 0 <= stripe < @layout.stripes() and @lacks_two(stripe) }
  claim every stripe in 0..@layout.stripes() {
    if @lacks_two(stripe) { result.has(stripe) }
  }

  claim every i in 1..result.size { result[i - 1] < result[i] }

  var lost = List<Int>()
  for stripe in 0..@layout.stripes() {
    invariant every listed in lost { 0 <= listed < stripe and @lacks_two(listed) }
    invariant every done in 0..stripe {
      if @lacks_two(done) { lost.has(done) }
    }

    invariant every i in 1..lost.size { lost[i - 1] < lost[i] }

    if @is_lost(stripe) { lost.push(stripe) }
  }

  lost
}

pub fn Array.is_lost(self, stripe: Int) -> Bool {
  require 0 <= stripe < @layout.stripes()
  claim result == @lacks_two(stripe)

  var missing: Int? = none
  for position in 0..@layout.width {
    invariant every done in 0..position { @lacks(stripe, done) == (missing == done) }
    invariant if missing is some(found) { 0 <= found < position and @lacks(stripe, found) }

    if @holds(@layout.place(Piece { stripe, position })) { continue }
    if missing is not none { return true }
    missing = position
  }

  false
}

// The disk dies, and a blank spare takes its place.
pub fn Array.fail_disk(edit self, disk: Int) {
  claim @layout == old @layout
  claim if (old self).is_whole_except(disk) { @is_whole_except(disk) }
  claim @lacks_just_one_more(disk, old self)
  claim @filled(disk) == 0

  spec before = @disks

  // A piece that's only in another spare's cache may have just become the last copy, so flush it.
  for edit other in @disks { other.checkpoint = other.filled }

  @disks[disk].slots.fill(garbage)
  @disks[disk].filled = 0
  @disks[disk].checkpoint = 0
  prove every stripe in 0..@layout.stripes() { is_settled(@disks, @layout, stripe) } by {
    prove every position in 0..@layout.width {
      is_failure(
        state_of(before, @layout, stripe, position),
        state_of(@disks, @layout, stripe, position),
      )
    }

    failure_leaves_it_settled(before, @disks, @layout, stripe)
  }
}

// Returns the slot that the disk's rebuild has reached.
pub fn Array.filled(self, disk: Int) -> Int { @disks[disk].filled }

pub fn Array.is_rebuilt(self, disk: Int) -> Bool { @disks[disk].checkpoint == @layout.slots(disk) }

pub fn Array.slots_since_checkpoint(self, disk: Int) -> Int {
  @disks[disk].filled - @disks[disk].checkpoint
}

// Counts what an interruption would throw away. The slot of a lost piece holds nothing.
pub fn Array.pieces_since_checkpoint(self, disk: Int) -> Int {
  spare = @disks[disk]
  spare.is_hole[spare.checkpoint..spare.filled].count(is_hole => not is_hole)
}

// Rebuilds the next slot from the rest of its stripe, or leaves a hole if the stripe is lost.
pub fn Array.rebuild_slot(edit self, disk: Int) {
  require @filled(disk) < @layout.slots(disk)
  claim @layout == old @layout
  claim if (old self).is_whole_except(disk) { @is_whole_except(disk) }
  claim @has_same_losses(old self)
  claim @filled(disk) == (old self).filled(disk) + 1

  spec before = @disks
  slot = @filled(disk)
  piece = @layout.piece_at(Place { disk, slot })
  bits = @reconstruct(piece)
  edit spare = @disks[disk]
  spare.slots[slot] = bits else garbage
  spare.is_hole[slot] = bits is none
  spare.filled += 1
  prove every stripe in 0..@layout.stripes() { stays_settled(before, @disks, @layout, stripe) } by {
    prove every position in 0..@layout.width {
      state_of(@disks, @layout, stripe, position)
        == if piece == (Piece { stripe, position }) {
          if bits is none { PieceState.hole } else { PieceState.cached }
        } else {
          state_of(before, @layout, stripe, position)
        }
    }

    if stripe == piece.stripe {
      rebuilding_loses_nothing(before, @disks, @layout, stripe, piece.position)
    } else {
      cache_is_not_needed(before, @disks, @layout, stripe)
    }
  }

  proof losses_are_the_same(old self, self)
}

pub fn Array.checkpoint(edit self, disk: Int) {
  claim @layout == old @layout
  claim if (old self).is_whole_except(disk) { @is_whole_except(disk) }
  claim @has_same_losses(old self)
  claim @filled(disk) == (old self).filled(disk) and @slots_since_checkpoint(disk) == 0

  @disks[disk].checkpoint = @disks[disk].filled
  prove every stripe in 0..@layout.stripes() {
    stays_settled(old @disks, @disks, @layout, stripe)
  } by {
    cache_is_not_needed(old @disks, @disks, @layout, stripe)
  }

  // No stripe's losses have changed, so the array's haven't.
  proof losses_are_the_same(old self, self)
}

// What was written since the checkpoint was only in the spare's cache, so it's gone, and the
// rebuild has to resume from there.
pub fn Array.interrupt(edit self, disk: Int) {
  claim @layout == old @layout
  claim if (old self).is_whole_except(disk) { @is_whole_except(disk) }
  claim @has_same_losses(old self)
  claim @filled(disk) == (old @disks)[disk].checkpoint

  edit spare = @disks[disk]
  spare.slots[spare.checkpoint..spare.filled].fill(garbage)
  spare.filled = spare.checkpoint
  prove every stripe in 0..@layout.stripes() {
    stays_settled(old @disks, @disks, @layout, stripe)
  } by {
    cache_is_not_needed(old @disks, @disks, @layout, stripe)
  }

  proof losses_are_the_same(old self, self)
}
