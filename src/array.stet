// The disks' contents, and what failures do to them. Nothing here knows about time.
part proofs/array

import ./audio
import ./layout { Layout, Piece, Place, pieces_are_on_different_disks }

// What a slot holds when its contents are gone, so that a read that trusted it would be noticed.
const garbage: u64 = 0xdead_dead_dead_dead

type Disk {
  slots: List<u64>,
  filled: Int,          // The slots below this have been written. A blank spare starts at 0.
  checkpoint: Int,      // The slots below this have been flushed, and will survive an interruption.
  is_hole: List<Bool>,  // The slots that the rebuild passed, but couldn't recover.
}

pub type Array { pub readonly layout: Layout, disks: List<Disk> }
  claim @disks.size == @layout.disks
  claim every disk in 0..@disks.size { is_sound(@disks[disk], disk, @layout) }
  claim every stripe in 0..@layout.stripes() { is_settled(@disks, @layout, stripe) }

// The marks match the bits. Every slot that the disk would be trusted for holds what was first
// written there, and every other has really been wiped.
spec fn is_sound(contents: Disk, disk: Int, layout: Layout) -> Bool {
  contents.slots.size == layout.slots(disk)
    and contents.is_hole.size == contents.slots.size
    and 0 <= contents.checkpoint <= contents.filled <= contents.slots.size
    and every slot in 0..contents.filled {
      contents.is_hole[slot]
        or contents.slots[slot] == original(layout, layout.piece_at(Place { disk, slot }))
    }
    and every slot in 0..contents.slots.size {
      if slot >= contents.filled or contents.is_hole[slot] { contents.slots[slot] == garbage }
    }
}

type PieceState = blank | hole | cached | flushed

spec fn state_of(disks: [Disk], layout: Layout, stripe: Int, position: Int) -> PieceState {
  opaque
  if not (0 <= stripe < layout.stripes() and 0 <= position < layout.width) { return :blank }
  place = layout.place(Piece { stripe, position })
  disk = disks.get(place.disk) else return :blank
  if place.slot >= disk.filled { return :blank }
  if disk.is_hole.get(place.slot) == true { return :hole }
  if place.slot >= disk.checkpoint { :cached } else { :flushed }
}

// Whether the stripe is lost doesn't depend on how its rebuild goes. A rebuild has only given up on
// a piece if another is missing too, and an interruption can only take one that it can get back.
spec fn is_settled(disks: [Disk], layout: Layout, stripe: Int) -> Bool {
  opaque
  every position in 0..layout.width {
    match state_of(disks, layout, stripe, position) {
      :hole => any other in 0..layout.width {
        other != position and state_of(disks, layout, stripe, other) is :blank | :hole
      }
      :cached => every other in 0..layout.width {
        other == position or state_of(disks, layout, stripe, other) is :flushed
      }
      else => true
    }
  }
}

// What was first written as a piece: a block of audio, or the parity of its stripe's blocks.
pub spec fn original(layout: Layout, piece: Piece) -> u64 {
  first_block = piece.stripe * (layout.width - 1)
  parity = layout.parity_position(piece.stripe)
  if piece.position == parity { return xor_of_audio(first_block, layout.width - 1) }
  audio_at(first_block + piece.position - Int(piece.position > parity))
}

// With the claim on `read`, this says that a block reads back as that block's audio.
pub proof fn original_is_the_audio(layout: Layout, block: Int) {
  require 0 <= block < layout.audio_blocks()
  claim if layout.piece_of_block(block) returns piece { original(layout, piece) == audio_at(block) }
}

// A claim's numbers have no limit, so this has a value for those that no block has.
spec fn audio_at(block: Int) -> u64 {
  opaque
  if 0 <= block <= Int.max_value() { audio.block(block) } else { 0 }
}

spec fn xor_of_audio(first_block: Int, count: Int) -> u64 {
  if count <= 0 {
    0
  } else {
    xor_of_audio(first_block, count - 1) ^ audio_at(first_block + count - 1)
  }
}

pub spec fn Array.lacks(self, stripe: Int, position: Int) -> Bool {
  not @holds(@layout.place(Piece { stripe, position }))
}

// Parity can make up for one piece of a stripe, and no more.
pub spec fn Array.lacks_two(self, stripe: Int) -> Bool {
  any a in 0..@layout.width {
    any b in 0..a { @lacks(stripe, a) and @lacks(stripe, b) }
  }
}

// The piece can't be read, from its own disk or from the rest of its stripe.
pub spec fn Array.is_gone(self, stripe: Int, position: Int) -> Bool {
  @lacks(stripe, position) and @lacks_two(stripe)
}

pub spec fn Array.can_read(self, block: Int) -> Bool {
  opaque
  if not (0 <= block < @layout.audio_blocks()) { return false }
  piece = @layout.piece_of_block(block)
  not @is_gone(piece.stripe, piece.position)
}

pub spec fn Array.readable_blocks(self, end: Int) -> Int {
  range_list(0, end).count(block => @can_read(block))
}

pub spec fn Array.has_same_losses(self, other: Array) -> Bool {
  opaque
  @layout == other.layout and every stripe in 0..@layout.stripes() {
    every position in 0..@layout.width {
      @is_gone(stripe, position) == other.is_gone(stripe, position)
    }
  }
}

// A failure takes its own disk's pieces, and no others.
pub spec fn Array.lacks_just_one_more(self, failed: Int, before: Array) -> Bool {
  opaque
  @layout == before.layout
    and (every stripe in 0..@layout.stripes() {
      every position in 0..@layout.width {
        @lacks(stripe, position)
          == (before.lacks(stripe, position)
            or @layout.place(Piece { stripe, position }).disk == failed)
      }
    })
    and every disk in 0..@layout.disks {
      if disk != failed and before.is_rebuilt(disk) { @is_rebuilt(disk) }
    }
}

pub spec fn Array.differs_only_on(self, changed: Int, other: Array) -> Bool {
  @layout == other.layout
    and every disk in 0..@layout.disks { disk == changed or @disks[disk] == other.disks[disk] }
}

// Two disks have failed, and the first had got `rebuilt` of its slots back when the second did.
pub data DoubleFailure { first: Int, rebuilt: Int, second: Int }

// These say what that costs. They know only the layout, and none of the array's marks.
pub spec fn DoubleFailure.takes(self, place: Place) -> Bool {
  place.disk == @second or (place.disk == @first and place.slot >= @rebuilt)
}

pub spec fn DoubleFailure.ruins(self, layout: Layout, stripe: Int) -> Bool {
  opaque
  0 <= stripe < layout.stripes() and any a in 0..layout.width {
    any b in 0..a {
      @takes(layout.place(Piece { stripe, position: a }))
        and @takes(layout.place(Piece { stripe, position: b }))
    }
  }
}

pub spec fn DoubleFailure.destroys(self, layout: Layout, piece: Piece) -> Bool {
  @ruins(layout, piece.stripe) and @takes(layout.place(piece))
}

spec fn DoubleFailure.spares(self, layout: Layout, block: Int) -> Bool {
  opaque
  0 <= block < layout.audio_blocks() and not @destroys(layout, layout.piece_of_block(block))
}

pub spec fn DoubleFailure.spared_blocks(self, layout: Layout) -> Int {
  opaque
  range_list(0, layout.audio_blocks()).count(block => @spares(layout, block))
}

// What's gone is just what the failures destroyed, and the other disks need no rebuilding.
pub spec fn Array.has_suffered(self, failures: DoubleFailure) -> Bool {
  opaque
  (every stripe in 0..@layout.stripes() {
    every position in 0..@layout.width {
      @is_gone(stripe, position) == failures.destroys(@layout, Piece { stripe, position })
    }
  })
    and every disk in 0..@layout.disks {
      disk == failures.first or disk == failures.second or @is_rebuilt(disk)
    }
}

pub spec fn Array.has_lost_stripes_to(self, failures: DoubleFailure) -> Bool {
  every stripe in 0..@layout.stripes() { @lacks_two(stripe) == failures.ruins(@layout, stripe) }
}

// Once both disks are rebuilt, every piece is back on its disk, apart from those that were
// destroyed.
pub spec fn Array.has_recovered_from(self, failures: DoubleFailure) -> Bool {
  opaque
  every stripe in 0..@layout.stripes() {
    every position in 0..@layout.width {
      piece = Piece { stripe, position }
      if failures.destroys(@layout, piece) { @is_wiped(piece) } else { @is_safe(piece) }
    }
  }
}

// Nothing is missing, apart from the slots of this one disk that its rebuild hasn't reached.
pub spec fn Array.is_whole_except(self, failed: Int) -> Bool {
  opaque
  every disk in 0..@disks.size {
    (disk == failed or @disks[disk].checkpoint == @disks[disk].slots.size)
      and every slot in 0..@disks[disk].filled { not @disks[disk].is_hole[slot] }
  }
}

pub spec fn Array.lacks_one_disk_at_most(self) -> Bool {
  any failed: Int { @is_whole_except(failed) }
}

// What's really in a piece's slot, whatever the marks say and with no help from parity.
pub spec fn Array.bits_on_disk(self, piece: Piece) -> u64 {
  place = @layout.place(piece)
  @disks[place.disk].slots[place.slot]
}

pub spec fn Array.is_wiped(self, piece: Piece) -> Bool { @bits_on_disk(piece) == garbage }

// No good piece is marked as missing, and no wiped one is trusted.
pub proof fn marks_match_the_bits(array: Array, piece: Piece) {
  require array.layout.has_piece(piece)
  claim if array.lacks(piece.stripe, piece.position) {
    array.is_wiped(piece)
  } else {
    array.bits_on_disk(piece) == original(array.layout, piece)
  }
}

// Whether the piece is on its disk as it was first written, where no interruption can destroy it.
pub spec fn Array.is_safe(self, piece: Piece) -> Bool {
  place = @layout.place(piece)
  @bits_on_disk(piece) == original(@layout, piece)
    and @holds(place)
    and place.slot < @disks[place.disk].checkpoint
}

pub spec fn Array.is_whole(self) -> Bool {
  opaque
  every stripe in 0..@layout.stripes() {
    every position in 0..@layout.width { @is_safe(Piece { stripe, position }) }
  }
}

pub proof fn one_rebuild_makes_it_whole(array: Array, failed: Int) {
  require 0 <= failed < array.layout.disks, array.is_whole_except(failed), array.is_rebuilt(failed)
  claim array.is_whole()
}

// A rebuilt array can't be told from a new one.
pub proof fn whole_arrays_are_equal(a: Array, b: Array, failed: Int) {
  require a.layout == b.layout, 0 <= failed < a.layout.disks
  require a.is_whole_except(failed), a.is_rebuilt(failed)
  require b.is_whole_except(failed), b.is_rebuilt(failed)
  claim identical(a, b)
}

pub proof fn one_failure_loses_nothing(array: Array, failed: Int, stripe: Int) {
  require array.is_whole_except(failed), 0 <= stripe < array.layout.stripes()
  claim not array.lacks_two(stripe)

  // Only one disk lacks anything, and no stripe has two pieces there.
  prove every a in 0..array.layout.width {
    every b in 0..a { not (array.lacks(stripe, a) and array.lacks(stripe, b)) }
  } by {
    // This is why a layout has to keep a stripe's pieces apart.
    pieces_are_on_different_disks(
      array.layout,
      Piece { stripe, position: a },
      Piece { stripe, position: b },
    )
  }
}

// Fills the disks with the made-up audio and its parity.
pub fn Array.new(take layout: Layout) -> Array {
  claim result.layout == old layout and every disk: Int { result.is_whole_except(disk) }
  claim every disk in 0..result.layout.disks { result.is_rebuilt(disk) }

  var disks = List<Disk>()
  for disk in 0..layout.disks {
    invariant disks.size == disk and every done in 0..disk { is_sound(disks[done], done, layout) }

    size = layout.slots(disk)
    slots = List.filled_by(size, slot => written(layout, layout.piece_at(Place { disk, slot })))
    disks.push(Disk { slots, filled: size, checkpoint: size, is_hole: List.filled(size, false) })
  }

  Array { layout, disks }
}

fn written(layout: Layout, piece: Piece) -> u64 {
  require layout.has_piece(piece)
  claim result == original(layout, piece)

  if layout.block_of_piece(piece) is some(block) { return audio.block(block) }
  var parity: u64 = 0
  for index in 0..layout.width - 1 {
    invariant parity == xor_of_audio(piece.stripe * (layout.width - 1), index)

    parity ^= audio.block(piece.stripe * (layout.width - 1) + index)
  }

  parity
}

// Whether the place holds its piece, so that it can be read without the rest of its stripe.
pub fn Array.holds(self, place: Place) -> Bool {
  disk = @disks[place.disk]
  place.slot < disk.filled and not disk.is_hole[place.slot]
}

// Returns none if the piece is gone, and so is another of its stripe.
pub fn Array.read(self, piece: Piece) -> u64? {
  require @layout.has_piece(piece)
  claim if result is some(bits) { bits == original(@layout, piece) }
  claim (result is none) == (@lacks(piece.stripe, piece.position) and @lacks_two(piece.stripe))

  place = @layout.place(piece)
  if @holds(place) { @disks[place.disk].slots[place.slot] } else { @reconstruct(piece) }
}

fn Array.reconstruct(self, piece: Piece) -> u64? {
  require @layout.has_piece(piece)
  claim if result is some(bits) { bits == original(@layout, piece) }
  claim (result is none)
    == any other in 0..@layout.width { other != piece.position and @lacks(piece.stripe, other) }

  var bits: u64 = 0
  for position in 0..@layout.width {
    invariant bits == xor_of_others(@layout, piece, position)

    if position == piece.position { continue }
    place = @layout.place(Piece { stripe: piece.stripe, position })
    if not @holds(place) { return none }
    bits ^= @disks[place.disk].slots[place.slot]
  }

  proof others_give_piece(@layout, piece, @layout.width)
  bits
}

spec fn xor_of_others(layout: Layout, piece: Piece, count: Int) -> u64 {
  if count <= 0 { return 0 }
  before = xor_of_others(layout, piece, count - 1)
  if count - 1 == piece.position { return before }
  before ^ original(layout, Piece { stripe: piece.stripe, position: count - 1 })
}

proof fn others_give_piece(layout: Layout, piece: Piece, count: Int) {
  require layout.has_piece(piece), 0 <= count <= layout.width

  spec first_block = piece.stripe * (layout.width - 1)
  spec is_past_parity = count > layout.parity_position(piece.stripe)
  claim xor_of_others(layout, piece, count)
    == xor_of_audio(first_block, count - Int(is_past_parity))
      ^ (if is_past_parity { xor_of_audio(first_block, layout.width - 1) } else { 0 })
      ^ (if count > piece.position { original(layout, piece) } else { 0 })

  if count > 0 {
    others_give_piece(layout, piece, count - 1)
    spec was_past = count - 1 > layout.parity_position(piece.stripe)
    xor_in_any_order(
      xor_of_audio(first_block, count - 1 - Int(was_past)),
      if was_past { xor_of_audio(first_block, layout.width - 1) } else { 0 },
      if count - 1 > piece.position { original(layout, piece) } else { 0 },
      original(layout, Piece { stripe: piece.stripe, position: count - 1 }),
    )
  }
}

proof fn xor_in_any_order(a: u64, b: u64, c: u64, next: u64) {
  claim a ^ b ^ c ^ next == (a ^ next) ^ b ^ c
  claim a ^ b ^ c ^ next == a ^ (b ^ next) ^ c
  claim a ^ b ^ c == (a ^ next) ^ b ^ (c ^ next)
  claim a ^ b ^ c == a ^ (b ^ next) ^ (c ^ next)
}

// Returns the stripes that have lost more pieces than their parity can make up for.
pub fn Array.lost_stripes(self) -> List<Int> {
  claim every stripe in result { 0 <= stripe < @layout.stripes() and @lacks_two(stripe) }
  claim every stripe in 0..@layout.stripes() {
    if @lacks_two(stripe) { result.has(stripe) }
  }

  claim every i in 1..result.size { result[i - 1] < result[i] }

  var lost = List<Int>()
  for stripe in 0..@layout.stripes() {
    invariant every listed in lost { 0 <= listed < stripe and @lacks_two(listed) }
    invariant every done in 0..stripe {
      if @lacks_two(done) { lost.has(done) }
    }

    invariant every i in 1..lost.size { lost[i - 1] < lost[i] }

    if @is_lost(stripe) { lost.push(stripe) }
  }

  lost
}

pub fn Array.is_lost(self, stripe: Int) -> Bool {
  require 0 <= stripe < @layout.stripes()
  claim result == @lacks_two(stripe)

  var missing: Int? = none
  for position in 0..@layout.width {
    invariant every done in 0..position { @lacks(stripe, done) == (missing == done) }
    invariant if missing is some(found) { 0 <= found < position and @lacks(stripe, found) }

    if @holds(@layout.place(Piece { stripe, position })) { continue }
    if missing is not none { return true }
    missing = position
  }

  false
}

// The disk dies, and a blank spare takes its place.
pub fn Array.fail_disk(edit self, disk: Int) {
  claim @layout == old @layout
  claim if (old self).is_whole_except(disk) { @is_whole_except(disk) }
  claim @lacks_just_one_more(disk, old self)
  claim @filled(disk) == 0

  spec before = @disks

  // A piece that's only in another spare's cache may have just become the last copy, so flush it.
  for edit other in @disks { other.checkpoint = other.filled }

  @disks[disk].slots.fill(garbage)
  @disks[disk].filled = 0
  @disks[disk].checkpoint = 0
  prove every stripe in 0..@layout.stripes() { is_settled(@disks, @layout, stripe) } by {
    prove every position in 0..@layout.width {
      is_failure(
        state_of(before, @layout, stripe, position),
        state_of(@disks, @layout, stripe, position),
      )
    }

    failure_leaves_it_settled(before, @disks, @layout, stripe)
  }
}

// Returns the slot that the disk's rebuild has reached.
pub fn Array.filled(self, disk: Int) -> Int { @disks[disk].filled }

pub fn Array.is_rebuilt(self, disk: Int) -> Bool { @disks[disk].checkpoint == @layout.slots(disk) }

pub fn Array.slots_since_checkpoint(self, disk: Int) -> Int {
  @disks[disk].filled - @disks[disk].checkpoint
}

// Counts what an interruption would throw away. The slot of a lost piece holds nothing.
pub fn Array.pieces_since_checkpoint(self, disk: Int) -> Int {
  spare = @disks[disk]
  spare.is_hole[spare.checkpoint..spare.filled].count(is_hole => not is_hole)
}

// Rebuilds the next slot from the rest of its stripe, or leaves a hole if the stripe is lost.
pub fn Array.rebuild_slot(edit self, disk: Int) {
  require @filled(disk) < @layout.slots(disk)
  claim @layout == old @layout
  claim if (old self).is_whole_except(disk) { @is_whole_except(disk) }
  claim @has_same_losses(old self)
  claim @filled(disk) == (old self).filled(disk) + 1

  spec before = @disks
  slot = @filled(disk)
  piece = @layout.piece_at(Place { disk, slot })
  bits = @reconstruct(piece)
  edit spare = @disks[disk]
  spare.slots[slot] = bits else garbage
  spare.is_hole[slot] = bits is none
  spare.filled += 1
  prove every stripe in 0..@layout.stripes() { stays_settled(before, @disks, @layout, stripe) } by {
    prove every position in 0..@layout.width {
      state_of(@disks, @layout, stripe, position)
        == if piece == (Piece { stripe, position }) {
          if bits is none { PieceState.hole } else { PieceState.cached }
        } else {
          state_of(before, @layout, stripe, position)
        }
    }

    if stripe == piece.stripe {
      rebuilding_loses_nothing(before, @disks, @layout, stripe, piece.position)
    } else {
      cache_is_not_needed(before, @disks, @layout, stripe)
    }
  }

  proof losses_are_the_same(old self, self)
}

pub fn Array.checkpoint(edit self, disk: Int) {
  claim @layout == old @layout
  claim if (old self).is_whole_except(disk) { @is_whole_except(disk) }
  claim @has_same_losses(old self)
  claim @filled(disk) == (old self).filled(disk) and @slots_since_checkpoint(disk) == 0

  @disks[disk].checkpoint = @disks[disk].filled
  prove every stripe in 0..@layout.stripes() {
    stays_settled(old @disks, @disks, @layout, stripe)
  } by {
    cache_is_not_needed(old @disks, @disks, @layout, stripe)
  }

  // No stripe's losses have changed, so the array's haven't.
  proof losses_are_the_same(old self, self)
}

// What was written since the checkpoint was only in the spare's cache, so it's gone, and the
// rebuild has to resume from there.
pub fn Array.interrupt(edit self, disk: Int) {
  claim @layout == old @layout
  claim if (old self).is_whole_except(disk) { @is_whole_except(disk) }
  claim @has_same_losses(old self)
  claim @filled(disk) == (old @disks)[disk].checkpoint

  edit spare = @disks[disk]
  spare.slots[spare.checkpoint..spare.filled].fill(garbage)
  spare.filled = spare.checkpoint
  prove every stripe in 0..@layout.stripes() {
    stays_settled(old @disks, @disks, @layout, stripe)
  } by {
    cache_is_not_needed(old @disks, @disks, @layout, stripe)
  }

  proof losses_are_the_same(old self, self)
}
