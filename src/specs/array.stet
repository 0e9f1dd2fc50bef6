// Defines the terms that the claims about an array use. Nothing here runs.
part of array

// The marks match the bits. Every slot that the disk would be trusted for holds what was first
// written there, and every other has really been wiped.
spec fn is_sound(contents: Disk, disk: Int, layout: Layout) -> Bool {
  contents.slots.size == layout.slots(disk)
    and contents.is_hole.size == contents.slots.size
    and 0 <= contents.checkpoint <= contents.filled <= contents.slots.size
    and every slot in 0..contents.filled {
      contents.is_hole[slot]
        or contents.slots[slot] == original(layout, layout.piece_at(Place { disk, slot }))
    }
    and every slot in 0..contents.slots.size {
      if slot >= contents.filled or contents.is_hole[slot] { contents.slots[slot] == garbage }
    }
}

type PieceState = blank | hole | cached | flushed

spec fn state_of(disks: [Disk], layout: Layout, stripe: Int, position: Int) -> PieceState {
  opaque
  if not (0 <= stripe < layout.stripes() and 0 <= position < layout.width) { return :blank }
  place = layout.place(Piece { stripe, position })
  disk = disks.get(place.disk) else return :blank
  if place.slot >= disk.filled { return :blank }
  if disk.is_hole.get(place.slot) == true { return :hole }
  if place.slot >= disk.checkpoint { :cached } else { :flushed }
}

// Whether the stripe is lost doesn't depend on how its rebuild goes. A rebuild has only given up on
// a piece if another is missing too, and an interruption can only take one that it can get back.
spec fn is_settled(disks: [Disk], layout: Layout, stripe: Int) -> Bool {
  opaque
  every position in 0..layout.width {
    match state_of(disks, layout, stripe, position) {
      :hole => any other in 0..layout.width {
        other != position and state_of(disks, layout, stripe, other) is :blank | :hole
      }
      :cached => every other in 0..layout.width {
        other == position or state_of(disks, layout, stripe, other) is :flushed
      }
      else => true
    }
  }
}

// What was first written as a piece: a block of audio, or the parity of its stripe's blocks.
pub spec fn original(layout: Layout, piece: Piece) -> u64 {
  first_block = piece.stripe * (layout.width - 1)
  parity = layout.parity_position(piece.stripe)
  if piece.position == parity { return xor_of_audio(first_block, layout.width - 1) }
  audio_at(first_block + piece.position - Int(piece.position > parity))
}

// A claim's numbers have no limit, so this has a value for those that no block has.
spec fn audio_at(block: Int) -> u64 {
  opaque
  if 0 <= block <= Int.max_value() { audio.block(block) } else { 0 }
}

spec fn xor_of_audio(first_block: Int, count: Int) -> u64 {
  if count <= 0 {
    0
  } else {
    xor_of_audio(first_block, count - 1) ^ audio_at(first_block + count - 1)
  }
}

pub spec fn Array.lacks(self, stripe: Int, position: Int) -> Bool {
  not @holds(@layout.place(Piece { stripe, position }))
}

// Parity can make up for one piece of a stripe, and no more.
pub spec fn Array.lacks_two(self, stripe: Int) -> Bool {
  any a in 0..@layout.width {
    any b in 0..a { @lacks(stripe, a) and @lacks(stripe, b) }
  }
}

// The piece can't be read, from its own disk or from the rest of its stripe.
pub spec fn Array.is_gone(self, stripe: Int, position: Int) -> Bool {
  @lacks(stripe, position) and @lacks_two(stripe)
}

pub spec fn Array.can_read(self, block: Int) -> Bool {
  opaque
  if not (0 <= block < @layout.audio_blocks()) { return false }
  piece = @layout.piece_of_block(block)
  not @is_gone(piece.stripe, piece.position)
}

pub spec fn Array.readable_blocks(self, end: Int) -> Int {
  range_list(0, end).count(block => @can_read(block))
}

pub spec fn Array.has_same_losses(self, other: Array) -> Bool {
  opaque
  @layout == other.layout and every stripe in 0..@layout.stripes() {
    every position in 0..@layout.width {
      @is_gone(stripe, position) == other.is_gone(stripe, position)
    }
  }
}

// A failure takes its own disk's pieces, and no others.
pub spec fn Array.lacks_just_one_more(self, failed: Int, before: Array) -> Bool {
  opaque
  @layout == before.layout
    and (every stripe in 0..@layout.stripes() {
      every position in 0..@layout.width {
        @lacks(stripe, position)
          == (before.lacks(stripe, position)
            or @layout.place(Piece { stripe, position }).disk == failed)
      }
    })
    and every disk in 0..@layout.disks {
      if disk != failed and before.is_rebuilt(disk) { @is_rebuilt(disk) }
    }
}

pub spec fn Array.differs_only_on(self, changed: Int, other: Array) -> Bool {
  @layout == other.layout
    and every disk in 0..@layout.disks { disk == changed or @disks[disk] == other.disks[disk] }
}

// Two disks have failed, and the first had got `rebuilt` of its slots back when the second did.
pub data DoubleFailure { first: Int, rebuilt: Int, second: Int }

// These say what that costs. They know only the layout, and none of the array's marks.
pub spec fn DoubleFailure.takes(self, place: Place) -> Bool {
  place.disk == @second or (place.disk == @first and place.slot >= @rebuilt)
}

pub spec fn DoubleFailure.ruins(self, layout: Layout, stripe: Int) -> Bool {
  opaque
  0 <= stripe < layout.stripes() and any a in 0..layout.width {
    any b in 0..a {
      @takes(layout.place(Piece { stripe, position: a }))
        and @takes(layout.place(Piece { stripe, position: b }))
    }
  }
}

pub spec fn DoubleFailure.destroys(self, layout: Layout, piece: Piece) -> Bool {
  @ruins(layout, piece.stripe) and @takes(layout.place(piece))
}

spec fn DoubleFailure.spares(self, layout: Layout, block: Int) -> Bool {
  opaque
  0 <= block < layout.audio_blocks() and not @destroys(layout, layout.piece_of_block(block))
}

pub spec fn DoubleFailure.spared_blocks(self, layout: Layout) -> Int {
  opaque
  range_list(0, layout.audio_blocks()).count(block => @spares(layout, block))
}

// What's gone is just what the failures destroyed, and the other disks need no rebuilding.
pub spec fn Array.has_suffered(self, failures: DoubleFailure) -> Bool {
  opaque
  (every stripe in 0..@layout.stripes() {
    every position in 0..@layout.width {
      @is_gone(stripe, position) == failures.destroys(@layout, Piece { stripe, position })
    }
  })
    and every disk in 0..@layout.disks {
      disk == failures.first or disk == failures.second or @is_rebuilt(disk)
    }
}

pub spec fn Array.has_lost_stripes_to(self, failures: DoubleFailure) -> Bool {
  every stripe in 0..@layout.stripes() { @lacks_two(stripe) == failures.ruins(@layout, stripe) }
}

// Once both disks are rebuilt, every piece is back on its disk, apart from those that were
// destroyed.
pub spec fn Array.has_recovered_from(self, failures: DoubleFailure) -> Bool {
  opaque
  every stripe in 0..@layout.stripes() {
    every position in 0..@layout.width {
      piece = Piece { stripe, position }
      if failures.destroys(@layout, piece) { @is_wiped(piece) } else { @is_checkpointed(piece) }
    }
  }
}

// Nothing is missing, apart from the slots of this one disk that its rebuild hasn't reached.
pub spec fn Array.is_whole_except(self, failed: Int) -> Bool {
  opaque
  every disk in 0..@disks.size {
    (disk == failed or @disks[disk].checkpoint == @disks[disk].slots.size)
      and every slot in 0..@disks[disk].filled { not @disks[disk].is_hole[slot] }
  }
}

pub spec fn Array.lacks_one_disk_at_most(self) -> Bool {
  any failed: Int { @is_whole_except(failed) }
}

// What's really in a piece's slot, whatever the marks say and with no help from parity.
pub spec fn Array.bits_on_disk(self, piece: Piece) -> u64 {
  place = @layout.place(piece)
  @disks[place.disk].slots[place.slot]
}

pub spec fn Array.is_wiped(self, piece: Piece) -> Bool { @bits_on_disk(piece) == garbage }

// Whether the piece is on its disk as it was first written, where no interruption can destroy it.
pub spec fn Array.is_checkpointed(self, piece: Piece) -> Bool {
  place = @layout.place(piece)
  @bits_on_disk(piece) == original(@layout, piece)
    and @holds(place)
    and place.slot < @disks[place.disk].checkpoint
}

pub spec fn Array.is_whole(self) -> Bool {
  opaque
  every stripe in 0..@layout.stripes() {
    every position in 0..@layout.width { @is_checkpointed(Piece { stripe, position }) }
  }
}
