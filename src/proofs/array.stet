// Shows that parity gives a piece back, that only a failure changes what's lost, and what two of
// them lose. Nothing calls the first two lemmas, but they state what README.md calls proved.
part of array

// With the claim on `read`, this says that a block reads back as that block's audio.
pub proof fn original_is_the_audio(layout: Layout, block: Int) {
  require 0 <= block < layout.audio_blocks()
  claim if layout.piece_of_block(block) returns piece { original(layout, piece) == audio_at(block) }
}

// No good piece is marked as missing, and no wiped one is trusted.
pub proof fn marks_match_the_bits(array: Array, piece: Piece) {
  require array.layout.has_piece(piece)
  claim if array.lacks(piece.stripe, piece.position) {
    array.is_wiped(piece)
  } else {
    array.bits_on_disk(piece) == original(array.layout, piece)
  }
}

spec fn xor_of_others(layout: Layout, piece: Piece, count: Int) -> u64 {
  if count <= 0 { return 0 }
  before = xor_of_others(layout, piece, count - 1)
  if count - 1 == piece.position { return before }
  before ^ original(layout, Piece { stripe: piece.stripe, position: count - 1 })
}

proof fn others_give_piece(layout: Layout, piece: Piece, count: Int) {
  require layout.has_piece(piece), 0 <= count <= layout.width

  spec first_block = piece.stripe * (layout.width - 1)
  spec is_past_parity = count > layout.parity_position(piece.stripe)
  claim xor_of_others(layout, piece, count)
    == xor_of_audio(first_block, count - Int(is_past_parity))
      ^ (if is_past_parity { xor_of_audio(first_block, layout.width - 1) } else { 0 })
      ^ (if count > piece.position { original(layout, piece) } else { 0 })

  if count > 0 {
    others_give_piece(layout, piece, count - 1)
    spec was_past = count - 1 > layout.parity_position(piece.stripe)
    xor_in_any_order(
      xor_of_audio(first_block, count - 1 - Int(was_past)),
      if was_past { xor_of_audio(first_block, layout.width - 1) } else { 0 },
      if count - 1 > piece.position { original(layout, piece) } else { 0 },
      original(layout, Piece { stripe: piece.stripe, position: count - 1 }),
    )
  }
}

proof fn xor_in_any_order(a: u64, b: u64, c: u64, next: u64) {
  claim a ^ b ^ c ^ next == (a ^ next) ^ b ^ c
  claim a ^ b ^ c ^ next == a ^ (b ^ next) ^ c
  claim a ^ b ^ c == (a ^ next) ^ b ^ (c ^ next)
  claim a ^ b ^ c == a ^ (b ^ next) ^ (c ^ next)
}

pub proof fn one_rebuild_makes_it_whole(array: Array, failed: Int) {
  require 0 <= failed < array.layout.disks, array.is_whole_except(failed), array.is_rebuilt(failed)
  claim array.is_whole()
}

// A rebuilt array can't be told from a new one.
pub proof fn whole_arrays_are_equal(a: Array, b: Array, failed: Int) {
  require a.layout == b.layout, 0 <= failed < a.layout.disks
  require a.is_whole_except(failed), a.is_rebuilt(failed)
  require b.is_whole_except(failed), b.is_rebuilt(failed)
  claim identical(a, b)
}

pub proof fn one_failure_loses_nothing(array: Array, failed: Int, stripe: Int) {
  require array.is_whole_except(failed), 0 <= stripe < array.layout.stripes()
  claim not array.lacks_two(stripe)

  // Only one disk lacks anything, and no stripe has two pieces there.
  prove every a in 0..array.layout.width {
    every b in 0..a { not (array.lacks(stripe, a) and array.lacks(stripe, b)) }
  } by {
    // This is why a layout has to keep a stripe's pieces apart.
    pieces_are_on_different_disks(
      array.layout,
      Piece { stripe, position: a },
      Piece { stripe, position: b },
    )
  }
}

spec fn is_beyond_repair(disks: [Disk], layout: Layout, stripe: Int, position: Int) -> Bool {
  state_of(disks, layout, stripe, position) is :blank | :hole and any other in 0..layout.width {
    other != position and state_of(disks, layout, stripe, other) is :blank | :hole
  }
}

spec fn stays_settled(before: [Disk], after: [Disk], layout: Layout, stripe: Int) -> Bool {
  is_settled(after, layout, stripe) and every position in 0..layout.width {
    is_beyond_repair(after, layout, stripe, position)
      == is_beyond_repair(before, layout, stripe, position)
  }
}

// A failure wipes a piece, or flushes it.
spec fn is_failure(before: PieceState, after: PieceState) -> Bool {
  after is :blank or after == if before is :cached { :flushed } else { before }
}

proof fn failure_leaves_it_settled(before: [Disk], after: [Disk], layout: Layout, stripe: Int) {
  require is_settled(before, layout, stripe)
  require every position in 0..layout.width {
    is_failure(
      state_of(before, layout, stripe, position),
      state_of(after, layout, stripe, position),
    )
  }

  claim is_settled(after, layout, stripe)
}

// It makes no difference whether a cached piece is flushed or thrown away.
proof fn cache_is_not_needed(before: [Disk], after: [Disk], layout: Layout, stripe: Int) {
  require is_settled(before, layout, stripe)
  require every position in 0..layout.width {
    was = state_of(before, layout, stripe, position)
    now = state_of(after, layout, stripe, position)
    now == was or (was is :cached and now is not :hole)
  }

  claim stays_settled(before, after, layout, stripe)
}

proof fn rebuilding_loses_nothing(
  before: [Disk],
  after: [Disk],
  layout: Layout,
  stripe: Int,
  rebuilt: Int,
) {
  require is_settled(before, layout, stripe), 0 <= rebuilt < layout.width
  require state_of(before, layout, stripe, rebuilt) is :blank
  require state_of(after, layout, stripe, rebuilt)
    == if is_beyond_repair(before, layout, stripe, rebuilt) { :hole } else { :cached }
  require every other in 0..layout.width {
    other == rebuilt
      or state_of(after, layout, stripe, other) == state_of(before, layout, stripe, other)
  }

  claim stays_settled(before, after, layout, stripe)
}

proof fn state_says_what_is_gone(array: Array, stripe: Int, position: Int) {
  require 0 <= stripe < array.layout.stripes(), 0 <= position < array.layout.width
  claim array.is_gone(stripe, position)
    == is_beyond_repair(array.disks, array.layout, stripe, position)

  prove every other in 0..array.layout.width {
    array.lacks(stripe, other)
      == (state_of(array.disks, array.layout, stripe, other) is :blank | :hole)
  }
}

proof fn losses_are_the_same(before: Array, after: Array) {
  require before.layout == after.layout
  require every stripe in 0..after.layout.stripes() {
    stays_settled(before.disks, after.disks, after.layout, stripe)
  }

  claim after.has_same_losses(before)

  prove every stripe in 0..after.layout.stripes() {
    every position in 0..after.layout.width {
      after.is_gone(stripe, position) == before.is_gone(stripe, position)
    }
  } by {
    // On both sides, what's gone can be read from the states.
    state_says_what_is_gone(before, stripe, position)
    state_says_what_is_gone(after, stripe, position)
  }
}

pub proof fn second_failure_destroys(before: Array, after: Array, first: Int, second: Int) {
  require 0 <= first < before.layout.disks, before.is_whole_except(first)
  require after.lacks_just_one_more(second, before)

  spec failures = DoubleFailure { first, rebuilt: before.filled(first), second }
  claim after.has_suffered(failures)

  prove every stripe in 0..after.layout.stripes() {
    every position in 0..after.layout.width {
      after.lacks(stripe, position)
        == failures.takes(after.layout.place(Piece { stripe, position }))
    }
  }

  prove every stripe in 0..after.layout.stripes() {
    after.lacks_two(stripe) == failures.ruins(after.layout, stripe)
  }
}

pub proof fn rebuilding_destroys_no_more(before: Array, after: Array, disk: Int) {
  require after.has_same_losses(before), after.differs_only_on(disk, before)
  claim every failures: DoubleFailure {
    if before.has_suffered(failures) and (disk == failures.first or disk == failures.second) {
      after.has_suffered(failures)
    }
  }
}

pub proof fn spared_blocks_are_readable(array: Array, failures: DoubleFailure) {
  require array.has_suffered(failures)
  claim array.readable_blocks(array.layout.audio_blocks()) == failures.spared_blocks(array.layout)

  prove every block in 0..array.layout.audio_blocks() {
    array.can_read(block) == failures.spares(array.layout, block)
  }
}

pub proof fn two_rebuilds_recover_the_rest(array: Array, failures: DoubleFailure) {
  require array.has_suffered(failures)
  require 0 <= failures.first < array.layout.disks, array.is_rebuilt(failures.first)
  require 0 <= failures.second < array.layout.disks, array.is_rebuilt(failures.second)
  claim array.has_recovered_from(failures)
  claim array.has_lost_stripes_to(failures)

  prove every stripe in 0..array.layout.stripes() {
    every position in 0..array.layout.width {
      array.lacks(stripe, position) == failures.destroys(array.layout, Piece { stripe, position })
    }
  } by {
    prove state_of(array.disks, array.layout, stripe, position) is :hole | :flushed
    prove is_settled(array.disks, array.layout, stripe)
    state_says_what_is_gone(array, stripe, position)
    prove array.lacks(stripe, position) == array.is_gone(stripe, position)
  }
}

// Once the first disk has all of its slots back, only the second's pieces are taken.
pub proof fn one_disk_ruins_nothing(layout: Layout, failures: DoubleFailure) {
  require 0 <= failures.first < layout.disks, failures.rebuilt == layout.slots(failures.first)
  claim every stripe in 0..layout.stripes() { not failures.ruins(layout, stripe) }
}
