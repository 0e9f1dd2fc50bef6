// Shows, a stripe at a time, that only a failure changes what's lost.
part of array

spec fn is_beyond_repair(disks: [Disk], layout: Layout, stripe: Int, position: Int) -> Bool {
  state_of(disks, layout, stripe, position) is :blank | :hole and any other in 0..layout.width {
    other != position and state_of(disks, layout, stripe, other) is :blank | :hole
  }
}

spec fn stays_settled(before: [Disk], after: [Disk], layout: Layout, stripe: Int) -> Bool {
  is_settled(after, layout, stripe) and every position in 0..layout.width {
    is_beyond_repair(after, layout, stripe, position)
      == is_beyond_repair(before, layout, stripe, position)
  }
}

// A failure wipes a piece, or flushes it.
spec fn is_failure(before: PieceState, after: PieceState) -> Bool {
  after is :blank or after == if before is :cached { :flushed } else { before }
}

proof fn failure_leaves_it_settled(before: [Disk], after: [Disk], layout: Layout, stripe: Int) {
  require is_settled(before, layout, stripe)
  require every position in 0..layout.width {
    is_failure(
      state_of(before, layout, stripe, position),
      state_of(after, layout, stripe, position),
    )
  }

  claim is_settled(after, layout, stripe)
}

// It makes no difference whether a cached piece is flushed or thrown away.
proof fn cache_is_not_needed(before: [Disk], after: [Disk], layout: Layout, stripe: Int) {
  require is_settled(before, layout, stripe)
  require every position in 0..layout.width {
    was = state_of(before, layout, stripe, position)
    now = state_of(after, layout, stripe, position)
    now == was or (was is :cached and now is not :hole)
  }

  claim stays_settled(before, after, layout, stripe)
}

proof fn rebuilding_loses_nothing(
  before: [Disk],
  after: [Disk],
  layout: Layout,
  stripe: Int,
  rebuilt: Int,
) {
  require is_settled(before, layout, stripe), 0 <= rebuilt < layout.width
  require state_of(before, layout, stripe, rebuilt) is :blank
  require state_of(after, layout, stripe, rebuilt)
    == if is_beyond_repair(before, layout, stripe, rebuilt) { :hole } else { :cached }
  require every other in 0..layout.width {
    other == rebuilt
      or state_of(after, layout, stripe, other) == state_of(before, layout, stripe, other)
  }

  claim stays_settled(before, after, layout, stripe)
}

proof fn state_says_what_is_gone(array: Array, stripe: Int, position: Int) {
  require 0 <= stripe < array.layout.stripes(), 0 <= position < array.layout.width
  claim array.is_gone(stripe, position)
    == is_beyond_repair(array.disks, array.layout, stripe, position)

  prove every other in 0..array.layout.width {
    array.lacks(stripe, other)
      == (state_of(array.disks, array.layout, stripe, other) is :blank | :hole)
  }
}

proof fn losses_are_the_same(before: Array, after: Array) {
  require before.layout == after.layout
  require every stripe in 0..after.layout.stripes() {
    stays_settled(before.disks, after.disks, after.layout, stripe)
  }

  claim after.has_same_losses(before)

  prove every stripe in 0..after.layout.stripes() {
    every position in 0..after.layout.width {
      after.is_gone(stripe, position) == before.is_gone(stripe, position)
    }
  } by {
    state_says_what_is_gone(before, stripe, position)
    state_says_what_is_gone(after, stripe, position)
  }
}
