// Paces the rebuild of one disk, and interrupts it.
//
// It asks the survivors for a batch of stripes at once, and writes the pieces to the spare one at a
// time. Each waits for its reads, and for the write and any checkpoint before it. The next batch
// waits for the last write, and for the throttle.
import ./array { Array }
import ./clocks { PlayedTime }
import ./drives { Delay, Drives }
import ./layout { Place }

pub type Positive = Int where 1 <= it <= 1_000_000_000
pub type InterruptionCount = Int where 0 <= it <= 1_000_000_000

pub data Policy {
  batch: Positive,             // pieces
  rate: Positive,              // pieces a second, by waiting between batches
  checkpoint_every: Positive,  // pieces
  interruptions: InterruptionCount,
  pause: Delay,  // how long an interruption lasts
}

pub type Rebuild {
  pub readonly disk: Int,
  policy: Policy,
  pub readonly due: PlayedTime,           // when `step` should next be called
  arrivals: Deque<PlayedTime> = Deque(),  // when each piece that's left of the batch will arrive
  next_batch_at: PlayedTime,
  pub readonly interruptions: Int = 0,
  pub readonly redone: Int = 0,  // pieces that interruptions have thrown away
}

pub fn Rebuild.new(disk: Int, policy: Policy, now: PlayedTime) -> Rebuild {
  Rebuild { disk, policy, due: now, next_batch_at: now }
}

// Once the array says that the disk is rebuilt, `due` is when the last flush ends.
pub fn Rebuild.step(edit self, edit array: Array, edit drives: Drives) {
  require not array.is_rebuilt(@disk)
  claim @disk == old @disk and array.layout == (old array).layout
  claim if (old array).is_whole_except(@disk) { array.is_whole_except(@disk) }
  claim array.has_same_losses(old array) and array.differs_only_on(@disk, old array)
  claim @due >= old @due
  claim 0 <= @steps_left(array) < (old self).steps_left(old array)

  // If the spare had kept up, it's now one piece behind at most, and catches up by the next step.
  claim if (old array).is_whole_except(@disk)
      and (old drives).has_written(@disk, (old array).filled(@disk), old @due) {
    drives.has_written(@disk, array.filled(@disk) - 1, old @due)
      and drives.has_written(@disk, array.filled(@disk), @due)
  }

  if @is_interruption_due(array) {
    @interrupt(edit array)
  } else if @arrivals.pop_front() is not none {
    @write_piece(edit array, edit drives)
  } else {
    @start_batch(array, edit drives)
  }
}

// A piece takes two steps at most, and an interruption throws away a whole disk at most.
pub spec fn Rebuild.steps_left(self, array: Array) -> Int {
  opaque
  if not (0 <= @disk < array.layout.disks) { return 0 }
  slots = array.layout.slots(@disk)
  max(@policy.interruptions - @interruptions, 0) * (2 * slots + 2)
    + 2 * (slots - array.filled(@disk))
    + Int(@arrivals.is_empty())
}

// Interruptions are spaced evenly by progress and not by time. So both layouts meet the same ones,
// and a rebuild ends however many there are.
fn Rebuild.is_interruption_due(self, array: Array) -> Bool {
  mark = array.layout.slots(@disk) * (@interruptions + 1) / (@policy.interruptions + 1)
  @interruptions < @policy.interruptions and array.filled(@disk) >= mark
}

// Reads that were already queued still take up the survivors' time.
fn Rebuild.interrupt(edit self, edit array: Array) {
  @interruptions += 1
  @redone += array.pieces_since_checkpoint(@disk)
  array.interrupt(@disk)
  @arrivals.clear()
  @due = max(@due + @policy.pause, @next_batch_at)
}

fn Rebuild.start_batch(edit self, array: Array, edit drives: Drives) {
  proved require @arrivals.is_empty()

  now = @due
  first = array.filled(@disk)
  size = min(@policy.batch, array.layout.slots(@disk) - first)
  for slot in first..first + size {
    invariant every arrival in @arrivals.items() { arrival >= now }

    piece = array.layout.piece_at(Place { disk: @disk, slot })
    is_lost = array.is_lost(piece.stripe)
    @arrivals.push_back(
      if is_lost { now } else { drives.read_rest_of_stripe(array.layout, piece, now) }
    )
  }

  @next_batch_at = now + (size * 1_000_000).ceil_div(@policy.rate) * 1us
  @due = @arrivals[0]
}

fn Rebuild.write_piece(edit self, edit array: Array, edit drives: Drives) {
  now = @due
  place = Place { disk: @disk, slot: array.filled(@disk) }
  array.rebuild_slot(@disk)
  var done_at = if array.holds(place) { drives.write(place, now) } else { now }

  is_last = array.filled(@disk) == array.layout.slots(@disk)
  if is_last or array.slots_since_checkpoint(@disk) >= @policy.checkpoint_every {
    array.checkpoint(@disk)
    done_at = drives.flush(@disk, now)
  }

  @due = if is_last { done_at } else { max(done_at, @arrivals.first() else @next_batch_at) }
}
