// How long the disks take. Each serves one request at a time, in the order that they came.
import ./clocks { PlayedTime }
import ./layout { Layout, Piece, Place }

pub type Delay = Duration where 0s <= it <= 24h
pub type Period = Duration where 0s < it <= 24h

pub data Timing { seek: Delay, transfer: Period }

// The work that a disk does because of a failure, and wouldn't have done otherwise.
pub data ExtraLoad { reads: Int = 0, busy: Duration = 0s }

type Drive {
  free_at: PlayedTime = 0s,
  head: Int = 0,  // the slot that comes under the head next
  extra: ExtraLoad = ExtraLoad {},
}

pub type Drives {
  timing: Timing,
  drives: List<Drive>,
  // When the latest write to each place ends.
  pub readonly written_at: ProofOnly<SpecMap<Place, PlayedTime>> = proof_only(SpecMap()),
}

// Whether each of the disk's slots below `end` has been written by that time.
pub spec fn Drives.has_written(self, disk: Int, end: Int, time: PlayedTime) -> Bool {
  every place: Place {
    if place.disk == disk and 0 <= place.slot < end {
      @written_at.get(place) is some(done_at) and done_at <= time
    }
  }
}

pub fn Drives.new(count: Size, timing: Timing) -> Drives {
  Drives { timing, drives: List.filled(count, Drive {}) }
}

// Queues a read or a write of one slot, and returns when it will be done.
pub fn Drives.access(edit self, place: Place, now: PlayedTime) -> PlayedTime {
  edit drive = @drives[place.disk]
  drive.free_at = max(drive.free_at, now) + @timing.service_time(drive.head, place.slot)
  drive.head = place.slot + 1
  drive.free_at
}

// Queues a write of one slot, and returns when it will be done.
pub fn Drives.write(edit self, place: Place, now: PlayedTime) -> PlayedTime {
  done_at = @access(place, now)
  @written_at = proof_only(@written_at.with_entry(place, done_at))
  done_at
}

// Queues reads of the other pieces of a stripe, and returns when the last will be done.
pub fn Drives.read_rest_of_stripe(
  edit self,
  layout: Layout,
  piece: Piece,
  now: PlayedTime,
) -> PlayedTime {
  claim result >= now

  var done = now
  for position in 0..layout.width {
    if position == piece.position { continue }
    place = layout.place(Piece { stripe: piece.stripe, position })
    edit drive = @drives[place.disk]
    drive.extra.reads += 1
    drive.extra.busy += @timing.service_time(drive.head, place.slot)
    done = max(done, @access(place, now))
  }

  done
}

// Queues a flush of the disk's cache, which costs a seek, and returns when it will be done.
pub fn Drives.flush(edit self, disk: Int, now: PlayedTime) -> PlayedTime {
  edit drive = @drives[disk]
  drive.free_at = max(drive.free_at, now) + @timing.seek
  drive.free_at
}

// Returns when every request so far will be done.
pub fn Drives.idle_at(self) -> PlayedTime { @drives.map(drive => drive.free_at).max() else 0s }

pub fn Drives.extra_loads(self) -> List<ExtraLoad> { @drives.map(drive => drive.extra) }

// A slot that's just ahead is reached by letting the ones before it pass, if that beats a seek.
fn Timing.service_time(self, head: Int, slot: Int) -> Duration {
  positioning = if slot >= head { min(@seek, @transfer * (slot - head)) } else { @seek }
  positioning + @transfer
}
