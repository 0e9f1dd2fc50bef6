// The station's live playout. Each stream plays consecutive blocks of audio, and asks for each a
// little before it's needed.
import random
import ./array { Array, one_failure_loses_nothing }
import ./audio
import ./clocks { Clocks, ElapsedTime, PlayedTime, end_of_clock }
import ./drives { Delay, Drives, Period }

pub type StreamCount = Int where 1 <= it <= 1_000_000

pub data Station {
  streams: StreamCount,
  block_time: Period,  // how long a block plays for
  buffer: Delay,       // how long before it's needed a block is asked for
  seed: Int,           // chooses where and when each stream starts
}

// `needed_at` includes any time that was skipped before the read was asked for.
pub data LateRead { stream: Int, needed_at: ElapsedTime, late_by: Duration }

pub data Tally {
  reads: Int = 0,
  missing: Int = 0,  // reads of audio that's lost
  late: Int = 0,
  longest_gap: Duration = 0s,
  // The least time by which a read arrived before it was needed. It's negative if one was late, and
  // none until one has arrived.
  least_slack: Duration? = none,
  first_late: List<LateRead> = [],  // in the order that they were asked for
}

// A stream's next read.
data Request { stream: Int, block: Int, asked_at: PlayedTime, needed_at: PlayedTime }
  where asked_at <= needed_at <= asked_at + 24h

pub type Playout {
  station: Station,
  library_blocks: Int,  // After the last of these, a stream goes back to the first.
  max_listed: Int,      // An overloaded array can have too many late reads to keep.
  requests: Heap<Request>,
  pub readonly tally: Tally = Tally {},
  history: ProofOnly<List<Read>> = proof_only([]),
}
  // No stream is dropped, and the earliest request is served first.
  claim @requests.size == @station.streams and is_heap(@requests.items(), is_earlier)

  // Every read is counted, and so is each that's late or lost.
  claim @tally.reads == @history.size
  claim @tally.late == @history.count(read => is_late(read))
  claim @tally.missing == @history.count(read => read.arrived_at is none)
  claim @tally.first_late.size == min(@tally.late, max(@max_listed, 0))

  // There's a least slack once a read has arrived, and it's negative once one is late.
  claim (@tally.least_slack is none) == (@tally.reads == @tally.missing)
  claim (@tally.late > 0) == (@tally.least_slack is some(least) and least < 0s)

  // The least slack is some read's, and no read has less.
  claim if @tally.least_slack is some(least) {
    any made in @history { slack_of(made) == least }
  }
  claim every made in @history {
    if slack_of(made) is some(slack) { @tally.least_slack is some(least) and least <= slack }
  }

// A read that has been made. One of lost audio never arrives.
data Read { needed_at: PlayedTime, arrived_at: PlayedTime? }

spec fn is_late(made: Read) -> Bool { made.arrived_at is some(time) and time > made.needed_at }

spec fn slack_of(made: Read) -> Duration? { made.needed_at - try made.arrived_at }

pub fn Playout.new(station: Station, library_blocks: Int, max_listed: Int = 0) -> Playout {
  require library_blocks > 0

  var rng = random.new(station.seed), requests = Heap<Request>()
  for stream in 0..station.streams {
    block = rng.below(library_blocks)
    asked_at = rng.below(station.block_time.micros()) * 1us
    requests.push(
      Request { stream, block, asked_at, needed_at: asked_at + station.buffer },
      is_earlier,
    )
  }

  Playout { station, library_blocks, max_listed, requests }
}

// Makes every read that's asked for before `end`, or until the clock runs out.
pub fn Playout.run_until(
  edit self,
  end: PlayedTime,
  clocks: Clocks,
  array: Array,
  edit drives: Drives,
) {
  claim every request in @requests.items() { request.asked_at >= min(end, end_of_clock) }
  claim @tally.reads == old @tally.reads + fetch.calls.size
  claim if array.lacks_one_disk_at_most() { @tally.missing == old @tally.missing }

  while @requests.peek() is some(request) and request.asked_at < min(end, end_of_clock) {
    decreases @requests.items().sum(waiting => time_left(waiting))

    next = @serve(copy request, clocks, array, edit drives)
    @requests.replace_first(next, is_earlier)
  }
}

spec fn time_left(request: Request) -> Int {
  max((end_of_clock + 24h).micros() - request.needed_at.micros(), 0)
}

// Returns the stream's next request.
fn Playout.serve(
  edit self,
  request: Request,
  clocks: Clocks,
  array: Array,
  edit drives: Drives,
) -> Request {
  claim fetch.calls.size == 1
  claim every fetch(asked, _, _) returned arrived_at {
    @history == old @history + [Read { needed_at: asked.needed_at, arrived_at }]
  }

  @tally.reads += 1
  fetched_at = fetch(request, array, edit drives)
  @history = proof_only(@history + [Read { needed_at: request.needed_at, arrived_at: fetched_at }])
  if fetched_at is some(time) {
    slack = request.needed_at - time
    @tally.least_slack = min(@tally.least_slack else slack, slack)
  } else {
    @tally.missing += 1
  }

  // Lost audio is known to be lost at once, and silence plays in its place.
  arrived_at = fetched_at else request.asked_at
  if arrived_at > request.needed_at {
    late_by = arrived_at - request.needed_at
    @tally.late += 1
    @tally.longest_gap = max(@tally.longest_gap, late_by)
    if @tally.first_late.size < @max_listed {
      @tally.first_late.push(LateRead {
        stream: request.stream,
        needed_at: clocks.to_elapsed(request.needed_at),
        late_by,
      })
    }
  }

  // A late block is dead air, and then the stream plays on. It has one read under way at a time.
  needed_at = max(request.needed_at, arrived_at) + @station.block_time
  Request {
    stream: request.stream,
    block: (request.block + 1) % @library_blocks,
    asked_at: max(needed_at - @station.buffer, arrived_at),
    needed_at,
  }
}

// Returns when the block arrives, or none if it's lost.
fn fetch(request: Request, array: Array, edit drives: Drives) -> PlayedTime? {
  claim if array.lacks_one_disk_at_most() { result is not none }

  piece = array.layout.piece_of_block(request.block)
  prove every failed: Int {
    if array.is_whole_except(failed) { not array.lacks_two(piece.stripe) }
  } by {
    // Parity makes up for whichever disk it is.
    one_failure_loses_nothing(array, failed, piece.stripe)
  }

  bits = try array.read(piece)
  if bits != audio.block(request.block) { panic("a read returned the wrong audio") }

  place = array.layout.place(piece)
  if array.holds(place) {
    drives.access(place, request.asked_at)
  } else {
    drives.read_rest_of_stripe(array.layout, piece, request.asked_at)
  }
}

fn is_earlier(a: Request, b: Request) -> Bool { (a.asked_at, a.stream) < (b.asked_at, b.stream) }
