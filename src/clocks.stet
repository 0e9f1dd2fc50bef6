// A run has two clocks, which both start at the first failure. They agree until part of a long wait
// for the second failure is skipped, which moves only the elapsed one.

// The streams, the disks and the rebuilds go by this clock, so they don't notice a skip.
pub type PlayedTime = Duration

// The times that the user gives and reads are on this clock, which includes what was skipped.
pub type ElapsedTime = Duration

// A Duration stops growing after some 36,500 years, so a time that's later than this may be wrong.
pub const max_years = 36_000
pub const end_of_clock: Duration = 24h * 365 * max_years

pub type Clocks { pub readonly played: PlayedTime, pub readonly skipped: Duration }

pub fn Clocks.new() -> Clocks { Clocks { played: 0s, skipped: 0s } }

pub fn Clocks.play_to(edit self, time: PlayedTime) { @played = time }

pub fn Clocks.skip_to(edit self, time: ElapsedTime) { @skipped = time - @played }

// These two convert a time that isn't before the latest skip.
pub fn Clocks.to_elapsed(self, time: PlayedTime) -> ElapsedTime { time + @skipped }

pub fn Clocks.to_played(self, time: ElapsedTime) -> PlayedTime { time - @skipped }

test "a skip moves only the elapsed clock" {
  var clocks = Clocks()
  clocks.play_to(1h)
  expect clocks.to_elapsed(clocks.played) == 1h

  clocks.skip_to(10h)
  expect clocks.played == 1h and clocks.skipped == 9h
  expect clocks.to_elapsed(2h) == 11h and clocks.to_played(11h) == 2h
}
