// What a run is given: its size, the disks, the station, the throttle and the failures.
import ./clocks { ElapsedTime }
import ./drives { Delay, Timing }
import ./layout { StripeCount }
import ./playout { Station }
import ./rebuild { Policy }

pub data Failure { disk: Int, at: ElapsedTime }

pub data Scenario {
  stripes: StripeCount,
  timing: Timing,
  station: Station,
  policy: Policy,
  failed_disk: Int,  // It fails at time 0.
  second_failure: Failure? = none,
  // How long the station plays on between the first rebuild and a later failure. Tests shorten it.
  max_played_wait: Delay = 1h,
  max_listed: Int,  // late reads to keep the details of
} where second_failure?.disk != failed_disk
