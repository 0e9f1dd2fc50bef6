// These test how options become a scenario. The tests of whole commands are in commands/, by
// subject, and share the first two helpers.
import server/scenarios

// Runs the real main on a simulated machine.
pub fn with_tool(scene: fn()) { scenarios.run(main, autostart: false, scene) }

pub fn between(text: Str, start: Str, end: Str) -> Text {
  rest = text.cut_text(start).1 else panic("the text has the start")
  rest.cut_text(end).0
}

fn scenario_of(arguments: Str, width: Int = 3) -> Scenario {
  words = "simulate 7 {width} {arguments}"
  command = cli.parse<Command>("decluster", words.words().list())
  :simulate(disks, _, options) = command else panic("it's a simulation")
  scenario_for(options.request(disks, width))
}

fn trials_of(arguments: Str) -> Trials {
  words = "plan 7 3 {arguments}"
  command = cli.parse<Command>("decluster", words.words().list())
  :plan(disks, width, options) = command else panic("it's a plan")
  request = options.request(disks, width)
  Trials { base: prepare(request).scenario, count: request.trials }
}

test "every option reaches the simulation" {
  arguments = "--stripes 11 --fail 6 --second 5 --after 12s --interruptions 13 --pause 14s "
    + "--checkpoint 15 --batch 16 --rate 17 --streams 18 --block-time 19s --buffer 20ms "
    + "--seek 21ms --transfer 22ms --seed 23 --all"
  expect scenario_of(arguments) == Scenario {
    stripes: 11,
    timing: Timing { seek: 21ms, transfer: 22ms },
    station: Station { streams: 18, block_time: 19s, buffer: 20ms, seed: 23 },
    policy: Policy { batch: 16, rate: 17, checkpoint_every: 15, interruptions: 13, pause: 14s },
    failed_disk: 6,
    second_failure: Failure { disk: 5, at: 12s },
    max_listed: Int.max_value(),
  }
}

test "a plan's trial is the simulation with its disk and seed, by default or with every option" {
  options = each(
    "",
    "--stripes 11 --interruptions 13 --pause 14s --checkpoint 15 --streams 18 --block-time 19s "
      + "--buffer 20ms --seek 21ms --transfer 22ms",
  )
  expect trials_of(options) == Trials { base: scenario_of(options), count: 7 }
  expect trials_of("{options} --seed -4 --trials 1000000").scenario(9, 7)
    == scenario_of("{options} --fail 2 --seed 5")
}

test "at every width, the stripes are allowed up to 500 million pieces and no further" {
  width = each(2..=256)
  most = 500_000_000 / width
  expect scenario_of("--stripes {most}", width).stripes == most
  expect scenario_of("--stripes {most + 1}", width) fails cli.Error { .. }
}

test "for any disks, a capacity is allowed up to 500 million pieces and no further" {
  disks = each(3..=256)
  most = 500_000_000 / disks
  expect capacity_for("1", disks) == 1 and capacity_for("{most}", disks) == most
  expect capacity_for("{most + 1}", disks) fails cli.Error { .. }
}
