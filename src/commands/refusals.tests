// The command lines that simulate and plan refuse.
import server/scenarios { run_command }
import ../main { with_tool }

test "of several mistakes, the one that's checked first is named" with scenarios {
  // There's no design for 36 disks and width 18, or for 5 and 5.
  late_seed = "--seed {Int.max_value()}"
  cases: List<(Text, Int, Text)> = [
    ("simulate 36 18 --second 1 --capacity 0", 2, "--second and --after go together"),
    ("simulate 36 18 --fail 36 --capacity 0", 2, "13888888"),
    ("simulate 36 18 --fail 36 --capacity 1", 2, "--fail is past"),
    ("simulate 36 18 --fail 36 --second 37 --after 0s", 2, "--fail is past"),
    ("simulate 36 18 --second 36 --after 0s --stripes 27777778", 2, "--second is past"),
    ("plan 36 18 {late_seed} --capacity 0", 2, "13888888"),
    ("plan 36 18 {late_seed} --stripes 27777778", 2, "--stripes must be"),
    ("plan 36 18 {late_seed} --capacity 1", 2, "--seed must be"),
    ("plan 5 5 --capacity 1", 1, "Nearby"),
  ]
  with_tool(() => {
    for (arguments, exit_code, message) in cases {
      result = run_command(arguments)
      expect result.exit_code == exit_code and result.stdout == ""
      expect result.stderr.contains(message)
    }
  })
}

test "options that make no sense exit with 2, and say why" with scenarios {
  cases = [
    ("--fail 7", "--fail is past the last disk"),
    ("--second 7 --after 1s", "--second is past the last disk"),
    ("--second 0 --after 1s", "--second is the disk that has already failed"),
    ("--second 1", "--second and --after go together"),
    ("--after 1s", "--second and --after go together"),
    ("--second 1 --after=-1s", "--after"),
    ("--stripes 0", "--stripes"),
    ("--rate 0", "--rate"),
    ("--block-time 0s", "--block-time"),
  ]
  with_tool(() => {
    for (options, message) in cases {
      result = run_command("simulate 7 3 {options}")
      expect result.exit_code == 2 and result.stdout == "" and result.stderr.contains(message)
    }
  })
}

test "a run that's too large is refused before a design is sought, with the most it can be"
    with scenarios {
  // There's no design for 36 disks and width 18.
  cases = [
    ("36 18 --stripes 1000000000", "27777777"),
    ("36 6 --stripes 83333334", "83333333"),
    ("36 6 --stripes 1000000001", "83333333"),
    ("36 6 --stripes {Int.max_value()}", "83333333"),
  ]
  with_tool(() => {
    for (arguments, most) in cases {
      result = run_command("simulate {arguments}")
      expect result.exit_code == 2 and result.stdout == "" and result.stderr.contains(" {most} ")
    }
  })
}

test "a plan refuses a bad option with exit 2, and names it" with scenarios {
  var cases: List<(Text, Text)> = [
    ("--batch 8", "--batch."),
    ("--rate 8", "--rate."),
    ("--fail 0", "--fail"),
    ("--second 1", "--second"),
    ("--after 1s", "--after"),
    ("--all", "--all"),
    ("--trials 0", "--trials"),
    ("--trials 1000001", "--trials"),
    ("--margin 24h1us", "--margin"),
    ("--margin=-1us", "--margin"),
    ("--seed {Int.max_value() - 5}", "--seed"),
    ("--seed {Int.max_value()} --trials 2", "--seed"),
  ]
  for list in ["", "8,0", ",8", "8,", "8,,16", "8;16", "8,x", "-8", "1.5", "8,1000000001"] {
    for option in ["--batches", "--rates"] { cases.push(("{option}={list}", option)) }
  }

  with_tool(() => {
    for (options, name) in cases {
      result = run_command("plan 7 3 --stripes 70 {options}")
      expect result.exit_code == 2 and result.stdout == "" and result.stderr.contains(name)
    }
  })
}

test "a plan answers as simulate does when that refuses, or has no design" with scenarios {
  cases = [
    ("36 6 --stripes 83333334", 2),
    ("36 18 --stripes 1000000000", 2),
    ("36 18", 1),
    ("36 18 --capacity 13888888", 1),
    ("5 5", 1),
    ("2 2", 2),
    ("7 3 --stripes 0", 2),
    ("7 3 --interruptions 1000000001", 2),
    ("7 3 --pause 25h", 2),
    ("7 3 --checkpoint 0", 2),
    ("7 3 --streams 1000001", 2),
    ("7 3 --block-time 0s", 2),
    ("7 3 --buffer 25h", 2),
    ("7 3 --seek 25h", 2),
    ("7 3 --transfer 0s", 2),
    ("7 3 --seed 9223372036854775808", 2),
  ]
  with_tool(() => {
    for (arguments, exit_code) in cases {
      result = run_command("plan {arguments}")
      expect result == run_command("simulate {arguments}") and result.exit_code == exit_code
    }
  })
}

fn expect_capacity_refused(arguments: Str, reason: Str) {
  result = run_command("simulate {arguments}")
  expect result.exit_code == 2 and result.stdout == ""
  expect result.stderr.contains("--capacity") and result.stderr.contains(reason)
  expect run_command("plan {arguments}") == result
}

test "a capacity that's out of range is refused before a design is sought, with the most it can be"
    with scenarios {
  // There's no design for 36 disks and width 18.
  with_tool(() => {
    for capacity in [
      "13888889",
      "{Int.max_value()}",
      "99999999999999999999",
      "0",
      "-1",
      "1.5",
      "x",
    ] {
      expect_capacity_refused("36 18 --capacity {capacity}", " 13888888 ")
    }

    expect_capacity_refused("7 3 --capacity 0", " 71428571 ")
    for size in ["36 18 --capacity 13888888", "3 256 --capacity 1"] {
      expect run_command("simulate {size}").exit_code == 1
    }
  })
}

test "a capacity that's too small for one repeat is refused, with the least it can be"
    with scenarios {
  with_tool(() => {
    expect_capacity_refused("13 4 --capacity 1", "at least 4 ")
    expect_capacity_refused("13 4 --capacity 3", "at least 4 ")
    expect_capacity_refused("36 6 --capacity 34", "at least 35 ")
  })
}

test "--capacity is refused with --stripes, whatever their values" with scenarios {
  with_tool(() => {
    for stripes in ["1000000", "70", "0", "-1", "1000000000", "99999999999999999999", "x"] {
      for capacity in ["30", "0"] {
        expect_capacity_refused("7 3 --capacity {capacity} --stripes {stripes}", "together")
        expect_capacity_refused("36 18 --stripes={stripes} --capacity={capacity}", "together")
      }
    }
  })
}
