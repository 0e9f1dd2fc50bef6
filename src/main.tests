// These tests run the real main on a simulated machine.
import server/scenarios { CommandResult, run_command }

fn with_tool(scene: fn()) { scenarios.run(main, autostart: false, scene) }

test "a design is printed with its blocks" with scenarios {
  stdout = """
    Design for 3 disks and width 2: every set of disks.
    It has 3 blocks. Each disk is in 2, and each pair of disks in 1.
    0 1
    1 2
    0 2

    """
  with_tool(() => {
    expect run_command("design 3 2 --blocks") == CommandResult { stdout }
  })
}

test "a size with no design exits with 1, and suggests others" with scenarios {
  stderr = """
    decluster: found no design for 5 disks and width 5, since a stripe has to leave some disk out.
    Nearby sizes that work:
      5 disks and width 4 (5 blocks)
      6 disks and width 5 (6 blocks)

    """
  with_tool(() => {
    expect run_command("design 5 5") == CommandResult { exit_code: 1, stderr }
  })
}

test "a size that's out of range exits with 2" with scenarios {
  with_tool(() => {
    for size in ["2 2", "257 4", "7 1", "7 257", "7", "seven 3"] {
      result = run_command("design {size}")
      expect result.exit_code == 2 and result.stdout == ""
    }
  })
}

test "a simulation is reported for both layouts" with scenarios {
  arguments = "simulate 7 3 --stripes 700 --fail 3 --interruptions 1 --pause 1s --checkpoint 100 "
    + "--streams 8 --block-time 1s --buffer 280ms"
  stdout = """
    Design for 7 disks and width 3: a projective plane.
    It has 7 blocks. Each disk is in 3, and each pair of disks in 1.
    Declustered: each pair of disks shares 100 stripes.
    Conventional: 2 groups of 3 disks, and 1 left idle.
    Disk 3 fails, with 8 streams playing. A rebuild meets 1 interruption.

                                 declustered  conventional
    Stripes                              700           700
    Time to rebuild disk 3            4.480s        5.114s
    Pieces rebuilt again                  50            75
    Survivors with extra load         6 of 6        2 of 6
    Busiest one's extra time           42.1%         54.3%
    Audio reads                           35            40
    Late audio reads                       0             0
    Late with no failure                   0             0
    Reads of lost audio                    0             0
    Stripes lost                           0             0
    Blocks lost                            0             0
    Blocks read back as written        1,400         1,400

              declustered              conventional
    Survivor  extra reads  extra time   extra reads  extra time
           0          131       40.8%             0        0.0%
           1          131       40.9%             0        0.0%
           2          135       42.0%             0        0.0%
           4          130       40.4%           447       53.8%
           5          135       42.1%           447       54.3%
           6          130       40.6%          idle           -

    Declustered: the music keeps playing.

    Conventional: the music keeps playing.

    """
  with_tool(() => { expect run_command(arguments) == CommandResult { stdout } })
}

test "--all lists every lost stripe, and a short list says how many it leaves out" with scenarios {
  // The two disks share a seventh of the design's stripes, and a group that has half of the others.
  arguments = "simulate 7 3 --stripes 70 --second 1 --after 0s"
  with_tool(() => {
    full = run_command("{arguments} --all").stdout
    expect full.count(" is lost.") == 10 + 35 and not full.contains("--all")
    expect full.contains("Declustered: 10 stripes are lost.\n")
    expect full.contains("Conventional: 35 stripes are lost.\n  Stripe 0 is lost.\n  Stripe 2 is")

    short = run_command(arguments).stdout
    expect short.count(" is lost.") == 5 + 5
    expect short.contains("--all lists 5 more.") and short.contains("--all lists 30 more.")
  })
}

test "the report says whether the second failure came too soon" with scenarios {
  with_tool(() => {
    for (after, expected) in [("1s", "yes yes"), ("1h", "no no")] {
      report = run_command("simulate 7 3 --stripes 70 --second 1 --after {after}").stdout
      expect report.words().list().join(" ").contains("Disk 1 fails during that {expected}")
    }
  })
}

test "options that make no sense exit with 2, and say why" with scenarios {
  cases = [
    ("--fail 7", "--fail is past the last disk"),
    ("--second 7 --after 1s", "--second is past the last disk"),
    ("--second 0 --after 1s", "--second is the disk that has already failed"),
    ("--second 1", "--second and --after go together"),
    ("--after 1s", "--second and --after go together"),
    ("--second 1 --after=-1s", "--after"),
    ("--stripes 0", "--stripes"),
    ("--rate 0", "--rate"),
    ("--block-time 0s", "--block-time"),
  ]
  with_tool(() => {
    for (options, message) in cases {
      result = run_command("simulate 7 3 {options}")
      expect result.exit_code == 2 and result.stdout == "" and result.stderr.contains(message)
    }
  })
}
