// What a second failure loses, and how it's reported. The whole reports come last.
import server/scenarios { CommandResult, run_command }
import ../main { with_tool }

fn expect_row(report: Str, row: Str) {
  expect report.lines().map(line => line.words().list().join(" ")).has(row)
}

test "the report says whether the second failure came too soon" with scenarios {
  with_tool(() => {
    for (after, expected) in [("1s", "yes yes"), ("1h", "no no")] {
      report = run_command("simulate 7 3 --stripes 70 --second 1 --after {after}").stdout
      expect report.words().list().join(" ").contains("Disk 1 fails during that {expected}")
    }
  })
}

test "--all lists every lost stripe, and a short list says how many it leaves out" with scenarios {
  // The two disks share a seventh of the design's stripes, and a group that has half of the others.
  arguments = "simulate 7 3 --stripes 70 --second 1 --after 0s"
  with_tool(() => {
    full = run_command("{arguments} --all").stdout
    expect full.count(" is lost.") == 10 + 35 and not full.contains("--all")
    expect full.contains("Declustered: 10 stripes are lost.\n")
    expect full.contains("Conventional: 35 stripes are lost.\n  Stripe 0 is lost.\n  Stripe 2 is")

    short = run_command(arguments).stdout
    expect short.count(" is lost.") == 5 + 5
    expect short.contains("--all lists 5 more.") and short.contains("--all lists 30 more.")
  })
}

test "a piece that's lost isn't said to be rebuilt again" with scenarios {
  // Both disks of the only mirror fail at once, so the groups have nothing to rebuild from.
  with_tool(() => {
    report = run_command("simulate 3 2 --stripes 300 --second 1 --after 0s").stdout
    expect_row(report, "Stripes lost 100 300")
    expect_row(report, "Pieces rebuilt again 300 0")
  })
}

test "a disk that survives only the first failure still has its extra load reported"
    with scenarios {
  // In the groups, disk 1 alone rebuilds its mirror, and later disk 0's spare alone rebuilds it.
  arguments = "simulate 4 2 --stripes 600 --second 1 --after 10h --interruptions 0 --streams 1 "
    + "--block-time 24h"
  with_tool(() => {
    report = run_command(arguments).stdout
    rows = report.lines().map(line => line.words().list())
    for disk in ["0", "1"] {
      expect rows.any(row => row.first() == disk and row.get(row.size - 2) == "300")
    }

    expect_row(report, "Survivors with extra load 4 of 4 2 of 4")
  })
}

test "a second disk that the groups don't use is shown as idle, and not as rebuilt" with scenarios {
  // Disk 6 takes disk 5's place in the last group, since it's the first to fail.
  with_tool(() => {
    report = run_command("simulate 7 3 --stripes 70 --fail 6 --second 5 --after 0s").stdout
    row = report.lines().first_where(line => line.starts_with("Time to rebuild disk 5"))
    expect row?.words().last() == "idle"
  })
}

// The group loses every stripe at once, and with free seeks its rebuilds take no time.
const instant_loss = "simulate 3 2 --stripes 3 --second 1 --after 0s --seek 0s --interruptions 0"

test "a run that takes no time has no extra time" with scenarios {
  with_tool(
    () => expect_row(run_command(instant_loss).stdout, "Busiest one's extra time 50.0% 0.0%")
  )
}

test "a second failure in a rebuild's last instant comes during it" with scenarios {
  with_tool(() => {
    report = run_command(instant_loss).stdout
    expect_row(report, "Stripes lost 1 3")
    expect_row(report, "Disk 1 fails during that yes yes")
  })
}

test "a report with late reads and lost stripes has each figure in its own row" with scenarios {
  arguments = "simulate 6 3 --stripes 300 --second 2 --after 1s --interruptions 2 --pause 100ms "
    + "--checkpoint 20 --streams 20 --block-time 500ms --buffer 20ms"
  stdout = """
    Design for 6 disks and width 3: a difference family.
    It has 10 blocks. Each disk is in 5, and each pair of disks in 2.
    Declustered: each pair of disks shares 60 stripes.
    Conventional: 2 groups of 3 disks.
    Disk 0 fails, and disk 2 fails 1.000s later, with 20 streams playing. A rebuild meets 2 interruptions.

                                 declustered  conventional
    Stripes                              300           300
    Time to rebuild disk 0            2.556s        2.416s
    Disk 2 fails during that             yes           yes
    Time to rebuild disk 2            3.992s        3.824s
    Pieces rebuilt again                  26            13
    Survivors with extra load         6 of 6        3 of 6
    Busiest one's extra time           44.8%         26.3%
    Audio reads                          195           190
    Late audio reads                      65            17
    Late with no failure                   5             1
    Reads of lost audio                   14            33
    Stripes lost                          44           107
    Blocks lost                           59           143
    Blocks read back as written          541           457

              declustered              conventional
    Survivor  extra reads  extra time   extra reads  extra time
           0           16        3.2%            47        6.3%
           1          211       43.6%           197       26.3%
           2           57       11.5%           150       20.0%
           3          145       38.1%             0        0.0%
           4          144       37.8%             0        0.0%
           5          215       44.8%             0        0.0%

    Declustered: the music stops 65 times, for up to 232.014ms, and 44 stripes are lost.
      At 51.887ms, stream 9 waits 202.113ms.
      At 91.786ms, stream 2 waits 162.214ms.
      At 125.97ms, stream 12 waits 80.03ms.
      At 137.913ms, stream 17 waits 130.087ms.
      At 194.883ms, stream 11 waits 87.117ms.
      --all lists 60 more.
      Stripe 86 is lost.
      Stripe 87 is lost.
      Stripe 96 is lost.
      Stripe 97 is lost.
      Stripe 106 is lost.
      --all lists 39 more.

    Conventional: the music stops 17 times, for up to 271.391ms, and 107 stripes are lost.
      At 137.913ms, stream 17 waits 164.087ms.
      At 215.664ms, stream 1 waits 100.336ms.
      At 217.467ms, stream 16 waits 112.533ms.
      At 265.679ms, stream 8 waits 64.321ms.
      At 268.236ms, stream 10 waits 75.764ms.
      --all lists 12 more.
      Stripe 86 is lost.
      Stripe 88 is lost.
      Stripe 90 is lost.
      Stripe 92 is lost.
      Stripe 94 is lost.
      --all lists 102 more.

    """
  with_tool(() => { expect run_command(arguments) == CommandResult { stdout } })
}

test "a second failure loses the stripes that a slow spare hasn't reached" with scenarios {
  arguments = "simulate 13 4 --capacity 400 --batch 500 --checkpoint 1 --interruptions 0 "
    + "--buffer 10s --second 1 --after 3s"
  stdout = """
    Design for 13 disks and width 4: a projective plane.
    It has 13 blocks. Each disk is in 4, and each pair of disks in 1.
    Capacity is 400. The fullest disk holds 400 declustered, and 434 conventional.
    Declustered: each pair of disks shares 100 stripes.
    Conventional: 3 groups of 4 disks, and 1 left idle.
    Disk 0 fails, and disk 1 fails 3.000s later, with 32 streams playing. A rebuild meets 0 interruptions.

                                 declustered  conventional
    Stripes                            1,300         1,302
    Time to rebuild disk 0            5.644s        4.776s
    Disk 1 fails during that             yes           yes
    Time to rebuild disk 1            8.266s        6.554s
    Pieces rebuilt again                   0             0
    Survivors with extra load       13 of 13       4 of 13
    Busiest one's extra time           25.4%         41.2%
    Audio reads                           58            51
    Late audio reads                       0             0
    Late with no failure                   0             0
    Reads of lost audio                    0             1
    Stripes lost                          46           220
    Blocks lost                           68           330
    Blocks read back as written        3,832         3,576

              declustered              conventional
    Survivor  extra reads  extra time   extra reads  extra time
           0           54        6.7%           215       13.7%
           1          100       12.4%           436       27.5%
           2          201       25.0%           651       41.2%
           3          154       19.1%           651       41.2%
           4          202       25.1%             0        0.0%
           5          202       25.1%             0        0.0%
           6          200       24.8%             0        0.0%
           7          204       25.4%             0        0.0%
           8          201       25.0%             0        0.0%
           9          154       19.1%             0        0.0%
          10          200       24.8%             0        0.0%
          11          202       25.0%             0        0.0%
          12          203       25.2%          idle           -

    Declustered: 46 stripes are lost.
      Stripe 704 is lost.
      Stripe 717 is lost.
      Stripe 730 is lost.
      Stripe 743 is lost.
      Stripe 756 is lost.
      --all lists 41 more.

    Conventional: 220 stripes are lost.
      Stripe 642 is lost.
      Stripe 645 is lost.
      Stripe 648 is lost.
      Stripe 651 is lost.
      Stripe 654 is lost.
      --all lists 215 more.

    """
  with_tool(() => { expect run_command(arguments) == CommandResult { stdout } })
}

test "a second failure just as a write ends comes before the next piece" with scenarios {
  arguments = "simulate 3 2 --capacity 10 --streams 1 --block-time 24h --interruptions 0 "
    + "--batch 15 --checkpoint 1 --second 1 --after 34ms --all"
  stdout = """
    Design for 3 disks and width 2: every set of disks.
    It has 3 blocks. Each disk is in 2, and each pair of disks in 1.
    Capacity is 10. The fullest disk holds 10 declustered, and 15 conventional.
    Declustered: each pair of disks shares 5 stripes.
    Conventional: 1 group of 2 disks, and 1 left idle.
    Disk 0 fails, and disk 1 fails 34ms later, with 1 stream playing. A rebuild meets 0 interruptions.

                                 declustered  conventional
    Stripes                               15            15
    Time to rebuild disk 0             146ms         138ms
    Disk 1 fails during that             yes           yes
    Time to rebuild disk 1             274ms         258ms
    Pieces rebuilt again                   0             0
    Survivors with extra load         3 of 3        2 of 3
    Busiest one's extra time           37.7%         30.8%
    Audio reads                            0             0
    Late audio reads                       0             0
    Late with no failure                   0             0
    Reads of lost audio                    0             0
    Stripes lost                           4            13
    Blocks lost                            4            13
    Blocks read back as written           11             2

              declustered              conventional
    Survivor  extra reads  extra time   extra reads  extra time
           0            1        4.5%             2        6.8%
           1            5       17.5%            15       30.8%
           2           10       37.7%          idle           -

    Declustered: 4 stripes are lost.
      Stripe 3 is lost.
      Stripe 6 is lost.
      Stripe 9 is lost.
      Stripe 12 is lost.

    Conventional: 13 stripes are lost.
      Stripe 2 is lost.
      Stripe 3 is lost.
      Stripe 4 is lost.
      Stripe 5 is lost.
      Stripe 6 is lost.
      Stripe 7 is lost.
      Stripe 8 is lost.
      Stripe 9 is lost.
      Stripe 10 is lost.
      Stripe 11 is lost.
      Stripe 12 is lost.
      Stripe 13 is lost.
      Stripe 14 is lost.

    """
  with_tool(() => { expect run_command(arguments) == CommandResult { stdout } })
}

test "a second failure can miss the groups altogether" with scenarios {
  arguments = "simulate 7 3 --stripes 70 --fail 6 --second 5 --after 0s"
  stdout = """
    Design for 7 disks and width 3: a projective plane.
    It has 7 blocks. Each disk is in 3, and each pair of disks in 1.
    Declustered: each pair of disks shares 10 stripes.
    Conventional: 2 groups of 3 disks, and 1 left idle.
    Disk 6 fails, and disk 5 fails 0s later, with 32 streams playing. A rebuild meets 3 interruptions.

                                 declustered  conventional
    Stripes                               70            70
    Time to rebuild disk 6             1m30s         1m30s
    Disk 5 fails during that             yes           yes
    Time to rebuild disk 5             3m00s          idle
    Pieces rebuilt again                  56            51
    Survivors with extra load         4 of 5        2 of 5
    Busiest one's extra time            1.2%          2.2%
    Audio reads                          963           482
    Late audio reads                       0             0
    Late with no failure                   0             0
    Reads of lost audio                   93             0
    Stripes lost                          10             0
    Blocks lost                           14             0
    Blocks read back as written          126           140

              declustered              conventional
    Survivor  extra reads  extra time   extra reads  extra time
           0          152        1.2%             0        0.0%
           1            0        0.0%             0        0.0%
           2          141        1.1%             0        0.0%
           3          143        1.1%           223        2.2%
           4          154        1.2%           223        2.2%

    Declustered: 10 stripes are lost.
      Stripe 0 is lost.
      Stripe 7 is lost.
      Stripe 14 is lost.
      Stripe 21 is lost.
      Stripe 28 is lost.
      --all lists 5 more.

    Conventional: the music keeps playing.

    """
  with_tool(() => { expect run_command(arguments) == CommandResult { stdout } })
}
