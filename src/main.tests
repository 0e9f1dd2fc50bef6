// These tests run the real main on a simulated machine.
import server/scenarios { CommandResult, run_command }

fn with_tool(scene: fn()) { scenarios.run(main, autostart: false, scene) }

test "a design is printed with its blocks" with scenarios {
  stdout = """
    Design for 3 disks and width 2: every set of disks.
    It has 3 blocks. Each disk is in 2, and each pair of disks in 1.
    0 1
    1 2
    0 2

    """
  with_tool(() => {
    expect run_command("design 3 2 --blocks") == CommandResult { stdout }
  })
}

test "a design's summary names its family" with scenarios {
  cases = [
    ("9 3", "an orbit in a finite field"),
    ("7 4", "the complement of a projective plane"),
    ("38 18", "an orbit on a projective line"),
  ]
  with_tool(() => {
    for (size, family) in cases {
      expect run_command("design {size}").stdout.contains(": {family}.\n")
    }
  })
}

test "a size with no design exits with 1, and suggests others" with scenarios {
  stderr = """
    decluster: found no design for 5 disks and width 5, since a stripe has to leave some disk out.
    Nearby sizes that work:
      5 disks and width 4 (5 blocks)
      6 disks and width 5 (6 blocks)

    """
  with_tool(() => {
    expect run_command("design 5 5") == CommandResult { exit_code: 1, stderr }
  })
}

test "a size that's out of range exits with 2" with scenarios {
  with_tool(() => {
    for size in ["2 2", "257 4", "7 1", "7 257", "7", "seven 3"] {
      result = run_command("design {size}")
      expect result.exit_code == 2 and result.stdout == ""
    }
  })
}

test "a simulation is reported for both layouts" with scenarios {
  arguments = "simulate 7 3 --stripes 700 --fail 3 --interruptions 1 --pause 1s --checkpoint 100 "
    + "--streams 8 --block-time 1s --buffer 280ms"
  stdout = """
    Design for 7 disks and width 3: a projective plane.
    It has 7 blocks. Each disk is in 3, and each pair of disks in 1.
    Declustered: each pair of disks shares 100 stripes.
    Conventional: 2 groups of 3 disks, and 1 left idle.
    Disk 3 fails, with 8 streams playing. A rebuild meets 1 interruption.

                                 declustered  conventional
    Stripes                              700           700
    Time to rebuild disk 3            4.496s        5.114s
    Pieces rebuilt again                  50            75
    Survivors with extra load         6 of 6        2 of 6
    Busiest one's extra time           42.0%         54.3%
    Audio reads                           35            40
    Late audio reads                       0             0
    Late with no failure                   0             0
    Reads of lost audio                    0             0
    Stripes lost                           0             0
    Blocks lost                            0             0
    Blocks read back as written        1,400         1,400

              declustered              conventional
    Survivor  extra reads  extra time   extra reads  extra time
           0          131       40.6%             0        0.0%
           1          131       40.8%             0        0.0%
           2          135       41.9%             0        0.0%
           4          130       40.3%           447       53.8%
           5          135       42.0%           447       54.3%
           6          130       40.4%          idle           -

    Declustered: the music keeps playing.

    Conventional: the music keeps playing.

    """
  with_tool(() => { expect run_command(arguments) == CommandResult { stdout } })
}

test "a report with late reads and lost stripes has each figure in its own row" with scenarios {
  arguments = "simulate 6 3 --stripes 300 --second 2 --after 1s --interruptions 2 --pause 100ms "
    + "--checkpoint 20 --streams 20 --block-time 500ms --buffer 20ms"
  stdout = """
    Design for 6 disks and width 3: a difference family.
    It has 10 blocks. Each disk is in 5, and each pair of disks in 2.
    Declustered: each pair of disks shares 60 stripes.
    Conventional: 2 groups of 3 disks.
    Disk 0 fails, and disk 2 fails 1.000s later, with 20 streams playing. A rebuild meets 2 interruptions.

                                 declustered  conventional
    Stripes                              300           300
    Time to rebuild disk 0            2.556s        2.416s
    Disk 2 fails during that             yes           yes
    Time to rebuild disk 2            3.992s        3.824s
    Pieces rebuilt again                  26            13
    Survivors with extra load         6 of 6        3 of 6
    Busiest one's extra time           44.8%         26.3%
    Audio reads                          195           190
    Late audio reads                      65            17
    Late with no failure                   5             1
    Reads of lost audio                   14            33
    Stripes lost                          44           107
    Blocks lost                           59           143
    Blocks read back as written          541           457

              declustered              conventional
    Survivor  extra reads  extra time   extra reads  extra time
           0           16        3.2%            47        6.3%
           1          211       43.6%           197       26.3%
           2           57       11.5%           150       20.0%
           3          145       38.1%             0        0.0%
           4          144       37.8%             0        0.0%
           5          215       44.8%             0        0.0%

    Declustered: the music stops 65 times, for up to 232.014ms, and 44 stripes are lost.
      At 51.887ms, stream 9 waits 202.113ms.
      At 91.786ms, stream 2 waits 162.214ms.
      At 125.97ms, stream 12 waits 80.03ms.
      At 137.913ms, stream 17 waits 130.087ms.
      At 194.883ms, stream 11 waits 87.117ms.
      --all lists 60 more.
      Stripe 86 is lost.
      Stripe 87 is lost.
      Stripe 96 is lost.
      Stripe 97 is lost.
      Stripe 106 is lost.
      --all lists 39 more.

    Conventional: the music stops 17 times, for up to 271.391ms, and 107 stripes are lost.
      At 137.913ms, stream 17 waits 164.087ms.
      At 215.664ms, stream 1 waits 100.336ms.
      At 217.467ms, stream 16 waits 112.533ms.
      At 265.679ms, stream 8 waits 64.321ms.
      At 268.236ms, stream 10 waits 75.764ms.
      --all lists 12 more.
      Stripe 86 is lost.
      Stripe 88 is lost.
      Stripe 90 is lost.
      Stripe 92 is lost.
      Stripe 94 is lost.
      --all lists 102 more.

    """
  with_tool(() => { expect run_command(arguments) == CommandResult { stdout } })
}

test "--all lists every late read" with scenarios {
  // With no buffer, every read is late.
  arguments = "simulate 7 3 --stripes 70 --interruptions 0 --block-time 100ms --buffer 0s --all"
  with_tool(() => {
    lines = run_command(arguments).stdout.lines().map(line => "{line}")
    row = lines.first_where(line => line.starts_with("Audio reads")) else panic("it has the row")
    reads = row.words().filter_map(word => word.to_int()).sum()
    expect reads > 2 * short_list and lines.count(line => line.contains(" waits ")) == reads
  })
}

test "--all lists every lost stripe, and a short list says how many it leaves out" with scenarios {
  // The two disks share a seventh of the design's stripes, and a group that has half of the others.
  arguments = "simulate 7 3 --stripes 70 --second 1 --after 0s"
  with_tool(() => {
    full = run_command("{arguments} --all").stdout
    expect full.count(" is lost.") == 10 + 35 and not full.contains("--all")
    expect full.contains("Declustered: 10 stripes are lost.\n")
    expect full.contains("Conventional: 35 stripes are lost.\n  Stripe 0 is lost.\n  Stripe 2 is")

    short = run_command(arguments).stdout
    expect short.count(" is lost.") == 5 + 5
    expect short.contains("--all lists 5 more.") and short.contains("--all lists 30 more.")
  })
}

test "the report says whether the second failure came too soon" with scenarios {
  with_tool(() => {
    for (after, expected) in [("1s", "yes yes"), ("1h", "no no")] {
      report = run_command("simulate 7 3 --stripes 70 --second 1 --after {after}").stdout
      expect report.words().list().join(" ").contains("Disk 1 fails during that {expected}")
    }
  })
}

fn expect_row(report: Str, row: Str) {
  expect report.lines().map(line => line.words().list().join(" ")).has(row)
}

// The group loses every stripe at once, and with free seeks its rebuilds take no time.
const instant_loss = "simulate 3 2 --stripes 3 --second 1 --after 0s --seek 0s --interruptions 0"

test "a run that takes no time has no extra time" with scenarios {
  with_tool(
    () => expect_row(run_command(instant_loss).stdout, "Busiest one's extra time 50.0% 0.0%")
  )
}

test "a second failure in a rebuild's last instant comes during it" with scenarios {
  with_tool(() => {
    report = run_command(instant_loss).stdout
    expect_row(report, "Stripes lost 1 3")
    expect_row(report, "Disk 1 fails during that yes yes")
  })
}

test "a second failure loses the stripes that a slow spare hasn't reached" with scenarios {
  arguments = "simulate 13 4 --capacity 400 --batch 500 --checkpoint 1 --interruptions 0 "
    + "--buffer 10s --second 1 --after 3s"
  stdout = """
    Design for 13 disks and width 4: a projective plane.
    It has 13 blocks. Each disk is in 4, and each pair of disks in 1.
    Capacity is 400. The fullest disk holds 400 declustered, and 434 conventional.
    Declustered: each pair of disks shares 100 stripes.
    Conventional: 3 groups of 4 disks, and 1 left idle.
    Disk 0 fails, and disk 1 fails 3.000s later, with 32 streams playing. A rebuild meets 0 interruptions.

                                 declustered  conventional
    Stripes                            1,300         1,302
    Time to rebuild disk 0            5.644s        4.776s
    Disk 1 fails during that             yes           yes
    Time to rebuild disk 1            8.266s        6.554s
    Pieces rebuilt again                   0             0
    Survivors with extra load       13 of 13       4 of 13
    Busiest one's extra time           25.4%         41.2%
    Audio reads                           58            51
    Late audio reads                       0             0
    Late with no failure                   0             0
    Reads of lost audio                    0             1
    Stripes lost                          46           220
    Blocks lost                           68           330
    Blocks read back as written        3,832         3,576

              declustered              conventional
    Survivor  extra reads  extra time   extra reads  extra time
           0           54        6.7%           215       13.7%
           1          100       12.4%           436       27.5%
           2          201       25.0%           651       41.2%
           3          154       19.1%           651       41.2%
           4          202       25.1%             0        0.0%
           5          202       25.1%             0        0.0%
           6          200       24.8%             0        0.0%
           7          204       25.4%             0        0.0%
           8          201       25.0%             0        0.0%
           9          154       19.1%             0        0.0%
          10          200       24.8%             0        0.0%
          11          202       25.0%             0        0.0%
          12          203       25.2%          idle           -

    Declustered: 46 stripes are lost.
      Stripe 704 is lost.
      Stripe 717 is lost.
      Stripe 730 is lost.
      Stripe 743 is lost.
      Stripe 756 is lost.
      --all lists 41 more.

    Conventional: 220 stripes are lost.
      Stripe 642 is lost.
      Stripe 645 is lost.
      Stripe 648 is lost.
      Stripe 651 is lost.
      Stripe 654 is lost.
      --all lists 215 more.

    """
  with_tool(() => { expect run_command(arguments) == CommandResult { stdout } })
}

test "a second failure just as a write ends comes before the next piece" with scenarios {
  arguments = "simulate 3 2 --capacity 10 --streams 1 --block-time 24h --interruptions 0 "
    + "--batch 15 --checkpoint 1 --second 1 --after 34ms --all"
  stdout = """
    Design for 3 disks and width 2: every set of disks.
    It has 3 blocks. Each disk is in 2, and each pair of disks in 1.
    Capacity is 10. The fullest disk holds 10 declustered, and 15 conventional.
    Declustered: each pair of disks shares 5 stripes.
    Conventional: 1 group of 2 disks, and 1 left idle.
    Disk 0 fails, and disk 1 fails 34ms later, with 1 stream playing. A rebuild meets 0 interruptions.

                                 declustered  conventional
    Stripes                               15            15
    Time to rebuild disk 0             146ms         138ms
    Disk 1 fails during that             yes           yes
    Time to rebuild disk 1             274ms         258ms
    Pieces rebuilt again                   0             0
    Survivors with extra load         3 of 3        2 of 3
    Busiest one's extra time           37.7%         30.8%
    Audio reads                            0             0
    Late audio reads                       0             0
    Late with no failure                   0             0
    Reads of lost audio                    0             0
    Stripes lost                           4            13
    Blocks lost                            4            13
    Blocks read back as written           11             2

              declustered              conventional
    Survivor  extra reads  extra time   extra reads  extra time
           0            1        4.5%             2        6.8%
           1            5       17.5%            15       30.8%
           2           10       37.7%          idle           -

    Declustered: 4 stripes are lost.
      Stripe 3 is lost.
      Stripe 6 is lost.
      Stripe 9 is lost.
      Stripe 12 is lost.

    Conventional: 13 stripes are lost.
      Stripe 2 is lost.
      Stripe 3 is lost.
      Stripe 4 is lost.
      Stripe 5 is lost.
      Stripe 6 is lost.
      Stripe 7 is lost.
      Stripe 8 is lost.
      Stripe 9 is lost.
      Stripe 10 is lost.
      Stripe 11 is lost.
      Stripe 12 is lost.
      Stripe 13 is lost.
      Stripe 14 is lost.

    """
  with_tool(() => { expect run_command(arguments) == CommandResult { stdout } })
}

test "options that make no sense exit with 2, and say why" with scenarios {
  cases = [
    ("--fail 7", "--fail is past the last disk"),
    ("--second 7 --after 1s", "--second is past the last disk"),
    ("--second 0 --after 1s", "--second is the disk that has already failed"),
    ("--second 1", "--second and --after go together"),
    ("--after 1s", "--second and --after go together"),
    ("--second 1 --after=-1s", "--after"),
    ("--stripes 0", "--stripes"),
    ("--rate 0", "--rate"),
    ("--block-time 0s", "--block-time"),
  ]
  with_tool(() => {
    for (options, message) in cases {
      result = run_command("simulate 7 3 {options}")
      expect result.exit_code == 2 and result.stdout == "" and result.stderr.contains(message)
    }
  })
}

fn scenario_of(arguments: Str, width: Int = 3) -> Scenario {
  words = "simulate 7 {width} {arguments}"
  command = cli.parse<Command>("decluster", words.words().list())
  :simulate(disks, _, options) = command else panic("it's a simulation")
  scenario_for(options.request(disks, width))
}

test "every option reaches the simulation" {
  arguments = "--stripes 11 --fail 6 --second 5 --after 12s --interruptions 13 --pause 14s "
    + "--checkpoint 15 --batch 16 --rate 17 --streams 18 --block-time 19s --buffer 20ms "
    + "--seek 21ms --transfer 22ms --seed 23 --all"
  expect scenario_of(arguments) == Scenario {
    stripes: 11,
    timing: Timing { seek: 21ms, transfer: 22ms },
    station: Station { streams: 18, block_time: 19s, buffer: 20ms, seed: 23 },
    policy: Policy { batch: 16, rate: 17, checkpoint_every: 15, interruptions: 13, pause: 14s },
    failed_disk: 6,
    second_failure: Failure { disk: 5, at: 12s },
    max_listed: Int.max_value(),
  }
}

test "a seed always gives the same report, and another seed gives another" with scenarios {
  arguments = "simulate 7 3 --stripes 700 --interruptions 0"
  with_tool(() => {
    report = run_command("{arguments} --seed 2")
    other = run_command("{arguments} --seed=-2")
    expect report.exit_code == 0 and run_command("{arguments} --seed 2") == report
    expect other.exit_code == 0 and other.stdout != report.stdout
  })
}

test "a piece that's lost isn't said to be rebuilt again" with scenarios {
  // Both disks of the only mirror fail at once, so the groups have nothing to rebuild from.
  with_tool(() => {
    report = run_command("simulate 3 2 --stripes 300 --second 1 --after 0s").stdout
    expect_row(report, "Stripes lost 100 300")
    expect_row(report, "Pieces rebuilt again 300 0")
  })
}

test "a disk that survives only the first failure still has its extra load reported"
    with scenarios {
  // In the groups, disk 1 alone rebuilds its mirror, and later disk 0's spare alone rebuilds it.
  arguments = "simulate 4 2 --stripes 600 --second 1 --after 10h --interruptions 0 --streams 1 "
    + "--block-time 24h"
  with_tool(() => {
    report = run_command(arguments).stdout
    rows = report.lines().map(line => line.words().list())
    for disk in ["0", "1"] {
      expect rows.any(row => row.first() == disk and row.get(row.size - 2) == "300")
    }

    expect_row(report, "Survivors with extra load 4 of 4 2 of 4")
  })
}

test "a second disk that the groups don't use is shown as idle, and not as rebuilt" with scenarios {
  // Disk 6 takes disk 5's place in the last group, since it's the first to fail.
  with_tool(() => {
    report = run_command("simulate 7 3 --stripes 70 --fail 6 --second 5 --after 0s").stdout
    row = report.lines().first_where(line => line.starts_with("Time to rebuild disk 5"))
    expect row?.words().last() == "idle"
  })
}

test "a short wait between failures is played, and its late reads are listed" with scenarios {
  arguments = "simulate 4 2 --stripes 60 --interruptions 0 --streams 12 --block-time 1s "
    + "--buffer 15ms --second 2 --after 30s --all"
  stdout = """
    Design for 4 disks and width 2: every set of disks.
    It has 6 blocks. Each disk is in 3, and each pair of disks in 1.
    Declustered: each pair of disks shares 10 stripes.
    Conventional: 2 groups of 2 disks.
    Disk 0 fails, and disk 2 fails 30.000s later, with 12 streams playing. A rebuild meets 0 interruptions.

                                 declustered  conventional
    Stripes                               60            60
    Time to rebuild disk 0             216ms         216ms
    Disk 2 fails during that              no            no
    Time to rebuild disk 2             232ms         210ms
    Pieces rebuilt again                   0             0
    Survivors with extra load         4 of 4        2 of 4
    Busiest one's extra time           62.1%         44.1%
    Audio reads                          362           362
    Late audio reads                       4             2
    Late with no failure                   1             0
    Reads of lost audio                    0             0
    Stripes lost                           0             0
    Blocks lost                            0             0
    Blocks read back as written           60            60

              declustered              conventional
    Survivor  extra reads  extra time   extra reads  extra time
           0           10       29.5%             0        0.0%
           1           20       62.1%            30       42.3%
           2           10       31.3%             0        0.0%
           3           20       60.7%            30       44.1%

    Declustered: the music stops 4 times, for up to 75.226ms.
      At 78.774ms, stream 9 waits 75.226ms.
      At 1.158s, stream 2 waits 8.428ms.
      At 2.511s, stream 10 waits 7.886ms.
      At 30.167s, stream 2 waits 1ms.

    Conventional: the music stops 2 times, for up to 43.428ms.
      At 78.774ms, stream 9 waits 1.226ms.
      At 30.158s, stream 2 waits 43.428ms.

    """
  with_tool(() => { expect run_command(arguments) == CommandResult { stdout } })
}

test "an hour of a long wait is played, and the times after it include the rest" with scenarios {
  arguments = "simulate 4 2 --stripes 600 --interruptions 0 --streams 6 --block-time 1s "
    + "--buffer 120ms --second 2 --after 100000h --all"
  stdout = """
    Design for 4 disks and width 2: every set of disks.
    It has 6 blocks. Each disk is in 3, and each pair of disks in 1.
    Declustered: each pair of disks shares 100 stripes.
    Conventional: 2 groups of 2 disks.
    Disk 0 fails, and disk 2 fails 100000h00m00s later, with 6 streams playing. A rebuild meets 0 interruptions.

                                  declustered  conventional
    Stripes                               600           600
    Time to rebuild disk 0             2.974s        2.966s
    Disk 2 fails during that               no            no
    Wait skipped, not played     99998h59m57s  99998h59m57s
    Time to rebuild disk 2             2.974s        2.974s
    Pieces rebuilt again                    0             0
    Survivors with extra load          4 of 4        2 of 4
    Busiest one's extra time            47.3%         31.8%
    Audio reads                        21,635        21,635
    Late audio reads                        4             6
    Late with no failure                    0             0
    Reads of lost audio                     0             0
    Stripes lost                            0             0
    Blocks lost                             0             0
    Blocks read back as written           600           600

              declustered              conventional
    Survivor  extra reads  extra time   extra reads  extra time
           0          102       24.0%             0        0.0%
           1          201       47.3%           302       31.3%
           2          101       23.8%             0        0.0%
           3          201       47.2%           303       31.8%

    Declustered: the music stops 4 times, for up to 80.782ms.
      At 640.436ms, stream 0 waits 77.564ms.
      At 671.709ms, stream 4 waits 46.291ms.
      At 2.077s, stream 5 waits 80.782ms.
      At 100000h00m00s, stream 5 waits 54ms.

    Conventional: the music stops 6 times, for up to 174.816ms.
      At 263.572ms, stream 2 waits 38.428ms.
      At 671.709ms, stream 4 waits 118.291ms.
      At 1.640s, stream 0 waits 101.564ms.
      At 2.077s, stream 5 waits 152.782ms.
      At 100000h00m00s, stream 5 waits 46ms.
      At 100000h00m02s, stream 3 waits 174.816ms.

    """
  with_tool(() => { expect run_command(arguments) == CommandResult { stdout } })
}

test "a month's report says how much of it was skipped" with scenarios {
  arguments = "simulate 13 4 --capacity 400 --buffer 20ms --second 1 --after 720h"
  stdout = """
    Design for 13 disks and width 4: a projective plane.
    It has 13 blocks. Each disk is in 4, and each pair of disks in 1.
    Capacity is 400. The fullest disk holds 400 declustered, and 434 conventional.
    Declustered: each pair of disks shares 100 stripes.
    Conventional: 3 groups of 4 disks, and 1 left idle.
    Disk 0 fails, and disk 1 fails 720h00m00s later, with 32 streams playing. A rebuild meets 3 interruptions.

                                 declustered  conventional
    Stripes                            1,300         1,302
    Time to rebuild disk 0             1m39s         1m40s
    Disk 1 fails during that              no            no
    Wait skipped, not played      718h58m20s    718h58m19s
    Time to rebuild disk 1             1m39s         1m40s
    Pieces rebuilt again               1,200         1,300
    Survivors with extra load       13 of 13       4 of 13
    Busiest one's extra time            4.1%          7.6%
    Audio reads                       20,263        20,272
    Late audio reads                      33            36
    Late with no failure                   1             0
    Reads of lost audio                    0             0
    Stripes lost                           0             0
    Blocks lost                            0             0
    Blocks read back as written        3,900         3,906

              declustered              conventional
    Survivor  extra reads  extra time   extra reads  extra time
           0          290        2.0%         1,195        3.8%
           1          288        2.0%         1,203        3.8%
           2          577        4.0%         2,398        7.6%
           3          578        4.0%         2,398        7.6%
           4          582        4.1%             0        0.0%
           5          582        4.1%             0        0.0%
           6          579        4.1%             0        0.0%
           7          583        4.1%             0        0.0%
           8          577        4.0%             0        0.0%
           9          578        4.0%             0        0.0%
          10          579        4.0%             0        0.0%
          11          580        4.1%             0        0.0%
          12          578        4.0%          idle           -

    Declustered: the music stops 33 times, for up to 160.39ms.
      At 133.14ms, stream 20 waits 48.86ms.
      At 23.763s, stream 5 waits 5.901ms.
      At 32.118s, stream 11 waits 21.402ms.
      At 32.536s, stream 24 waits 83.233ms.
      At 32.998s, stream 10 waits 101.158ms.
      --all lists 28 more.

    Conventional: the music stops 36 times, for up to 277.158ms.
      At 133.14ms, stream 20 waits 168.86ms.
      At 1.236s, stream 28 waits 33.826ms.
      At 3.832s, stream 21 waits 2.876ms.
      At 32.118s, stream 11 waits 189.402ms.
      At 32.536s, stream 24 waits 259.233ms.
      --all lists 31 more.

    """
  with_tool(() => { expect run_command(arguments) == CommandResult { stdout } })
}

test "if only one layout skipped any time, the other shows 0s" with scenarios {
  arguments = "simulate 13 4 --capacity 403 --second 1 --after 3700s"
  stdout = """
    Design for 13 disks and width 4: a projective plane.
    It has 13 blocks. Each disk is in 4, and each pair of disks in 1.
    Capacity is 403. The fullest disk holds 400 declustered, and 434 conventional.
    Declustered: each pair of disks shares 100 stripes.
    Conventional: 3 groups of 4 disks, and 1 left idle.
    Disk 0 fails, and disk 1 fails 1h01m40s later, with 32 streams playing. A rebuild meets 3 interruptions.

                                 declustered  conventional
    Stripes                            1,300         1,302
    Time to rebuild disk 0             1m39s         1m40s
    Disk 1 fails during that              no            no
    Wait skipped, not played        66.127ms            0s
    Time to rebuild disk 1             1m39s         1m40s
    Pieces rebuilt again               1,200         1,300
    Survivors with extra load       13 of 13       4 of 13
    Busiest one's extra time            4.1%          7.6%
    Audio reads                       20,263        20,268
    Late audio reads                       0             4
    Late with no failure                   0             0
    Reads of lost audio                    0             0
    Stripes lost                           0             0
    Blocks lost                            0             0
    Blocks read back as written        3,900         3,906

              declustered              conventional
    Survivor  extra reads  extra time   extra reads  extra time
           0          290        2.0%         1,195        3.8%
           1          288        2.0%         1,203        3.8%
           2          577        4.0%         2,398        7.6%
           3          578        4.0%         2,398        7.6%
           4          582        4.1%             0        0.0%
           5          582        4.1%             0        0.0%
           6          579        4.1%             0        0.0%
           7          583        4.1%             0        0.0%
           8          577        4.0%             0        0.0%
           9          578        4.0%             0        0.0%
          10          579        4.0%             0        0.0%
          11          580        4.1%             0        0.0%
          12          578        4.0%          idle           -

    Declustered: the music keeps playing.

    Conventional: the music stops 4 times, for up to 47.158ms.
      At 32.766s, stream 24 waits 29.233ms.
      At 33.228s, stream 10 waits 47.158ms.
      At 1h01m40s, stream 6 waits 45.42ms.
      At 1h03m20s, stream 11 waits 23.402ms.

    """
  with_tool(() => { expect run_command(arguments) == CommandResult { stdout } })
}

test "a second failure during the first rebuild has no wait before it" with scenarios {
  arguments = "simulate 7 3 --stripes 70 --streams 4 --second 1 --after 40s"
  stdout = """
    Design for 7 disks and width 3: a projective plane.
    It has 7 blocks. Each disk is in 3, and each pair of disks in 1.
    Declustered: each pair of disks shares 10 stripes.
    Conventional: 2 groups of 3 disks, and 1 left idle.
    Disk 0 fails, and disk 1 fails 40.000s later, with 4 streams playing. A rebuild meets 3 interruptions.

                                 declustered  conventional
    Stripes                               70            70
    Time to rebuild disk 0             1m30s         1m30s
    Disk 1 fails during that             yes           yes
    Time to rebuild disk 1             2m21s         2m20s
    Pieces rebuilt again                  66            25
    Survivors with extra load         6 of 6        2 of 6
    Busiest one's extra time            0.7%          0.3%
    Audio reads                          121           120
    Late audio reads                       0             0
    Late with no failure                   0             0
    Reads of lost audio                   12            31
    Stripes lost                          10            35
    Blocks lost                           13            46
    Blocks read back as written          127            94

              declustered              conventional
    Survivor  extra reads  extra time   extra reads  extra time
           1           20        0.2%            74        0.3%
           2           89        0.7%            74        0.3%
           3           20        0.2%             0        0.0%
           4           89        0.7%             0        0.0%
           5           87        0.7%             0        0.0%
           6           87        0.7%          idle           -

    Declustered: 10 stripes are lost.
      Stripe 4 is lost.
      Stripe 11 is lost.
      Stripe 18 is lost.
      Stripe 25 is lost.
      Stripe 32 is lost.
      --all lists 5 more.

    Conventional: 35 stripes are lost.
      Stripe 0 is lost.
      Stripe 2 is lost.
      Stripe 4 is lost.
      Stripe 6 is lost.
      Stripe 8 is lost.
      --all lists 30 more.

    """
  with_tool(() => { expect run_command(arguments) == CommandResult { stdout } })
}

test "skipped time counts toward the limit on a run's length" with scenarios {
  // 36,000 years are 315,360,000 hours.
  arguments = "simulate 7 3 --stripes 7 --streams 1 --second 1 --after"
  with_tool(() => {
    expect run_command("{arguments} 315359999h").exit_code == 0
    for after in ["315360000h", "316000000h"] {
      result = run_command("{arguments} {after}")
      expect result.exit_code == 2 and result.stdout == "" and result.stderr.contains("36000 years")
    }
  })
}

test "a run that's too large is refused before a design is sought, with the most it can be"
    with scenarios {
  // There's no design for 36 disks and width 18.
  cases = [
    ("36 18 --stripes 1000000000", "27777777"),
    ("36 6 --stripes 83333334", "83333333"),
    ("36 6 --stripes 1000000001", "83333333"),
    ("36 6 --stripes {Int.max_value()}", "83333333"),
  ]
  with_tool(() => {
    for (arguments, most) in cases {
      result = run_command("simulate {arguments}")
      expect result.exit_code == 2 and result.stdout == "" and result.stderr.contains(" {most} ")
    }
  })
}

test "at every width, the stripes are allowed up to 500 million pieces and no further" {
  width = each(2..=256)
  most = 500_000_000 / width
  expect scenario_of("--stripes {most}", width).stripes == most
  expect scenario_of("--stripes {most + 1}", width) fails cli.Error { .. }
}

test "a plan has a row for each setting, and advice for each layout" with scenarios {
  arguments = "plan 13 4 --stripes 3000 --pause 1s --block-time 1s"
  stdout = """
    Design for 13 disks and width 4: a projective plane.
    It has 13 blocks. Each disk is in 4, and each pair of disks in 1.
    Each setting meets 13 trials, failing 13 of the 13 disks.

                 declustered                   conventional
    Batch  Rate      rebuild  late      slack       rebuild  late       slack
        8    50      49.019s     0  185.104ms       52.933s     0    163.17ms
        8   100      26.244s     0  196.222ms       28.141s     0   163.714ms
        8   200      21.735s     0  195.775ms       22.874s     0   147.345ms
       16    50      48.810s     0  168.546ms       52.650s     0   114.256ms
       16   100      26.060s     0  168.222ms       27.978s     0   122.539ms
       16   200      19.521s     0  165.094ms       21.426s     0   108.072ms
       32    50      48.410s     0  112.546ms       52.181s     0    24.222ms
       32   100      25.950s     0  112.253ms       27.855s     0     28.42ms
       32   200      18.386s     0  111.261ms       20.421s     1    -1.882ms
       64    50      47.684s     0    0.018ms       50.520s   537      -176ms
       64   100      25.718s     0    6.504ms       27.384s   624  -161.564ms
       64   200      17.871s     1   -1.021ms       19.776s   883  -203.693ms

    Declustered: use --batch 32 --rate 200 --buffer 250ms.
      The rebuild takes up to 18.386s. The least slack is 111.261ms, with --fail 1 --seed 2.

    Conventional: use --batch 16 --rate 200 --buffer 250ms.
      The rebuild takes up to 21.426s. The least slack is 108.072ms, with --fail 4 --seed 5.

    """
  with_tool(() => { expect run_command(arguments) == CommandResult { stdout } })
}

test "a plan sorts its lists, and breaks a tie by the lower rate" with scenarios {
  arguments = "plan 13 4 --stripes 3000 --pause 1s --block-time 1s --batches 32,4,16,4 "
    + "--rates 2000,100,1000 --margin 120ms --trials 5 --seed 7"
  stdout = """
    Design for 13 disks and width 4: a projective plane.
    It has 13 blocks. Each disk is in 4, and each pair of disks in 1.
    Each setting meets 5 trials, failing 5 of the 13 disks.

                  declustered                   conventional
    Batch   Rate      rebuild  late      slack       rebuild  late      slack
        4    100      27.079s     0  200.666ms       29.284s     0  187.714ms
        4  1,000      26.262s     0  204.407ms       25.376s     0  184.124ms
        4  2,000      26.262s     0  204.407ms       25.376s     0  184.124ms
       16    100      26.088s     0  168.253ms       27.956s     0  121.618ms
       16  1,000      19.523s     0  154.267ms       21.269s     0  112.002ms
       16  2,000      19.523s     0  154.267ms       21.269s     0  112.002ms
       32    100      25.954s     0  112.253ms       27.828s     0   33.801ms
       32  1,000      18.425s     0  116.645ms       20.331s     1   -8.328ms
       32  2,000      18.425s     0  116.645ms       20.331s     1   -8.328ms

    Declustered: use --batch 16 --rate 1000 --buffer 250ms.
      The rebuild takes up to 19.523s. The least slack is 154.267ms, with --fail 0 --seed 7.

    Conventional: use --batch 4 --rate 1000 --buffer 250ms.
      The rebuild takes up to 25.376s. The least slack is 184.124ms, with --fail 0 --seed 7.

    """
  with_tool(() => { expect run_command(arguments) == CommandResult { stdout } })
}

test "a plan doubles a buffer that's too short, as far as each layout needs" with scenarios {
  arguments = "plan 9 3 --stripes 1200 --pause 1s --block-time 1s --batches 16,32 --rates 200 "
    + "--buffer 30100us --margin 0s --trials 11"
  stdout = """
    Design for 9 disks and width 3: an orbit in a finite field.
    It has 12 blocks. Each disk is in 4, and each pair of disks in 1.
    Each setting meets 11 trials, failing 9 of the 9 disks.

                 declustered                    conventional
    Batch  Rate      rebuild   late      slack       rebuild  late       slack
       16   200      10.219s    916  -66.044ms       10.472s   660  -136.347ms
       32   200       9.815s  1,257   -109.9ms       10.149s   719  -249.196ms

    Declustered: the buffer is too short, so use --batch 16 --rate 200 --buffer 120.4ms.
      The rebuild takes up to 10.236s. The least slack is 24.256ms, with --fail 4 --seed 5.

    Conventional: the buffer is too short, so use --batch 16 --rate 200 --buffer 240.8ms.
      The rebuild takes up to 10.486s. The least slack is 74.353ms, with --fail 3 --seed 4.

    """
  with_tool(() => { expect run_command(arguments) == CommandResult { stdout } })
}

test "a plan says when no setting is safe, with the longest buffer that it tried" with scenarios {
  arguments = "plan 7 3 --stripes 700 --pause 1s --block-time 500ms --streams 200 --batches 2,8 "
    + "--rates 100 --buffer 10ms --trials 3"
  stdout = """
    Design for 7 disks and width 3: a projective plane.
    It has 7 blocks. Each disk is in 3, and each pair of disks in 1.
    Each setting meets 3 trials, failing 3 of the 7 disks.

                 declustered                  conventional
    Batch  Rate      rebuild    late   slack       rebuild     late    slack
        2   100      52.627s  54,538  -334ms         5m35s  250,614  -1.186s
        8   100      30.094s  28,817  -354ms         1m35s   70,148  -1.276s

    Declustered: no setting is safe, with buffers up to 160ms.

    Conventional: no setting is safe, with buffers up to 160ms.

    """
  with_tool(() => { expect run_command(arguments) == CommandResult { stdout } })
}

test "a plan names an overload, and not the buffer, as the reason that no setting is safe"
    with scenarios {
  arguments = "plan 7 3 --stripes 700 --pause 1s --block-time 500ms --streams 270 --batches 2,8 "
    + "--rates 100 --buffer 100ms --trials 3"
  stdout = """
    Design for 7 disks and width 3: a projective plane.
    It has 7 blocks. Each disk is in 3, and each pair of disks in 1.
    Each setting meets 3 trials, failing 3 of the 7 disks.

                 declustered                   conventional
    Batch  Rate      rebuild     late   slack       rebuild     late    slack
        2   100        3m42s  165,663  -926ms        11m39s  226,967  -2.142s
        8   100        1m18s   62,190  -880ms         2m52s   57,871  -2.070s

    Declustered: no advice, since the streams may overload even healthy disks.

    Conventional: no advice, since the streams may overload even healthy disks.

    """
  with_tool(() => { expect run_command(arguments) == CommandResult { stdout } })
}

test "a plan gives no advice for a station that may overload healthy disks" with scenarios {
  arguments = "plan 7 3 --capacity 400 --streams 600 --block-time 1s --buffer 10s --batches 64 "
    + "--rates 200"
  stdout = """
    Design for 7 disks and width 3: a projective plane.
    It has 7 blocks. Each disk is in 3, and each pair of disks in 1.
    Capacity is 400. The fullest disk holds 399 declustered, and 466 conventional.
    Each setting meets 7 trials, failing 7 of the 7 disks.

                 declustered                    conventional
    Batch  Rate      rebuild     late    slack       rebuild     late    slack
       64   200        2m26s  261,139  -1.856s         3m40s  150,436  -6.042s

    Declustered: no advice, since the streams may overload even healthy disks.

    Conventional: no advice, since the streams may overload even healthy disks.

    """
  with_tool(() => { expect run_command(arguments) == CommandResult { stdout } })
}

test "an idle disk can leave the groups overloaded, while the design gets advice" with scenarios {
  arguments = "plan 7 3 --capacity 60 --streams 60 --block-time 140ms --buffer 1s --pause 1s "
    + "--batches 8,32 --rates 200 --trials 3"
  stdout = """
    Design for 7 disks and width 3: a projective plane.
    It has 7 blocks. Each disk is in 3, and each pair of disks in 1.
    Capacity is 60. The fullest disk holds 60 declustered, and 70 conventional.
    Each setting meets 3 trials, failing 3 of the 7 disks.

                 declustered                 conventional
    Batch  Rate      rebuild   late   slack       rebuild   late   slack
        8   200      11.512s  1,125  -388ms       17.686s  4,393  -616ms
       32   200       6.790s    891  -344ms        8.428s  1,938  -700ms

    Declustered: the buffer is too short, so use --batch 32 --rate 200 --buffer 4000ms.
      The rebuild takes up to 6.790s. The least slack is 1.757s, with --fail 0 --seed 1.

    Conventional: no advice, since the streams may overload even healthy disks.

    """
  with_tool(() => { expect run_command(arguments) == CommandResult { stdout } })
}

test "a plan names an overload even if every setting is unread" with scenarios {
  arguments = "plan 3 2 --stripes 3 --interruptions 0 --seek 1s --streams 300 --block-time 100s "
    + "--batches 8 --rates 100 --trials 100"
  with_tool(() => {
    report = run_command(arguments).stdout
    expect report.count(" unread") == 2 and report.count("the streams may overload") == 2
  })
}

test "a plan never advises a setting that's unread" with scenarios {
  arguments = "plan 7 3 --stripes 70 --interruptions 0 --streams 2 --batches 1,30,1000 "
    + "--rates 2,1000 --trials 2 --margin 236ms"
  stdout = """
    Design for 7 disks and width 3: a projective plane.
    It has 7 blocks. Each disk is in 3, and each pair of disks in 1.
    Each setting meets 2 trials, failing 2 of the 7 disks.

                  declustered                conventional
    Batch   Rate      rebuild  late   slack       rebuild  late   slack
        1      2      14.536s     0   236ms       17.020s     0   236ms
        1  1,000        608ms     0  unread         428ms     0  unread
       30      2        202ms     0  unread       15.060s     0   236ms
       30  1,000        202ms     0  unread         230ms     0  unread
    1,000      2        202ms     0  unread         224ms     0  unread
    1,000  1,000        202ms     0  unread         224ms     0  unread

    Declustered: use --batch 1 --rate 2 --buffer 250ms.
      The rebuild takes up to 14.536s. The least slack is 236ms, with --fail 0 --seed 1.

    Conventional: use --batch 30 --rate 2 --buffer 250ms.
      The rebuild takes up to 15.060s. The least slack is 236ms, with --fail 0 --seed 1.

    """
  with_tool(() => { expect run_command(arguments) == CommandResult { stdout } })
}

test "a plan says when every setting is unread, and tries no buffer past 24 hours" with scenarios {
  arguments = "plan 7 3 --stripes 70 --interruptions 0 --streams 2 --batches 30 --rates 2 "
    + "--trials 1 --buffer 10h --margin 24h"
  stdout = """
    Design for 7 disks and width 3: a projective plane.
    It has 7 blocks. Each disk is in 3, and each pair of disks in 1.
    Each setting meets 1 trial, failing 1 of the 7 disks.

                 declustered                conventional
    Batch  Rate      rebuild  late   slack       rebuild  late     slack
       30     2        202ms     0  unread       15.060s     0  9h59m59s

    Declustered: no advice, since every setting has a trial that reads no audio.

    Conventional: no setting is safe, with buffers up to 72000000ms.

    """
  with_tool(() => { expect run_command(arguments) == CommandResult { stdout } })
}

test "a plan doesn't say that no audio was read when only some trials read none" with scenarios {
  arguments = "plan 7 3 --stripes 20 --streams 1 --buffer 1ms --interruptions 0 "
    + "--block-time 200ms --batches 16 --rates 100"
  stdout = """
    Design for 7 disks and width 3: a projective plane.
    It has 7 blocks. Each disk is in 3, and each pair of disks in 1.
    Each setting meets 7 trials, failing 7 of the 7 disks.

                 declustered                conventional
    Batch  Rate      rebuild  late   slack       rebuild  late   slack
       16   100         76ms     1  unread          80ms     1  unread

    Declustered: no advice, since every setting has a trial that reads no audio.

    Conventional: no advice, since every setting has a trial that reads no audio.

    """
  with_tool(() => { expect run_command(arguments) == CommandResult { stdout } })
}

test "a plan refuses a bad option with exit 2, and names it" with scenarios {
  var cases: List<(Text, Text)> = [
    ("--batch 8", "--batch."),
    ("--rate 8", "--rate."),
    ("--fail 0", "--fail"),
    ("--second 1", "--second"),
    ("--after 1s", "--after"),
    ("--all", "--all"),
    ("--trials 0", "--trials"),
    ("--trials 1000001", "--trials"),
    ("--margin 24h1us", "--margin"),
    ("--margin=-1us", "--margin"),
    ("--seed {Int.max_value() - 5}", "--seed"),
    ("--seed {Int.max_value()} --trials 2", "--seed"),
  ]
  for list in ["", "8,0", ",8", "8,", "8,,16", "8;16", "8,x", "-8", "1.5", "8,1000000001"] {
    for option in ["--batches", "--rates"] { cases.push(("{option}={list}", option)) }
  }

  with_tool(() => {
    for (options, name) in cases {
      result = run_command("plan 7 3 --stripes 70 {options}")
      expect result.exit_code == 2 and result.stdout == "" and result.stderr.contains(name)
    }
  })
}

test "a plan answers as simulate does when that refuses, or has no design" with scenarios {
  cases = [
    ("36 6 --stripes 83333334", 2),
    ("36 18 --stripes 1000000000", 2),
    ("36 18", 1),
    ("36 18 --capacity 13888888", 1),
    ("5 5", 1),
    ("2 2", 2),
    ("7 3 --stripes 0", 2),
    ("7 3 --interruptions 1000000001", 2),
    ("7 3 --pause 25h", 2),
    ("7 3 --checkpoint 0", 2),
    ("7 3 --streams 1000001", 2),
    ("7 3 --block-time 0s", 2),
    ("7 3 --buffer 25h", 2),
    ("7 3 --seek 25h", 2),
    ("7 3 --transfer 0s", 2),
    ("7 3 --seed 9223372036854775808", 2),
  ]
  with_tool(() => {
    for (arguments, exit_code) in cases {
      result = run_command("plan {arguments}")
      expect result == run_command("simulate {arguments}") and result.exit_code == exit_code
    }
  })
}

fn trials_of(arguments: Str) -> Trials {
  words = "plan 7 3 {arguments}"
  command = cli.parse<Command>("decluster", words.words().list())
  :plan(disks, width, options) = command else panic("it's a plan")
  request = options.request(disks, width)
  Trials { base: prepare(request).scenario, count: request.trials }
}

test "a plan's trial is the simulation with its disk and seed, by default or with every option" {
  options = each(
    "",
    "--stripes 11 --interruptions 13 --pause 14s --checkpoint 15 --streams 18 --block-time 19s "
      + "--buffer 20ms --seek 21ms --transfer 22ms",
  )
  expect trials_of(options) == Trials { base: scenario_of(options), count: 7 }
  expect trials_of("{options} --seed -4 --trials 1000000").scenario(9, 7)
    == scenario_of("{options} --fail 2 --seed 5")
}

fn between(text: Str, start: Str, end: Str) -> Text {
  rest = text.cut_text(start).1 else panic("the text has the start")
  rest.cut_text(end).0
}

test "the advice can be pasted into simulate, which keeps playing in every trial" with scenarios {
  shared = "7 3 --stripes 70 --pause 1s --block-time 500ms"
  with_tool(() => {
    for seed in [Int.min_value(), -3, Int.max_value() - 6] {
      options = "--batches 2,1000 --rates 1000 --buffer 20001us --margin 0s --seed {seed}"
      report = run_command("plan {shared} {options}").stdout
      for layout in ["Declustered", "Conventional"] {
        advice = between(report, "{layout}: the buffer is too short, so use ", "\n\n")
        advised = between(advice, "", ".\n")
        trials = List.filled_by(7, number => "--fail {number} --seed {seed + number}")
        expect trials.has(between(advice, ", with ", "."))
        for trial in trials {
          replay = run_command("simulate {shared} {advised} {trial}").stdout
          expect replay.contains("{layout}: the music keeps playing.")
        }
      }
    }
  })
}

test "a capacity fills the design's disks, and the groups may need more" with scenarios {
  arguments = "simulate 13 4 --capacity 400"
  stdout = """
    Design for 13 disks and width 4: a projective plane.
    It has 13 blocks. Each disk is in 4, and each pair of disks in 1.
    Capacity is 400. The fullest disk holds 400 declustered, and 434 conventional.
    Declustered: each pair of disks shares 100 stripes.
    Conventional: 3 groups of 4 disks, and 1 left idle.
    Disk 0 fails, with 32 streams playing. A rebuild meets 3 interruptions.

                                 declustered  conventional
    Stripes                            1,300         1,302
    Time to rebuild disk 0             1m39s         1m40s
    Pieces rebuilt again                 600           650
    Survivors with extra load       12 of 12       3 of 12
    Busiest one's extra time            4.1%          7.7%
    Audio reads                          533           535
    Late audio reads                       0             2
    Late with no failure                   0             0
    Reads of lost audio                    0             0
    Stripes lost                           0             0
    Blocks lost                            0             0
    Blocks read back as written        3,900         3,906

              declustered              conventional
    Survivor  extra reads  extra time   extra reads  extra time
           1          288        4.0%         1,203        7.6%
           2          288        4.0%         1,203        7.6%
           3          288        4.0%         1,203        7.7%
           4          293        4.1%             0        0.0%
           5          293        4.1%             0        0.0%
           6          290        4.1%             0        0.0%
           7          293        4.1%             0        0.0%
           8          288        4.0%             0        0.0%
           9          288        4.0%             0        0.0%
          10          290        4.0%             0        0.0%
          11          290        4.1%             0        0.0%
          12          288        4.0%          idle           -

    Declustered: the music keeps playing.

    Conventional: the music stops 2 times, for up to 47.158ms.
      At 32.766s, stream 24 waits 29.233ms.
      At 33.228s, stream 10 waits 47.158ms.

    """
  with_tool(() => { expect run_command(arguments) == CommandResult { stdout } })
}

test "with no idle disk, both layouts fill the capacity" with scenarios {
  arguments = "simulate 9 3 --capacity 1200 --fail 4 --pause 1s --block-time 1s"
  stdout = """
    Design for 9 disks and width 3: an orbit in a finite field.
    It has 12 blocks. Each disk is in 4, and each pair of disks in 1.
    Capacity is 1,200. The fullest disk holds 1,200 declustered, and 1,200 conventional.
    Declustered: each pair of disks shares 300 stripes.
    Conventional: 3 groups of 3 disks.
    Disk 4 fails, with 32 streams playing. A rebuild meets 3 interruptions.

                                 declustered  conventional
    Stripes                            3,600         3,600
    Time to rebuild disk 4           32.666s       32.689s
    Pieces rebuilt again               1,800         1,800
    Survivors with extra load         8 of 8        2 of 8
    Busiest one's extra time           33.8%         61.0%
    Audio reads                        1,045         1,045
    Late audio reads                       0            25
    Late with no failure                   0             0
    Reads of lost audio                    0             0
    Stripes lost                           0             0
    Blocks lost                            0             0
    Blocks read back as written        7,200         7,200

              declustered              conventional
    Survivor  extra reads  extra time   extra reads  extra time
           0          785       33.6%             0        0.0%
           1          788       33.8%             0        0.0%
           2          787       33.7%             0        0.0%
           3          789       33.8%         3,145       61.0%
           5          789       33.8%         3,145       61.0%
           6          787       33.7%             0        0.0%
           7          788       33.8%             0        0.0%
           8          785       33.6%             0        0.0%

    Declustered: the music keeps playing.

    Conventional: the music stops 25 times, for up to 52ms.
      At 268.856ms, stream 20 waits 33.144ms.
      At 741.359ms, stream 8 waits 40.641ms.
      At 770.436ms, stream 0 waits 25.564ms.
      At 801.709ms, stream 4 waits 8.291ms.
      At 1.232s, stream 14 waits 29.755ms.
      --all lists 20 more.

    """
  with_tool(() => { expect run_command(arguments) == CommandResult { stdout } })
}

test "a run that's sized by capacity can lose a second disk" with scenarios {
  arguments = "simulate 7 3 --capacity 30 --fail 6 --second 2 --after 200ms --interruptions 0 "
    + "--batch 4 --block-time 1s --all"
  stdout = """
    Design for 7 disks and width 3: a projective plane.
    It has 7 blocks. Each disk is in 3, and each pair of disks in 1.
    Capacity is 30. The fullest disk holds 30 declustered, and 35 conventional.
    Declustered: each pair of disks shares 10 stripes.
    Conventional: 2 groups of 3 disks, and 1 left idle.
    Disk 6 fails, and disk 2 fails 200ms later, with 32 streams playing. A rebuild meets 0 interruptions.

                                 declustered  conventional
    Stripes                               70            70
    Time to rebuild disk 6         321.827ms     370.695ms
    Disk 2 fails during that             yes           yes
    Time to rebuild disk 2         497.096ms     559.499ms
    Pieces rebuilt again                   0             0
    Survivors with extra load         7 of 7        4 of 7
    Busiest one's extra time           40.6%         42.7%
    Audio reads                           23            23
    Late audio reads                       0             0
    Late with no failure                   0             0
    Reads of lost audio                    1             0
    Stripes lost                           4             0
    Blocks lost                            5             0
    Blocks read back as written          135           140

              declustered              conventional
    Survivor  extra reads  extra time   extra reads  extra time
           0           12       23.6%            40       41.9%
           1           21       40.6%            40       42.7%
           2            6       11.9%             0        0.0%
           3           20       38.7%            36       32.4%
           4           21       39.5%            36       30.5%
           5           20       38.7%          idle           -
           6            6       11.9%             0        0.0%

    Declustered: 4 stripes are lost.
      Stripe 47 is lost.
      Stripe 54 is lost.
      Stripe 61 is lost.
      Stripe 68 is lost.

    Conventional: the music keeps playing.

    """
  with_tool(() => { expect run_command(arguments) == CommandResult { stdout } })
}

test "a capacity is rounded down to whole repeats, and adds only its line" with scenarios {
  // A repeat has 13 stripes, and puts 4 pieces on each disk.
  cases = [
    (4, 13, "4 declustered, and 5"),
    (7, 13, "4 declustered, and 5"),
    (401, 1300, "400 declustered, and 434"),
    (403, 1300, "400 declustered, and 434"),
    (404, 1313, "404 declustered, and 438"),
  ]
  with_tool(() => {
    for (capacity, stripes, fullest) in cases {
      var lines =
        run_command("simulate 13 4 --stripes {stripes}").stdout.split('\n').map(l => "{l}")
      lines.insert(2, "Capacity is {capacity}. The fullest disk holds {fullest} conventional.")
      expect run_command("simulate 13 4 --capacity {capacity}")
        == CommandResult { stdout: lines.join("\n") }
    }
  })
}

fn expect_capacity_refused(arguments: Str, reason: Str) {
  result = run_command("simulate {arguments}")
  expect result.exit_code == 2 and result.stdout == ""
  expect result.stderr.contains("--capacity") and result.stderr.contains(reason)
  expect run_command("plan {arguments}") == result
}

test "a capacity that's out of range is refused before a design is sought, with the most it can be"
    with scenarios {
  // There's no design for 36 disks and width 18.
  with_tool(() => {
    for capacity in [
      "13888889",
      "{Int.max_value()}",
      "99999999999999999999",
      "0",
      "-1",
      "1.5",
      "x",
    ] {
      expect_capacity_refused("36 18 --capacity {capacity}", " 13888888 ")
    }

    expect_capacity_refused("7 3 --capacity 0", " 71428571 ")
    for size in ["36 18 --capacity 13888888", "3 256 --capacity 1"] {
      expect run_command("simulate {size}").exit_code == 1
    }
  })
}

test "for any disks, a capacity is allowed up to 500 million pieces and no further" {
  disks = each(3..=256)
  most = 500_000_000 / disks
  expect capacity_for("1", disks) == 1 and capacity_for("{most}", disks) == most
  expect capacity_for("{most + 1}", disks) fails cli.Error { .. }
}

test "a capacity that's too small for one repeat is refused, with the least it can be"
    with scenarios {
  with_tool(() => {
    expect_capacity_refused("13 4 --capacity 1", "at least 4 ")
    expect_capacity_refused("13 4 --capacity 3", "at least 4 ")
    expect_capacity_refused("36 6 --capacity 34", "at least 35 ")
  })
}

test "--capacity is refused with --stripes, whatever their values" with scenarios {
  with_tool(() => {
    for stripes in ["1000000", "70", "0", "-1", "1000000000", "99999999999999999999", "x"] {
      for capacity in ["30", "0"] {
        expect_capacity_refused("7 3 --capacity {capacity} --stripes {stripes}", "together")
        expect_capacity_refused("36 18 --stripes={stripes} --capacity={capacity}", "together")
      }
    }
  })
}

test "the help describes --capacity" with scenarios {
  with_tool(() => {
    for command in ["simulate", "plan"] {
      help = run_command("{command} --help").stdout
      expect between(help, "--capacity N", "\n").contains("room for")
    }
  })
}

test "a plan can be sized by capacity" with scenarios {
  arguments = "plan 10 4 --capacity 1008 --pause 1s --block-time 1s --batches 8,32 --rates 200 "
    + "--trials 10"
  stdout = """
    Design for 10 disks and width 4: an orbit on a projective line.
    It has 30 blocks. Each disk is in 12, and each pair of disks in 4.
    Capacity is 1,008. The fullest disk holds 1,008 declustered, and 1,260 conventional.
    Each setting meets 10 trials, failing 10 of the 10 disks.

                 declustered                   conventional
    Batch  Rate      rebuild  late      slack       rebuild  late      slack
        8   200      25.034s     0  174.943ms       29.514s     0  133.142ms
       32   200      20.225s     0    76.94ms       25.699s    12  -21.991ms

    Declustered: use --batch 32 --rate 200 --buffer 250ms.
      The rebuild takes up to 20.225s. The least slack is 76.94ms, with --fail 7 --seed 8.

    Conventional: use --batch 8 --rate 200 --buffer 250ms.
      The rebuild takes up to 29.514s. The least slack is 133.142ms, with --fail 4 --seed 5.

    """
  with_tool(() => { expect run_command(arguments) == CommandResult { stdout } })
}

test "a plan's advice and its line on capacity are replayed by simulate" with scenarios {
  // Neither is a whole number of repeats, and both leave disks idle, which some trials fail.
  with_tool(() => {
    for (size, disks) in [("7 3 --capacity 32", 7), ("10 4 --capacity 59", 10)] {
      shared = "{size} --pause 1s --block-time 500ms"
      report = run_command("plan {shared} --batches 2,8 --rates 1000").stdout
      for column, layout in ["Declustered", "Conventional"] {
        advised = between(report, "{layout}: use ", ".\n")
        var rebuilds = List<Text>()
        for number in 0..disks {
          replay =
            run_command("simulate {shared} {advised} --fail {number} --seed {1 + number}").stdout
          expect replay.contains("{layout}: the music keeps playing.")
          expect between(replay, "Capacity", "\n") == between(report, "Capacity", "\n")
          row = between(replay, "Time to rebuild disk {number}", "\n")
          rebuilds.push(row.words().list()[column])
        }

        expect rebuilds.has(
          between(report, "{layout}: use {advised}.\n  The rebuild takes up to ", ". ")
        )
      }
    }
  })
}

test "a design's blocks are listed only if they're asked for" with scenarios {
  arguments = "design 13 4"
  stdout = """
    Design for 13 disks and width 4: a projective plane.
    It has 13 blocks. Each disk is in 4, and each pair of disks in 1.

    """
  with_tool(() => { expect run_command(arguments) == CommandResult { stdout } })
}

test "a complement lists the disks that the narrower design leaves out" with scenarios {
  arguments = "design 7 4 --blocks"
  stdout = """
    Design for 7 disks and width 4: the complement of a projective plane.
    It has 7 blocks. Each disk is in 4, and each pair of disks in 2.
    2 4 5 6
    0 3 5 6
    0 1 4 6
    0 1 2 5
    1 2 3 6
    0 2 3 4
    1 3 4 5

    """
  with_tool(() => { expect run_command(arguments) == CommandResult { stdout } })
}

test "a second failure can miss the groups altogether" with scenarios {
  arguments = "simulate 7 3 --stripes 70 --fail 6 --second 5 --after 0s"
  stdout = """
    Design for 7 disks and width 3: a projective plane.
    It has 7 blocks. Each disk is in 3, and each pair of disks in 1.
    Declustered: each pair of disks shares 10 stripes.
    Conventional: 2 groups of 3 disks, and 1 left idle.
    Disk 6 fails, and disk 5 fails 0s later, with 32 streams playing. A rebuild meets 3 interruptions.

                                 declustered  conventional
    Stripes                               70            70
    Time to rebuild disk 6             1m30s         1m30s
    Disk 5 fails during that             yes           yes
    Time to rebuild disk 5             3m00s          idle
    Pieces rebuilt again                  56            51
    Survivors with extra load         4 of 5        2 of 5
    Busiest one's extra time            1.2%          2.2%
    Audio reads                          963           482
    Late audio reads                       0             0
    Late with no failure                   0             0
    Reads of lost audio                   93             0
    Stripes lost                          10             0
    Blocks lost                           14             0
    Blocks read back as written          126           140

              declustered              conventional
    Survivor  extra reads  extra time   extra reads  extra time
           0          152        1.2%             0        0.0%
           1            0        0.0%             0        0.0%
           2          141        1.1%             0        0.0%
           3          143        1.1%           223        2.2%
           4          154        1.2%           223        2.2%

    Declustered: 10 stripes are lost.
      Stripe 0 is lost.
      Stripe 7 is lost.
      Stripe 14 is lost.
      Stripe 21 is lost.
      Stripe 28 is lost.
      --all lists 5 more.

    Conventional: the music keeps playing.

    """
  with_tool(() => { expect run_command(arguments) == CommandResult { stdout } })
}

test "a report says when the rebuild ends before any audio is read" with scenarios {
  arguments = "simulate 7 3 --stripes 7 --interruptions 0 --streams 1 --block-time 24h"
  stdout = """
    Design for 7 disks and width 3: a projective plane.
    It has 7 blocks. Each disk is in 3, and each pair of disks in 1.
    Declustered: each pair of disks shares 1 stripe.
    Conventional: 2 groups of 3 disks, and 1 left idle.
    Disk 0 fails, with 1 stream playing. A rebuild meets 0 interruptions.

                                 declustered  conventional
    Stripes                                7             8
    Time to rebuild disk 0              40ms          38ms
    Pieces rebuilt again                   0             0
    Survivors with extra load         6 of 6        2 of 6
    Busiest one's extra time           35.0%         63.2%
    Audio reads                            0             0
    Late audio reads                       0             0
    Late with no failure                   0             0
    Reads of lost audio                    0             0
    Stripes lost                           0             0
    Blocks lost                            0             0
    Blocks read back as written           14            16

              declustered              conventional
    Survivor  extra reads  extra time   extra reads  extra time
           1            1       35.0%             4       63.2%
           2            1       35.0%             4       63.2%
           3            1       35.0%             0        0.0%
           4            1       35.0%             0        0.0%
           5            1       35.0%             0        0.0%
           6            1       35.0%          idle           -

    Declustered: the rebuild ends before any audio is read.

    Conventional: the rebuild ends before any audio is read.

    """
  with_tool(() => { expect run_command(arguments) == CommandResult { stdout } })
}

test "overloaded groups get no advice, even if their table shows no late read" with scenarios {
  arguments = "plan 8 3 --stripes 56 --streams 48 --block-time 112ms --buffer 20s --pause 1s "
    + "--batches 8 --rates 200"
  stdout = """
    Design for 8 disks and width 3: every set of disks.
    It has 56 blocks. Each disk is in 21, and each pair of disks in 6.
    Each setting meets 8 trials, failing 8 of the 8 disks.

                 declustered                 conventional
    Batch  Rate      rebuild  late    slack       rebuild  late    slack
        8   200       6.062s     0  18.618s        8.696s     0  15.149s

    Declustered: use --batch 8 --rate 200 --buffer 20000ms.
      The rebuild takes up to 6.062s. The least slack is 18.618s, with --fail 5 --seed 6.

    Conventional: no advice, since the streams may overload even healthy disks.

    """
  with_tool(() => { expect run_command(arguments) == CommandResult { stdout } })
}

test "of several mistakes, the one that's checked first is named" with scenarios {
  // There's no design for 36 disks and width 18, or for 5 and 5.
  late_seed = "--seed {Int.max_value()}"
  cases: List<(Text, Int, Text)> = [
    ("simulate 36 18 --second 1 --capacity 0", 2, "--second and --after go together"),
    ("simulate 36 18 --fail 36 --capacity 0", 2, "13888888"),
    ("simulate 36 18 --fail 36 --capacity 1", 2, "--fail is past"),
    ("simulate 36 18 --fail 36 --second 37 --after 0s", 2, "--fail is past"),
    ("simulate 36 18 --second 36 --after 0s --stripes 27777778", 2, "--second is past"),
    ("plan 36 18 {late_seed} --capacity 0", 2, "13888888"),
    ("plan 36 18 {late_seed} --stripes 27777778", 2, "--stripes must be"),
    ("plan 36 18 {late_seed} --capacity 1", 2, "--seed must be"),
    ("plan 5 5 --capacity 1", 1, "Nearby"),
  ]
  with_tool(() => {
    for (arguments, exit_code, message) in cases {
      result = run_command(arguments)
      expect result.exit_code == exit_code and result.stdout == ""
      expect result.stderr.contains(message)
    }
  })
}
