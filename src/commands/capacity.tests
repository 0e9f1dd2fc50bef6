// Sizing a simulation or a plan by --capacity. The whole reports come last.
import server/scenarios { CommandResult, run_command }
import ../main { between, with_tool }

test "the help describes --capacity" with scenarios {
  with_tool(() => {
    for command in ["simulate", "plan"] {
      help = run_command("{command} --help").stdout
      expect between(help, "--capacity N", "\n").contains("room for")
    }
  })
}

test "a capacity is rounded down to whole repeats, and adds only its line" with scenarios {
  // A repeat has 13 stripes, and puts 4 pieces on each disk.
  cases = [
    (4, 13, "4 declustered, and 5"),
    (7, 13, "4 declustered, and 5"),
    (401, 1300, "400 declustered, and 434"),
    (403, 1300, "400 declustered, and 434"),
    (404, 1313, "404 declustered, and 438"),
  ]
  with_tool(() => {
    for (capacity, stripes, fullest) in cases {
      var lines =
        run_command("simulate 13 4 --stripes {stripes}").stdout.split('\n').map(l => "{l}")
      lines.insert(2, "Capacity is {capacity}. The fullest disk holds {fullest} conventional.")
      expect run_command("simulate 13 4 --capacity {capacity}")
        == CommandResult { stdout: lines.join("\n") }
    }
  })
}

test "a plan's advice and its line on capacity are replayed by simulate" with scenarios {
  // Neither is a whole number of repeats, and both leave disks idle, which some trials fail.
  with_tool(() => {
    for (size, disks) in [("7 3 --capacity 32", 7), ("10 4 --capacity 59", 10)] {
      shared = "{size} --pause 1s --block-time 500ms"
      report = run_command("plan {shared} --batches 2,8 --rates 1000").stdout
      for column, layout in ["Declustered", "Conventional"] {
        advised = between(report, "{layout}: use ", ".\n")
        var rebuilds = List<Text>()
        for number in 0..disks {
          replay =
            run_command("simulate {shared} {advised} --fail {number} --seed {1 + number}").stdout
          expect replay.contains("{layout}: the music keeps playing.")
          expect between(replay, "Capacity", "\n") == between(report, "Capacity", "\n")
          row = between(replay, "Time to rebuild disk {number}", "\n")
          rebuilds.push(row.words().list()[column])
        }

        expect rebuilds.has(
          between(report, "{layout}: use {advised}.\n  The rebuild takes up to ", ". ")
        )
      }
    }
  })
}

test "a capacity fills the design's disks, and the groups may need more" with scenarios {
  arguments = "simulate 13 4 --capacity 400"
  stdout = """
    Design for 13 disks and width 4: a projective plane.
    It has 13 blocks. Each disk is in 4, and each pair of disks in 1.
    Capacity is 400. The fullest disk holds 400 declustered, and 434 conventional.
    Declustered: each pair of disks shares 100 stripes.
    Conventional: 3 groups of 4 disks, and 1 left idle.
    Disk 0 fails, with 32 streams playing. A rebuild meets 3 interruptions.

                                 declustered  conventional
    Stripes                            1,300         1,302
    Time to rebuild disk 0             1m39s         1m40s
    Pieces rebuilt again                 600           650
    Survivors with extra load       12 of 12       3 of 12
    Busiest one's extra time            4.1%          7.7%
    Audio reads                          533           535
    Late audio reads                       0             2
    Late with no failure                   0             0
    Reads of lost audio                    0             0
    Stripes lost                           0             0
    Blocks lost                            0             0
    Blocks read back as written        3,900         3,906

              declustered              conventional
    Survivor  extra reads  extra time   extra reads  extra time
           1          288        4.0%         1,203        7.6%
           2          288        4.0%         1,203        7.6%
           3          288        4.0%         1,203        7.7%
           4          293        4.1%             0        0.0%
           5          293        4.1%             0        0.0%
           6          290        4.1%             0        0.0%
           7          293        4.1%             0        0.0%
           8          288        4.0%             0        0.0%
           9          288        4.0%             0        0.0%
          10          290        4.0%             0        0.0%
          11          290        4.1%             0        0.0%
          12          288        4.0%          idle           -

    Declustered: the music keeps playing.

    Conventional: the music stops 2 times, for up to 47.158ms.
      At 32.766s, stream 24 waits 29.233ms.
      At 33.228s, stream 10 waits 47.158ms.

    """
  with_tool(() => { expect run_command(arguments) == CommandResult { stdout } })
}

test "with no idle disk, both layouts fill the capacity" with scenarios {
  arguments = "simulate 9 3 --capacity 1200 --fail 4 --pause 1s --block-time 1s"
  stdout = """
    Design for 9 disks and width 3: an orbit in a finite field.
    It has 12 blocks. Each disk is in 4, and each pair of disks in 1.
    Capacity is 1,200. The fullest disk holds 1,200 declustered, and 1,200 conventional.
    Declustered: each pair of disks shares 300 stripes.
    Conventional: 3 groups of 3 disks.
    Disk 4 fails, with 32 streams playing. A rebuild meets 3 interruptions.

                                 declustered  conventional
    Stripes                            3,600         3,600
    Time to rebuild disk 4           32.666s       32.689s
    Pieces rebuilt again               1,800         1,800
    Survivors with extra load         8 of 8        2 of 8
    Busiest one's extra time           33.8%         61.0%
    Audio reads                        1,045         1,045
    Late audio reads                       0            25
    Late with no failure                   0             0
    Reads of lost audio                    0             0
    Stripes lost                           0             0
    Blocks lost                            0             0
    Blocks read back as written        7,200         7,200

              declustered              conventional
    Survivor  extra reads  extra time   extra reads  extra time
           0          785       33.6%             0        0.0%
           1          788       33.8%             0        0.0%
           2          787       33.7%             0        0.0%
           3          789       33.8%         3,145       61.0%
           5          789       33.8%         3,145       61.0%
           6          787       33.7%             0        0.0%
           7          788       33.8%             0        0.0%
           8          785       33.6%             0        0.0%

    Declustered: the music keeps playing.

    Conventional: the music stops 25 times, for up to 52ms.
      At 268.856ms, stream 20 waits 33.144ms.
      At 741.359ms, stream 8 waits 40.641ms.
      At 770.436ms, stream 0 waits 25.564ms.
      At 801.709ms, stream 4 waits 8.291ms.
      At 1.232s, stream 14 waits 29.755ms.
      --all lists 20 more.

    """
  with_tool(() => { expect run_command(arguments) == CommandResult { stdout } })
}

test "a run that's sized by capacity can lose a second disk" with scenarios {
  arguments = "simulate 7 3 --capacity 30 --fail 6 --second 2 --after 200ms --interruptions 0 "
    + "--batch 4 --block-time 1s --all"
  stdout = """
    Design for 7 disks and width 3: a projective plane.
    It has 7 blocks. Each disk is in 3, and each pair of disks in 1.
    Capacity is 30. The fullest disk holds 30 declustered, and 35 conventional.
    Declustered: each pair of disks shares 10 stripes.
    Conventional: 2 groups of 3 disks, and 1 left idle.
    Disk 6 fails, and disk 2 fails 200ms later, with 32 streams playing. A rebuild meets 0 interruptions.

                                 declustered  conventional
    Stripes                               70            70
    Time to rebuild disk 6         321.827ms     370.695ms
    Disk 2 fails during that             yes           yes
    Time to rebuild disk 2         497.096ms     559.499ms
    Pieces rebuilt again                   0             0
    Survivors with extra load         7 of 7        4 of 7
    Busiest one's extra time           40.6%         42.7%
    Audio reads                           23            23
    Late audio reads                       0             0
    Late with no failure                   0             0
    Reads of lost audio                    1             0
    Stripes lost                           4             0
    Blocks lost                            5             0
    Blocks read back as written          135           140

              declustered              conventional
    Survivor  extra reads  extra time   extra reads  extra time
           0           12       23.6%            40       41.9%
           1           21       40.6%            40       42.7%
           2            6       11.9%             0        0.0%
           3           20       38.7%            36       32.4%
           4           21       39.5%            36       30.5%
           5           20       38.7%          idle           -
           6            6       11.9%             0        0.0%

    Declustered: 4 stripes are lost.
      Stripe 47 is lost.
      Stripe 54 is lost.
      Stripe 61 is lost.
      Stripe 68 is lost.

    Conventional: the music keeps playing.

    """
  with_tool(() => { expect run_command(arguments) == CommandResult { stdout } })
}

test "a plan can be sized by capacity" with scenarios {
  arguments = "plan 10 4 --capacity 1008 --pause 1s --block-time 1s --batches 8,32 --rates 200 "
    + "--trials 10"
  stdout = """
    Design for 10 disks and width 4: an orbit on a projective line.
    It has 30 blocks. Each disk is in 12, and each pair of disks in 4.
    Capacity is 1,008. The fullest disk holds 1,008 declustered, and 1,260 conventional.
    Each setting meets 10 trials, failing 10 of the 10 disks.

                 declustered                   conventional
    Batch  Rate      rebuild  late      slack       rebuild  late      slack
        8   200      25.034s     0  174.943ms       29.514s     0  133.142ms
       32   200      20.225s     0    76.94ms       25.699s    12  -21.991ms

    Declustered: use --batch 32 --rate 200 --buffer 250ms.
      The rebuild takes up to 20.225s. The least slack is 76.94ms, with --fail 7 --seed 8.

    Conventional: use --batch 8 --rate 200 --buffer 250ms.
      The rebuild takes up to 29.514s. The least slack is 133.142ms, with --fail 4 --seed 5.

    """
  with_tool(() => { expect run_command(arguments) == CommandResult { stdout } })
}
