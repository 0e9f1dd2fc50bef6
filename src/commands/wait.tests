// The wait between two failures, which is played for an hour and then skipped.
import server/scenarios { CommandResult, run_command }
import ../main { with_tool }

test "skipped time counts toward the limit on a run's length" with scenarios {
  // 36,000 years are 315,360,000 hours.
  arguments = "simulate 7 3 --stripes 7 --streams 1 --second 1 --after"
  with_tool(() => {
    expect run_command("{arguments} 315359999h").exit_code == 0
    for after in ["315360000h", "316000000h"] {
      result = run_command("{arguments} {after}")
      expect result.exit_code == 2 and result.stdout == "" and result.stderr.contains("36000 years")
    }
  })
}

test "a second failure during the first rebuild has no wait before it" with scenarios {
  arguments = "simulate 7 3 --stripes 70 --streams 4 --second 1 --after 40s"
  stdout = """
    Design for 7 disks and width 3: a projective plane.
    It has 7 blocks. Each disk is in 3, and each pair of disks in 1.
    Declustered: each pair of disks shares 10 stripes.
    Conventional: 2 groups of 3 disks, and 1 left idle.
    Disk 0 fails, and disk 1 fails 40.000s later, with 4 streams playing. A rebuild meets 3 interruptions.

                                 declustered  conventional
    Stripes                               70            70
    Time to rebuild disk 0             1m30s         1m30s
    Disk 1 fails during that             yes           yes
    Time to rebuild disk 1             2m21s         2m20s
    Pieces rebuilt again                  66            25
    Survivors with extra load         6 of 6        2 of 6
    Busiest one's extra time            0.7%          0.3%
    Audio reads                          121           120
    Late audio reads                       0             0
    Late with no failure                   0             0
    Reads of lost audio                   12            31
    Stripes lost                          10            35
    Blocks lost                           13            46
    Blocks read back as written          127            94

              declustered              conventional
    Survivor  extra reads  extra time   extra reads  extra time
           1           20        0.2%            74        0.3%
           2           89        0.7%            74        0.3%
           3           20        0.2%             0        0.0%
           4           89        0.7%             0        0.0%
           5           87        0.7%             0        0.0%
           6           87        0.7%          idle           -

    Declustered: 10 stripes are lost.
      Stripe 4 is lost.
      Stripe 11 is lost.
      Stripe 18 is lost.
      Stripe 25 is lost.
      Stripe 32 is lost.
      --all lists 5 more.

    Conventional: 35 stripes are lost.
      Stripe 0 is lost.
      Stripe 2 is lost.
      Stripe 4 is lost.
      Stripe 6 is lost.
      Stripe 8 is lost.
      --all lists 30 more.

    """
  with_tool(() => { expect run_command(arguments) == CommandResult { stdout } })
}

test "a short wait between failures is played, and its late reads are listed" with scenarios {
  arguments = "simulate 4 2 --stripes 60 --interruptions 0 --streams 12 --block-time 1s "
    + "--buffer 15ms --second 2 --after 30s --all"
  stdout = """
    Design for 4 disks and width 2: every set of disks.
    It has 6 blocks. Each disk is in 3, and each pair of disks in 1.
    Declustered: each pair of disks shares 10 stripes.
    Conventional: 2 groups of 2 disks.
    Disk 0 fails, and disk 2 fails 30.000s later, with 12 streams playing. A rebuild meets 0 interruptions.

                                 declustered  conventional
    Stripes                               60            60
    Time to rebuild disk 0             216ms         216ms
    Disk 2 fails during that              no            no
    Time to rebuild disk 2             232ms         210ms
    Pieces rebuilt again                   0             0
    Survivors with extra load         4 of 4        2 of 4
    Busiest one's extra time           62.1%         44.1%
    Audio reads                          362           362
    Late audio reads                       4             2
    Late with no failure                   1             0
    Reads of lost audio                    0             0
    Stripes lost                           0             0
    Blocks lost                            0             0
    Blocks read back as written           60            60

              declustered              conventional
    Survivor  extra reads  extra time   extra reads  extra time
           0           10       29.5%             0        0.0%
           1           20       62.1%            30       42.3%
           2           10       31.3%             0        0.0%
           3           20       60.7%            30       44.1%

    Declustered: the music stops 4 times, for up to 75.226ms.
      At 78.774ms, stream 9 waits 75.226ms.
      At 1.158s, stream 2 waits 8.428ms.
      At 2.511s, stream 10 waits 7.886ms.
      At 30.167s, stream 2 waits 1ms.

    Conventional: the music stops 2 times, for up to 43.428ms.
      At 78.774ms, stream 9 waits 1.226ms.
      At 30.158s, stream 2 waits 43.428ms.

    """
  with_tool(() => { expect run_command(arguments) == CommandResult { stdout } })
}

test "an hour of a long wait is played, and the times after it include the rest" with scenarios {
  arguments = "simulate 4 2 --stripes 600 --interruptions 0 --streams 6 --block-time 1s "
    + "--buffer 120ms --second 2 --after 100000h --all"
  stdout = """
    Design for 4 disks and width 2: every set of disks.
    It has 6 blocks. Each disk is in 3, and each pair of disks in 1.
    Declustered: each pair of disks shares 100 stripes.
    Conventional: 2 groups of 2 disks.
    Disk 0 fails, and disk 2 fails 100000h00m00s later, with 6 streams playing. A rebuild meets 0 interruptions.

                                  declustered  conventional
    Stripes                               600           600
    Time to rebuild disk 0             2.974s        2.966s
    Disk 2 fails during that               no            no
    Wait skipped, not played     99998h59m57s  99998h59m57s
    Time to rebuild disk 2             2.974s        2.974s
    Pieces rebuilt again                    0             0
    Survivors with extra load          4 of 4        2 of 4
    Busiest one's extra time            47.3%         31.8%
    Audio reads                        21,635        21,635
    Late audio reads                        4             6
    Late with no failure                    0             0
    Reads of lost audio                     0             0
    Stripes lost                            0             0
    Blocks lost                             0             0
    Blocks read back as written           600           600

              declustered              conventional
    Survivor  extra reads  extra time   extra reads  extra time
           0          102       24.0%             0        0.0%
           1          201       47.3%           302       31.3%
           2          101       23.8%             0        0.0%
           3          201       47.2%           303       31.8%

    Declustered: the music stops 4 times, for up to 80.782ms.
      At 640.436ms, stream 0 waits 77.564ms.
      At 671.709ms, stream 4 waits 46.291ms.
      At 2.077s, stream 5 waits 80.782ms.
      At 100000h00m00s, stream 5 waits 54ms.

    Conventional: the music stops 6 times, for up to 174.816ms.
      At 263.572ms, stream 2 waits 38.428ms.
      At 671.709ms, stream 4 waits 118.291ms.
      At 1.640s, stream 0 waits 101.564ms.
      At 2.077s, stream 5 waits 152.782ms.
      At 100000h00m00s, stream 5 waits 46ms.
      At 100000h00m02s, stream 3 waits 174.816ms.

    """
  with_tool(() => { expect run_command(arguments) == CommandResult { stdout } })
}

test "a month's report says how much of it was skipped" with scenarios {
  arguments = "simulate 13 4 --capacity 400 --buffer 20ms --second 1 --after 720h"
  stdout = """
    Design for 13 disks and width 4: a projective plane.
    It has 13 blocks. Each disk is in 4, and each pair of disks in 1.
    Capacity is 400. The fullest disk holds 400 declustered, and 434 conventional.
    Declustered: each pair of disks shares 100 stripes.
    Conventional: 3 groups of 4 disks, and 1 left idle.
    Disk 0 fails, and disk 1 fails 720h00m00s later, with 32 streams playing. A rebuild meets 3 interruptions.

                                 declustered  conventional
    Stripes                            1,300         1,302
    Time to rebuild disk 0             1m39s         1m40s
    Disk 1 fails during that              no            no
    Wait skipped, not played      718h58m20s    718h58m19s
    Time to rebuild disk 1             1m39s         1m40s
    Pieces rebuilt again               1,200         1,300
    Survivors with extra load       13 of 13       4 of 13
    Busiest one's extra time            4.1%          7.6%
    Audio reads                       20,263        20,272
    Late audio reads                      33            36
    Late with no failure                   1             0
    Reads of lost audio                    0             0
    Stripes lost                           0             0
    Blocks lost                            0             0
    Blocks read back as written        3,900         3,906

              declustered              conventional
    Survivor  extra reads  extra time   extra reads  extra time
           0          290        2.0%         1,195        3.8%
           1          288        2.0%         1,203        3.8%
           2          577        4.0%         2,398        7.6%
           3          578        4.0%         2,398        7.6%
           4          582        4.1%             0        0.0%
           5          582        4.1%             0        0.0%
           6          579        4.1%             0        0.0%
           7          583        4.1%             0        0.0%
           8          577        4.0%             0        0.0%
           9          578        4.0%             0        0.0%
          10          579        4.0%             0        0.0%
          11          580        4.1%             0        0.0%
          12          578        4.0%          idle           -

    Declustered: the music stops 33 times, for up to 160.39ms.
      At 133.14ms, stream 20 waits 48.86ms.
      At 23.763s, stream 5 waits 5.901ms.
      At 32.118s, stream 11 waits 21.402ms.
      At 32.536s, stream 24 waits 83.233ms.
      At 32.998s, stream 10 waits 101.158ms.
      --all lists 28 more.

    Conventional: the music stops 36 times, for up to 277.158ms.
      At 133.14ms, stream 20 waits 168.86ms.
      At 1.236s, stream 28 waits 33.826ms.
      At 3.832s, stream 21 waits 2.876ms.
      At 32.118s, stream 11 waits 189.402ms.
      At 32.536s, stream 24 waits 259.233ms.
      --all lists 31 more.

    """
  with_tool(() => { expect run_command(arguments) == CommandResult { stdout } })
}

test "if only one layout skipped any time, the other shows 0s" with scenarios {
  arguments = "simulate 13 4 --capacity 403 --second 1 --after 3700s"
  stdout = """
    Design for 13 disks and width 4: a projective plane.
    It has 13 blocks. Each disk is in 4, and each pair of disks in 1.
    Capacity is 403. The fullest disk holds 400 declustered, and 434 conventional.
    Declustered: each pair of disks shares 100 stripes.
    Conventional: 3 groups of 4 disks, and 1 left idle.
    Disk 0 fails, and disk 1 fails 1h01m40s later, with 32 streams playing. A rebuild meets 3 interruptions.

                                 declustered  conventional
    Stripes                            1,300         1,302
    Time to rebuild disk 0             1m39s         1m40s
    Disk 1 fails during that              no            no
    Wait skipped, not played        66.127ms            0s
    Time to rebuild disk 1             1m39s         1m40s
    Pieces rebuilt again               1,200         1,300
    Survivors with extra load       13 of 13       4 of 13
    Busiest one's extra time            4.1%          7.6%
    Audio reads                       20,263        20,268
    Late audio reads                       0             4
    Late with no failure                   0             0
    Reads of lost audio                    0             0
    Stripes lost                           0             0
    Blocks lost                            0             0
    Blocks read back as written        3,900         3,906

              declustered              conventional
    Survivor  extra reads  extra time   extra reads  extra time
           0          290        2.0%         1,195        3.8%
           1          288        2.0%         1,203        3.8%
           2          577        4.0%         2,398        7.6%
           3          578        4.0%         2,398        7.6%
           4          582        4.1%             0        0.0%
           5          582        4.1%             0        0.0%
           6          579        4.1%             0        0.0%
           7          583        4.1%             0        0.0%
           8          577        4.0%             0        0.0%
           9          578        4.0%             0        0.0%
          10          579        4.0%             0        0.0%
          11          580        4.1%             0        0.0%
          12          578        4.0%          idle           -

    Declustered: the music keeps playing.

    Conventional: the music stops 4 times, for up to 47.158ms.
      At 32.766s, stream 24 waits 29.233ms.
      At 33.228s, stream 10 waits 47.158ms.
      At 1h01m40s, stream 6 waits 45.42ms.
      At 1h03m20s, stream 11 waits 23.402ms.

    """
  with_tool(() => { expect run_command(arguments) == CommandResult { stdout } })
}
