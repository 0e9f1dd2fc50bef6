// The reasons that a plan gives when it has no advice for a layout.
import server/scenarios { CommandResult, run_command }
import ../main { with_tool }

test "a plan names an overload even if every setting is unread" with scenarios {
  arguments = "plan 3 2 --stripes 3 --interruptions 0 --seek 1s --streams 300 --block-time 100s "
    + "--batches 8 --rates 100 --trials 100"
  with_tool(() => {
    report = run_command(arguments).stdout
    expect report.count(" unread") == 2 and report.count("the streams may overload") == 2
  })
}

test "a plan names an overload, and not the buffer, as the reason that no setting is safe"
    with scenarios {
  arguments = "plan 7 3 --stripes 700 --pause 1s --block-time 500ms --streams 270 --batches 2,8 "
    + "--rates 100 --buffer 100ms --trials 3"
  stdout = """
    Design for 7 disks and width 3: a projective plane.
    It has 7 blocks. Each disk is in 3, and each pair of disks in 1.
    Each setting meets 3 trials, failing 3 of the 7 disks.

                 declustered                   conventional
    Batch  Rate      rebuild     late   slack       rebuild     late    slack
        2   100        3m42s  165,663  -926ms        11m39s  226,967  -2.142s
        8   100        1m18s   62,190  -880ms         2m52s   57,871  -2.070s

    Declustered: no advice, since the streams may overload even healthy disks.

    Conventional: no advice, since the streams may overload even healthy disks.

    """
  with_tool(() => { expect run_command(arguments) == CommandResult { stdout } })
}

test "a plan gives no advice for a station that may overload healthy disks" with scenarios {
  arguments = "plan 7 3 --capacity 400 --streams 600 --block-time 1s --buffer 10s --batches 64 "
    + "--rates 200"
  stdout = """
    Design for 7 disks and width 3: a projective plane.
    It has 7 blocks. Each disk is in 3, and each pair of disks in 1.
    Capacity is 400. The fullest disk holds 399 declustered, and 466 conventional.
    Each setting meets 7 trials, failing 7 of the 7 disks.

                 declustered                    conventional
    Batch  Rate      rebuild     late    slack       rebuild     late    slack
       64   200        2m26s  261,139  -1.856s         3m40s  150,436  -6.042s

    Declustered: no advice, since the streams may overload even healthy disks.

    Conventional: no advice, since the streams may overload even healthy disks.

    """
  with_tool(() => { expect run_command(arguments) == CommandResult { stdout } })
}

test "an idle disk can leave the groups overloaded, while the design gets advice" with scenarios {
  arguments = "plan 7 3 --capacity 60 --streams 60 --block-time 140ms --buffer 1s --pause 1s "
    + "--batches 8,32 --rates 200 --trials 3"
  stdout = """
    Design for 7 disks and width 3: a projective plane.
    It has 7 blocks. Each disk is in 3, and each pair of disks in 1.
    Capacity is 60. The fullest disk holds 60 declustered, and 70 conventional.
    Each setting meets 3 trials, failing 3 of the 7 disks.

                 declustered                 conventional
    Batch  Rate      rebuild   late   slack       rebuild   late   slack
        8   200      11.512s  1,125  -388ms       17.686s  4,393  -616ms
       32   200       6.790s    891  -344ms        8.428s  1,938  -700ms

    Declustered: the buffer is too short, so use --batch 32 --rate 200 --buffer 4000ms.
      The rebuild takes up to 6.790s. The least slack is 1.757s, with --fail 0 --seed 1.

    Conventional: no advice, since the streams may overload even healthy disks.

    """
  with_tool(() => { expect run_command(arguments) == CommandResult { stdout } })
}

test "overloaded groups get no advice, even if their table shows no late read" with scenarios {
  arguments = "plan 8 3 --stripes 56 --streams 48 --block-time 112ms --buffer 20s --pause 1s "
    + "--batches 8 --rates 200"
  stdout = """
    Design for 8 disks and width 3: every set of disks.
    It has 56 blocks. Each disk is in 21, and each pair of disks in 6.
    Each setting meets 8 trials, failing 8 of the 8 disks.

                 declustered                 conventional
    Batch  Rate      rebuild  late    slack       rebuild  late    slack
        8   200       6.062s     0  18.618s        8.696s     0  15.149s

    Declustered: use --batch 8 --rate 200 --buffer 20000ms.
      The rebuild takes up to 6.062s. The least slack is 18.618s, with --fail 5 --seed 6.

    Conventional: no advice, since the streams may overload even healthy disks.

    """
  with_tool(() => { expect run_command(arguments) == CommandResult { stdout } })
}

test "a plan says when no setting is safe, with the longest buffer that it tried" with scenarios {
  arguments = "plan 7 3 --stripes 700 --pause 1s --block-time 500ms --streams 200 --batches 2,8 "
    + "--rates 100 --buffer 10ms --trials 3"
  stdout = """
    Design for 7 disks and width 3: a projective plane.
    It has 7 blocks. Each disk is in 3, and each pair of disks in 1.
    Each setting meets 3 trials, failing 3 of the 7 disks.

                 declustered                  conventional
    Batch  Rate      rebuild    late   slack       rebuild     late    slack
        2   100      52.627s  54,538  -334ms         5m35s  250,614  -1.186s
        8   100      30.094s  28,817  -354ms         1m35s   70,148  -1.276s

    Declustered: no setting is safe, with buffers up to 160ms.

    Conventional: no setting is safe, with buffers up to 160ms.

    """
  with_tool(() => { expect run_command(arguments) == CommandResult { stdout } })
}

test "a plan says when every setting is unread, and tries no buffer past 24 hours" with scenarios {
  arguments = "plan 7 3 --stripes 70 --interruptions 0 --streams 2 --batches 30 --rates 2 "
    + "--trials 1 --buffer 10h --margin 24h"
  stdout = """
    Design for 7 disks and width 3: a projective plane.
    It has 7 blocks. Each disk is in 3, and each pair of disks in 1.
    Each setting meets 1 trial, failing 1 of the 7 disks.

                 declustered                conventional
    Batch  Rate      rebuild  late   slack       rebuild  late     slack
       30     2        202ms     0  unread       15.060s     0  9h59m59s

    Declustered: no advice, since every setting has a trial that reads no audio.

    Conventional: no setting is safe, with buffers up to 72000000ms.

    """
  with_tool(() => { expect run_command(arguments) == CommandResult { stdout } })
}

test "a plan doesn't say that no audio was read when only some trials read none" with scenarios {
  arguments = "plan 7 3 --stripes 20 --streams 1 --buffer 1ms --interruptions 0 "
    + "--block-time 200ms --batches 16 --rates 100"
  stdout = """
    Design for 7 disks and width 3: a projective plane.
    It has 7 blocks. Each disk is in 3, and each pair of disks in 1.
    Each setting meets 7 trials, failing 7 of the 7 disks.

                 declustered                conventional
    Batch  Rate      rebuild  late   slack       rebuild  late   slack
       16   100         76ms     1  unread          80ms     1  unread

    Declustered: no advice, since every setting has a trial that reads no audio.

    Conventional: no advice, since every setting has a trial that reads no audio.

    """
  with_tool(() => { expect run_command(arguments) == CommandResult { stdout } })
}
