// The report of a simulation with one failure.
import server/scenarios { CommandResult, run_command }
import ../main { short_list, with_tool }

test "a seed always gives the same report, and another seed gives another" with scenarios {
  arguments = "simulate 7 3 --stripes 700 --interruptions 0"
  with_tool(() => {
    report = run_command("{arguments} --seed 2")
    other = run_command("{arguments} --seed=-2")
    expect report.exit_code == 0 and run_command("{arguments} --seed 2") == report
    expect other.exit_code == 0 and other.stdout != report.stdout
  })
}

test "--all lists every late read" with scenarios {
  // With no buffer, every read is late.
  arguments = "simulate 7 3 --stripes 70 --interruptions 0 --block-time 100ms --buffer 0s --all"
  with_tool(() => {
    lines = run_command(arguments).stdout.lines().map(line => "{line}")
    row = lines.first_where(line => line.starts_with("Audio reads")) else panic("it has the row")
    reads = row.words().filter_map(word => word.to_int()).sum()
    expect reads > 2 * short_list and lines.count(line => line.contains(" waits ")) == reads
  })
}

test "a simulation is reported for both layouts" with scenarios {
  arguments = "simulate 7 3 --stripes 700 --fail 3 --interruptions 1 --pause 1s --checkpoint 100 "
    + "--streams 8 --block-time 1s --buffer 280ms"
  stdout = """
    Design for 7 disks and width 3: a projective plane.
    It has 7 blocks. Each disk is in 3, and each pair of disks in 1.
    Declustered: each pair of disks shares 100 stripes.
    Conventional: 2 groups of 3 disks, and 1 left idle.
    Disk 3 fails, with 8 streams playing. A rebuild meets 1 interruption.

                                 declustered  conventional
    Stripes                              700           700
    Time to rebuild disk 3            4.496s        5.114s
    Pieces rebuilt again                  50            75
    Survivors with extra load         6 of 6        2 of 6
    Busiest one's extra time           42.0%         54.3%
    Audio reads                           35            40
    Late audio reads                       0             0
    Late with no failure                   0             0
    Reads of lost audio                    0             0
    Stripes lost                           0             0
    Blocks lost                            0             0
    Blocks read back as written        1,400         1,400

              declustered              conventional
    Survivor  extra reads  extra time   extra reads  extra time
           0          131       40.6%             0        0.0%
           1          131       40.8%             0        0.0%
           2          135       41.9%             0        0.0%
           4          130       40.3%           447       53.8%
           5          135       42.0%           447       54.3%
           6          130       40.4%          idle           -

    Declustered: the music keeps playing.

    Conventional: the music keeps playing.

    """
  with_tool(() => { expect run_command(arguments) == CommandResult { stdout } })
}

test "a report says when the rebuild ends before any audio is read" with scenarios {
  arguments = "simulate 7 3 --stripes 7 --interruptions 0 --streams 1 --block-time 24h"
  stdout = """
    Design for 7 disks and width 3: a projective plane.
    It has 7 blocks. Each disk is in 3, and each pair of disks in 1.
    Declustered: each pair of disks shares 1 stripe.
    Conventional: 2 groups of 3 disks, and 1 left idle.
    Disk 0 fails, with 1 stream playing. A rebuild meets 0 interruptions.

                                 declustered  conventional
    Stripes                                7             8
    Time to rebuild disk 0              40ms          38ms
    Pieces rebuilt again                   0             0
    Survivors with extra load         6 of 6        2 of 6
    Busiest one's extra time           35.0%         63.2%
    Audio reads                            0             0
    Late audio reads                       0             0
    Late with no failure                   0             0
    Reads of lost audio                    0             0
    Stripes lost                           0             0
    Blocks lost                            0             0
    Blocks read back as written           14            16

              declustered              conventional
    Survivor  extra reads  extra time   extra reads  extra time
           1            1       35.0%             4       63.2%
           2            1       35.0%             4       63.2%
           3            1       35.0%             0        0.0%
           4            1       35.0%             0        0.0%
           5            1       35.0%             0        0.0%
           6            1       35.0%          idle           -

    Declustered: the rebuild ends before any audio is read.

    Conventional: the rebuild ends before any audio is read.

    """
  with_tool(() => { expect run_command(arguments) == CommandResult { stdout } })
}
