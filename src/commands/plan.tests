// A plan's table, and the settings that it advises.
import server/scenarios { CommandResult, run_command }
import ../main { between, with_tool }

test "the advice can be pasted into simulate, which keeps playing in every trial" with scenarios {
  shared = "7 3 --stripes 70 --pause 1s --block-time 500ms"
  with_tool(() => {
    for seed in [Int.min_value(), -3, Int.max_value() - 6] {
      options = "--batches 2,1000 --rates 1000 --buffer 20001us --margin 0s --seed {seed}"
      report = run_command("plan {shared} {options}").stdout
      for layout in ["Declustered", "Conventional"] {
        advice = between(report, "{layout}: the buffer is too short, so use ", "\n\n")
        advised = between(advice, "", ".\n")
        trials = List.filled_by(7, number => "--fail {number} --seed {seed + number}")
        expect trials.has(between(advice, ", with ", "."))
        for trial in trials {
          replay = run_command("simulate {shared} {advised} {trial}").stdout
          expect replay.contains("{layout}: the music keeps playing.")
        }
      }
    }
  })
}

test "a plan has a row for each setting, and advice for each layout" with scenarios {
  arguments = "plan 13 4 --stripes 3000 --pause 1s --block-time 1s"
  stdout = """
    Design for 13 disks and width 4: a projective plane.
    It has 13 blocks. Each disk is in 4, and each pair of disks in 1.
    Each setting meets 13 trials, failing 13 of the 13 disks.

                 declustered                   conventional
    Batch  Rate      rebuild  late      slack       rebuild  late       slack
        8    50      49.019s     0  185.104ms       52.933s     0    163.17ms
        8   100      26.244s     0  196.222ms       28.141s     0   163.714ms
        8   200      21.735s     0  195.775ms       22.874s     0   147.345ms
       16    50      48.810s     0  168.546ms       52.650s     0   114.256ms
       16   100      26.060s     0  168.222ms       27.978s     0   122.539ms
       16   200      19.521s     0  165.094ms       21.426s     0   108.072ms
       32    50      48.410s     0  112.546ms       52.181s     0    24.222ms
       32   100      25.950s     0  112.253ms       27.855s     0     28.42ms
       32   200      18.386s     0  111.261ms       20.421s     1    -1.882ms
       64    50      47.684s     0    0.018ms       50.520s   537      -176ms
       64   100      25.718s     0    6.504ms       27.384s   624  -161.564ms
       64   200      17.871s     1   -1.021ms       19.776s   883  -203.693ms

    Declustered: use --batch 32 --rate 200 --buffer 250ms.
      The rebuild takes up to 18.386s. The least slack is 111.261ms, with --fail 1 --seed 2.

    Conventional: use --batch 16 --rate 200 --buffer 250ms.
      The rebuild takes up to 21.426s. The least slack is 108.072ms, with --fail 4 --seed 5.

    """
  with_tool(() => { expect run_command(arguments) == CommandResult { stdout } })
}

test "a plan sorts its lists, and breaks a tie by the lower rate" with scenarios {
  arguments = "plan 13 4 --stripes 3000 --pause 1s --block-time 1s --batches 32,4,16,4 "
    + "--rates 2000,100,1000 --margin 120ms --trials 5 --seed 7"
  stdout = """
    Design for 13 disks and width 4: a projective plane.
    It has 13 blocks. Each disk is in 4, and each pair of disks in 1.
    Each setting meets 5 trials, failing 5 of the 13 disks.

                  declustered                   conventional
    Batch   Rate      rebuild  late      slack       rebuild  late      slack
        4    100      27.079s     0  200.666ms       29.284s     0  187.714ms
        4  1,000      26.262s     0  204.407ms       25.376s     0  184.124ms
        4  2,000      26.262s     0  204.407ms       25.376s     0  184.124ms
       16    100      26.088s     0  168.253ms       27.956s     0  121.618ms
       16  1,000      19.523s     0  154.267ms       21.269s     0  112.002ms
       16  2,000      19.523s     0  154.267ms       21.269s     0  112.002ms
       32    100      25.954s     0  112.253ms       27.828s     0   33.801ms
       32  1,000      18.425s     0  116.645ms       20.331s     1   -8.328ms
       32  2,000      18.425s     0  116.645ms       20.331s     1   -8.328ms

    Declustered: use --batch 16 --rate 1000 --buffer 250ms.
      The rebuild takes up to 19.523s. The least slack is 154.267ms, with --fail 0 --seed 7.

    Conventional: use --batch 4 --rate 1000 --buffer 250ms.
      The rebuild takes up to 25.376s. The least slack is 184.124ms, with --fail 0 --seed 7.

    """
  with_tool(() => { expect run_command(arguments) == CommandResult { stdout } })
}

test "a plan doubles a buffer that's too short, as far as each layout needs" with scenarios {
  arguments = "plan 9 3 --stripes 1200 --pause 1s --block-time 1s --batches 16,32 --rates 200 "
    + "--buffer 30100us --margin 0s --trials 11"
  stdout = """
    Design for 9 disks and width 3: an orbit in a finite field.
    It has 12 blocks. Each disk is in 4, and each pair of disks in 1.
    Each setting meets 11 trials, failing 9 of the 9 disks.

                 declustered                    conventional
    Batch  Rate      rebuild   late      slack       rebuild  late       slack
       16   200      10.219s    916  -66.044ms       10.472s   660  -136.347ms
       32   200       9.815s  1,257   -109.9ms       10.149s   719  -249.196ms

    Declustered: the buffer is too short, so use --batch 16 --rate 200 --buffer 120.4ms.
      The rebuild takes up to 10.236s. The least slack is 24.256ms, with --fail 4 --seed 5.

    Conventional: the buffer is too short, so use --batch 16 --rate 200 --buffer 240.8ms.
      The rebuild takes up to 10.486s. The least slack is 74.353ms, with --fail 3 --seed 4.

    """
  with_tool(() => { expect run_command(arguments) == CommandResult { stdout } })
}

test "a plan never advises a setting that's unread" with scenarios {
  arguments = "plan 7 3 --stripes 70 --interruptions 0 --streams 2 --batches 1,30,1000 "
    + "--rates 2,1000 --trials 2 --margin 236ms"
  stdout = """
    Design for 7 disks and width 3: a projective plane.
    It has 7 blocks. Each disk is in 3, and each pair of disks in 1.
    Each setting meets 2 trials, failing 2 of the 7 disks.

                  declustered                conventional
    Batch   Rate      rebuild  late   slack       rebuild  late   slack
        1      2      14.536s     0   236ms       17.020s     0   236ms
        1  1,000        608ms     0  unread         428ms     0  unread
       30      2        202ms     0  unread       15.060s     0   236ms
       30  1,000        202ms     0  unread         230ms     0  unread
    1,000      2        202ms     0  unread         224ms     0  unread
    1,000  1,000        202ms     0  unread         224ms     0  unread

    Declustered: use --batch 1 --rate 2 --buffer 250ms.
      The rebuild takes up to 14.536s. The least slack is 236ms, with --fail 0 --seed 1.

    Conventional: use --batch 30 --rate 2 --buffer 250ms.
      The rebuild takes up to 15.060s. The least slack is 236ms, with --fail 0 --seed 1.

    """
  with_tool(() => { expect run_command(arguments) == CommandResult { stdout } })
}
