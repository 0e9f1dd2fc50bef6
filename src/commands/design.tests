// The design command, and the sizes that it suggests.
import server/scenarios { CommandResult, run_command }
import ../main { with_tool }

test "a design's summary names its family" with scenarios {
  cases = [
    ("9 3", "an orbit in a finite field"),
    ("7 4", "the complement of a projective plane"),
    ("38 18", "an orbit on a projective line"),
  ]
  with_tool(() => {
    for (size, family) in cases {
      expect run_command("design {size}").stdout.contains(": {family}.\n")
    }
  })
}

test "a size that's out of range exits with 2" with scenarios {
  with_tool(() => {
    for size in ["2 2", "257 4", "7 1", "7 257", "7", "seven 3"] {
      result = run_command("design {size}")
      expect result.exit_code == 2 and result.stdout == ""
    }
  })
}

test "a size with no design exits with 1, and suggests others" with scenarios {
  stderr = """
    decluster: found no design for 5 disks and width 5, since a stripe has to leave some disk out.
    Nearby sizes that work:
      5 disks and width 4 (5 blocks)
      6 disks and width 5 (6 blocks)

    """
  with_tool(() => {
    expect run_command("design 5 5") == CommandResult { exit_code: 1, stderr }
  })
}

test "a design's blocks are listed only if they're asked for" with scenarios {
  arguments = "design 13 4"
  stdout = """
    Design for 13 disks and width 4: a projective plane.
    It has 13 blocks. Each disk is in 4, and each pair of disks in 1.

    """
  with_tool(() => { expect run_command(arguments) == CommandResult { stdout } })
}

test "a design is printed with its blocks" with scenarios {
  stdout = """
    Design for 3 disks and width 2: every set of disks.
    It has 3 blocks. Each disk is in 2, and each pair of disks in 1.
    0 1
    1 2
    0 2

    """
  with_tool(() => {
    expect run_command("design 3 2 --blocks") == CommandResult { stdout }
  })
}

test "a complement lists the disks that the narrower design leaves out" with scenarios {
  arguments = "design 7 4 --blocks"
  stdout = """
    Design for 7 disks and width 4: the complement of a projective plane.
    It has 7 blocks. Each disk is in 4, and each pair of disks in 2.
    2 4 5 6
    0 3 5 6
    0 1 4 6
    0 1 2 5
    1 2 3 6
    0 2 3 4
    1 3 4 5

    """
  with_tool(() => { expect run_command(arguments) == CommandResult { stdout } })
}
