// These tests run the real main on a simulated machine.
import server/scenarios { CommandResult, run_command }

fn with_tool(scene: fn()) { scenarios.run(main, autostart: false, scene) }

test "a design is printed with its blocks" with scenarios {
  stdout = """
    Design for 3 disks and width 2: every set of disks.
    It has 3 blocks. Each disk is in 2, and each pair of disks in 1.
    0 1
    1 2
    0 2

    """
  with_tool(() => {
    expect run_command("design 3 2 --blocks") == CommandResult { stdout }
  })
}

test "a size with no design exits with 1, and suggests others" with scenarios {
  stderr = """
    decluster: found no design for 5 disks and width 5, since a stripe has to leave some disk out.
    Nearby sizes that work:
      5 disks and width 4 (5 blocks)
      6 disks and width 5 (6 blocks)

    """
  with_tool(() => {
    expect run_command("design 5 5") == CommandResult { exit_code: 1, stderr }
  })
}

test "a size that's out of range exits with 2" with scenarios {
  with_tool(() => {
    for size in ["2 2", "257 4", "7 1", "7 257", "7", "seven 3"] {
      result = run_command("design {size}")
      expect result.exit_code == 2 and result.stdout == ""
    }
  })
}
