// These run the real main on a simulated machine.
import server/scenarios { CommandResult, run_command }

fn with_tool(scene: fn()) { scenarios.run(main, autostart: false, scene) }

fn refusal(message: Str) -> CommandResult {
  CommandResult { exit_code: 2, stderr: "cardtruth: {message} (see --help)\n" }
}

test "a healthy card" with scenarios {
  stdout = """
    Tested 16 blocks (64.0 KiB) in 3 passes, with seed 18446744073709551615.
    HEALTHY: every block read back as it was written.

    Largest sound stretch: 0-15, which is 16 blocks (64.0 KiB) from byte 0.

    """
  with_tool(() => {
    expect run_command("64K --passes 3 --seed 18446744073709551615") == CommandResult { stdout }
  })
}

test "a card that holds a quarter of its claim" with scenarios {
  stdout = """
    Tested 16 blocks (64.0 KiB) in 2 passes, with seed 1.
    FAULTY: 12 blocks (48.0 KiB) failed.

    Failed blocks:
      4-15  misplaced  holds the data meant for 0-3, over and over

    Largest sound stretch: 0-3, which is 4 blocks (16.0 KiB) from byte 0.
    Write nothing outside it, since that may overwrite what's inside.

    """
  with_tool(() => {
    expect run_command("64K --real 16K") == CommandResult { exit_code: 1, stdout }
  })
}

test "an impossible card or test is refused" with scenarios {
  with_tool(() => {
    for size in ["0", "4097", "lots", "9999999P"] {
      expect run_command(size)
        == refusal("SIZE has to be one or more whole 4K blocks, such as 64M or 32G")
    }

    expect run_command("4K --real 8K") == refusal("--real is more than the card claims")
    expect run_command("4K --passes 1") == refusal("--passes must be 2 to 4294967296")

    huge = run_command("1P")
    expect huge.exit_code == 2 and huge.stderr.contains("has to fit in memory")
  })
}
