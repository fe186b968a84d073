// These run the real main on a simulated machine.
import server/scenarios { CommandResult, run_command }
import ./cards { Sample, arguments_for, as_on_command_line, defect, paired_flaws }
import ./model
import ./report_parser { parse_report }
import ./simulator { Defect, Design }
import ./survey { Plan }
import ./tool { with_tool }

fn refusal(message: Str) -> CommandResult {
  CommandResult { exit_code: 2, stderr: "cardtruth: {message} (see --help)\n" }
}

fn check_report(design: Design, plan: Plan) {
  faults = model.predicted_faults(as_on_command_line(design), plan)
  failed_count = faults.count(found => not found.is_empty())
  stretch = model.predicted_stretch(faults)

  ran = run_command(arguments_for(design, plan))
  expect ran.stderr == "" and ran.exit_code == if failed_count == 0 { 0 } else { 1 }
  report = parse_report(ran.stdout)
  expect report.claimed == design.claimed and report.plan == plan
  expect report.failed_count == failed_count and (report.pattern is none) == (failed_count == 0)
  if report.pattern is some(named) { expect model.is_true_pattern(named, design, faults) }
  for address, listed in report.faults {
    expect (address, Set.of(listed), listed.size)
      == (address, faults[address], faults[address].size)
  }

  expect report.stretch == stretch and report.first_byte == stretch.map(span => span.first * 4096)
  expect report.has_warning == (failed_count > 0 and stretch is not none)

  // No two addresses in the stretch share a cell, whether or not the test saw that.
  sound = report.stretch else return
  cells = List.filled_by(sound.count(), i => model.cell_of(design, sound.first + i))
  expect not cells.has(none) and Set.of(cells).size == sound.count()
}

test "a healthy card" with scenarios {
  stdout = """
    Tested 16 blocks (64.0 KiB) in 3 passes, with seed 18446744073709551615.
    HEALTHY: every block read back as it was written.

    Largest sound stretch: 0-15, which is 16 blocks (64.0 KiB) from byte 0.

    """
  with_tool(() => {
    expect run_command("64K --passes 3 --seed 18446744073709551615") == CommandResult { stdout }
  })
}

test "a card that holds a quarter of its claim" with scenarios {
  stdout = """
    Tested 16 blocks (64.0 KiB) in 2 passes, with seed 1.
    FAULTY: 12 blocks (48.0 KiB) failed.
    Pattern: addresses wrap around every 4 blocks (16.0 KiB).

    Failed blocks:
      4-15  misplaced  holds the data meant for 0-3, over and over

    Largest sound stretch: 0-3, which is 4 blocks (16.0 KiB) from byte 0.
    Write nothing outside it, since that may overwrite what's inside.

    """
  with_tool(() => {
    expect run_command("64K --real 16K") == CommandResult { exit_code: 1, stdout }
  })
}

test "an impossible card or test is refused" with scenarios {
  with_tool(() => {
    for size in ["0", "4097", "lots", "9999999P"] {
      expect run_command(size)
        == refusal("SIZE has to be one or more whole 4K blocks, such as 64M or 32G")
    }

    expect run_command("4K --real 8K") == refusal("--real is more than the card claims")
    expect run_command("4K --passes 1") == refusal("--passes must be 2 to 4294967296")

    huge = run_command("1P")
    expect huge.exit_code == 2 and huge.stderr.contains("has to fit in memory")
  })
}

test "a card with every flaw" with scenarios {
  arguments = "96K --alias 20-21=1 --dead 3 --dead 23 --stale 4-5 --torn 6=3 --stuck-low 7=32767"
    + " --stuck-high 7=64 --flip 8=0 --noise 9"
  stdout = """
    Tested 24 blocks (96.0 KiB) in 2 passes, with seed 1.
    FAULTY: 10 blocks (40.0 KiB) failed.
    Pattern: scattered faults.

    Failed blocks:
      3      lost       reads as blank
      4-5    stale      still holds the data of pass 1
      6      torn       has 3 of 8 sectors from the latest write
      7      stuck      bit 64 stuck at 1, bit 32767 stuck at 0
      8      flipped    bit 0 misread as 0, not confirmed as stuck
      9      garbled    holds data that was never written
      20-21  misplaced  holds the data meant for 1-2
      23     lost       reads as blank

    Largest sound stretch: 10-19, which is 10 blocks (40.0 KiB) from byte 40960.
    Write nothing outside it, since that may overwrite what's inside.

    """
  with_tool(() => {
    expect run_command(arguments) == CommandResult { exit_code: 1, stdout }
  })
}

test "an impossible flaw is refused" with scenarios {
  with_tool(() => {
    outside = refusal("the fault at block 2 reaches past the last real block, 3")
    expect run_command("64K --real 16K --dead 2-4") == outside
    expect run_command("16K --alias 2-3=3") == outside
    for flaw in ["--torn 1=0", "--torn 1=8", "--flip 1=32768", "--flip 1", "--stale 2-1"] {
      refused = run_command("16K {flaw}")
      expect refused.exit_code == 2 and refused.stdout == ""
      expect refused.stderr.starts_with("cardtruth: {flaw.cut(' ').0} ")
    }
  })
}

test "the other kinds of fake" with scenarios {
  with_tool(() => {
    expect run_command("64K --real 16K --beyond repeat").stdout.lines()[2]
      == "Pattern: every address from 4 on repeats block 3."
    expect run_command("64K --real 16K --beyond discard").stdout.lines()[2]
      == "Pattern: all that's written from block 4 on is lost."
  })
}

test "a card that discards what it can't hold" with scenarios {
  stdout = """
    Tested 8 blocks (32.0 KiB) in 2 passes, with seed 7.
    FAULTY: 4 blocks (16.0 KiB) failed.
    Pattern: all that's written from block 4 on is lost.

    Failed blocks:
      4-7  lost       reads as blank

    Largest sound stretch: 0-3, which is 4 blocks (16.0 KiB) from byte 0.
    Write nothing outside it, since that may overwrite what's inside.

    """
  with_tool(() => {
    expect run_command("32K --real 16K --beyond discard --seed 7")
      == CommandResult { exit_code: 1, stdout }
  })
}

test "a card whose blocks nearly all have the same stuck bits" with scenarios {
  stdout = """
    Tested 8 blocks (32.0 KiB) in 2 passes, with seed 7.
    FAULTY: 8 blocks (32.0 KiB) failed.
    Pattern: every block from 0 on failed.

    Failed blocks:
      0-2  stuck      bit 800 stuck at 1, bit 808 stuck at 1
      3    stuck      bit 800 stuck at 1, bit 808 stuck at 1, bit 809 stuck at 0
      4-7  stuck      bit 800 stuck at 1, bit 808 stuck at 1

    Largest sound stretch: none.

    """
  with_tool(() => {
    expect run_command("32K --stuck-high 0-7=800 --stuck-high 0-7=808 --stuck-low 3=809 --seed 7")
      == CommandResult { exit_code: 1, stdout }
  })
}

test "a card that wraps, and whose real blocks are all stale" with scenarios {
  stdout = """
    Tested 16 blocks (64.0 KiB) in 2 passes, with seed 1.
    FAULTY: 16 blocks (64.0 KiB) failed.
    Pattern: addresses wrap around every 4 blocks (16.0 KiB).

    Failed blocks:
      0-11   misplaced  holds the data meant for 12-15, over and over
      12-15  stale      still holds the data of pass 1

    Largest sound stretch: none.

    """
  with_tool(() => {
    expect run_command("64K --real 16K --stale 0-3") == CommandResult { exit_code: 1, stdout }
  })
}

test "a card that wraps, with a dead block and a short last lap" with scenarios {
  stdout = """
    Tested 11 blocks (44.0 KiB) in 2 passes, with seed 1.
    FAULTY: 8 blocks (32.0 KiB) failed.
    Pattern: addresses wrap around every 4 blocks (16.0 KiB).

    Failed blocks:
      1    lost       reads as blank
      4    misplaced  holds the data meant for 0
      5    lost       reads as blank
      6-7  misplaced  holds the data meant for 2-3
      8    misplaced  holds the data meant for 0
      9    lost       reads as blank
      10   misplaced  holds the data meant for 2

    Largest sound stretch: 2-3, which is 2 blocks (8.0 KiB) from byte 8192.
    Write nothing outside it, since that may overwrite what's inside.

    """
  with_tool(() => {
    expect run_command("44K --real 16K --dead 1") == CommandResult { exit_code: 1, stdout }
  })
}

test "a card that repeats its last block" with scenarios {
  stdout = """
    Tested 16 blocks (64.0 KiB) in 2 passes, with seed 1.
    FAULTY: 12 blocks (48.0 KiB) failed.
    Pattern: every address from 4 on repeats block 3.

    Failed blocks:
      4-15  misplaced  holds the data meant for 3, over and over

    Largest sound stretch: 0-3, which is 4 blocks (16.0 KiB) from byte 0.
    Write nothing outside it, since that may overwrite what's inside.

    """
  with_tool(() => {
    expect run_command("64K --real 16K --beyond repeat") == CommandResult { exit_code: 1, stdout }
  })
}

test "a torn block and a garbled one, in three passes" with scenarios {
  stdout = """
    Tested 11 blocks (44.0 KiB) in 3 passes, with seed 1.
    FAULTY: 2 blocks (8.0 KiB) failed.
    Pattern: scattered faults.

    Failed blocks:
      3  torn       has 5 of 8 sectors from the latest write
      7  garbled    holds data that was never written

    Largest sound stretch: 0-2, which is 3 blocks (12.0 KiB) from byte 0.
    Write nothing outside it, since that may overwrite what's inside.

    """
  with_tool(() => {
    expect run_command("44K --torn 3=5 --noise 7 --passes 3")
      == CommandResult { exit_code: 1, stdout }
  })
}

test "a block with a stuck bit and a flipped one, which an alias leads to" with scenarios {
  stdout = """
    Tested 8 blocks (32.0 KiB) in 2 passes, with seed 1.
    FAULTY: 2 blocks (8.0 KiB) failed.
    Pattern: scattered faults.

    Failed blocks:
      2  stuck      bit 64 stuck at 1
      2  flipped    bit 0 misread as 0, not confirmed as stuck
      6  misplaced  holds the data meant for 0

    Largest sound stretch: 3-5, which is 3 blocks (12.0 KiB) from byte 12288.
    Write nothing outside it, since that may overwrite what's inside.

    """
  with_tool(() => {
    expect run_command("32K --flip 2=0 --stuck-high 2=64 --alias 6=0")
      == CommandResult { exit_code: 1, stdout }
  })
}

test "the report says what the card really did" (sample: Sample) with scenarios {
  with_tool(() => check_report(sample.design(), sample.plan()))
}

test "the report is right for every pair of flaws" with scenarios {
  with_tool(() => for design in paired_flaws() { check_report(design, Plan {}) })
}

test "the report is right for a card that wraps hundreds of times" with scenarios {
  defects: List<Defect> = [
    defect(0, 2, :stale),
    defect(1, 3, :torn(5)),
    defect(2, 4, :stuck(9000, true)),
  ]
  with_tool(() => check_report(Design { claimed: 2_000, real: 7, defects }, Plan { passes: 3 }))
}

test "a stuck bit in a label doesn't hide a torn or a misplaced block" with scenarios {
  with_tool(() => {
    torn = run_command("64K --torn 5=3 --stuck-low 5=32512")
    expect torn.stdout.lines()[5] == "  5  torn       has 3 of 8 sectors from the latest write"
    expect not torn.stdout.contains("garbled")

    wrapped = run_command("64K --real 16K --stuck-low 0-3=64 --stuck-low 0-3=32512")
    expect wrapped.stdout.lines()[5..8] == [
      "  0-3   stuck      bit 64 stuck at 0, bit 32512 stuck at 0",
      "  4-15  misplaced  holds the data meant for 0-3, over and over",
      "",
    ]
  })
}
