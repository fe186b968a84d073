// What's reported of a faulty card that's tested through a file. Between steps, these tests change
// the file to what such a card would read as.
import server/scenarios { CommandResult, read_file_bytes, remove_file, run_command, write_file }
import ./block { block_size }
import ./card { Card }
import ./cards { FewPasses, Sample, arguments_for, as_on_command_line, paired_flaws }
import ./diagnosis { WrongBit }
import ./model
import ./simulator { Design, SimulatedCard }
import ./survey { Plan }
import ./tool {
  command, contents_of, deleted_line, expect_refusal, files, saved_line, take_steps, with_tool,
  wrote,
}

// Puts the blocks that a step has changed through the card, and leaves what they read as in the
// file.
fn replug(edit simulated: SimulatedCard, before: [u8]) {
  var file = contents_of("a.bin"), buffer = [u8(0); block_size]
  offsets = List.filled_by(simulated.claimed_blocks(), address => address * block_size)
  changed = offsets.filter(at => before.slice(at, at + block_size) != file[at..at + block_size])
  for at in reverse changed {
    buffer.copy_from(file[at..at + block_size])
    simulated.write(at / block_size, buffer)
  }

  for at in changed {
    simulated.read(at / block_size, edit buffer)
    file[at..at + block_size].copy_from(buffer)
  }

  write_file("a.bin", file)
}

fn keeps_nothing(design: Design) -> Bool {
  every address in 0..design.claimed {
    if model.cell_of(design, address) is some(cell) {
      model.flaws_of(design, cell).any(flaw => flaw is :dead | :noise)
    }
  }
}

fn check_against_simulator(design: Design, plan: Plan, cleans_throughout: Bool) {
  var simulated = SimulatedCard(as_on_command_line(design))
  expected = run_command(arguments_for(design, plan))
  has_retest = expected.stdout.contains("  stuck  ") or expected.stdout.contains("  flipped  ")
  var rounds = List.filled_by(plan.passes, i => "pass {i + 1} of {plan.passes}")
  if has_retest { rounds.append(["retest 1 of 2", "retest 2 of 2"]) }

  remove_file("a.bin")
  remove_file("a.rec")
  plain = "{4 * design.claimed}K --file a.bin --record a.rec"
  step = if cleans_throughout { "{plain} --clean" } else { plain }
  for round in rounds {
    before = read_file_bytes("a.bin") else []
    expect run_command("{step} --passes {plan.passes} --seed {plan.seed}") == wrote(round)
    replug(edit simulated, before)
    if keeps_nothing(design) { return expect_refusal(step, "wrong card") }
  }

  stdout = "{expected.stdout}Blocks and bytes count from the start of the file.\n"
  saved = "{saved_line}{stdout}"
  if not cleans_throughout {
    expect run_command(plain) == CommandResult { ..expected, stdout }
    expect run_command(plain) == CommandResult { ..expected, stdout: saved }
  }

  kept = if cleans_throughout { stdout } else { saved }
  expect run_command("{plain} --clean")
    == CommandResult { ..expected, stdout: "{kept}{deleted_line}" }
  expect files().keys() == ["a.rec"]
  expect run_command(step) == CommandResult { ..expected, stdout: saved }
}

// Takes every step of a test whose blocks all have these bits stuck. Returns the report, and the
// largest size that the record reached.
fn test_with_stuck_bits(blocks: Int, passes: Int, stuck: [WrongBit]) -> (Text, Int) {
  remove_file("a.bin")
  remove_file("a.rec")
  var largest = 0
  loop {
    ran = run_command("{4 * blocks}K --file a.bin --record a.rec --passes {passes}")
    largest = max(largest, contents_of("a.rec").size)
    if ran.exit_code != 4 { return (ran.stdout, largest) }

    var file = contents_of("a.bin")
    for address in 0..blocks {
      for bit in stuck {
        edit byte = file[address * block_size + bit.position / 8]
        mask = u8(1) << (bit.position % 8)
        byte = if bit.reads_one { byte | mask } else { byte & ~mask }
      }
    }

    write_file("a.bin", file)
  }
}

// Faults of every kind.

test "a file gets the same report as a simulated card that reads the same" (
  sample: Sample,
  hits_labels: Bool,
) with scenarios {
  aimed = if hits_labels { sample.aimed_at_labels() } else { sample }
  with_tool(() => check_against_simulator(aimed.design(), aimed.plan(), each(false, true)))
}

test "a file gets the simulator's report for every pair of flaws" with scenarios {
  design = each(paired_flaws().filter(paired => paired.claimed == 6))
  with_tool(() => check_against_simulator(design, Plan { passes: 3 }, each(false, true)))
}

test "a file that's cut short has lost its end" with scenarios {
  with_tool(() => {
    take_steps(1)
    write_file("a.bin", contents_of("a.bin")[..2 * 4096 + 1024])
    take_steps(1)
    expect run_command(command).stdout.lines()[5..8] == [
      "  2  torn       has 2 of 8 sectors from the latest write",
      "  3  lost       reads as blank",
      "",
    ]
  })
}

// Patterns.

test "a card that wraps is said to, whichever lap it kept" with scenarios {
  with_tool(() => {
    step = "1M --file a.bin --record a.rec"
    lap_size = 256 * 1024
    has_blank = each(false, true)
    for _ in 0..2 {
      expect run_command(step).exit_code == 4
      kept = copy contents_of("a.bin")[each(0..4) * lap_size..][..lap_size]
      first = if has_blank { concat([[u8(0); block_size], kept[block_size..]]) } else { copy kept }
      write_file("a.bin", concat([first, kept, kept, kept]))
    }

    expect run_command(step).stdout.lines()[2]
      == "Pattern: addresses wrap around every 64 blocks (256.0 KiB)."
  })
}

test "an earlier test's leftovers aren't called a wrap" with scenarios {
  with_tool(() => {
    expect run_command("16K --file old.bin --record old.rec --seed 8").exit_code == 4
    old_blocks = contents_of("old.bin")
    is_low = each(false, true)
    for _ in 0..2 {
      take_steps(1)
      own = contents_of("a.bin")
      halves = if is_low {
        [old_blocks[8192..], own[8192..]]
      } else {
        [own[..8192], old_blocks[..8192]]
      }

      write_file("a.bin", concat(halves))
    }

    pattern = if is_low { "scattered faults" } else { "every block from 2 on failed" }
    expect run_command(command).stdout.lines()[2] == "Pattern: {pattern}."
  })
}

test "blocks that kept a pass aren't said to lose everything, in a new report or a saved one"
    with scenarios {
  stdout = """
    Tested 8 blocks (32.0 KiB) in 2 passes, with seed 7.
    FAULTY: 4 blocks (16.0 KiB) failed.
    Pattern: every block from 4 on failed.

    Failed blocks:
      4-7  lost       reads as blank

    Largest sound stretch: 0-3, which is 4 blocks (16.0 KiB) from byte 0.
    Write nothing outside it, since that may overwrite what's inside.
    Blocks and bytes count from the start of the file.

    """
  with_tool(() => {
    expect run_command("16K --file short.bin --record short.rec --seed 7") == wrote("pass 1 of 2")
    expect run_command("32K --file long.bin --record long.rec --seed 7") == wrote("pass 1 of 2")
    step = "32K --file short.bin --record long.rec"
    expect run_command(step) == wrote("pass 2 of 2")
    expect run_command("{step} --clean")
      == CommandResult { exit_code: 1, stdout: stdout + deleted_line }
    for again in ["{step} --clean", "32K --file next-card/blocks --record long.rec"] {
      expect run_command(again) == CommandResult { exit_code: 1, stdout: saved_line + stdout }
    }
  })
}

// Stuck bits.

test "a stuck data line doesn't make the record grow with the card" with scenarios {
  line = List.filled_by(block_size, byte => WrongBit { position: 8 * byte, reads_one: true })
  listed = line.map(bit => "bit {bit.position} stuck at 1").join(", ")
  with_tool(() => {
    (report, size) = test_with_stuck_bits(16, 2, line)
    expect report.lines()[5..7] == ["  0-15  stuck      {listed}", ""]
    expect size < 100_000
  })
}

// In any one pass, a stuck bit is only wrong in the blocks that were given its opposite.
test "whichever bits are stuck in every block, the record's size goes by their number alone" (
  bits: List<WrongBit>,
  passes: FewPasses,
) with scenarios {
  stuck = Map.of(bits, bit => (bit.position, bit)).values()
  with_tool(() => {
    (report, size) = test_with_stuck_bits(64, passes, stuck)
    expect report.count("stuck at") == stuck.size and not report.contains("flipped")
    expect size <= 200 + 30 * stuck.size
  })
}
