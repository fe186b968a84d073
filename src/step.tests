// These run the real main on a simulated machine.
import codec
import server/scenarios {
  CommandResult, read_file, read_file_bytes, remove_file, run_command, write_file,
}
import ./block { block_size }
import ./card { Card }
import ./cards { FewPasses, Sample, arguments_for, as_on_command_line, paired_flaws }
import ./diagnosis { WrongBit }
import ./model
import ./simulator { Design, SimulatedCard }
import ./survey { Plan }
import ./tool {
  command, contents_of, damage, deleted_line, expect_refusal, files, healthy, is_refusal,
  saved_healthy, saved_line, take_steps, with_tool, wrote,
}

test "two tests, a photo and a mix-up" with scenarios {
  stale = """
    Tested 4 blocks (16.0 KiB) in 2 passes, with seed 7.
    FAULTY: 4 blocks (16.0 KiB) failed.
    Pattern: every block from 0 on failed.

    Failed blocks:
      0-3  stale      still holds the data of pass 1

    Largest sound stretch: none.
    Blocks and bytes count from the start of the file.

    """
  with_tool(() => {
    write_file("photo.jpg", "the only copy of a wedding photo\n")
    expect is_refusal(run_command("16K --file photo.jpg --record a.rec --seed 7"), "exists")
    expect run_command("16K --file a.bin --record a.rec --seed 7") == wrote("pass 1 of 2")
    expect is_refusal(run_command("16K --file photo.jpg --record a.rec --seed 7"), "wrong card")
    expect run_command("16K --file a.bin --record a.rec --seed 7") == wrote("pass 2 of 2")
    expect run_command("16K --file b.bin --record b.rec --seed 7") == wrote("pass 1 of 2")
    expect run_command("16K --file b.bin --record a.rec --seed 7")
      == CommandResult { exit_code: 1, stdout: stale }
    expect run_command("16K --file b.bin --record b.rec") == wrote("pass 2 of 2")
    expect run_command("16K --file b.bin --record b.rec") == CommandResult { stdout: healthy }
    expect read_file("photo.jpg") == "the only copy of a wedding photo\n"
  })
}

test "a first step that's refused creates nothing" with scenarios {
  with_tool(() => {
    write_file("empty", "")
    write_file("folder/photo.jpg", "a photo")
    expect_refusal("16K --file a.bin", "together")
    expect_refusal("16K --record a.rec", "together")
    for taken in ["empty", "folder"] {
      expect_refusal("16K --file {taken} --record a.rec", "exists")
    }

    for same in ["a", "./a", "folder/../a"] {
      expect_refusal("16K --file a --record {same}", "same")
    }

    for other in ["empty", "folder", "folder/photo.jpg"] {
      expect_refusal("16K --file a.bin --record {other}", "isn't the record")
    }

    expect_refusal("16K --file unmounted/a.bin --record a.rec", "no such file")
    for option in [
      "--real 16K", "--beyond wrap", "--alias 1=2", "--dead 1", "--stale 1", "--torn 1=1",
      "--stuck-low 1=1", "--stuck-high 1=1", "--flip 1=1", "--noise 1",
    ] {
      expect_refusal("{command} {option}", "simulated")
    }
  })
}

test "a later step that's refused changes nothing, and the test can go on" with scenarios {
  with_tool(() => {
    steps = each(1, 2)
    take_steps(steps)
    expect run_command("16K --file other.bin --record other.rec --seed 8").exit_code == 4
    write_file("empty", "")
    write_file("zeros", [u8(0); 16_384])
    write_file("shifted", concat([contents_of("other.bin")[4096..], [u8(0); 4096]]))
    write_file("folder/cut.rec", contents_of("a.rec")[..40])

    for options in ["20K", "16K --passes 3", "16K --seed 1"] {
      expect_refusal("{options} --file a.bin --record a.rec", "has 16K --passes 2 --seed 7")
    }

    for foreign in ["other.bin", "shifted", "empty", "zeros", "other.rec"] {
      expect_refusal("16K --file {foreign} --record a.rec", "wrong card, or one that keeps nothing")
    }

    expect_refusal("16K --file gone.bin --record a.rec", "missing")
    expect_refusal("16K --file folder --record a.rec", "ordinary")
    expect_refusal("16K --file a.rec --record a.rec", "same")
    expect_refusal("16K --file a.rec --record a.bin", "isn't the record")
    expect_refusal("16K --file a.bin --record folder/cut.rec", "damaged")

    take_steps(2 - steps)
    expect run_command(command) == CommandResult { stdout: healthy }
  })
}

test "a record in the first format is refused" with scenarios {
  with_tool(() => {
    take_steps(1)
    hex = "0b57df58ef1d56f882057c6ffc86fc19244b2d70d97096bc00e6"
      + "811b8d6082bb9a09f7410060008260b0e9ec020704811b8d6001"
    write_file("a.rec", concat(["CARDTRUE RECORD\n", codec.from_hex(hex) else panic("bad hex")]))
    expect_refusal(command, "by this version")
  })
}

test "a record from a backup doesn't fault a card that has moved on" with scenarios {
  with_tool(() => {
    take_steps(1)
    write_file("old.rec", contents_of("a.rec"))
    take_steps(1)
    expect_refusal("16K --file a.bin --record old.rec", "wrong card")
  })
}

test "the report is given again, even without the file" with scenarios {
  with_tool(() => {
    take_steps(2)
    expect run_command(command) == CommandResult { stdout: healthy }
    expect run_command(command) == CommandResult { stdout: saved_healthy }

    expect contents_of("a.bin").size == 16_384
    remove_file("a.bin")
    before = files()
    expect run_command(command) == CommandResult { stdout: saved_healthy } and files() == before
    expect_refusal("{command} --passes 3", "doesn't match")
  })
}

test "blocks that kept a pass aren't said to lose everything, in a new report or a saved one"
    with scenarios {
  stdout = """
    Tested 8 blocks (32.0 KiB) in 2 passes, with seed 7.
    FAULTY: 4 blocks (16.0 KiB) failed.
    Pattern: every block from 4 on failed.

    Failed blocks:
      4-7  lost       reads as blank

    Largest sound stretch: 0-3, which is 4 blocks (16.0 KiB) from byte 0.
    Write nothing outside it, since that may overwrite what's inside.
    Blocks and bytes count from the start of the file.

    """
  with_tool(() => {
    expect run_command("16K --file short.bin --record short.rec --seed 7") == wrote("pass 1 of 2")
    expect run_command("32K --file long.bin --record long.rec --seed 7") == wrote("pass 1 of 2")
    step = "32K --file short.bin --record long.rec"
    expect run_command(step) == wrote("pass 2 of 2")
    expect run_command("{step} --clean")
      == CommandResult { exit_code: 1, stdout: stdout + deleted_line }
    for again in ["{step} --clean", "32K --file next-card/blocks --record long.rec"] {
      expect run_command(again) == CommandResult { exit_code: 1, stdout: saved_line + stdout }
    }
  })
}

test "each test draws its own seed, and later steps take the plan from the record" with scenarios {
  with_tool(() => {
    expect run_command("16K --file a.bin --record a.rec --passes 3") == wrote("pass 1 of 3")
    expect run_command("16K --file b.bin --record b.rec") == wrote("pass 1 of 2")
    expect_refusal("16K --file b.bin --record a.rec", "wrong card")
    expect run_command("16K --file a.bin --record a.rec") == wrote("pass 2 of 3")
  })
}

test "the file may move, and bytes past its size are left alone" with scenarios {
  with_tool(() => {
    take_steps(1)
    write_file("moved.bin", concat([contents_of("a.bin"), "and more"]))
    remove_file("a.bin")
    expect run_command("16K --file moved.bin --record a.rec") == wrote("pass 2 of 2")
    expect run_command("16K --file moved.bin --record a.rec") == CommandResult { stdout: healthy }
    expect contents_of("moved.bin")[16_384..] == "and more".bytes
  })
}

test "a file that's cut short has lost its end" with scenarios {
  with_tool(() => {
    take_steps(1)
    write_file("a.bin", contents_of("a.bin")[..2 * 4096 + 1024])
    take_steps(1)
    expect run_command(command).stdout.lines()[5..8] == [
      "  2  torn       has 2 of 8 sectors from the latest write",
      "  3  lost       reads as blank",
      "",
    ]
  })
}

test "a card that wraps is said to, whichever lap it kept" with scenarios {
  with_tool(() => {
    step = "1M --file a.bin --record a.rec"
    lap_size = 256 * 1024
    has_blank = each(false, true)
    for _ in 0..2 {
      expect run_command(step).exit_code == 4
      kept = copy contents_of("a.bin")[each(0..4) * lap_size..][..lap_size]
      first = if has_blank { concat([[u8(0); block_size], kept[block_size..]]) } else { copy kept }
      write_file("a.bin", concat([first, kept, kept, kept]))
    }

    expect run_command(step).stdout.lines()[2]
      == "Pattern: addresses wrap around every 64 blocks (256.0 KiB)."
  })
}

test "an earlier test's leftovers aren't called a wrap" with scenarios {
  with_tool(() => {
    expect run_command("16K --file old.bin --record old.rec --seed 8").exit_code == 4
    old_blocks = contents_of("old.bin")
    is_low = each(false, true)
    for _ in 0..2 {
      take_steps(1)
      own = contents_of("a.bin")
      halves = if is_low {
        [old_blocks[8192..], own[8192..]]
      } else {
        [own[..8192], old_blocks[..8192]]
      }

      write_file("a.bin", concat(halves))
    }

    pattern = if is_low { "scattered faults" } else { "every block from 2 on failed" }
    expect run_command(command).stdout.lines()[2] == "Pattern: {pattern}."
  })
}

// Puts the blocks that a step has changed through the card, and leaves what they read as in the
// file.
fn replug(edit simulated: SimulatedCard, before: [u8]) {
  var file = contents_of("a.bin"), buffer = [u8(0); block_size]
  offsets = List.filled_by(simulated.claimed_blocks(), address => address * block_size)
  changed = offsets.filter(at => before.slice(at, at + block_size) != file[at..at + block_size])
  for at in reverse changed {
    buffer.copy_from(file[at..at + block_size])
    simulated.write(at / block_size, buffer)
  }

  for at in changed {
    simulated.read(at / block_size, edit buffer)
    file[at..at + block_size].copy_from(buffer)
  }

  write_file("a.bin", file)
}

fn keeps_nothing(design: Design) -> Bool {
  every address in 0..design.claimed {
    if model.cell_of(design, address) is some(cell) {
      model.flaws_of(design, cell).any(flaw => flaw is :dead | :noise)
    }
  }
}

fn check_against_simulator(design: Design, plan: Plan, cleans_throughout: Bool) {
  var simulated = SimulatedCard(as_on_command_line(design))
  expected = run_command(arguments_for(design, plan))
  has_retest = expected.stdout.contains("  stuck  ") or expected.stdout.contains("  flipped  ")
  var rounds = List.filled_by(plan.passes, i => "pass {i + 1} of {plan.passes}")
  if has_retest { rounds.append(["retest 1 of 2", "retest 2 of 2"]) }

  remove_file("a.bin")
  remove_file("a.rec")
  plain = "{4 * design.claimed}K --file a.bin --record a.rec"
  step = if cleans_throughout { "{plain} --clean" } else { plain }
  for round in rounds {
    before = read_file_bytes("a.bin") else []
    expect run_command("{step} --passes {plan.passes} --seed {plan.seed}") == wrote(round)
    replug(edit simulated, before)
    if keeps_nothing(design) { return expect_refusal(step, "wrong card") }
  }

  stdout = "{expected.stdout}Blocks and bytes count from the start of the file.\n"
  saved = "{saved_line}{stdout}"
  if not cleans_throughout {
    expect run_command(plain) == CommandResult { ..expected, stdout }
    expect run_command(plain) == CommandResult { ..expected, stdout: saved }
  }

  kept = if cleans_throughout { stdout } else { saved }
  expect run_command("{plain} --clean")
    == CommandResult { ..expected, stdout: "{kept}{deleted_line}" }
  expect files().keys() == ["a.rec"]
  expect run_command(step) == CommandResult { ..expected, stdout: saved }
}

test "a file gets the same report as a simulated card that reads the same" (
  sample: Sample,
  hits_labels: Bool,
) with scenarios {
  aimed = if hits_labels { sample.aimed_at_labels() } else { sample }
  with_tool(() => check_against_simulator(aimed.design(), aimed.plan(), each(false, true)))
}

test "a file gets the simulator's report for every pair of flaws" with scenarios {
  design = each(paired_flaws().filter(paired => paired.claimed == 6))
  with_tool(() => check_against_simulator(design, Plan { passes: 3 }, each(false, true)))
}

// Takes every step of a test whose blocks all have these bits stuck. Returns the report, and the
// largest size that the record reached.
fn test_with_stuck_bits(blocks: Int, passes: Int, stuck: [WrongBit]) -> (Text, Int) {
  remove_file("a.bin")
  remove_file("a.rec")
  var largest = 0
  loop {
    ran = run_command("{4 * blocks}K --file a.bin --record a.rec --passes {passes}")
    largest = max(largest, contents_of("a.rec").size)
    if ran.exit_code != 4 { return (ran.stdout, largest) }

    var file = contents_of("a.bin")
    for address in 0..blocks {
      for bit in stuck {
        edit byte = file[address * block_size + bit.position / 8]
        mask = u8(1) << (bit.position % 8)
        byte = if bit.reads_one { byte | mask } else { byte & ~mask }
      }
    }

    write_file("a.bin", file)
  }
}

test "a stuck data line doesn't make the record grow with the card" with scenarios {
  line = List.filled_by(block_size, byte => WrongBit { position: 8 * byte, reads_one: true })
  listed = line.map(bit => "bit {bit.position} stuck at 1").join(", ")
  with_tool(() => {
    (report, size) = test_with_stuck_bits(16, 2, line)
    expect report.lines()[5..7] == ["  0-15  stuck      {listed}", ""]
    expect size < 100_000
  })
}

// In any one pass, a stuck bit is only wrong in the blocks that were given its opposite.
test "whichever bits are stuck in every block, the record's size goes by their number alone" (
  bits: List<WrongBit>,
  passes: FewPasses,
) with scenarios {
  stuck = Map.of(bits, bit => (bit.position, bit)).values()
  with_tool(() => {
    (report, size) = test_with_stuck_bits(64, passes, stuck)
    expect report.count("stuck at") == stuck.size and not report.contains("flipped")
    expect size <= 200 + 30 * stuck.size
  })
}

test "a retest that finds nothing of the test looks at the rest of the file" with scenarios {
  with_tool(() => {
    take_steps(1)
    damage(0)
    take_steps(2)
    write_file("zeros", [u8(0); 16_384])
    expect_refusal("16K --file zeros --record a.rec", "wrong card")

    write_file("a.bin", concat([[u8(0); block_size], contents_of("a.bin")[block_size..]]))
    expect run_command(command) == wrote("retest 2 of 2")
    expect run_command(command).stdout.lines()[5] == "  0  lost       reads as blank"
  })
}
