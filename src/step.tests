// Steps that run undisturbed. The other tests of steps are in interruptions.tests,
// file_faults.tests, old_records.tests and clean.tests.
import server/scenarios { CommandResult, read_file, remove_file, run_command, write_file }
import ./block { block_size }
import ./tool {
  command, contents_of, damage, expect_refusal, files, healthy, is_refusal, saved_healthy,
  take_steps, with_tool, wrote,
}

// From one step to the next.

test "two tests with one seed take each other's file for their own" with scenarios {
  stale = """
    Tested 4 blocks (16.0 KiB) in 2 passes, with seed 7.
    FAULTY: 4 blocks (16.0 KiB) failed.
    Pattern: every block from 0 on failed.

    Failed blocks:
      0-3  stale      still holds the data of pass 1

    Largest sound stretch: none.
    Blocks and bytes count from the start of the file.

    """
  with_tool(() => {
    expect run_command("16K --file a.bin --record a.rec --seed 7") == wrote("pass 1 of 2")
    expect run_command("16K --file a.bin --record a.rec --seed 7") == wrote("pass 2 of 2")
    expect run_command("16K --file b.bin --record b.rec --seed 7") == wrote("pass 1 of 2")
    expect run_command("16K --file b.bin --record a.rec --seed 7")
      == CommandResult { exit_code: 1, stdout: stale }
    expect run_command("16K --file b.bin --record b.rec") == wrote("pass 2 of 2")
    expect run_command("16K --file b.bin --record b.rec") == CommandResult { stdout: healthy }
  })
}

test "later steps take the passes from the record, but have to give the same size" with scenarios {
  with_tool(() => {
    expect run_command("16K --file a.bin --record a.rec --passes 3") == wrote("pass 1 of 3")
    expect_refusal("20K --file a.bin --record a.rec", "match")
    expect run_command("16K --file a.bin --record a.rec") == wrote("pass 2 of 3")
  })
}

test "each test draws its own seed" with scenarios {
  with_tool(() => {
    expect run_command("16K --file a.bin --record a.rec --passes 3") == wrote("pass 1 of 3")
    expect run_command("16K --file b.bin --record b.rec") == wrote("pass 1 of 2")
    expect_refusal("16K --file b.bin --record a.rec", "wrong card")
    expect run_command("16K --file a.bin --record a.rec") == wrote("pass 2 of 3")
  })
}

test "the file may move, and bytes past its size are left alone" with scenarios {
  with_tool(() => {
    take_steps(1)
    write_file("moved.bin", concat([contents_of("a.bin"), "and more"]))
    remove_file("a.bin")
    expect run_command("16K --file moved.bin --record a.rec") == wrote("pass 2 of 2")
    expect run_command("16K --file moved.bin --record a.rec") == CommandResult { stdout: healthy }
    expect contents_of("moved.bin")[16_384..] == "and more".bytes
  })
}

test "a retest that finds nothing of the test looks at the rest of the file" with scenarios {
  with_tool(() => {
    take_steps(1)
    damage(0)
    take_steps(2)
    write_file("zeros", [u8(0); 16_384])
    expect_refusal("16K --file zeros --record a.rec", "wrong card")

    write_file("a.bin", concat([[u8(0); block_size], contents_of("a.bin")[block_size..]]))
    expect run_command(command) == wrote("retest 2 of 2")
    expect run_command(command).stdout.lines()[5] == "  0  lost       reads as blank"
  })
}

test "the report is given again, even without the file" with scenarios {
  with_tool(() => {
    take_steps(2)
    expect run_command(command) == CommandResult { stdout: healthy }
    expect run_command(command) == CommandResult { stdout: saved_healthy }

    expect contents_of("a.bin").size == 16_384
    remove_file("a.bin")
    before = files()
    expect run_command(command) == CommandResult { stdout: saved_healthy } and files() == before
    expect_refusal("{command} --passes 3", "doesn't match")
  })
}

// Refusals.

test "a photo isn't overwritten, at the first step or a later one" with scenarios {
  with_tool(() => {
    write_file("photo.jpg", "the only copy of a wedding photo\n")
    expect_refusal("16K --file photo.jpg --record a.rec --seed 7", "exists")
    expect run_command(command) == wrote("pass 1 of 2")
    expect_refusal("16K --file photo.jpg --record a.rec --seed 7", "wrong card")
    expect run_command(command) == wrote("pass 2 of 2")
    expect read_file("photo.jpg") == "the only copy of a wedding photo\n"
  })
}

test "a first step that's refused creates nothing" with scenarios {
  with_tool(() => {
    write_file("empty", "")
    write_file("folder/photo.jpg", "a photo")
    expect_refusal("16K --file a.bin", "together")
    expect_refusal("16K --record a.rec", "together")
    for taken in ["empty", "folder"] {
      expect_refusal("16K --file {taken} --record a.rec", "exists")
    }

    for same in ["a", "./a", "folder/../a"] {
      expect_refusal("16K --file a --record {same}", "same")
    }

    for other in ["empty", "folder", "folder/photo.jpg"] {
      expect_refusal("16K --file a.bin --record {other}", "isn't the record")
    }

    expect_refusal("16K --file unmounted/a.bin --record a.rec", "no such file")
    for option in [
      "--real 16K", "--beyond wrap", "--alias 1=2", "--dead 1", "--stale 1", "--torn 1=1",
      "--stuck-low 1=1", "--stuck-high 1=1", "--flip 1=1", "--noise 1",
    ] {
      expect_refusal("{command} {option}", "simulated")
    }
  })
}

test "a later step that's refused changes nothing, and the test can go on" with scenarios {
  with_tool(() => {
    steps = each(1, 2)
    take_steps(steps)
    expect run_command("16K --file other.bin --record other.rec --seed 8").exit_code == 4
    write_file("empty", "")
    write_file("zeros", [u8(0); 16_384])
    write_file("shifted", concat([contents_of("other.bin")[4096..], [u8(0); 4096]]))
    write_file("folder/cut.rec", contents_of("a.rec")[..40])

    for options in ["20K", "16K --passes 3", "16K --seed 1"] {
      expect_refusal("{options} --file a.bin --record a.rec", "has 16K --passes 2 --seed 7")
    }

    for foreign in ["other.bin", "shifted", "empty", "zeros", "other.rec"] {
      expect_refusal("16K --file {foreign} --record a.rec", "wrong card, or one that keeps nothing")
    }

    expect_refusal("16K --file gone.bin --record a.rec", "missing")
    expect_refusal("16K --file folder --record a.rec", "ordinary")
    expect_refusal("16K --file a.rec --record a.rec", "same")
    expect_refusal("16K --file a.rec --record a.bin", "isn't the record")
    expect_refusal("16K --file a.bin --record folder/cut.rec", "damaged")

    take_steps(2 - steps)
    expect run_command(command) == CommandResult { stdout: healthy }
  })
}

test "a record from a backup doesn't fault a card that has moved on" with scenarios {
  with_tool(() => {
    take_steps(1)
    write_file("old.rec", contents_of("a.rec"))
    take_steps(1)
    expect_refusal("16K --file a.bin --record old.rec", "wrong card")
  })
}
