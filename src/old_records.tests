// Records that earlier versions of the program saved. Each is given in hex, after its first line.
import codec
import server/scenarios { CommandResult, run_command, write_file }
import ./block { Label, block_size, build }
import ./tool { command, contents_of, expect_refusal, take_steps, with_tool }

// These are from the test that `take_faulty_step` takes, after its second step and its fourth.
const before_pass_2 = """
  3ead3a32e126d14c82057c6ffc87fc19244b2d70d97096bc16c000e681a4a8a103ff091b8dc0ab8339056208e9ec0201
  07a10245dd64fb1921030143312d3282bb9a09f74100a103784cc0abcddec12b7b0043342d3704018260b0e9ec020708
  82725b0bf482bb9a09f74100a103784cc0abcddec13ac9e043342d37010881a4a86001
  """

const before_retest_2 = """
  f89150446d311f5382057c6ffc87fc19244b2d70d97096bc16c000e681a4a8a103ff091b8dc0abe0a20245dd64fb1920
  03011921030143302d3282bb9a09f74100a103784cc0abcddec12b7b0043342d3704038260b0e9ec02070882725b0bf4
  82bb9a09f74100a103784cc0abcddec13ac9e043342d37010881a4a8a103ff091b8dc0ab8339056208e9ec020307a102
  45dd64fb1920030143312d3201
  """

const report = """
  Tested 8 blocks (32.0 KiB) in 2 passes, with seed 7.
  FAULTY: 7 blocks (28.0 KiB) failed.
  Pattern: every block from 4 on failed.

  Failed blocks:
    0-2  stuck      bit 800 stuck at 1, bit 801 stuck at 1
    4-7  misplaced  holds the data meant for 0-3

  Largest sound stretch: 3, which is 1 block (4.0 KiB) from byte 12288.
  Write nothing outside it, since that may overwrite what's inside.
  Blocks and bytes count from the start of the file.

  """

fn put_record(first_line: Str, hex: Str) {
  rest = codec.from_hex(hex.replace("\n", "")) else panic("bad hex")
  write_file("a.rec", concat([first_line, rest]))
}

// Blocks 0-2 have two stuck bits. In pass 1 alone, blocks 4-7 hold what another test meant for 0-3,
// so the card would be said to wrap if the record lost track of its leftovers.
fn take_faulty_step(step: Int) -> CommandResult {
  ran = run_command("32K --file a.bin --record a.rec --seed 7")
  var file = contents_of("a.bin")
  for address in 0..3 { file[address * block_size + 100] |= 3 }
  if step == 1 {
    for address in 0..4 {
      leftover = build(Label { address, pass: 1, seed: 8 })
      file[(4 + address) * block_size..][..block_size].copy_from(leftover)
    }
  }

  write_file("a.bin", file)
  ran
}

test "a test that an earlier version began is carried on to the same report" with scenarios {
  (steps, saved) = each((2, before_pass_2[..]), (4, before_retest_2[..]))
  with_tool(() => {
    for step in 1..5 {
      expect take_faulty_step(step).exit_code == 4
      if step == steps { put_record("CARDTRUE REC v2\n", saved) }
    }

    expect take_faulty_step(5) == CommandResult { exit_code: 1, stdout: report }
  })
}

test "a record in the first format is refused" with scenarios {
  with_tool(() => {
    take_steps(1)
    hex = "0b57df58ef1d56f882057c6ffc86fc19244b2d70d97096bc00e6"
      + "811b8d6082bb9a09f7410060008260b0e9ec020704811b8d6001"
    put_record("CARDTRUE RECORD\n", hex)
    expect_refusal(command, "by this version")
  })
}
