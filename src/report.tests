import ./clues { Clues }
import ./diagnosis { WrongBit }
import ./findings { Findings }
import ./survey { Outcome, Plan }

test "each fault's wording, in order of address" {
  bits = [WrongBit { position: 3, reads_one: true }, WrongBit { position: 70, reads_one: false }]
  var findings = Findings()
  findings.record(10, :garbled)
  findings.record(0, :lost)
  findings.record(1, :stale(3))
  findings.record(2, :stale(none))
  findings.record(3, :misplaced(9))
  for address in 4..8 { findings.record(address, :misplaced((address - 4) % 3)) }
  findings.record(8, :torn(5))
  findings.record(9, :stuck(bits))
  findings.record(10, :flipped(bits))
  expect render(
    Plan { passes: 4, seed: 7 },
    Outcome { claimed: 11, findings, clues: Clues(), stretch: none },
  ) == """
    Tested 11 blocks (44.0 KiB) in 4 passes, with seed 7.
    FAULTY: 11 blocks (44.0 KiB) failed.
    Pattern: every block from 0 on failed.

    Failed blocks:
      0    lost       reads as blank
      1    stale      still holds the data of pass 3
      2    stale      still holds the data of another test
      3    misplaced  holds the data meant for 9
      4-7  misplaced  holds the data meant for 0-2, over and over
      8    torn       has 5 of 8 sectors from the latest write
      9    stuck      bit 3 stuck at 1, bit 70 stuck at 0
      10   garbled    holds data that was never written
      10   flipped    bit 3 misread as 1, bit 70 misread as 0, not confirmed as stuck

    Largest sound stretch: none.

    """
}
