// What the pattern needs to know that the findings leave out.
import bytes { Bytes }
import ./block { Block, Label, sectors_per_block }
import ./diagnosis { Fault }
import ./findings { Findings }

pub type Clues {
  pub readonly lost_from: Int = 0,  // No address from here on has ever read as anything but lost.
  leftovers: Findings = Findings(),
}

pub Clues is Bytes

pub fn Clues.new() -> Clues { Clues {} }

// Takes every read, with its fault if it had one.
pub fn Clues.note(edit self, expected: Label, found: Block, fault: Fault?) {
  if fault is not some(:lost) { @lost_from = max(@lost_from, expected.address + 1) }
  if fault is some(:misplaced(_)) and is_leftover(found, expected.seed) {
    @leftovers.record(expected.address, :stale(none))
  }
}

// How many addresses held a block that another test meant for elsewhere. They're reported as
// misplaced, but they don't show that any storage is shared.
pub fn Clues.count_leftovers(self) -> Size { @leftovers.count_failed() }

// A wrong bit in a label's seed can't mislead, since the rest won't resemble that seed's block.
fn is_leftover(found: Block, seed: u64) -> Bool {
  ends = [(block.head_label(found), 0), (block.tail_label(found), sectors_per_block - 1)]
  ends.any(((end, sector)) => {
    end is some(label)
      and label.seed != seed
      and diagnosis.resembles(found, block.build(label), sector)
  })
}
