// What the pattern needs to know that the findings leave out.
import bytes { Bytes }
import ./block { Block, Label, sectors_per_block }
import ./diagnosis { Fault }
import ./findings { Findings }
import ./span { Address, Span, count_covered, merged }

pub type Clues {
  // No address from here on has ever read as anything but lost.
  pub readonly lost_from: Int = 0,

  // The addresses that held a block which another test meant for elsewhere. They're reported as
  // misplaced, but they don't show that any storage is shared. The spans may overlap.
  leftovers: List<Span> = [],
}

pub fn Clues.new() -> Clues { Clues {} }

// Takes every read, with its fault if it had one.
pub fn Clues.note(edit self, expected: Label, found: Block, fault: Fault?) {
  if fault is not some(:lost) { @lost_from = max(@lost_from, expected.address + 1) }
  if fault is some(:misplaced(_)) and is_leftover(found, expected.seed) {
    @add_leftover(expected.address)
  }
}

pub fn Clues.count_leftovers(self) -> Size { count_covered(@leftovers) }

fn Clues.add_leftover(edit self, address: Address) {
  if edit @leftovers.last() is some(last) and last.end == address {
    last.end += 1
    return
  }

  // A round reads upward, so a lower address begins another. Merging then keeps the list from
  // growing with the passes.
  if @leftovers.last() is some(last) and address < last.end { @leftovers = merged(@leftovers) }
  @leftovers.push(Span.single(address))
}

// A wrong bit in a label's seed can't mislead, since the rest won't resemble that seed's block.
fn is_leftover(found: Block, seed: u64) -> Bool {
  ends = [(block.head_label(found), 0), (block.tail_label(found), sectors_per_block - 1)]
  ends.any(((end, sector)) => {
    end is some(label)
      and label.seed != seed
      and diagnosis.resembles(found, block.build(label), sector)
  })
}

// A test that's in progress may have a record from when the clues had this layout.
data CluesV1 { lost_from: Int = 0, leftovers: Findings = Findings() }
pub CluesV1 is Bytes

pub Clues is Bytes {
  version = 2

  fn upgrade(take old: CluesV1) -> Clues {
    Clues { lost_from: old.lost_from, leftovers: old.leftovers.runs.map(run => run.span) }
  }
}
