// Tells a test's own blocks from anything else, however damaged or misplaced they are.
import ./block { Block, Label, Pass, sectors_per_block }
import ./diagnosis
import ./span { Address, BlockCount }

// What a test may have written so far. `passes` is how many it makes of the whole card, and
// `latest` is the pass that it has reached, which may be a retest's.
pub data Signature { seed: u64, claimed: BlockCount, passes: Pass, latest: Pass }

// Whether any sector of what was found at this address is a copy of one that the test wrote.
pub fn Signature.is_on(self, found: Block, address: Address) -> Bool {
  if diagnosis.is_blank(found) { return false }
  if block.head_label(found) is some(label) and @shows(found, label) { return true }
  if block.tail_label(found) is some(label) and @shows(found, label) { return true }

  // With no label to go by, try the passes that a card is likely to be left with.
  for pass in Set.of([@latest, max(@latest - 1, 1), min(@latest, @passes), 1]) {
    for source in [address] + block.possible_addresses(found, pass) {
      if @shows(found, Label { address: source, pass, seed: @seed }) { return true }
    }
  }

  false
}

// Whether the test may have written this label's block, and a sector of it was found.
fn Signature.shows(self, found: Block, label: Label) -> Bool {
  if label.seed != @seed or label.address >= @claimed or label.pass > @latest { return false }
  original = block.build(label)
  any sector in 0..sectors_per_block { diagnosis.resembles(found, original, sector) }
}
