// Blocks that read back with a few wrong bits. A pair of passes gives a stuck bit just one chance
// to be wrong, so it looks like a passing glitch until the block is retested.
import ./diagnosis { WrongBit }
import ./findings { Findings }
import ./span { Address, Span }

pub type Suspects { bits: Map<Address, Set<WrongBit>> = Map() }

pub fn Suspects.new() -> Suspects { Suspects {} }

pub fn Suspects.add(edit self, address: Address, bits: [WrongBit]) {
  @bits.get_or_insert(address, Set()).extend(bits)
}

pub fn Suspects.spans(self) -> List<Span> { @addresses().map(address => Span.single(address)) }

// Records a bit as stuck if it was wrong the same way in the retest, and any other as flipped.
pub fn Suspects.settle(self, retest: Suspects, edit findings: Findings) {
  addresses = @addresses()
  for address in addresses {
    stuck = @at(address).intersection(retest.at(address))
    if not stuck.is_empty() { findings.record(address, :stuck(in_order(stuck))) }
  }

  // A sweep for each kind lets neighbors join into runs.
  for address in addresses {
    (before, again) = (@at(address), retest.at(address))
    flipped = before.union(again).difference(before.intersection(again))
    if not flipped.is_empty() { findings.record(address, :flipped(in_order(flipped))) }
  }
}

fn Suspects.addresses(self) -> List<Address> { @bits.keys().sorted() }
fn Suspects.at(self, address: Address) -> Set<WrongBit> { @bits.get(address) else Set() }

fn in_order(bits: Set<WrongBit>) -> List<WrongBit> {
  bits.keys().sorted_by(bit => (bit.position, bit.reads_one))
}
