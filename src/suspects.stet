// Blocks that read back with a few wrong bits. A pair of passes gives a stuck bit just one chance
// to be wrong, so it looks like a passing glitch until the block is retested.
import bytes { Bytes }
import ./diagnosis { Fault, WrongBit }
import ./findings { Findings }
import ./span { Address, Span }

pub type Suspects { bits: Map<Address, Set<WrongBit>> = Map() }
  claim every _, bits in @bits { not bits.is_empty() }

pub Suspects is Bytes

pub fn Suspects.new() -> Suspects { Suspects {} }

pub fn Suspects.is_empty(self) -> Bool { @bits.is_empty() }

pub spec fn Suspects.has(self, address: Address) -> Bool { @bits.has(address) }

pub fn Suspects.add(edit self, address: Address, bits: [WrongBit]) {
  proved require not bits.is_empty()
  claim every a: Address { @has(a) == ((old self).has(a) or a == address) }

  @bits.get_or_insert(address, Set()).extend(bits)
}

pub fn Suspects.spans(self) -> List<Span> {
  claim every a: Address {
    @has(a) == any span in result { span.has(a) }
  }

  @addresses().map(address => Span.single(address))
}

// Records a bit as stuck if it was wrong the same way in the retest, and any other as flipped.
pub fn Suspects.settle(self, retest: Suspects, edit findings: Findings) {
  // Every suspect fails, whatever the retest found, and no other block does.
  claim every a: Address {
    findings.has_failed(a) == ((old findings).has_failed(a) or @has(a))
  }

  // No finding is lost.
  claim every a: Address, f: Fault {
    if (old findings).shows(a, f) { findings.shows(a, f) }
  }

  addresses = @addresses()
  for done, address in addresses {
    invariant every a: Address {
      if not @has(a) { findings.has_failed(a) == (old findings).has_failed(a) }
    }

    invariant every a in addresses[..done] {
      findings.has_failed(a) or every bit in @at(a) { not retest.at(a).has(bit) }
    }

    stuck = @at(address).intersection(retest.at(address))
    if not stuck.is_empty() { findings.record(address, :stuck(in_order(stuck))) }
  }

  // A sweep for each kind lets neighbors join into runs.
  for done, address in addresses {
    invariant every a: Address {
      if not @has(a) { findings.has_failed(a) == (old findings).has_failed(a) }
    }

    invariant every a in addresses {
      findings.has_failed(a) or every bit in @at(a) { not retest.at(a).has(bit) }
    }

    invariant every a in addresses[..done] { findings.has_failed(a) }

    (before, again) = (@at(address), retest.at(address))
    flipped = before.union(again).difference(before.intersection(again))
    if not flipped.is_empty() { findings.record(address, :flipped(in_order(flipped))) }
  }
}

fn Suspects.addresses(self) -> List<Address> { @bits.keys().sorted() }
fn Suspects.at(self, address: Address) -> Set<WrongBit> { @bits.get(address) else Set() }

fn in_order(bits: Set<WrongBit>) -> List<WrongBit> {
  bits.keys().sorted_by(bit => (bit.position, bit.reads_one))
}
