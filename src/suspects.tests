import ./block { Label }
import ./diagnosis { WrongBit }
import ./findings { Findings, Run }
import ./span { Span }

fn label(address: Address, pass: Int = 1) -> Label { Label { address, pass, seed: 7 } }

test "a bit is only stuck if the retest finds it wrong the same way" {
  high = WrongBit { position: 3, reads_one: true }
  low = WrongBit { position: 3, reads_one: false }
  var first = Suspects(), retest = Suspects(), findings = Findings()
  for address in [6, 4, 2] { first.add(label(address), [high]) }
  retest.add(label(2), [high])
  retest.add(label(4), [low])
  first.settle(retest, edit findings)
  expect findings.runs == [
    Run { span: Span.single(2), fault: :stuck([high]) },
    Run { span: Span.single(4), fault: :flipped([low, high]) },
    Run { span: Span.single(6), fault: :flipped([high]) },
  ]
}

type FewBits = Int where 0 <= it < 3
type Spot = Int where 0 <= it < 12

// A block reads as if the reading's bits were stuck, unless it has its own, or isn't a suspect's
// kind of read at all.
data Reading {
  stuck: List<(FewBits, Bool)>,
  others: List<(Spot, List<(FewBits, Bool)>?)>,
  is_repeat: Bool,
}

// Gives the suspects a pass of 12 blocks for each reading. Returns each block's wrong bits.
fn read_into(edit suspects: Suspects, readings: [Reading]) -> List<Set<WrongBit>> {
  var wrong = List.filled(12, Set<WrongBit>()), pass = 1
  for reading in readings {
    others = Map.of_pairs(reading.others)
    for address in 0..12 {
      stuck = (if others.get(address) is some(own) { own } else { reading.stuck }) else continue
      contents = block.build(label(address, pass))
      bits = Set.of(stuck.map(((byte, reads_one)) => WrongBit {
        position: 800 + 8 * byte,
        reads_one,
      }))
        .filter(bit => (contents[bit.position / 8] & 1 == 1) != bit.reads_one)
        .keys()
        .sorted_by(bit => bit.position)
      suspects.add(label(address, pass), bits)
      wrong[address].extend(bits)
    }

    if reading.is_repeat { continue }
    if pass % 2 == 0 { suspects.compact() }
    pass += 1
  }

  wrong
}

test "sightings give the findings that a set of bits for each block would" (
  passes: List<Reading>,
  retests: List<Reading>,
) {
  var first = Suspects(), retest = Suspects(), findings = Findings(), expected = Findings()
  (before, again) = (read_into(edit first, passes), read_into(edit retest, retests))
  for address, bits in before {
    expect first.spans().count(span => span.has(address)) == Int(not bits.is_empty())
  }

  for is_stuck in [true, false] {
    for address, bits in before {
      if bits.is_empty() { continue }
      listed = bits.union(again[address])
        .filter(bit => (bits.has(bit) and again[address].has(bit)) == is_stuck)
        .keys()
        .sorted_by(bit => (bit.position, bit.reads_one))
      if listed.is_empty() { continue }
      expected.record(address, if is_stuck { :stuck(listed) } else { :flipped(listed) })
    }
  }

  first.settle(retest, edit findings)
  expect findings == expected
}
