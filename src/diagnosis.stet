// Works out what happened to one block, from what was read and the label that it was written with.
import ./block { Block, Label, Pass, Position, block_size, sector_size, sectors_per_block }
import ./span { Address }

// Unrelated sectors differ in 2,048 bits, give or take 32. One that's this close is a damaged copy.
const max_wrong_bits_per_sector = 512

const zeros = [u8(0); block_size]
const ones = [u8(0xff); block_size]

pub data WrongBit { position: Position, reads_one: Bool }

pub type Fault =
  | lost                     // It's blank.
  | stale(Pass?)             // It's from another pass, or with none, from a test with another seed.
  | misplaced(Address)       // It was meant for this other address.
  | torn(Size)               // It mixes writes, and only this many sectors are from the latest.
  | flipped(List<WrongBit>)  // It's the right block, but for these bits.
  | stuck(List<WrongBit>)    // These bits were wrong again in a retest. One read can't show that.
  | garbled                  // Some of it resembles nothing that was written.

// Returns none if the block is sound.
pub fn diagnose(found: Block, expected: Label) -> Fault? {
  // A block that came back unchanged is never faulted, and any other always is.
  claim (result is none) == (found == block.build(expected))

  // An intact block at the wrong address is reported with the address that it was meant for.
  claim if block.identify(found) is some(label) and label.address != expected.address {
    result == :misplaced(label.address)
  }

  // A block with wrong bits has at least one, which a retest can then look for.
  claim if result is some(:flipped(bits)) { not bits.is_empty() }

  // Most reads of a fake card fail the first test, which saves building a block.
  if block.head_label(found) == expected and found == block.build(expected) { return none }
  if block.identify(found) is some(label) and label != expected {
    return wrong_write(label, expected)
  }

  if is_blank(found) { return :lost }
  diagnose_damage(found, expected)
}

pub fn is_blank(found: Block) -> Bool { found == zeros or found == ones }

fn wrong_write(found: Label, expected: Label) -> Fault {
  if found.address != expected.address { return :misplaced(found.address) }
  :stale(if found.seed == expected.seed { found.pass } else { none })
}

// What a sector may be a copy of.
type Origin = written(Label) | blank
type Candidate { origin: Origin, contents: Block }

// With no seal to go by, this traces each sector to the write that it came from.
fn diagnose_damage(found: Block, expected: Label) -> Fault {
  claim if result is :flipped(bits) { not bits.is_empty() or found == block.build(expected) }

  origins = trace_sectors(found, expected) else return :garbled
  fresh = origins.count(origin => origin == :written(expected))
  if fresh == sectors_per_block { return :flipped(wrong_bits(found, block.build(expected))) }
  if fresh > 0 { return :torn(fresh) }

  is_one_write = origins.all(origin => origin == origins[0])
  match origins[0] {
    // Damage to another address's block is reported there, and not at each address that shows it.
    :written(label) if is_one_write or label.address != expected.address =>
      wrong_write(label, expected)
    :blank if is_one_write => :lost
    else => :torn(0)
  }
}

// Returns each sector's origin, or none if one can't be traced.
fn trace_sectors(found: Block, expected: Label) -> [Origin; sectors_per_block]? {
  var candidates = candidates_for(found, expected)
  var origins = [Origin.blank; sectors_per_block]
  for sector in 0..sectors_per_block {
    if candidates.first_where(known => resembles(found, known.contents, sector)) is some(source) {
      origins[sector] = source.origin
    } else {
      source = try search_writes(found, expected, sector)
      origins[sector] = source.origin
      candidates.push(source)
    }
  }

  origins
}

// A damaged label can't mislead, since no sector will resemble the block that it describes.
fn candidates_for(found: Block, expected: Label) -> List<Candidate> {
  var labels: List<Label> = [expected]
  if block.head_label(found) is some(label) { labels.push_unique(label) }
  if block.tail_label(found) is some(label) { labels.push_unique(label) }

  var candidates =
    labels.map(label => Candidate { origin: :written(label), contents: block.build(label) })
  candidates.push(Candidate { origin: :blank, contents: zeros })
  candidates.push(Candidate { origin: :blank, contents: ones })
  candidates
}

// Looks for the write that a sector came from, when no label gives it. A card that drops writes is
// left with the previous pass's or the first's.
fn search_writes(found: Block, expected: Label, sector: Size) -> Candidate? {
  require sector < sectors_per_block

  var passes: List<Pass> = [expected.pass, max(expected.pass - 1, 1), 1]
  passes.dedup()
  for pass in passes {
    for address in [expected.address] + block.possible_addresses(found, pass) {
      label = Label { address, pass, seed: expected.seed }
      contents = block.build(label)
      if resembles(found, contents, sector) {
        return Candidate { origin: :written(label), contents }
      }
    }
  }

  none
}

pub simd fn resembles(found: Block, original: Block, sector: Size) -> Bool {
  require sector < sectors_per_block

  var differences = 0
  for word in 0..sector_size / 8 {
    at = sector * sector_size + word * 8
    differences += (found.load_le64(at) ^ original.load_le64(at)).count_ones()
  }

  differences <= max_wrong_bits_per_sector
}

fn wrong_bits(found: Block, original: Block) -> List<WrongBit> {
  claim if result.is_empty() { found == original }

  var bits = List<WrongBit>()
  for at in 0..block_size by 8 {
    invariant if bits.is_empty() {
      every i in 0..at { found[i] == original[i] }
    }

    word = found.load_le64(at)
    var differences = word ^ original.load_le64(at)
    while differences != 0 {
      bit = differences.trailing_zeros()
      bits.push(WrongBit { position: at * 8 + bit, reads_one: (word >> bit) & 1 == 1 })
      differences &= differences - 1
    }
  }

  bits
}
