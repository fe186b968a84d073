// The test block. All of it follows from its label, so no reference copy is ever kept.
//
//   offset  size
//        0    32  the label: "CARDTRUE", the address, the pair's number and the seed
//       32  4024  a pseudorandom pattern, drawn from the label
//     4056    32  the label again, so that both ends of a torn block can be identified
//     4088     8  the seal: a CRC-64 of all that comes before
//
// Numbers are 64 bits, little-endian. Passes come in pairs: 1 and 2 are pair 0, 3 and 4 are pair 1,
// and so on. An odd pass writes the block as above, and the even pass inverts all of it, label and
// seal included. So every bit of the card has to hold both a 0 and a 1.
import crc
import splitmix
import ./span { Address }

pub const block_size = 4096
pub const block_bits = block_size * 8

// A card programs a sector at a time, so a write can only tear between sectors.
pub const sector_size = 512
pub const sectors_per_block = block_size / sector_size

const label_size = 32
const seal_at = block_size - 8
const tail_label_at = seal_at - label_size
const magic: u64 = 0x4555_5254_4452_4143
const max_pairs = 1 << 32
const all_ones = u64.max_value()

// A CRC is linear, so inverting the sealed bytes always changes it by this much.
const crc_of_inversion = crc.crc64(0, [u8(0); seal_at]) ^ crc.crc64(0, [u8(0xff); seal_at])

pub type Block = [u8; block_size]
pub type Pass = Int where 1 <= it <= 2 * max_pairs
pub data Label { address: Address, pass: Pass, seed: u64 }

// Bit 0 is the lowest bit of a block's first byte.
pub type Position = Int where 0 <= it < block_bits

pub fn build(label: Label) -> Block {
  // A block identifies itself.
  claim head_label(result) == label and identify(result) == label

  var block = [u8(0); block_size]
  fill_pattern(edit block, label)
  store_label(edit block, tail_label_at, label)
  store_label(edit block, 0, label)
  seal(edit block, label.pass)
  block
}

// Returns the label of an intact block, or none if its seal doesn't match.
pub fn identify(block: Block) -> Label? {
  label = try head_label(block)
  if block.load_le64(seal_at) == seal_for(block, label.pass) { label } else { none }
}

// These two ignore the seal, so in a damaged block their answers are only guesses.
pub fn head_label(block: Block) -> Label? { load_label(block, 0) }
pub fn tail_label(block: Block) -> Label? { load_label(block, tail_label_at) }

// The addresses that a block from this pass may have been meant for, if the address in one of its
// labels has at most one wrong bit. The rest of that label doesn't matter.
pub fn possible_addresses(block: Block, pass: Pass) -> List<Address> {
  var words = [0, tail_label_at].map(at => block.load_le64(at + 8) ^ inversion_of(pass))
  words.dedup()
  var addresses = words.filter_map(word => Address.of(word))
  for bit in 0..64 {
    for word in words {
      if Address.of(word ^ (u64(1) << bit)) is some(address) { addresses.push(address) }
    }
  }

  addresses
}

fn pair_of(pass: Pass) -> u64 { u64((pass - 1) / 2) }

fn inversion_of(pass: Pass) -> u64 {
  if pass % 2 == 0 { all_ones } else { 0 }
}

fn seal(edit block: Block, pass: Pass) {
  claim block.load_le64(seal_at) == seal_for(block, pass)
  claim head_label(block) == head_label(old block)

  block.store_le64(seal_at, seal_for(block, pass))
}

fn seal_for(block: Block, pass: Pass) -> u64 {
  sum = crc.crc64(0, block[..seal_at])
  if pass % 2 == 0 { ~(sum ^ crc_of_inversion) } else { sum }
}

fn store_label(edit block: Block, at: Size, label: Label) {
  require at <= tail_label_at
  claim load_label(block, at) == label

  inversion = inversion_of(label.pass)
  block.store_le64(at, magic ^ inversion)
  block.store_le64(at + 8, u64(label.address) ^ inversion)
  block.store_le64(at + 16, pair_of(label.pass) ^ inversion)
  block.store_le64(at + 24, label.seed ^ inversion)
  prove block.load_le64(at) == magic ^ inversion
  prove block.load_le64(at + 8) == u64(label.address) ^ inversion
  prove block.load_le64(at + 16) == pair_of(label.pass) ^ inversion
  prove block.load_le64(at + 24) == label.seed ^ inversion
}

fn load_label(block: Block, at: Size) -> Label? {
  require at <= tail_label_at

  inversion = block.load_le64(at) ^ magic
  if inversion != 0 and inversion != all_ones { return none }
  address = try Address.of(block.load_le64(at + 8) ^ inversion)
  pair = block.load_le64(at + 16) ^ inversion
  if pair >= max_pairs { return none }
  pass = 2 * Int(pair) + (if inversion == 0 { 1 } else { 2 })
  Label { address, pass, seed: block.load_le64(at + 24) ^ inversion }
}

const lanes = 16

// Runs an xorshift generator in each lane.
simd fn fill_pattern(edit block: Block, label: Label) {
  key = splitmix.mix(splitmix.mix(label.seed) +% pair_of(label.pass))
  var seeder = splitmix.mix(key +% u64(label.address))
  var states = [u64(0); lanes]
  for lane in 0..lanes { states[lane] = splitmix.next(edit seeder) }

  inversion = inversion_of(label.pass)
  for row in 0..block_size / (8 * lanes) {
    for lane in 0..lanes {
      states[lane] ^= states[lane] <<% 13
      states[lane] ^= states[lane] >> 7
      states[lane] ^= states[lane] <<% 17
    }

    for lane in 0..lanes {
      block.store_le64((row * lanes + lane) * 8, states[lane] ^ inversion)
    }
  }
}
