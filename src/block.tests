import crc
import splitmix

// The tests of other modules use this too.
pub fn flip(edit block: Block, position: Position) {
  block[position / 8] ^= u8(1) << (position % 8)
}

// Follows the format a word at a time, and inverts last.
fn plain_block(label: Label) -> List<u8> {
  pair = u64((label.pass - 1) / 2)
  address = u64(label.address)
  var seeder = splitmix.mix(splitmix.mix(splitmix.mix(label.seed) +% pair) +% address)
  var words = List<u64>(), pattern = List<u8>()
  for i in 0..512 {
    var word = if i < 16 { splitmix.next(edit seeder) } else { words[i - 16] }
    word ^= word <<% 13
    word ^= word >> 7
    word ^= word <<% 17
    words.push(word)
    pattern.put_le64(word)
  }

  written = concat(["CARDTRUE", address.le_bytes(), pair.le_bytes(), label.seed.le_bytes()])
  var bytes = concat([written, pattern[32..4056], written])
  bytes.put_le64(crc.crc64(0, bytes))
  if label.pass % 2 == 0 { bytes.map(byte => ~byte) } else { bytes }
}

test "a block matches the plain version of the format" (label: Label) {
  expect build(label)[..] == plain_block(label)
}

test "a block identifies itself, from either end" (label: Label) {
  block = build(label)
  expect identify(block) == label and head_label(block) == label and tail_label(block) == label
}

test "a pair of passes sets every bit both ways" (address: Address, pair: u16, seed: u64) {
  odd = build(Label { address, pass: 2 * Int(pair) + 1, seed })
  even = build(Label { address, pass: 2 * Int(pair) + 2, seed })
  expect odd.map(byte => ~byte) == even[..]
}

test "any one wrong bit breaks the seal" {
  var block = build(Label { address: 7, pass: each(1, 2), seed: 1 })
  for bit in 0..block_bits {
    flip(edit block, bit)
    expect identify(block) is none
    flip(edit block, bit)
  }
}

test "a blank block has no label" { expect head_label([u8(each(0, 0xff)); block_size]) is none }
