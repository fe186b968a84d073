import random
import ./block { Block, Label, Position, block_size, build, flip }
import ./span { Address }

const latest = Label { address: 5, pass: 3, seed: 9 }

fn spliced(head: Block, tail: Block, sectors: Size) -> Block {
  var found = tail
  found[..sectors * 512].copy_from(head[..sectors * 512])
  found
}

test "an intact block is sound, stale or misplaced" (written: Label, expected: Label) {
  expect diagnose(build(expected), expected) is none
  if written.address != expected.address {
    expect diagnose(build(written), expected) == :misplaced(written.address)
  }

  if written.pass != expected.pass {
    expect diagnose(build(Label { ..expected, pass: written.pass }), expected)
      == :stale(written.pass)
  }

  if written.seed != expected.seed {
    expect diagnose(build(Label { ..expected, seed: written.seed }), expected) == :stale(none)
  }
}

test "a wrong bit is located, even in a label or the seal" (label: Label, position: Position) {
  var found = build(label)
  flip(edit found, position)
  reads_one = (found[position / 8] >> (position % 8)) & 1 == 1
  expect diagnose(found, label) == :flipped([WrongBit { position, reads_one }])
}

test "a wrong bit doesn't hide where a block came from" (position: Position) {
  var other = build(Label { ..latest, address: 4 }), older = build(Label { ..latest, pass: 1 })
  var blank = [u8(0xff); block_size]
  flip(edit other, position)
  flip(edit older, position)
  flip(edit blank, position)
  expect diagnose(other, latest) == :misplaced(4)
  expect diagnose(older, latest) == :stale(1)
  expect diagnose(blank, latest) == :lost
}

test "a write that tore is told from whatever it was written over" {
  sectors = each(1..8)
  before = each(
    build(Label { ..latest, pass: 2 }),
    build(Label { ..latest, pass: 1 }),
    build(Label { ..latest, address: 900 }),
    zeros,
    ones,
  )
  expect diagnose(spliced(build(latest), before, sectors), latest) == :torn(sectors)
  expect diagnose(spliced(before, build(latest), sectors), latest) == :torn(8 - sectors)
}

type Sectors = Int where 0 <= it <= 8
type WordBit = Int where 0 <= it < 64
type Age = latest | previous | first

// A block that the test wrote, here or at another address.
data Write { elsewhere: Address?, age: Age }

fn Write.label(self, expected: Label) -> Label {
  pass = match @age {
    :latest => expected.pass
    :previous => max(expected.pass - 1, 1)
    :first => 1
  }

  Label { address: @elsewhere else expected.address, pass, seed: expected.seed }
}

// Any bits of a label may be wrong, except that another block's address only has one.
data LabelDamage { masks: [u64; 4], address_bit: WordBit }

fn LabelDamage.spoil(self, edit found: Block, at: Size, is_own: Bool) {
  for word, mask in @masks {
    wrong = if word == 1 and not is_own { u64(1) << @address_bit } else { mask }
    found.store_le64(at + 8 * word, found.load_le64(at + 8 * word) ^ wrong)
  }
}

test "wrong bits in the labels don't change what a block is called" (
  expected: Label,
  head: (Write, LabelDamage),
  tail: (Write, LabelDamage),
  sectors: Sectors,
) {
  (first, last) = (head.0.label(expected), tail.0.label(expected))
  var found = spliced(build(first), build(last), sectors)
  fault = diagnose(found, expected) else return
  head.1.spoil(edit found, 0, (if sectors > 0 { first } else { last }).address == expected.address)
  tail.1.spoil(
    edit found,
    4056,
    (if sectors < 8 { last } else { first }).address == expected.address,
  )
  expect fault is not :garbled and diagnose(found, expected) == fault
}

test "a mix with nothing of the latest write" {
  older = build(Label { ..latest, pass: 2 })
  expect diagnose(spliced(older, ones, 3), latest) == :torn(0)
  expect diagnose(spliced(build(Label { ..latest, address: 1 }), older, 3), latest) == :misplaced(1)
}

test "a blank block is lost, and noise is garbled" (seed: u64) {
  expect diagnose(zeros, latest) == :lost and diagnose(ones, latest) == :lost
  var noise = zeros, rng = random.new(seed)
  noise[..].copy_from(rng.bytes(block_size))
  expect diagnose(noise, latest) == :garbled
  expect diagnose(spliced(build(latest), noise, 7), latest) == :garbled
}

test "a sector is garbled once over an eighth of its bits are wrong" {
  var found = build(latest)
  for position in 4096..4096 + 512 { flip(edit found, position) }
  expect diagnose(found, latest) is some(:flipped(bits)) and bits.size == 512
  flip(edit found, 8000)
  expect diagnose(found, latest) == :garbled
}
