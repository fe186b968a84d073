import random
import ./block { block_size, build, flip }

// This test has reached its first retest, which skips pass 4.
const signature = Signature { seed: 6, claimed: 20, passes: 3, latest: 5 }

test "a block of the test is traced, whatever its pass and wherever it turns up" {
  label = Label { address: each(0, 7, 19), pass: each(1, 2, 3, 5), seed: 6 }
  expect signature.is_on(build(label), 7)
}

test "one sector is enough" {
  at = 512 * each(0..8)
  var found = [each(u8(0), u8(0x5a)); block_size]
  found[at..at + 512].copy_from(build(Label { address: 7, pass: 5, seed: 6 })[at..at + 512])
  expect signature.is_on(found, 7)
}

test "a wrong bit in each label doesn't hide a block" (bit: u8) {
  for (address, pass) in [(7, 1), (7, 3), (7, 5), (2, 5)] {
    var found = build(Label { address, pass, seed: 6 })
    flip(edit found, Int(bit))
    flip(edit found, 4056 * 8 + Int(bit))
    expect signature.is_on(found, 7)
  }
}

test "a block that the test can't have written isn't traced" {
  expect not signature.is_on(build(Label { address: each(7, 8), pass: each(1, 5), seed: 7 }), 7)
  expect not signature.is_on(build(Label { address: 7, pass: 6, seed: 6 }), 7)
  expect not signature.is_on(build(Label { address: 20, pass: 5, seed: 6 }), 7)
}

test "a damaged label doesn't pass another test's block off as this one's" {
  var found = build(Label { address: 7, pass: 5, seed: 7 })
  flip(edit found, 24 * 8)
  expect block.head_label(found) == Label { address: 7, pass: 5, seed: 6 }
  expect not signature.is_on(found, 7)
}

test "other data isn't traced" (seed: u64, filler: u8, size: u8) {
  var rng = random.new(seed), found = [filler; block_size]
  expect not signature.is_on(found, 7)
  found[..16 * Int(size)].copy_from(rng.bytes(16 * Int(size)))
  expect not signature.is_on(found, 7)
}
