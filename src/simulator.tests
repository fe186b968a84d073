import ./block { Block, block_size }
import ./cards { defect }
import ./span { Address }

fn filled(byte: u8) -> Block { [byte; block_size] }

fn SimulatedCard.fetch(edit self, address: Address) -> Block {
  var contents = filled(0x77)
  @read(address, edit contents)
  contents
}

// Writes 1, 2, 3… to the addresses in order, and returns the first byte that each then holds.
fn numbered(take design: Design) -> List<u8> {
  var card = SimulatedCard(design)
  for address in 0..card.claimed_blocks() { card.write(address, filled(u8(address + 1))) }
  List.filled_by(card.claimed_blocks(), address => card.fetch(address)[0])
}

fn one_cell(flaw: Flaw) -> SimulatedCard {
  SimulatedCard(Design { claimed: 1, real: 1, defects: [defect(0, 1, flaw)] })
}

test "where each address leads" {
  expect numbered(Design { claimed: 5, real: 5 }) == [1, 2, 3, 4, 5]
  expect numbered(Design { claimed: 5, real: 3, beyond: :wrap }) == [4, 5, 3, 4, 5]
  expect numbered(Design { claimed: 5, real: 3, beyond: :repeat }) == [1, 2, 5, 5, 5]
  expect numbered(Design { claimed: 5, real: 3, beyond: :discard }) == [1, 2, 3, 0, 0]

  alias = defect(3, 5, :alias(1))
  expect numbered(Design { claimed: 5, real: 5, defects: [alias] }) == [1, 4, 5, 4, 5]
}

test "a defect shows at every address that leads to its cell" {
  dead = defect(1, 2, :dead)
  expect numbered(Design { claimed: 5, real: 3, defects: [dead] }) == [4, 0xff, 3, 4, 0xff]
}

test "stale and torn cells take their first write whole" {
  (flaw, taken) = each((Flaw.stale, 0), (Flaw.torn(3), 1536))
  var card = one_cell(flaw)
  card.write(0, filled(1))
  expect card.fetch(0) == filled(1)
  card.write(0, filled(2))
  expect card.fetch(0)[..] == List.filled(taken, u8(2)) + List.filled(4096 - taken, u8(1))
}

test "a stuck bit stays, and a flipped one doesn't" {
  var high = one_cell(:stuck(9, true)), low = one_cell(:stuck(9, false)), flaky = one_cell(:flip(9))
  high.write(0, filled(0))
  for _ in 0..2 {
    expect high.fetch(0)[..3] == [0, 2, 0] and low.fetch(0)[..3] == [0xff, 0xfd, 0xff]
  }

  expect flaky.fetch(0)[..3] == [0xff, 0xfd, 0xff]
  expect flaky.fetch(0) == filled(0xff)
}

test "a flip doesn't undo a stuck bit, or another flip" {
  flaws = [each(Flaw.stuck(0, false), Flaw.flip(0)), Flaw.flip(0)]
  defects = flaws.map(flaw => defect(0, 1, flaw))
  var card = SimulatedCard(Design { claimed: 1, real: 1, defects })
  expect card.fetch(0)[0] == 0xfe
}

test "noise differs from read to read" {
  var card = one_cell(:noise)
  first = card.fetch(0)
  expect card.fetch(0) != first
}

test "both ends of an alias have to exist" {
  expect defect(1, 3, :alias(2)).fits(4) and not defect(1, 3, :alias(2)).fits(3)
  expect defect(1, 3, :alias(0)).fits(3) and not defect(1, 3, :alias(0)).fits(2)
}
