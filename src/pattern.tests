import random
import ./block { Block, Label, Position, block_size, build, flip }
import ./card { Card, History }
import ./cards { FewPasses, Sample, defect, paired_flaws }
import ./model
import ./simulator { Beyond, Defect, Design, Flaw, SimulatedCard }
import ./span { Address, BlockCount }
import ./survey

type Several = Int where 2 <= it <= 12

fn pattern_of(take design: Design) -> Pattern? {
  var card = SimulatedCard(design)
  pattern_on(edit card)
}

fn pattern_on(edit card: any Card) -> Pattern? {
  outcome = survey.run(edit card, survey.Plan {})
  recognize(outcome)
}

const flaws: List<Flaw> = [:alias(2), :dead, :stale, :torn(4), :stuck(70, true), :flip(0), :noise]

test "each kind of fake is recognized, with its real size" (real: Several, extra: Several) {
  claimed = real + extra
  expect pattern_of(Design { claimed, real: claimed }) is none
  expect pattern_of(Design { claimed, real, beyond: :wrap }) == :wraps(real)
  expect pattern_of(Design { claimed, real, beyond: :repeat }) == :repeats(real)
  expect pattern_of(Design { claimed, real, beyond: :discard }) == :discards(real)
}

test "one flaw doesn't hide a wrap, or look like one" {
  for flaw in flaws {
    for cell in [0, 3, 7] {
      defects: List<Defect> = [defect(cell, cell + 1, flaw)]
      expect pattern_of(Design { claimed: 29, real: 8, defects }) == :wraps(8)
      expect pattern_of(Design { claimed: 8, real: 8, defects }) == :scattered
    }
  }
}

test "an end that fails in mixed ways isn't given a cause" {
  defects: List<Defect> = [defect(6, 9, :dead), defect(9, 10, :alias(2)), defect(10, 12, :noise)]
  expect pattern_of(Design { claimed: 12, real: 12, defects }) == :fails_from(6)
  expect pattern_of(Design { claimed: 4, real: 4, defects: [defect(0, 4, :stale)] })
    == :fails_from(0)
}

fn check_pattern(design: Design) {
  faults = model.predicted_faults(design, survey.Plan {})
  named = pattern_of(design)
  expect (named is none) == faults.all(found => found.is_empty())
  if named is some(pattern) { expect model.is_true_pattern(pattern, design, faults) }

  // A repeat that every address showed is named, whatever else they showed, and in whichever pass.
  real = design.real
  does_repeat = faults[real..].all(found => found.has(:misplaced(real - 1)))
  if does_repeat and design.claimed - real >= 2 and named is not some(:wraps(_)) {
    expect named == :repeats(real)
  }

  // Unless an alias moves blocks too, a fake is named for what it does, wherever that shows.
  if design.defects.any(flawed => flawed.flaw is :alias(_)) { return }
  does_wrap = design.beyond is :wrap or real == 1
  is_wrap = does_wrap and model.mostly_wraps(design, faults, real)
  expect (named is some(:wraps(_))) == is_wrap
  if is_wrap { expect named == :wraps(real) }
  if is_wrap or design.claimed - real < 2 { return }
  if design.beyond is :discard { expect named is some(:discards(first)) and first <= real }
}

test "the pattern that's named is true of the card" (sample: Sample) {
  check_pattern(sample.design())
}

test "the pattern is true for every pair of flaws" {
  for design in paired_flaws() { check_pattern(design) }
}

test "the pattern is true wherever the last lap ends, with a flaw before a range of dead blocks" {
  flaw = each(flaws)
  for claimed in 6..20 {
    for first in 1..6 {
      for end in first + 1..=6 {
        defects: List<Defect> = [defect(0, 1, flaw), defect(first, end, :dead)]
        for beyond in Beyond.all { check_pattern(Design { claimed, real: 6, beyond, defects }) }
      }
    }
  }
}

test "a bit that's stuck in every block doesn't make a card wrap sooner" {
  everywhere = defect(0, 8, :stuck(9000, true))
  expect pattern_of(Design { claimed: 64, real: 8, beyond: :repeat, defects: [everywhere] })
    == :repeats(8)

  cell = each(1..8)
  defects: List<Defect> = [everywhere, defect(cell, cell + 1, :alias(0))]
  expect pattern_of(Design { claimed: 64, real: 8, defects }) == :wraps(8)
}

test "an alias of any one block doesn't hide a wrap" {
  cell = each(0..8)
  defects: List<Defect> = [defect(cell, cell + 1, :alias(each(0..8)))]
  expect pattern_of(Design { claimed: 64, real: 8, defects }) == :wraps(8)
}

test "a card that wraps isn't said to discard, just because its last lap ends in dead blocks" {
  expect pattern_of(Design { claimed: 64, real: 8, defects: [defect(3, 8, :dead)] })
    == :fails_from(3)
}

test "a card that repeats is named for it, even if the block that it repeats is torn" {
  defects: List<Defect> = [defect(7, 8, :torn(4))]
  expect pattern_of(Design { claimed: 64, real: 8, beyond: :repeat, defects }) == :repeats(8)
}

// How a cache passes on a round's blocks. A batch rises, and the batches fall.
type Order = falling | rising | batches(Several) | shuffled(u64)

// Holds each round's blocks until the first read, and uses its two orders in turn.
type Cache { card: SimulatedCard, orders: (Order, Order), waiting: List<(Address, Block)> = [] }

Cache is Card {
  fn claimed_blocks(self) -> BlockCount { @card.claimed_blocks() }
  spec fn history(self) -> History { @card.history() }
  fn write(edit self, address: Address, contents: Block) { @waiting.push((address, contents)) }

  fn read(edit self, address: Address, edit contents: Block) {
    if not @waiting.is_empty() { @flush() }
    @card.read(address, edit contents)
  }
}

fn Cache.flush(edit self) {
  match @orders.0 {
    :falling => @waiting.sort_by_int(((address, _)) => -address)
    :rising => @waiting.sort_by_int(((address, _)) => address)
    :batches(size) => @waiting.sort_by(((address, _)) => (-(address / size), address))
    :shuffled(seed) => {
      var rng = random.new(seed)
      rng.shuffle(edit @waiting)
    }
  }

  for (address, contents) in @waiting { @card.write(address, contents) }
  @waiting.clear()
  @orders = (@orders.1, @orders.0)
}

fn pattern_through_cache(take design: Design, orders: (Order, Order)) -> Pattern? {
  var cache = Cache { card: SimulatedCard(design), orders }
  pattern_on(edit cache)
}

test "a wrap is named in whatever order its blocks reach the card" (
  sample: Sample,
  first: Order,
  second: Order,
) {
  design = Design { claimed: sample.real + 1 + (sample.extra else 0), real: sample.real }
  for orders in [(first, first), (first, second)] {
    expect pattern_through_cache(design, orders) == :wraps(sample.real)
  }
}

test "one flaw doesn't hide a wrap that kept its last lap" {
  cell = each(0..8)
  defects: List<Defect> = [defect(cell, cell + 1, each(flaws))]
  design = Design { claimed: each(16, 29, 64), real: 8, defects }
  expect pattern_through_cache(design, (:rising, :rising)) == :wraps(8)
}

test "a large alias isn't a wrap, if blocks past it have storage of their own" {
  design = Design {
    claimed: 23,
    real: 23,
    defects: [defect(0, 8, :alias(10)), defect(8, 10, :dead)],
  }

  expect pattern_through_cache(design, (:rising, :rising)) == :scattered
}

test "in any order, a wrap is only named if most blocks share their cell as it says" (
  sample: Sample,
  orders: (Order, Order),
) {
  design = sample.design()
  some(:wraps(length)) = pattern_through_cache(design, orders) else return
  cells = List.filled_by(design.claimed, address => model.cell_of(design, address))
  var wrapped = 0
  for address in length..design.claimed {
    if cells[address] is some(cell) and cells[address % length] == cell { wrapped += 1 }
  }

  expect 2 * wrapped > design.claimed - length
  if design.defects.is_empty() { expect length == design.real }
}

type Change = blank | scramble | flip
type Near = Int where 0 <= it <= 8

// From this block on, one round's reads are changed.
data Mishap { round: Near, first: Near, change: Change }

// A healthy card of 8 blocks, which misreads in some rounds.
type Moody {
  card: SimulatedCard = SimulatedCard(Design { claimed: 8, real: 8 }),
  discards_from: Near,
  mishaps: List<Mishap>,
  round: Int = -1,
  is_reading: Bool = true,
  held_something: Set<Address> = Set(),
}

Moody is Card {
  fn claimed_blocks(self) -> BlockCount { 8 }
  spec fn history(self) -> History { @card.history() }

  fn write(edit self, address: Address, contents: Block) {
    if replace(edit @is_reading, false) { @round += 1 }
    @card.write(address, contents)
  }

  fn read(edit self, address: Address, edit contents: Block) {
    @is_reading = true
    @card.read(address, edit contents)
    mishap = @mishaps.first_where(one => one.round % 5 == @round and one.first <= address)
    change = mishap?.change else if address >= @discards_from { Change.blank } else { none }
    match change {
      some(:blank) => contents.fill(0)
      some(:scramble) => contents.fill(0x5a)
      some(:flip) => contents[block_size / 2] ^= 1
      none => {}
    }

    if change != :blank { @held_something.add(address) }
  }
}

test "a discard is named just where the last blocks were blank in every read" (
  discards_from: Near,
  mishaps: List<Mishap>,
  passes: FewPasses,
) {
  var card = Moody { discards_from, mishaps }
  named = recognize(survey.run(edit card, survey.Plan { passes }))
  first = (card.held_something.keys().max() else -1) + 1
  if first <= 6 { expect named == :discards(first) } else { expect named is not some(:discards(_)) }
}

// A card with its own storage for each address. Some of them ignore writes, and hold the blocks
// that a test with seed 2 meant for other addresses, perhaps with a wrong bit.
type Reused { card: SimulatedCard, leftovers: Map<Address, Address>, wrong: Position? }

Reused is Card {
  fn claimed_blocks(self) -> BlockCount { @card.claimed_blocks() }
  spec fn history(self) -> History { @card.history() }
  fn write(edit self, address: Address, contents: Block) { @card.write(address, contents) }

  fn read(edit self, address: Address, edit contents: Block) {
    @card.read(address, edit contents)
    meant_for = @leftovers.get(address) else return
    contents = build(Label { address: meant_for, pass: 2, seed: 2 })
    if @wrong is some(position) { flip(edit contents, position) }
  }
}

test "a card that shares no storage isn't said to wrap, wherever its leftovers are from" (
  claimed: Several,
  wrong: Position?,
) {
  set_time_limit(120s)
  for first in 0..claimed {
    for end in first + 1..=claimed {
      for source in 0..claimed {
        moves = List.filled_by(end - first, i => (Address(first + i), Address(source + i)))
        design = Design { claimed, real: claimed }
        var card = Reused { card: SimulatedCard(design), leftovers: Map.of_pairs(moves), wrong }
        expect pattern_on(edit card) is not some(:wraps(_))
      }
    }
  }
}
