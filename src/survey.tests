import random
import ./block { Block, Position, block_size }
import ./card { Card, History }
import ./cards { FewPasses, Sample, defect, paired_flaws }
import ./diagnosis { Fault, WrongBit }
import ./findings { Run }
import ./model
import ./simulator { Beyond, Defect, Design, Flaw, SimulatedCard }
import ./span { Address, BlockCount, Span }

type Few = Int where 1 <= it <= 12

fn surveyed(take design: Design, plan: Plan = Plan {}) -> Outcome {
  var card = SimulatedCard(design)
  run(edit card, plan)
}

fn between(first: Int, end: Int) -> Span { Span { first, end } }

// A card of 8 blocks, with these flaws in blocks 2 and 3.
fn flawed(flaws: [Flaw]) -> Design {
  Design { claimed: 8, real: 8, defects: flaws.map(flaw => defect(2, 4, flaw)) }
}

test "a healthy card is never faulted" (size: Few, passes: FewPasses, seed: u64) {
  outcome = surveyed(Design { claimed: size, real: size }, Plan { passes, seed })
  expect outcome.findings.runs.is_empty() and outcome.stretch == between(0, size)
}

test "each flaw is called by its own name" (passes: FewPasses, seed: u64) {
  for (flaw, fault) in [
    (Flaw.dead, Fault.lost),
    (Flaw.stale, Fault.stale(1)),
    (Flaw.torn(3), Fault.torn(3)),
    (Flaw.noise, Fault.garbled),
  ] {
    outcome = surveyed(flawed([flaw]), Plan { passes, seed })
    expect outcome.findings.runs == [Run { span: between(2, 4), fault }]
    expect outcome.stretch == between(4, 8)
  }
}

test "a stuck bit is found and told from a flip, wherever it is" (
  bit: WrongBit,
  passes: FewPasses,
  seed: u64,
) {
  plan = Plan { passes, seed }
  stuck = surveyed(flawed([:stuck(bit.position, bit.reads_one)]), plan)
  expect stuck.findings.runs == [Run { span: between(2, 4), fault: :stuck([bit]) }]

  flips = surveyed(flawed([:flip(bit.position)]), plan).findings.runs
  expect flips.sum(found => found.span.count()) == 2
  for found in flips {
    expect found.fault is :flipped([wrong]) and wrong.position == bit.position
  }
}

test "a stuck bit on a card that wraps is reported once" (bit: WrongBit) {
  design = Design { ..flawed([:stuck(bit.position, bit.reads_one)]), claimed: 30 }
  expect surveyed(design).findings.runs == [
    Run { span: between(8, 30), fault: :misplaced(0), period: 8 },
    Run { span: between(2, 4), fault: :stuck([bit]) },
  ]
}

test "a fake card is sound for just its real size" (real: Few, extra: Few, beyond: Beyond) {
  outcome = surveyed(Design { claimed: real + extra, real, beyond })
  span = between(real, real + extra)
  expected = match beyond {
    :wrap => Run { span, fault: :misplaced(0), period: min(real, extra) }
    :repeat => Run { span, fault: :misplaced(real - 1) }
    :discard => Run { span, fault: :lost }
  }

  expect outcome.findings.runs == [expected] and outcome.stretch == between(0, real)
}

test "of two addresses that share storage, the higher is reported with the lower" {
  outcome = surveyed(flawed([:alias(5)]))
  expect outcome.findings.runs == [Run { span: between(5, 7), fault: :misplaced(2), period: 2 }]
  expect outcome.stretch == between(0, 5)
}

// This asks nothing of the diagnosis. It uses the card as its owner would.
test "photos stored in the recommended stretch come back, whatever is wrong with the card" (
  sample: Sample,
) {
  var card = SimulatedCard(sample.design())
  sound = run(edit card, sample.plan()).stretch else return
  var rng = random.new(sample.seed), buffer = [u8(0); block_size]
  photos = List.filled_by(sound.count(), _ => rng.bytes(block_size))
  for i, photo in photos {
    buffer.copy_from(photo)
    card.write(sound.first + i, buffer)
  }

  for i, photo in photos {
    card.read(sound.first + i, edit buffer)
    expect buffer[..] == photo
  }
}

test "just the flawed blocks fail, however their flaws combine" (sample: Sample) {
  // An alias fails another address than its own.
  lasting = sample.flaws.filter(((_, _, flaw)) => flaw is not :alias(_))
  design = Sample { ..sample, extra: none, flaws: lasting }.design()
  runs = surveyed(design, sample.plan()).findings.runs
  for address in 0..design.claimed {
    is_flawed = design.defects.any(one => one.cells.has(address))
    expect runs.any(found => found.span.has(address)) == is_flawed
  }
}

// Sits between the test and a card, and keeps the reference copies that the test does without.
type Witness {
  inner: SimulatedCard,
  latest: Map<Address, Block> = Map(),
  meant_for: Map<Block, Address> = Map(),  // Every block that was ever written.
  failed: Set<Address> = Set(),
  strays: List<(Address, Address)> = [],  // Where an intact block was found, and was meant for.
}

Witness is Card {
  fn claimed_blocks(self) -> BlockCount { @inner.claimed_blocks() }
  spec fn history(self) -> History { @inner.history() }

  fn write(edit self, address: Address, contents: Block) {
    @inner.write(address, contents)
    @latest[address] = contents
    @meant_for[contents] = address
  }

  fn read(edit self, address: Address, edit contents: Block) {
    @inner.read(address, edit contents)
    latest = @latest.get(address) else panic("read before any write")
    if latest != contents { @failed.add(address) }
    if @meant_for.get(contents) is some(meant_for) and meant_for != address {
      @strays.push((address, meant_for))
    }
  }
}

test "the outcome agrees with a witness that kept a copy of every block" (sample: Sample) {
  var witness = Witness { inner: SimulatedCard(sample.design()) }
  outcome = run(edit witness, sample.plan())
  runs = outcome.findings.runs
  for (address, meant_for) in witness.strays {
    expect runs.any(found => found.shows(address, :misplaced(meant_for)))
  }

  var longest: Span? = none, sound_from = 0
  for address in 0..outcome.claimed {
    expect runs.any(found => found.span.has(address)) == witness.failed.has(address)
    if witness.failed.has(address) {
      sound_from = address + 1
    } else if address + 1 - sound_from > (longest?.count() else 0) {
      longest = between(sound_from, address + 1)
    }
  }

  expect outcome.stretch == longest
}

test "a card that wraps thousands of times, with flaws that overlap" {
  defects: List<Defect> = [defect(0, 2, :stuck(9000, true)), defect(1, 3, :stuck(9001, false))]
  high = WrongBit { position: 9000, reads_one: true }
  low = WrongBit { position: 9001, reads_one: false }
  outcome = surveyed(Design { claimed: 10_003, real: 5, defects })
  expect outcome.stretch == between(3, 5)
  expect outcome.findings.runs == [
    Run { span: between(5, 10_003), fault: :misplaced(0), period: 5 },
    Run { span: between(0, 1), fault: :stuck([high]) },
    Run { span: between(1, 2), fault: :stuck([high, low]) },
    Run { span: between(2, 3), fault: :stuck([low]) },
  ]
}

// Lists each address's faults, by counting through the runs.
fn faults_by_address(outcome: Outcome) -> List<List<Fault>> {
  var faults = List.filled(outcome.claimed, List<Fault>())
  for found in outcome.findings.runs {
    for step in 0..found.span.count() {
      faults[found.span.first + step].push(match found.fault {
        :misplaced(source) => :misplaced(source + step % found.period)
        else => found.fault
      })
    }
  }

  faults
}

fn check_names(design: Design, plan: Plan) {
  predicted = model.predicted_faults(design, plan)
  for address, faults in faults_by_address(surveyed(design, plan)) {
    expect (address, Set.of(faults)) == (address, predicted[address])
    expect faults.size == predicted[address].size
    for fault in faults { expect is_true_of(design, address, fault) }
  }
}

// Whatever the rules for naming are, the owner mustn't be told of a flaw that the block hasn't got.
fn is_true_of(design: Design, address: Address, fault: Fault) -> Bool {
  cell = model.cell_of(design, address) else return fault is :lost
  flaws = model.flaws_of(design, cell)
  misreads = flaws.filter_map(flaw => match flaw {
    :stuck(position, _) | :flip(position) => position
    else => none
  })

  match fault {
    :lost => flaws.has(:dead)
    :stale(_) => flaws.has(:stale)
    :misplaced(other) => other != address and model.cell_of(design, other) == cell
    :torn(_) => flaws.any(flaw => flaw is :torn(_))
    :stuck(bits) => bits.all(bit => flaws.has(:stuck(bit.position, bit.reads_one)))
    :flipped(bits) => bits.all(bit => misreads.has(bit.position))
    :garbled => flaws.has(:noise) or can_hide_source(design, cell, Set.of(misreads))
  }
}

// It takes two wrong bits in a label's address, in a cell that has other addresses' blocks.
fn can_hide_source(design: Design, cell: Int, misreads: Set<Position>) -> Bool {
  cells = List.filled_by(design.claimed, address => model.cell_of(design, address))
  cells.count(other => other == cell) > 1
    and [8, 4064].any(at => misreads.count(bit => at <= bit / 8 < at + 8) > 1)
}

test "each block's faults are called what the model calls them" (sample: Sample) {
  check_names(sample.design(), sample.plan())
}

test "faults keep their names when the wrong bits are in the labels" (sample: Sample) {
  check_names(sample.aimed_at_labels().design(), sample.plan())
}

test "every pair of flaws is called what the model calls it" {
  plan = Plan { passes: each(2, 3) }
  for design in paired_flaws() { check_names(design, plan) }
}

fn rounds_of(take design: Design, plan: Plan) -> List<Round> {
  var survey = Survey(design.claimed, plan), card = SimulatedCard(design), rounds = List<Round>()
  while not survey.is_finished() {
    rounds.push(survey.round())
    survey.write(edit card)
    survey.read_back(edit card)
  }

  rounds
}

test "only wrong bits add the two retest rounds" {
  passes: List<Round> = [:pass(1), :pass(2), :pass(3)]
  expect rounds_of(flawed([]), Plan { passes: 3 }) == passes
  expect rounds_of(flawed([:dead]), Plan { passes: 3 }) == passes
  expect rounds_of(flawed([:flip(9)]), Plan { passes: 3 }) == passes + [:retest(1), :retest(2)]
}

test "a finished survey keeps the signature of its last round" {
  design = flawed([each(Flaw.dead, Flaw.flip(9))])
  var survey = Survey(design.claimed, Plan { passes: each(2, 3) }), card = SimulatedCard(design)
  var last = survey.signature()
  while not survey.is_finished() {
    last = survey.signature()
    survey.write(edit card)
    survey.read_back(edit card)
  }

  expect survey.signature() == last
}
