// Tests a whole card, a round at a time. A *round* writes one pass and then reads it back.
part survey_proof

import bytes { Bytes }
import ./block { Block, Label, Pass, block_size }
import ./card { Card, History }
import ./clues { Clues }
import ./diagnosis
import ./findings { Findings }
import ./signature { Signature }
import ./span { Address, BlockCount, Span, covers, max_blocks }
import ./stretch
import ./suspects { Suspects }

// It takes two passes to see stale data, or to try each bit both ways.
pub type PassCount = Int where 2 <= it <= 1 << 32

pub data Plan { passes: PassCount = 2, seed: u64 = 1 }
pub data Outcome { claimed: BlockCount, findings: Findings, clues: Clues, stretch: Span? }

// Each counts from 1, as the card's owner is told it.
pub type Round = pass(Int) | retest(Int)

pub const retests = 2

// All that a test knows between one round and the next.
pub type Survey {
  pub readonly claimed: BlockCount,
  pub readonly plan: Plan,
  rounds_read: Size = 0,
  findings: Findings = Findings(),
  suspects: Suspects = Suspects(),
  retest: Suspects = Suspects(),
  clues: Clues = Clues(),
} where rounds_read <= plan.passes + retests

pub Survey is Bytes

pub fn Survey.new(claimed: BlockCount, plan: Plan) -> Survey { Survey { claimed, plan } }

// Only a card that had wrong bits is retested.
pub fn Survey.is_finished(self) -> Bool {
  @rounds_read == @plan.passes + (if @suspects.is_empty() { 0 } else { retests })
}

// Whether any block has read wrong.
pub fn Survey.has_doubts(self) -> Bool {
  claim every a: Address {
    if @doubts(a) { result }
  }

  not (@findings.runs.is_empty() and @suspects.is_empty())
}

pub fn Survey.round(self) -> Round {
  number = @rounds_read + 1
  if number <= @plan.passes { :pass(number) } else { :retest(number - @plan.passes) }
}

// The retest takes the next whole pair of passes.
fn Survey.pass(self) -> Pass {
  match @round() {
    :pass(number) => number
    :retest(number) => @plan.passes.round_up(2) + number
  }
}

fn Survey.last_pass(self) -> Pass {
  if @suspects.is_empty() { @plan.passes } else { @plan.passes.round_up(2) + retests }
}

fn Survey.spans(self) -> List<Span> {
  if @round() is :pass(_) { [Span { first: 0, end: @claimed }] } else { @suspects.spans() }
}

// A finished survey has no round of its own, so it keeps the signature of its last.
pub fn Survey.signature(self) -> Signature {
  latest = if @is_finished() { @last_pass() } else { @pass() }
  Signature { seed: @plan.seed, claimed: @claimed, passes: @plan.passes, latest }
}

pub fn Survey.write(self, edit card: any Card) { fill(edit card, @spans(), @pass(), @plan.seed) }

// Reads what `write` wrote, and moves on to the next round. After a failure, the round is still
// due.
pub fn Survey.read_back(edit self, edit card: any Card) {
  require not @is_finished()
  proved require is_filled(card.history().written, @spans(), @pass(), @plan.seed)

  // Everything that's due is read.
  claim if succeeds {
    had_pass(card.history(), (old self).spans(), (old self).pass(), @plan.seed)
  }

  // Even if an error cuts that short, a block is in doubt from then on if it was before or has read
  // wrong, and only then.
  claim if (old card).history().readings.is_empty() {
    every a: Address {
      @doubts(a) == ((old self).doubts(a) or card.history().was_wrong_at(a))
    }
  }

  claim if fails { @round() == (old self).round() }

  @check_all(edit card, @spans(), @pass())
  if @pass() % 2 == 0 { @round_suspects().compact() }
  @rounds_read += 1
}

fn Survey.check_all(edit self, edit card: any Card, spans: [Span], pass: Pass) {
  proved require is_filled(card.history().written, spans, pass, @plan.seed)
  proved require every a: Address {
    if covers(spans, a) { @is_due(a) }
  }

  spec start = (old self).state(old card)
  claim follows(start, @state(card), spans)
  claim if succeeds { had_pass(card.history(), spans, pass, @plan.seed) }

  spec written = card.history().written
  var found = [u8(0); block_size]
  for done, span in spans {
    invariant identical(card.history().written, written)

    for address in span.first..span.end {
      invariant follows(start, @state(card), spans)
      invariant every a: Address {
        if covers(spans[..done], a) or span.first <= a < address {
          was_read(card.history(), a, written)
        }
      }

      @check(edit card, Label { address, pass, seed: @plan.seed }, edit found)
    }
  }
}

// Reads one block into `found`, and notes what's wrong with it.
fn Survey.check(edit self, edit card: any Card, expected: Label, edit found: Block) {
  proved require holds(card.history().written, expected) and @is_due(expected.address)
  spec start = (old self).state(old card)
  claim if succeeds {
    identical(card.history(), start.history.after_read(expected.address, found))
  }

  claim follows(start, @state(card), [Span.single(expected.address)])

  card.read(expected.address, edit found)
  diagnosed = diagnosis.diagnose(found, expected)
  @clues.note(expected, found, diagnosed)
  match diagnosed {
    none => @round_suspects().add(expected, [])
    some(:flipped(bits)) => @round_suspects().add(expected, bits)
    some(fault) => @findings.record(expected.address, fault)
  }
}

// A retest's wrong bits are kept apart from the passes', so that the two can be compared.
fn Survey.round_suspects(self) -> edit Suspects {
  if @round() is :pass(_) { @suspects } else { @retest }
}

pub fn Survey.outcome(take self) -> Outcome {
  require @is_finished()
  claim every a: Address { result.findings.has_failed(a) == (old self).doubts(a) }

  var findings = take @findings
  @suspects.settle(@retest, edit findings)
  Outcome {
    claimed: @claimed,
    stretch: stretch.recommend(findings, @claimed),
    findings,
    clues: @clues,
  }
}

// Takes every round at once.
pub fn run(edit card: any Card, plan: Plan) -> Outcome {
  proved require card.history().readings.is_empty()
  claim if succeeds {
    result.claimed == (old card).claimed_blocks()
      and result.stretch == stretch.recommend(result.findings, result.claimed)
  }

  // In each pass, every address is read while every address has that pass's block written to it.
  claim if succeeds {
    every pass in 1..plan.passes + 1 {
      had_pass(card.history(), [Span { first: 0, end: result.claimed }], pass, plan.seed)
    }
  }

  // A block has failed if any read of it differed from what was written there, and only then.
  claim if succeeds {
    every address: Address {
      result.findings.has_failed(address) == card.history().was_wrong_at(address)
    }
  }

  // The stretch is on the card, and no read in it was wrong. No longer stretch is like that.
  claim if succeeds and result.stretch is some(best) {
    best.end <= result.claimed and is_sound(best, card.history())
  }

  claim if succeeds {
    every other: Span {
      if other.end <= result.claimed and is_sound(other, card.history()) {
        result.stretch is some(best) and best.end - best.first >= other.end - other.first
      }
    }
  }

  // An intact block at the wrong address is on record, with the address that it was meant for.
  claim if succeeds { has_strays(result.findings, card.history()) }

  var survey = Survey(card.claimed_blocks(), plan)
  while not survey.is_finished() {
    invariant survey.claimed == (old card).claimed_blocks() and survey.plan == plan
    invariant every a: Address { survey.state(card).agrees_at(a) }
    invariant has_strays(survey.findings, card.history())
    invariant every done in 1..min(survey.rounds_read, plan.passes) + 1 {
      had_pass(card.history(), [Span { first: 0, end: survey.claimed }], done, plan.seed)
    }

    spec before = card.history()

    // Every block is written before any is read, or two addresses that share storage would both
    // pass.
    survey.write(edit card)
    survey.read_back(edit card)
    proof passes_are_kept(before, card.history())
  }

  survey.outcome()
}

// Writing goes from the top down, so that of two addresses that share storage, the lower keeps its
// data. A card that wraps is then sound from block 0, where its partition table has to go.
fn fill(edit card: any Card, spans: [Span], pass: Pass, seed: u64) {
  claim if succeeds { is_filled(card.history().written, spans, pass, seed) }
  claim if succeeds {
    identical(card.history().readings, (old card).history().readings)
  }

  for left, span in reverse spans {
    for address in reverse span.first..span.end {
      invariant identical(card.history().readings, (old card).history().readings)
      invariant is_filled(card.history().written, spans[left + 1..], pass, seed)
      invariant every a in address..span.end {
        holds(card.history().written, Label { address: a, pass, seed })
      }

      card.write(address, block.build(Label { address, pass, seed }))
    }
  }
}

// These are the terms of the claims above.

// Until the retest settles it, a block that read wrong has either failed or is a suspect.
pub spec fn Survey.doubts(self, address: Address) -> Bool {
  @findings.has_failed(address) or @suspects.has(address)
}

// What a later run takes a card to hold, once this round has been written.
pub spec fn Survey.history_once_written(self) -> History {
  claim is_filled(result.written, @spans(), @pass(), @plan.seed) and result.readings.is_empty()

  History { written: blocks_below(max_blocks, @pass(), @plan.seed), readings: [] }
}

spec fn blocks_below(end: Int, pass: Pass, seed: u64) -> SpecMap<Address, Block> {
  require 0 <= end <= max_blocks
  claim every address: Address {
    if address < end { holds(result, Label { address, pass, seed }) }
  }

  if end == 0 { return SpecMap() }
  last = Label { address: end - 1, pass, seed }
  blocks_below(end - 1, pass, seed).with_entry(last.address, block.build(last))
}

spec fn is_sound(span: Span, history: History) -> Bool {
  every address in span.first..span.end { not history.was_wrong_at(address) }
}

spec fn has_strays(findings: Findings, history: History) -> Bool {
  opaque
  every reading in history.readings {
    if block.identify(reading.found) is some(label) and label.address != reading.address {
      findings.shows(reading.address, :misplaced(label.address))
    }
  }
}

spec fn had_pass(history: History, spans: [Span], pass: Pass, seed: u64) -> Bool {
  opaque
  every address: Address {
    if covers(spans, address) {
      any reading in history.readings {
        reading.address == address and is_filled(reading.written, spans, pass, seed)
      }
    }
  }
}

spec fn is_filled(written: SpecMap<Address, Block>, spans: [Span], pass: Pass, seed: u64) -> Bool {
  every address: Address {
    if covers(spans, address) { holds(written, Label { address, pass, seed }) }
  }
}

spec fn holds(written: SpecMap<Address, Block>, label: Label) -> Bool {
  written.get(label.address) == block.build(label)
}
