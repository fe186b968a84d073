// Blocks that read back with a few wrong bits. A pair of passes gives a stuck bit just one chance
// to be wrong, so it looks like a passing glitch until the block is retested.
//
// Neighbors with the same stuck bits take one sighting. In any one pass they read differently,
// since a stuck bit is only wrong where its opposite was written, but what was written can be built
// again.
import bytes { Bytes }
import ./block { Block, Label, Pass }
import ./diagnosis { Fault, WrongBit }
import ./findings { Findings }
import ./span { Address, Span, covers, max_blocks }

// Sightings may overlap, and a block's wrong bits are those of all that have it.
pub type Suspects { sightings: List<Sighting> = [] }
pub Suspects is Bytes { sightings as "patches" }

// What was wrong with some neighbors when they were read.
data Sighting { span: Span, wrong: Wrong }

type Wrong =
  // Each block had all of these bits wrong.
  | all_of(List<WrongBit>)
  // Each block read as if these bits were stuck, in this pass. So it only had those wrong whose
  // opposite was written to it.
  | as_if_stuck(List<WrongBit>, Pass, seed: u64)

// Neighbors whose wrong bits, over all the sightings, are just these.
data Patch { span: Span, bits: List<WrongBit> }

pub fn Suspects.new() -> Suspects { Suspects {} }

pub fn Suspects.is_empty(self) -> Bool { @sightings.is_empty() }

pub spec fn Suspects.has(self, address: Address) -> Bool {
  any sighting in @sightings { sighting.has(address) }
}

// Takes a block's wrong bits, in order. A block with none is passed too, so that it needn't end a
// sighting.
pub fn Suspects.add(edit self, expected: Label, bits: [WrongBit]) {
  claim every a: Address {
    @has(a) == ((old self).has(a) or (a == expected.address and not bits.is_empty()))
  }

  if not @sightings.is_empty() and @sightings[@sightings.size - 1].extend(expected, bits) { return }
  if not bits.is_empty() {
    @sightings.push(Sighting { span: Span.single(expected.address), wrong: :all_of(bits) })
  }
}

// Leaves one sighting for each patch. That's worth doing after a pair of passes, when every stuck
// bit has been wrong, so that neighbors with the same ones are alike.
pub fn Suspects.compact(edit self) {
  claim every a: Address { @has(a) == (old self).has(a) }

  patches = @patches()
  @sightings.clear()
  for Patch { span, bits } in take patches {
    @sightings.push(Sighting { span, wrong: :all_of(bits) })
  }
}

pub fn Suspects.spans(self) -> List<Span> {
  claim every a: Address { @has(a) == covers(result, a) }

  @patches().map(patch => patch.span)
}

// Records a bit as stuck if it was wrong the same way in the retest, and any other as flipped.
pub fn Suspects.settle(self, retest: Suspects, edit findings: Findings) {
  // Every suspect fails, whatever the retest found, and no other block does.
  claim every a: Address {
    findings.has_failed(a) == ((old findings).has_failed(a) or @has(a))
  }

  // No finding is lost.
  claim every a: Address, f: Fault {
    if (old findings).shows(a, f) { findings.shows(a, f) }
  }

  retested = retest.patches()
  verdicts = @patches().flat_map(patch => patch.compare(retested))

  // A sweep for each kind lets neighbors join into runs.
  in_sweeps = verdicts.sorted_by(verdict => verdict.fault is :flipped(_))
  for done, verdict in in_sweeps {
    invariant every a: Address {
      findings.has_failed(a) == ((old findings).has_failed(a) or is_judged(in_sweeps[..done], a))
    }

    findings.record_all(verdict.span, verdict.fault)
  }
}

data Verdict { span: Span, fault: Fault }

spec fn is_judged(verdicts: [Verdict], address: Address) -> Bool {
  any verdict in verdicts { verdict.span.has(address) }
}

// Lists a patch's stuck and flipped bits, for each part of it that the retest found alike.
fn Patch.compare(self, retested: [Patch]) -> List<Verdict> {
  claim if not @bits.is_empty() {
    every a: Address { is_judged(result, a) == @span.has(a) }
  }

  before = Set.of(@bits)
  var verdicts = List<Verdict>(), first: Int = @span.first
  while first < @span.end {
    invariant if not @bits.is_empty() {
      every a: Address { is_judged(verdicts, a) == (@span.first <= a < first) }
    }

    var end = @span.end, again = Set<WrongBit>()
    if retested.get(retested.partition_point(other => other.span.end <= first)) is some(next) {
      if next.span.has(first) { again = Set.of(next.bits) }
      end = min(end, if next.span.has(first) { next.span.end } else { next.span.first })
    }

    span = Span { first, end }
    stuck = @bits.filter(bit => again.has(bit))
    flipped = @bits.filter(bit => not again.has(bit)) + again.difference(before).keys()
    if not stuck.is_empty() { verdicts.push(Verdict { span, fault: :stuck(stuck) }) }
    if not flipped.is_empty() {
      verdicts.push(Verdict { span, fault: :flipped(in_order(flipped)) })
    }

    first = end
  }

  verdicts
}

// Returns every suspect, in patches that rise and don't overlap.
fn Suspects.patches(self) -> List<Patch> {
  claim all_have_bits(result) and every a: Address { is_spanned(result, a) == @has(a) }

  var patches = List<Patch>()
  all = List.filled_by(@sightings.size, index => index)
  @bisect(Span { first: 0, end: max_blocks }, all, edit patches)
  patches
}

spec fn all_have_bits(patches: [Patch]) -> Bool {
  every patch in patches { not patch.bits.is_empty() }
}

spec fn is_spanned(patches: [Patch], address: Address) -> Bool {
  any patch in patches { patch.span.has(address) }
}

// Adds the span's suspects to the patches, by halving it until its blocks are all alike. `among`
// indexes the sightings that may reach it.
fn Suspects.bisect(self, span: Span, among: [Int], edit patches: List<Patch>) {
  proved require all_have_bits(patches) and every index in among { 0 <= index < @sightings.size }
  proved require every index, sighting in @sightings {
    if sighting.span.overlaps(span) { among.has(index) }
  }

  claim all_have_bits(patches) and every a: Address {
    is_spanned(patches, a) == (is_spanned(old patches, a) or (span.has(a) and @has(a)))
  }

  near = among.filter(index => @sightings[index].span.overlaps(span))
  if span.count() > 1 and not near.all(index => @sightings[index].is_alike_over(span)) {
    middle = span.first + span.count() / 2
    @bisect(Span { ..span, end: middle }, near, edit patches)
    @bisect(Span { ..span, first: middle }, near, edit patches)
    return
  }

  bits = in_order(near.flat_map(index => @sightings[index].bits_at(span.first)))
  if not bits.is_empty() { push_or_lengthen(edit patches, Patch { span, bits }) }
}

fn push_or_lengthen(edit patches: List<Patch>, take patch: Patch) {
  if edit patches.last() is some(last)
      and last.span.end == patch.span.first
      and last.bits == patch.bits {
    last.span.end = patch.span.end
  } else {
    patches.push(patch)
  }
}

fn Sighting.is_alike_over(self, span: Span) -> Bool {
  @wrong is :all_of(_) and @span.first <= span.first and span.end <= @span.end
}

spec fn Sighting.has(self, address: Address) -> Bool {
  @span.has(address) and not @bits_at(address).is_empty()
}

fn Sighting.bits_at(self, address: Address) -> List<WrongBit> {
  match @wrong {
    :all_of(bits) => bits
    :as_if_stuck(stuck, pass, seed) => {
      written = block.build(Label { address, pass, seed })
      stuck.filter(bit => has_bit(written, bit.position) != bit.reads_one)
    }
  }
}

// Adds the block if one list of stuck bits explains it and all the others. Returns whether it did.
fn Sighting.extend(edit self, expected: Label, bits: [WrongBit]) -> Bool {
  if expected.address != @span.end { return false }
  if @wrong is :as_if_stuck(_, _, _) and @bits_at(expected.address) == bits {
    @span.end += 1
    return true
  }

  stuck = match @wrong {
    :all_of(known) | :as_if_stuck(known, _, _) => in_order(known + bits)
  }

  span = Span { ..@span, end: @span.end + 1 }
  longer = Sighting { span, wrong: :as_if_stuck(stuck, expected.pass, expected.seed) }
  if longer.bits_at(expected.address) != bits { return false }
  if any address in @span.first..@span.end { longer.bits_at(address) != @bits_at(address) } {
    return false
  }

  self = longer
  true
}

fn has_bit(contents: Block, position: Int) -> Bool {
  (contents[position / 8] >> (position % 8)) & 1 == 1
}

// Leaves out repeats.
fn in_order(take bits: List<WrongBit>) -> List<WrongBit> {
  bits.sort_by(bit => 2 * bit.position + Int(bit.reads_one))
  bits.dedup()
  bits
}

// A test that's in progress may have a record from when a sighting had this layout.
data SightingV1 { span: Span, bits: List<WrongBit>, written: Label? = none }
pub SightingV1 is Bytes

pub Sighting is Bytes {
  version = 2

  fn upgrade(take old: SightingV1) -> Sighting {
    label = old.written else return Sighting { span: old.span, wrong: :all_of(old.bits) }
    Sighting { span: old.span, wrong: :as_if_stuck(old.bits, label.pass, label.seed) }
  }
}
