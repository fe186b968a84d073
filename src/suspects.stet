// Blocks that read back with a few wrong bits. A pair of passes gives a stuck bit just one chance
// to be wrong, so it looks like a passing glitch until the block is retested.
//
// Neighbors with the same stuck bits take one entry. In any one pass they read differently, since a
// stuck bit is only wrong where its opposite was written, but what was written can be built again.
import bytes { Bytes }
import ./block { Block, Label }
import ./diagnosis { Fault, WrongBit }
import ./findings { Findings }
import ./span { Address, Span, covers, max_blocks }

// Neighbors that read as if these bits were stuck. With a label, that's only of its pass and seed,
// so a block had just the bits wrong that were written the other way. With none, each had them all.
data Patch { span: Span, bits: List<WrongBit>, written: Label? = none }

// Patches may overlap, and a block's wrong bits are those of all that have it.
pub type Suspects { patches: List<Patch> = [] }
pub Suspects is Bytes

pub fn Suspects.new() -> Suspects { Suspects {} }

pub fn Suspects.is_empty(self) -> Bool { @patches.is_empty() }

pub spec fn Suspects.has(self, address: Address) -> Bool {
  any patch in @patches { patch.has(address) }
}

// Takes a block's wrong bits, in order. A block with none is passed too, so that it needn't end a
// patch.
pub fn Suspects.add(edit self, expected: Label, bits: [WrongBit]) {
  claim every a: Address {
    @has(a) == ((old self).has(a) or (a == expected.address and not bits.is_empty()))
  }

  if not @patches.is_empty() and @patches[@patches.size - 1].extend(expected, bits) { return }
  if not bits.is_empty() {
    @patches.push(Patch { span: Span.single(expected.address), bits })
  }
}

// Joins what the passes saw. Once a pair of them is in, every stuck bit has been wrong.
pub fn Suspects.compact(edit self) {
  claim every a: Address { @has(a) == (old self).has(a) }

  @patches = @joined()
}

pub fn Suspects.spans(self) -> List<Span> {
  claim every a: Address { @has(a) == covers(result, a) }

  @joined().map(patch => patch.span)
}

// Records a bit as stuck if it was wrong the same way in the retest, and any other as flipped.
pub fn Suspects.settle(self, retest: Suspects, edit findings: Findings) {
  // Every suspect fails, whatever the retest found, and no other block does.
  claim every a: Address {
    findings.has_failed(a) == ((old findings).has_failed(a) or @has(a))
  }

  // No finding is lost.
  claim every a: Address, f: Fault {
    if (old findings).shows(a, f) { findings.shows(a, f) }
  }

  retested = retest.joined()
  verdicts = @joined().flat_map(patch => patch.compare(retested))

  // A sweep for each kind lets neighbors join into runs.
  in_sweeps = verdicts.sorted_by(verdict => verdict.fault is :flipped(_))
  for done, verdict in in_sweeps {
    invariant every a: Address {
      findings.has_failed(a) == ((old findings).has_failed(a) or is_judged(in_sweeps[..done], a))
    }

    findings.record_all(verdict.span, verdict.fault)
  }
}

data Verdict { span: Span, fault: Fault }

spec fn is_judged(verdicts: [Verdict], address: Address) -> Bool {
  any verdict in verdicts { verdict.span.has(address) }
}

// Lists a joined patch's stuck and flipped bits, for each part of it that the retest found alike.
fn Patch.compare(self, retested: [Patch]) -> List<Verdict> {
  claim if not @bits.is_empty() {
    every a: Address { is_judged(result, a) == @span.has(a) }
  }

  before = Set.of(@bits)
  var verdicts = List<Verdict>(), first: Int = @span.first
  while first < @span.end {
    invariant if not @bits.is_empty() {
      every a: Address { is_judged(verdicts, a) == (@span.first <= a < first) }
    }

    var end = @span.end, again = Set<WrongBit>()
    if retested.get(retested.partition_point(other => other.span.end <= first)) is some(next) {
      if next.span.has(first) { again = Set.of(next.bits) }
      end = min(end, if next.span.has(first) { next.span.end } else { next.span.first })
    }

    span = Span { first, end }
    stuck = @bits.filter(bit => again.has(bit))
    flipped = @bits.filter(bit => not again.has(bit)) + again.difference(before).keys()
    if not stuck.is_empty() { verdicts.push(Verdict { span, fault: :stuck(stuck) }) }
    if not flipped.is_empty() {
      verdicts.push(Verdict { span, fault: :flipped(in_order(flipped)) })
    }

    first = end
  }

  verdicts
}

// Each suspect's wrong bits, in patches that rise and don't overlap.
fn Suspects.joined(self) -> List<Patch> {
  claim are_plain(result) and every a: Address { is_spanned(result, a) == @has(a) }

  var joined = List<Patch>()
  all = List.filled_by(@patches.size, index => index)
  @join(Span { first: 0, end: max_blocks }, all, edit joined)
  joined
}

spec fn are_plain(patches: [Patch]) -> Bool {
  every patch in patches { patch.written is none and not patch.bits.is_empty() }
}

spec fn is_spanned(patches: [Patch], address: Address) -> Bool {
  any patch in patches { patch.span.has(address) }
}

// Halves the span until its blocks are all alike. `among` indexes the patches that may reach it.
fn Suspects.join(self, span: Span, among: [Int], edit joined: List<Patch>) {
  proved require are_plain(joined) and every index in among { 0 <= index < @patches.size }
  proved require every index, patch in @patches {
    if patch.span.overlaps(span) { among.has(index) }
  }

  claim are_plain(joined) and every a: Address {
    is_spanned(joined, a) == (is_spanned(old joined, a) or (span.has(a) and @has(a)))
  }

  near = among.filter(index => @patches[index].span.overlaps(span))
  if span.count() > 1 and not near.all(index => @patches[index].is_alike_over(span)) {
    middle = span.first + span.count() / 2
    @join(Span { ..span, end: middle }, near, edit joined)
    @join(Span { ..span, first: middle }, near, edit joined)
    return
  }

  bits = in_order(near.flat_map(index => @patches[index].at(span.first)))
  if not bits.is_empty() { append(edit joined, Patch { span, bits }) }
}

fn append(edit joined: List<Patch>, take patch: Patch) {
  if edit joined.last() is some(last)
      and last.span.end == patch.span.first
      and last.bits == patch.bits {
    last.span.end = patch.span.end
  } else {
    joined.push(patch)
  }
}

fn Patch.is_alike_over(self, span: Span) -> Bool {
  @written is none and @span.first <= span.first and span.end <= @span.end
}

spec fn Patch.has(self, address: Address) -> Bool {
  @span.has(address) and not @at(address).is_empty()
}

fn Patch.at(self, address: Address) -> List<WrongBit> {
  label = @written else return @bits
  contents = block.build(Label { ..label, address })
  @bits.filter(bit => has_bit(contents, bit.position) != bit.reads_one)
}

// Adds the block if one list of stuck bits explains it and all the others. Returns whether it did.
fn Patch.extend(edit self, expected: Label, bits: [WrongBit]) -> Bool {
  if expected.address != @span.end { return false }
  if @written is not none and @at(expected.address) == bits {
    @span.end += 1
    return true
  }

  span = Span { ..@span, end: @span.end + 1 }
  longer = Patch { span, bits: in_order(@bits + bits), written: expected }
  if longer.at(expected.address) != bits { return false }
  if any address in @span.first..@span.end { longer.at(address) != @at(address) } { return false }
  self = longer
  true
}

fn has_bit(contents: Block, position: Int) -> Bool {
  (contents[position / 8] >> (position % 8)) & 1 == 1
}

// Leaves out repeats.
fn in_order(take bits: List<WrongBit>) -> List<WrongBit> {
  bits.sort_by(bit => 2 * bit.position + Int(bit.reads_one))
  bits.dedup()
  bits
}
