// Every fault that a test has seen, kept as runs of addresses, so that a fake card's millions of
// failed blocks take one entry.
import bytes { Bytes }
import ./diagnosis { Fault }
import ./span { Address, BlockCount, Span, count_covered, max_blocks }

// Neighbors that share a fault. If they're misplaced, `fault` is the first one's. They then hold
// the blocks meant for `period` addresses in a row, over and over.
pub data Run { span: Span, fault: Fault, period: BlockCount = 1 } where period <= span.count()

pub fn Run.shows(self, address: Address, fault: Fault) -> Bool {
  if not @span.has(address) { return false }
  :misplaced(source) = @fault else return fault == @fault
  fault is :misplaced(meant_for) and meant_for == source + (address - @span.first) % @period
}

// The address whose data was found at this one, or none if the run doesn't show that.
pub fn Run.meant_for(self, address: Address) -> Address? {
  claim if result is some(other) { @shows(address, :misplaced(other)) }

  :misplaced(source) = @fault else return none
  if @span.has(address) { Address.of(source + (address - @span.first) % @period) } else { none }
}

// Adds the fault if it continues the run, and returns whether it did.
fn Run.extend(edit self, address: Address, fault: Fault) -> Bool {
  claim if not result { self == old self }
  claim if result {
    every a: Address, f: Fault {
      @shows(a, f) == ((old self).shows(a, f) or (a == address and f == fault))
    }
  }

  if address != @span.end { return false }
  period = @period_with(fault) else return false
  @span.end += 1
  @period = period
  true
}

// Returns the period once this fault is added at the end, or none if it doesn't continue the run.
fn Run.period_with(self, fault: Fault) -> Int? {
  :misplaced(source) = @fault else return if fault == @fault { @period } else { none }
  :misplaced(meant_for) = fault else return none
  count = @span.count()
  if meant_for == source + count % @period { return @period }
  if @period == count and meant_for == source + count { count + 1 } else { none }
}

// A *sweep* is a series of runs at rising addresses, as one pass over the card leaves.
pub type Findings { pub readonly runs: List<Run> = [], sweep_starts: List<Size> = [0] }
pub Findings is Bytes

pub fn Findings.new() -> Findings { Findings {} }

pub spec fn Findings.shows(self, address: Address, fault: Fault) -> Bool {
  any run in @runs { run.shows(address, fault) }
}

pub spec fn Findings.has_failed(self, address: Int) -> Bool {
  any run in @runs { run.span.has(address) }
}

pub fn Findings.count_failed(self) -> Int {
  // Each failed block counts once, however many ways it failed.
  claim result == range_list(0, max_blocks).count(address => @has_failed(address))

  count_covered(@runs.map(run => run.span))
}

// Faults can come in any order, but it's only fast if they come in a few sweeps.
pub fn Findings.record(edit self, address: Address, fault: Fault) {
  // The fault is on record, no earlier one is lost, and none is made up.
  claim every a: Address, f: Fault {
    @shows(a, f) == ((old self).shows(a, f) or (a == address and f == fault))
  }

  claim every a: Address { @has_failed(a) == ((old self).has_failed(a) or a == address) }

  if @is_known(address, fault) { return }
  if not @runs.is_empty() {
    last = @runs.size - 1
    if @runs[last].extend(address, fault) { return }
    if address < @runs[last].span.end { @sweep_starts.push(@runs.size) }
  }

  @runs.push(Run { span: Span.single(address), fault })
}

pub fn Findings.record_all(edit self, span: Span, fault: Fault) {
  claim every a: Address, f: Fault {
    if (old self).shows(a, f) { @shows(a, f) }
  }

  claim every a: Address { @has_failed(a) == ((old self).has_failed(a) or span.has(a)) }

  for address in span.first..span.end { @record(address, fault) }
}

pub fn Findings.is_known(self, address: Address, fault: Fault) -> Bool {
  claim if result { @shows(address, fault) }

  @any_at(address, run => run.shows(address, fault))
}

// Whether a run that has the address passes the test.
pub fn Findings.any_at(self, address: Address, test: fn(Run) -> Bool) -> Bool {
  var end = @runs.size
  for start in reverse @sweep_starts {
    at = start + @runs[start..end].partition_point(run => run.span.end <= address)
    if at < end and @runs[at].span.has(address) and test(@runs[at]) { return true }
    end = start
  }

  false
}
