import ./findings { Findings }
import ./span { Span }

// Tries every stretch, longest first and then lowest first.
fn plain_stretch(has_failed: [Bool]) -> Span? {
  for count in reverse 1..has_failed.size + 1 {
    for first in 0..=has_failed.size - count {
      if not has_failed[first..first + count].has(true) {
        return Span { first, end: first + count }
      }
    }
  }

  none
}

test "every way that two passes can fail six blocks" {
  for lost in 0..64 {
    for garbled in 0..64 {
      var findings = Findings()
      for address in 0..6 {
        if (lost >> address) & 1 == 1 { findings.record(address, :lost) }
      }

      for address in 0..6 {
        if (garbled >> address) & 1 == 1 { findings.record(address, :garbled) }
      }

      has_failed = List.filled_by(6, address => ((lost | garbled) >> address) & 1 == 1)
      expect recommend(findings, 6) == plain_stretch(has_failed)
    }
  }
}
