// Chooses the stretch of the card to recommend.
import ./diagnosis { Fault }
import ./findings { Findings }
import ./span { Address, BlockCount, Span }

// Returns the largest stretch that tested sound, or none if every block failed.
pub fn recommend(findings: Findings, claimed: BlockCount) -> Span? {
  require findings.runs.all(run => run.span.end <= claimed)

  // It's on the card, and has no failed block.
  claim if result is some(stretch) {
    stretch.end <= claimed and every address: Address, fault: Fault {
      if findings.shows(address, fault) { not stretch.has(address) }
    }
  }

  claim if result is some(stretch) {
    every address in stretch.first..stretch.end { not findings.has_failed(address) }
  }

  // It has no two addresses that were seen to share storage.
  claim if result is some(stretch) {
    every found_at: Address, meant_for: Address {
      if findings.shows(found_at, :misplaced(meant_for)) {
        not (stretch.has(found_at) and stretch.has(meant_for))
      }
    }
  }

  // Any stretch that avoids the findings is no longer.
  claim every other: Span {
    if other.end <= claimed and findings.runs.all(run => not run.span.overlaps(other)) {
      is_at_least(result, other)
    }
  }

  claim every other: Span {
    if other.end <= claimed
        and every address in other.first..other.end { not findings.has_failed(address) } {
      is_at_least(result, other)
    }
  }

  // Two spans that overlap both have the later of their starts.
  prove every other: Span {
    every run in findings.runs {
      if run.span.overlaps(other) { findings.has_failed(max(run.span.first, other.first)) }
    }
  }

  largest_gap(findings.runs.map(run => run.span).sorted_by(span => span.first), claimed)
}

spec fn is_at_least(best: Span?, other: Span) -> Bool {
  best is some(gap) and gap.end - gap.first >= other.end - other.first
}

spec fn avoids(gap: Span, spans: [Span]) -> Bool {
  every span in spans { not span.overlaps(gap) }
}

// The spans may overlap. Of equal gaps, the lowest wins.
fn largest_gap(spans: [Span], total: BlockCount) -> Span? {
  proved require every span in spans { span.end <= total }
  proved require every i in 0..spans.size {
    every j in i..spans.size { spans[i].first <= spans[j].first }
  }

  claim if result is some(gap) { gap.end <= total and avoids(gap, spans) }
  claim every other: Span {
    if other.end <= total and avoids(other, spans) { is_at_least(result, other) }
  }

  var best: Span? = none, free_from = 0
  for span in spans {
    invariant if best is some(gap) { gap.end <= total and avoids(gap, spans) }
    invariant every other: Span {
      if other.first < free_from and avoids(other, spans) { is_at_least(best, other) }
    }

    best = longer(best, free_from, span.first)
    free_from = max(free_from, span.end)
  }

  longer(best, free_from, total)
}

fn longer(best: Span?, first: Int, end: Int) -> Span? {
  if end - first > (best?.count() else 0) { Span { first, end } } else { best }
}
