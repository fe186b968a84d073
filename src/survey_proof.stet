// What carries the claims on `run` through its loops.
part of survey

spec fn was_read(history: History, address: Address, written: SpecMap<Address, Block>) -> Bool {
  any reading in history.readings {
    reading.address == address and identical(reading.written, written)
  }
}

spec data State { history: History, findings: Findings, suspects: Suspects }

spec fn Survey.state(self, card: any Card) -> State {
  State { history: card.history(), findings: @findings, suspects: @suspects }
}

// A retest only reads suspects, so its wrong bits put no new block in doubt.
spec fn Survey.is_due(self, address: Address) -> Bool {
  @round() is :pass(_) or @suspects.has(address)
}

// The address has failed or is a suspect if a read of it was wrong, and only then.
spec fn State.agrees_at(self, address: Address) -> Bool {
  @history.was_wrong_at(address) == (@findings.has_failed(address) or @suspects.has(address))
}

// Testing some addresses keeps their records right, and leaves the other addresses alone.
spec fn follows(was: State, now: State, spans: [Span]) -> Bool {
  opaque
  was.history.readings.is_prefix_of(now.history.readings)
    and (if has_strays(was.findings, was.history) { has_strays(now.findings, now.history) })
    and every a: Address {
      if covers(spans, a) {
        (if was.history.was_wrong_at(a) { now.history.was_wrong_at(a) })
          and (if was.findings.has_failed(a) { now.findings.has_failed(a) })
          and (if was.suspects.has(a) { now.suspects.has(a) })
          and (if was.agrees_at(a) { now.agrees_at(a) })
      } else {
        now.history.was_wrong_at(a) == was.history.was_wrong_at(a)
          and now.findings.has_failed(a) == was.findings.has_failed(a)
          and now.suspects.has(a) == was.suspects.has(a)
      }
    }
}

proof fn passes_are_kept(was: History, now: History) {
  require was.readings.is_prefix_of(now.readings)
  claim every span: Span, pass: Pass, seed: u64 {
    if had_pass(was, [span], pass, seed) { had_pass(now, [span], pass, seed) }
  }
}
