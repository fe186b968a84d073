import ./diagnosis { Fault }
import ./span { Address, Span }

type Near = Int where 0 <= it < 4
type Seen = sound | lost | garbled | misplaced(Near)

fn Seen.fault(self) -> Fault? {
  match self {
    :sound => none
    :lost => Fault.lost
    :garbled => Fault.garbled
    :misplaced(meant_for) => Fault.misplaced(meant_for)
  }
}

// Lists what the runs stand for, by counting through each period.
fn spelled_out(runs: [Run]) -> List<(Address, Fault)> {
  var faults = List<(Address, Fault)>()
  for run in runs {
    var step = 0
    for address in run.span.first..run.span.end {
      fault = if run.fault is :misplaced(source) {
        Fault.misplaced(source + step)
      } else {
        run.fault
      }

      faults.push((address, fault))
      step = if step + 1 == run.period { 0 } else { step + 1 }
    }
  }

  faults
}

test "the runs hold each fault exactly once" (passes: List<List<Seen>>) {
  var findings = Findings(), model = List<(Address, Fault)>()
  for pass in passes {
    for address, seen in pass {
      fault = seen.fault() else continue
      findings.record(address, fault)
      model.push_unique((address, fault))
    }
  }

  kept = spelled_out(findings.runs)
  expect kept.size == model.size and model.all(entry => kept.has(entry))
}

test "a card that wraps many times takes one run, however many passes see it" {
  period = each(1, 2, 7, 50)
  var findings = Findings()
  for _ in 0..3 {
    for address in period..100 { findings.record(address, :misplaced(address % period)) }
  }

  expect findings.runs
    == [Run { span: Span { first: period, end: 100 }, fault: :misplaced(0), period }]
}
