// Tests a whole card.
import ./block { Label, Pass, block_size }
import ./card { Card }
import ./diagnosis
import ./findings { Findings }
import ./span { BlockCount, Span }
import ./stretch
import ./suspects { Suspects }

// It takes two passes to see stale data, or to try each bit both ways.
pub type PassCount = Int where 2 <= it <= 1 << 32

pub data Plan { passes: PassCount = 2, seed: u64 = 1 }
pub data Outcome { claimed: BlockCount, findings: Findings, stretch: Span? }

pub fn run(edit card: any Card, plan: Plan) -> Outcome {
  claim result.stretch == stretch.recommend(result.findings, result.claimed)

  claimed = card.claimed_blocks()
  whole_card = [Span { first: 0, end: claimed }]
  var findings = Findings(), suspects = Suspects(), retest = Suspects()
  for pass in 1..=plan.passes {
    run_pass(edit card, whole_card, pass, plan.seed, edit findings, edit suspects)
  }

  // The retest takes the next whole pair of passes.
  last_used = plan.passes.round_up(2)
  for pass in [last_used + 1, last_used + 2] {
    run_pass(edit card, suspects.spans(), pass, plan.seed, edit findings, edit retest)
  }

  suspects.settle(retest, edit findings)
  Outcome { claimed, stretch: stretch.recommend(findings, claimed), findings }
}

// Every block is written before any is read, or two addresses that share storage would both pass.
// Writing goes from the top down, so that the lowest of those is the one that keeps its data. A
// card that wraps is then sound from block 0, where its partition table has to go.
fn run_pass(
  edit card: any Card,
  spans: [Span],
  pass: Pass,
  seed: u64,
  edit findings: Findings,
  edit suspects: Suspects,
) {
  for span in reverse spans {
    for address in reverse span.first..span.end {
      card.write(address, block.build(Label { address, pass, seed }))
    }
  }

  var found = [u8(0); block_size]
  for span in spans {
    for address in span.first..span.end {
      card.read(address, edit found)
      fault = diagnosis.diagnose(found, Label { address, pass, seed }) else continue
      if fault is :flipped(bits) {
        suspects.add(address, bits)
      } else {
        findings.record(address, fault)
      }
    }
  }
}
