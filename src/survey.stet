// Tests a whole card.
import ./block { Label, Pass, block_size }
import ./card { Card }
import ./diagnosis
import ./findings { Findings }
import ./span { BlockCount, Span }
import ./stretch

// It takes two passes to see stale data, or to try each bit both ways.
pub type PassCount = Int where 2 <= it <= 1 << 32

pub data Plan { passes: PassCount = 2, seed: u64 = 1 }
pub data Outcome { claimed: BlockCount, findings: Findings, stretch: Span? }

pub fn run(edit card: any Card, plan: Plan) -> Outcome {
  claim result.stretch == stretch.recommend(result.findings, result.claimed)

  claimed = card.claimed_blocks()
  var findings = Findings()
  for pass in 1..=plan.passes {
    run_pass(edit card, Span { first: 0, end: claimed }, pass, plan.seed, edit findings)
  }

  Outcome { claimed, stretch: stretch.recommend(findings, claimed), findings }
}

// Every block is written before any is read, or two addresses that share storage would both pass.
// Writing goes from the top down, so that the lowest of those is the one that keeps its data. A
// card that wraps is then sound from block 0, where its partition table has to go.
fn run_pass(edit card: any Card, span: Span, pass: Pass, seed: u64, edit findings: Findings) {
  for address in reverse span.first..span.end {
    card.write(address, block.build(Label { address, pass, seed }))
  }

  var found = [u8(0); block_size]
  for address in span.first..span.end {
    card.read(address, edit found)
    fault = diagnosis.diagnose(found, Label { address, pass, seed }) else continue
    findings.record(address, fault)
  }
}
