import ./diagnosis { WrongBit }
import ./findings { Findings, Run }
import ./span { Span }

test "a bit is only stuck if the retest finds it wrong the same way" {
  high = WrongBit { position: 3, reads_one: true }
  low = WrongBit { position: 3, reads_one: false }
  var first = Suspects(), retest = Suspects(), findings = Findings()
  for address in [6, 4, 2] { first.add(address, [high]) }
  retest.add(2, [high])
  retest.add(4, [low])
  first.settle(retest, edit findings)
  expect findings.runs == [
    Run { span: Span.single(2), fault: :stuck([high]) },
    Run { span: Span.single(4), fault: :flipped([low, high]) },
    Run { span: Span.single(6), fault: :flipped([high]) },
  ]
}
