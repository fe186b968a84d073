import splitmix
import system { FakeDisk }
import ./block { Label, build }
import ./cards { Sample }
import ./simulator { Design, SimulatedCard }
import ./span { Span }
import ./survey { Outcome, Plan }

with Fs, Disk, FileInfo, FileControl = FakeDisk.new()

const three_blocks = Signature { seed: 7, claimed: 3, passes: 2, latest: 1 }

fn own_block(address: Address) -> Block { build(Label { address, pass: 1, seed: 7 }) }

fn card_with(take contents: List<u8>) -> FileCard {
  Fs.files["a.bin"] = contents
  FileCard(io.open_to_write("a.bin"), three_blocks)
}

test "a write changes just its own block" {
  var card = card_with(List.filled(4 * 4096, u8(9)))
  card.write(2, own_block(2))
  expect io.read("a.bin") == concat([[u8(9); 8192], own_block(2), [u8(9); 4096]])
}

test "bytes missing from the end read as zeros" {
  var card = card_with(List.filled(4096 + 100, u8(9))), found = [u8(1); block_size]
  card.read(1, edit found)
  expect found[..] == concat([[u8(9); 100], [u8(0); 3996]])
  card.read(2, edit found)
  expect found == [u8(0); block_size]
}

test "a search finds the test's last block, but nothing past it" {
  junk = each(2, 3)
  var card = card_with(concat([List.filled(junk * 4096, u8(9)), own_block(0)[..512]]))
  card.search()
  expect card.is_traced == (junk == 2)
}

test "a read that fails is a failure, and not a block" {
  var card = card_with(copy own_block(0)[..]), found = [u8(0); block_size]
  Fs.failing_calls = [0]
  expect card.read(0, edit found) fails io.Error { .. }
}

// A block on its way to the card, and how many flushes came before it.
data Pending { flushes: Int, address: Address, contents: Block }

// Writes each round to a file, and replays that on the card. Between two flushes, the blocks go in
// the order that `rank` gives them for that round.
fn replayed(design: Design, plan: Plan, rank: fn(Int, Address) -> Int) -> Outcome {
  var test = Survey(design.claimed, plan), simulated = SimulatedCard(design), round = 0
  while not test.is_finished() {
    earlier = Disk.write_at.calls.size
    var through = FileCard(io.open_to_write("a.bin"), test.signature())
    test.write(edit through)

    flushes = Disk.sync_yielding.calls.map(call => call.start_index)
    pending = Disk.write_at.calls[earlier..].map(call => {
      var contents = [u8(0); block_size]
      contents.copy_from(call.args.data)
      before = flushes.count(index => index < call.start_index)
      Pending { flushes: before, address: call.args.at / block_size, contents }
    })

    for next in pending.sorted_by(one => (one.flushes, rank(round, one.address))) {
      simulated.write(next.address, next.contents)
    }

    test.read_back(edit simulated)
    round += 1
  }

  test.outcome()
}

test "a card that wraps gets its real size, though its passes reach it in different orders" {
  outcome = replayed(Design { claimed: 256, real: 4 }, Plan {}, (round, address) => if round == 0 {
    address
  } else {
    -address
  })

  expect outcome.stretch == Span { first: 0, end: 4 }
}

test "whatever a cache does between flushes, a card that wraps gets the simulator's outcome" (
  sample: Sample,
) {
  // The other flaws depend on the order in other ways. Stuck bits bring on the retests.
  flaws = sample.flaws.filter(((_, _, flaw)) => flaw is :dead | :stuck(_, _))
  design = Sample { ..sample, beyond: :wrap, flaws }.design()
  var twin = SimulatedCard(design)
  shuffled = replayed(
    design,
    sample.plan(),
    (round, address) => Int(splitmix.mix(sample.seed +% u64(1000 * round + address)) >> 1),
  )
  expect shuffled == survey.run(edit twin, sample.plan())
}

test batch_of {
  0      => 0
  1      => 1
  7      => 4
  16_383 => 8192
  65_535 => 49_152
  65_536 => 65_536
}
