import system { FakeDisk }
import ./cards { Sample }
import ./simulator { SimulatedCard }
import ./survey { Plan }

with Fs, Disk, FileInfo, FileControl = FakeDisk.new()

// For the tests of other modules, which look into the record that a step has left.
pub fn decoded(saved: [u8]) -> Record { decode(saved) else panic("the record is damaged") }

fn fresh(is_written: Bool = false) -> Record { Record { survey: Survey(4, Plan {}), is_written } }

test "a survey that's saved and read between rounds ends as one that isn't" (sample: Sample) {
  design = sample.design()
  var card = SimulatedCard(design), twin = SimulatedCard(design)
  var saved = encode(Record { survey: Survey(design.claimed, sample.plan()), is_written: false })
  loop {
    var resumed = decode(saved)?.survey else panic("unreadable")
    if resumed.is_finished() {
      expect resumed.outcome() == survey.run(edit twin, sample.plan())
      return
    }

    resumed.write(edit card)
    resumed.read_back(edit card)
    saved = encode(Record { survey: resumed, is_written: false })
  }
}

test "a record with any bit changed, or of another length, is refused" {
  saved = encode(fresh())
  expect decode(saved) == fresh() and decode(saved + [0]) is none
  for at in 0..saved.size {
    expect decode(saved[..at]) is none
    for bit in 0..8 {
      var damaged = copy saved
      damaged[at] ^= u8(1) << bit
      expect decode(damaged) is none
    }
  }
}

test "a save leaves the record locked until its lock is dropped" {
  held = save("a.rec", fresh())
  opened = io.open("a.rec")
  expect read(opened) == fresh()
  expect lock("a.rec", opened) fails io.Error { reason: :busy, .. }

  _ = take held
  _again = lock("a.rec", opened)
  expect lock("a.rec", opened) fails io.Error { reason: :busy, .. }
}

test "a record that was saved again after it was read can't be locked" {
  _ = save("a.rec", fresh())
  opened = io.open("a.rec")
  _ = save("a.rec", fresh(true))
  expect lock("a.rec", opened) fails io.Error { reason: :busy, .. }
}

test "a lock is only current until the next save" {
  held = save("a.rec", fresh())
  expect held.is_current("a.rec")
  _ = save("a.rec", fresh(true))
  expect not held.is_current("a.rec")
}

test "a save that fails leaves the old record, and nothing else" {
  _ = save("a.rec", fresh())
  expect save("a.rec", fresh(true), :nothing) fails io.Error { reason: :exists, .. }
  Fs.fullness = :full
  expect save("a.rec", fresh(true)) fails io.Error { reason: :full, .. }
  expect io.list_names(".") == ["a.rec"] and read(io.open("a.rec")) == fresh()
}
