// Words an outcome for the card's owner.
import printf
import ./block { block_size, sectors_per_block }
import ./diagnosis { Fault, WrongBit }
import ./findings { Run }
import ./pattern { Pattern }
import ./span { Span }
import ./survey { Outcome, Plan, Round, retests }

pub fn render(plan: Plan, outcome: Outcome) -> Text {
  var text = "Tested {amount(outcome.claimed)} in {plan.passes} passes, with seed {plan.seed}.\n"
  runs = outcome.findings.runs
  if pattern.recognize(outcome) is some(found) {
    text.add("FAULTY: {amount(outcome.findings.count_failed())} failed.\n")
    text.add("Pattern: {describe(found)}.\n")
    text.add("\nFailed blocks:\n{table_of(runs)}")
  } else {
    text.add("HEALTHY: every block read back as it was written.\n")
  }

  text.add("\n{advice(outcome)}")
  text
}

// This goes above a report that's given again, since another card may be plugged in by then.
pub const saved_notice =
  "Saved report: this run tested no card. To test another, use a new --record.\n"

// The report of a test that went through a file ends with these.
pub fn file_notes(is_deleted: Bool) -> Text {
  var text = "Blocks and bytes count from the start of the file.\n"
  if is_deleted { text.add("Deleted the test's file.\n") }
  text
}

pub fn next_step(plan: Plan, written: Round) -> Text {
  what = match written {
    :pass(number) => "pass {number} of {plan.passes}"
    :retest(number) => "retest {number} of {retests}"
  }

  "Wrote {what}. Unplug the card, plug it in again, and repeat this command.\n"
}

fn amount(blocks: Int) -> Text {
  noun = if blocks == 1 { "block" } else { "blocks" }
  "{blocks} {noun} ({printf.format_size(blocks * block_size, :binary)})"
}

fn describe(found: Pattern) -> Text {
  match found {
    :wraps(length) => "addresses wrap around every {amount(length)}"
    :repeats(first) => "every address from {first} on repeats block {first - 1}"
    :discards(first) => "all that's written from block {first} on is lost"
    :fails_from(first) => "every block from {first} on failed"
    :scattered => "scattered faults"
  }
}

fn table_of(runs: [Run]) -> Text {
  var width = 0, text = ""
  for run in runs { width = max(width, run.span.text().size) }
  for run in runs.sorted_by(run => run.span.first) {
    text.add("  {run.span.text().pad_end(width)}  {name_of(run.fault).pad_end(9)}  {detail(run)}\n")
  }

  text
}

table name_of(fault: Fault) -> Str {
  :lost         => "lost"
  :stale(_)     => "stale"
  :misplaced(_) => "misplaced"
  :torn(_)      => "torn"
  :flipped(_)   => "flipped"
  :stuck(_)     => "stuck"
  :garbled      => "garbled"
}

fn detail(run: Run) -> Text {
  match run.fault {
    :lost => "reads as blank"
    :stale(some(pass)) => "still holds the data of pass {pass}"
    :stale(none) => "still holds the data of another test"
    :misplaced(first) => {
      meant_for = Span { first, end: first + run.period }
      again = if run.period < run.span.count() { ", over and over" } else { "" }
      "holds the data meant for {meant_for}{again}"
    }
    :torn(fresh) => "has {fresh} of {sectors_per_block} sectors from the latest write"
    :flipped(bits) => "{list_bits(bits, "misread as")}, not confirmed as stuck"
    :stuck(bits) => list_bits(bits, "stuck at")
    :garbled => "holds data that was never written"
  }
}

fn list_bits(bits: [WrongBit], verb: Str) -> Text {
  bits.map(bit => "bit {bit.position} {verb} {Int(bit.reads_one)}").join(", ")
}

fn advice(outcome: Outcome) -> Text {
  stretch = outcome.stretch else return "Largest sound stretch: none.\n"
  var text = "Largest sound stretch: {stretch}, which is {amount(stretch.count())}"
  text.add(" from byte {stretch.first * block_size}.\n")

  // Damage can hide that two addresses share storage, so any faulty card gets this warning.
  if stretch.count() < outcome.claimed {
    text.add("Write nothing outside it, since that may overwrite what's inside.\n")
  }

  text
}
