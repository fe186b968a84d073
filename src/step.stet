// Takes one step in the test of a card that's plugged in: it reads back one round, and writes the
// next. The record is saved between the two, and again once the writing has reached the card.
import file_details
import io
import ./block { Label, block_size }
import ./file_card { FileCard }
import ./record { Lock, Record }
import ./refusal { Refusal }
import ./signature { Signature }
import ./span { Address, BlockCount }
import ./survey { Outcome, PassCount, Plan, Round, Survey }

// What the command line asks for.
pub data Request { claimed: BlockCount, passes: PassCount?, seed: u64? }

pub type Progress = wrote(Plan, Round) | finished(FinishedTest)

pub data FinishedTest {
  plan: Plan,
  outcome: Outcome,
  signature: Signature,  // What --clean knows the test's file by.
  is_saved: Bool,        // Whether it was already over, so that this run tested no card.
}

pub fn run(request: Request, file: Path, record_path: Path) -> Progress {
  // Blocks are only written through `write`, to a file that this step has created or traced.
  claim never uses FileCard.write except [write]
  claim before write(_, _, _) { io.save_new returned _ or FileCard.confirm returned _ }
  claim before io.File.resize(_, _) { FileCard.confirm returned _ }

  // By then the record has all that's known, and says that the card isn't ready to be read.
  claim before write(state, _, _) {
    last record.save(_, saved, _) returned _ and identical(saved, state) and not saved.is_written
  }

  claim before io.save_new(_, _, _) { record.save returned _ }
  claim before record.save(_, saved, _) {
    if saved.is_written { Survey.write returned _ or Survey.read_back failed _ }
  }

  if is_one_file(file, record_path) { fail Refusal.one_file }
  if not io.exists(record_path) { return begin(request, file, record_path) }

  opened = file_details.open_regular_file(record_path) catch e {
    if e.reason is :is_folder | :not_file { fail Refusal.not_record }
    fail e
  }

  state = record.read(opened) else fail Refusal.not_record
  if not request.matches(state.survey) {
    fail Refusal.other_test(state.survey.claimed, state.survey.plan)
  }

  // A finished record never changes, so it needs no lock.
  if state.survey.is_finished() { return finish(state, is_saved: true) }
  held = record.lock(record_path, opened) catch io.Error { reason: :busy, .. } {
    fail Refusal.running
  }

  carry_on(state, held, file, record_path)
}

// A path that can't be looked up fails later, if the step needs it.
fn is_one_file(a: Path, b: Path) -> Bool {
  (io.is_same_file(a, b) or (io.is_within(a, b) and io.is_within(b, a))) catch _ { false }
}

fn Request.matches(self, survey: Survey) -> Bool {
  @claimed == survey.claimed
    and (@passes else survey.plan.passes) == survey.plan.passes
    and (@seed else survey.plan.seed) == survey.plan.seed
}

// The record comes first, since a file with no record could never be carried on.
fn begin(request: Request, file: Path, record_path: Path) -> Progress {
  if io.exists(file) { fail Refusal.file_exists }
  plan = Plan { passes: request.passes else Plan {}.passes, seed: request.seed else draw_seed() }
  state = Record { survey: Survey(request.claimed, plan), is_written: false }
  _lock = record.save(record_path, state, :nothing) catch io.Error { reason: :busy | :exists, .. } {
    fail Refusal.running
  }

  create_and_write(state, file, record_path, is_new_test: true)
}

fn draw_seed() -> u64 { Random.bytes(8).le64(0) else panic("asked for 8 bytes") }

// The file never exists without a block of this test, so it can be traced after any interruption.
fn create_and_write(
  take state: Record,
  file: Path,
  record_path: Path,
  is_new_test: Bool,
) -> Progress {
  first = Label { address: 0, pass: 1, seed: state.survey.plan.seed }
  io.save_new(file, block.build(first)) catch e {
    if is_new_test { call_off(record_path, e) }
    fail e
  }

  write(state, io.open_to_write(file, create: false), record_path)
}

// If the error means that the file can't be put there, no test has begun.
fn call_off(record_path: Path, error: io.Error) {
  if error.reason is :exists | :missing | :not_folder | :invalid { io.remove(record_path) }
  if error.reason is :exists { fail Refusal.file_exists }
}

// The record is saved before any write, even if it's unchanged, since an interrupted save can be
// visible without being durable.
fn carry_on(take state: Record, held: Lock, file: Path, record_path: Path) -> Progress {
  // A round is read back if it was written in full, and only then. That comes before any save, and
  // the file has to be traced. A round whose reading was cut short stays due.
  claim if not (old state).is_written { Survey.read_back never called }
  claim before record.save(_, saved, _) {
    if (old state).is_written {
      (Survey.read_back returned _ and FileCard.confirm returned _)
        or any Survey.read_back<FileCard>(_, card) failed _ {
          card.is_traced and saved.is_written and saved.survey.round() == (old state).survey.round()
        }
    }
  }

  // If an error cuts the reading short, a traced file's wrong reads still go to the record.
  claim after Survey.read_back<FileCard>(survey, card) failed _ {
    if card.is_traced and survey.has_doubts() {
      any rescue(kept, _, _) returned _ { identical(kept.survey, survey) }
    }
  }

  // No doubt about a block is dropped.
  claim before record.save(_, saved, _) {
    every a: Address {
      if (old state).survey.doubts(a) { saved.survey.doubts(a) }
    }
  }

  if state.survey.round() == :pass(1) and not state.is_written {
    return begin_again(state, file, record_path)
  }

  // It's opened just to read, since a card that has turned read-only can still take its last step.
  var card = FileCard.written_by(state.survey, file_card.open_to_read(file))
  _lock = check_card(edit state, edit card, held, record_path)
  if state.survey.is_finished() { return finish(state, is_saved: false) }
  write(state, card.reopen_to_write(file), record_path)
}

// Takes a first step that was stopped before it had written all of pass 1.
fn begin_again(take state: Record, file: Path, record_path: Path) -> Progress {
  if not io.exists(file) {
    _lock = record.save(record_path, state)
    return create_and_write(state, file, record_path, is_new_test: false)
  }

  var card = FileCard(file_card.open_to_read(file), state.survey.signature())
  card.search()
  card.confirm()
  _lock = record.save(record_path, state)

  // The file goes back to how it was created. If a flush failed, the space that it had just gained
  // may lose whatever is written there until it's cut off.
  target = card.reopen_to_write(file)
  if target.size() <= state.survey.claimed * block_size { target.resize(block_size) }
  io.sync_parent(file)
  write(state, target, record_path)
}

// Makes sure that it's the right card, and saves what's now known of it. If the last step was
// stopped while it wrote, there's no round to read back.
fn check_card(edit state: Record, edit card: FileCard, held: Lock, record_path: Path) -> Lock {
  proved require identical(card.history(), state.survey.history_once_written())

  {
    if state.is_written { read_round(edit state, edit card) } else { card.search() }
    card.confirm()
    record.save(record_path, state)
  } catch io.Error(e) {
    if card.is_traced and state.survey.has_doubts() { rescue(state, held, record_path) }
    fail e
  }
}

fn read_round(edit state: Record, edit card: FileCard) {
  proved require identical(card.history(), state.survey.history_once_written())

  is_retest = state.survey.round() is :retest(_)
  state.survey.read_back(edit card)
  state.is_written = false

  // A retest reads only a few blocks, but any other may show that it's the right card.
  if is_retest and not card.is_traced { card.search() }
}

// Saves what was read before an error, since the card may read right the next time. If the error
// was a save's, and that got as far as replacing the record, another step may have it by now.
fn rescue(state: Record, held: Lock, record_path: Path) {
  claim record.save(_, state, _) returned _ or Lock.is_current returned false or Log.line called

  {
    if held.is_current(record_path) { _ = record.save(record_path, state) }
  } catch e {
    Log.line("cardtruth: the card has read wrong, and --record may not say so: {e}")
  }
}

fn write(take state: Record, take target: io.File, record_path: Path) -> Progress {
  // The record only says that a round is written once all of it has been flushed.
  claim before record.save(_, _, _) {
    Survey.write returned _ and after Survey.write returned _ { io.File.sync returned _ }
  }

  var card = FileCard(target, state.survey.signature())
  state.survey.write(edit card)
  card.file.sync()
  state.is_written = true
  _ = record.save(record_path, state)
  :wrote(state.survey.plan, state.survey.round())
}

fn finish(take state: Record, is_saved: Bool) -> Progress {
  (plan, signature) = (state.survey.plan, state.survey.signature())
  :finished(FinishedTest { plan, outcome: state.survey.outcome(), signature, is_saved })
}
