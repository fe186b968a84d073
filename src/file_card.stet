// A real card, reached through a file on it. Block N is at byte N × 4096.
import file_details
import io
import ./block { Block, block_size }
import ./card { Card, History }
import ./refusal { Refusal }
import ./signature { Signature }
import ./span { Address, BlockCount }
import ./survey { Survey }

pub type FileCard {
  pub readonly file: io.File,
  signature: Signature,
  pub readonly is_traced: Bool = false,  // Whether a read has shown that the file is this test's.
  batch: Address? = none,                // Where the batch that was last written to starts.
  past: ProofOnly<History> = proof_only(History()),
}
  claim if @is_traced { @has_shown_signature() }

pub spec fn FileCard.has_shown_signature(self) -> Bool {
  any reading in @past.readings { @signature.is_on(reading.found, reading.address) }
}

pub fn open_to_read(file: Path) -> io.File {
  file_details.open_regular_file(file) catch e {
    if e.reason is :missing | :not_folder { fail Refusal.file_missing }
    if e.reason is :is_folder | :not_file { fail Refusal.not_ordinary }
    fail e
  }
}

pub fn FileCard.new(take file: io.File, signature: Signature) -> FileCard {
  FileCard { file, signature }
}

// For a file that an earlier run wrote the survey's round to. Proofs take that on trust.
pub fn FileCard.written_by(survey: Survey, take file: io.File) -> FileCard {
  FileCard { file, signature: survey.signature(), past: proof_only(survey.history_once_written()) }
}

pub FileCard is Card {
  fn claimed_blocks(self) -> BlockCount { @signature.claimed }
  spec fn history(self) -> History { @past }

  fn write(edit self, address: Address, contents: Block) fails io.Error {
    batch = batch_of(address)
    if @batch is some(open) and open != batch { @file.sync() }
    @batch = batch
    @file.write_at(@offset_of(address), contents)
    @past = proof_only(@past.after_write(address, contents))
  }

  fn read(edit self, address: Address, edit contents: Block) fails io.Error {
    size = @file.read_at(@offset_of(address), edit contents)
    contents[size..].fill(0)
    @is_traced = @is_traced or @signature.is_on(contents, address)
    @past = proof_only(@past.after_read(address, contents))
  }
}

// On a file system that places each batch as it arrives, this keeps most of the file in order.
const largest_batch = 16_384

// A cache passes writes on in any order, so they're flushed a *batch* at a time. Batches halve
// toward block 0, which lets a card that wraps get its first lap last, whatever its real size.
fn batch_of(address: Address) -> Address {
  // An address past the first lap is over twice its place in that lap, so it's in a higher batch.
  claim result <= address and (address == 0 or address < 2 * result)

  if address >= largest_batch { return address - address % largest_batch }
  var first = largest_batch
  while first > address { first /= 2 }
  first
}

fn FileCard.offset_of(self, address: Address) -> Int {
  require address < @signature.claimed

  address * block_size
}

// Reads from the start until the file is traced, or there's no more to read.
pub fn FileCard.search(edit self) {
  var found = [u8(0); block_size]
  for address in 0..min(@signature.claimed, @file.size().ceil_div(block_size)) {
    if @is_traced { return }
    @read(address, edit found)
  }
}

// Refuses the file unless a read has traced it.
pub fn FileCard.confirm(self) {
  claim if succeeds { @has_shown_signature() }

  if not @is_traced { fail Refusal.wrong_card }
}

// Fails if the name has passed to another file since this one was opened.
pub fn FileCard.reopen_to_write(self, path: Path) -> io.File {
  target = io.open_to_write(path, create: false)
  if not target.stat().is_same_file(@file.stat()) { fail target.error(:changed) }
  target
}
