// The file that carries a test from one step to the next.
//
//   offset  size
//        0    16  "CARDTRUE REC v2\n"
//       16     8  a CRC-64 of all that follows, little-endian
//       24        a Record, in Stet's binary format
//
// A save replaces the whole file, and a running step holds a lock on whichever file has the name.
import bytes { Bytes }
import crc
import file_details
import io
import system { Disk, FsError, Overwrite }
import ./survey { Survey }

const magic = "CARDTRUE REC v2\n"
const header_size = magic.size + 8

// Until `is_written`, the card may hold any mix of the survey's round and the one before.
pub data Record { survey: Survey, is_written: Bool }
Record is Bytes { is_saved = true }

// Keeps other steps out until it's dropped.
pub type Lock { file: io.File }

fn encode(record: Record) -> List<u8> {
  claim decode(result) == record

  body = bytes.encode(record)
  concat([magic, crc.crc64(0, body).le_bytes(), body])
}

fn decode(saved: [u8]) -> Record? {
  if saved.size < header_size or not saved.starts_with(magic) { return none }
  body = saved[header_size..]
  if saved.le64(magic.size) != crc.crc64(0, body) { return none }
  bytes.try_decode<Record>(body)
}

// Returns none if the file is damaged, or is something else.
pub fn read(file: io.File) -> Record? {
  // Some other file may be far too large to read.
  if file.read_exact(0, magic.size) != copy magic.bytes { return none }
  decode(file.read_all())
}

// Fails with `busy` if another step is running, or has saved the record since `opened` was opened.
pub fn lock(path: Path, opened: io.File) -> Lock {
  file = io.open_to_write(path, create: false)
  take_lock(file)
  if not has_name(opened, path) { fail io.error(path, :busy) }
  Lock { file }
}

// Whether no save has replaced the file that's locked.
pub fn Lock.is_current(self, path: Path) -> Bool { has_name(@file, path) }

fn has_name(file: io.File, path: Path) -> Bool {
  io.stat(path) is some(now) and now.is_same_file(file.stat())
}

// Saves all of the record or none, durably. `io.save` won't do, since another step could get in
// between it and a lock. Here the new file is locked before it gets the name.
pub fn save(path: Path, record: Record, overwrite: Overwrite = :writable) -> Lock {
  file_details.with_parent(file_details.resolve_link(path), (folder, name) => {
    draft = match Disk.draft(folder.handle, system.raw_name_bytes(name), overwrite, none) {
      :ok(handle) => io.File.of(handle, folder.name_of(name))
      :failed(reason) => fail reason
    }

    publish(draft, encode(record)) catch e {
      _ = Disk.unlink(draft.handle)  // If this fails too, the next save removes the draft.
      fail e
    }

    folder.sync()
    Lock { file: draft }
  })
}

fn publish(draft: io.File, contents: [u8]) {
  take_lock(draft)
  draft.write_at(0, contents)
  draft.sync()
  match Disk.publish(draft.handle, even_if_canceled: false, stays_open: true) {
    :done => {}
    :failed(reason) => fail draft.error(reason)
    :timed_out | :canceled | :malformed => fail draft.error(:other)
  }
}

fn take_lock(file: io.File) {
  if Disk.lock(file.handle, 0, 1, :exclusive) is :failed(reason) { fail file.error(reason) }
}
