// What --clean does once a test is finished.
import file_changes
import file_details
import io
import ./file_card { FileCard }
import ./refusal { Refusal }
import ./signature { Signature }

// Deletes the test's file. Returns false if it was already gone.
pub fn delete_file(signature: Signature, file: Path, record_path: Path) -> Bool {
  claim (succeeds and result) == (file_changes.remove_file returned _)

  // Nothing goes until the file has been traced to this test, and the record has been flushed.
  claim never uses files except [files.read, io.sync_parent, file_changes.remove_file]
  claim before file_changes.remove_file(_, _) {
    FileCard.confirm returned _ and io.sync_parent returned _
  }

  claim before FileCard.new(_, sought) { sought == signature }

  opened = file_card.open_to_read(file) catch Refusal.file_missing { return false }
  var card = FileCard(opened, signature)
  card.search()
  card.confirm()

  // An interrupted save can be visible without being durable, and without the file, the last round
  // could never be read again.
  io.sync_parent(file_details.resolve_link(record_path))

  // The name may have passed to another file meanwhile. That's asked while ours is open, since a
  // new file can inherit a closed one's identity.
  target = file_details.resolve_link(file)
  named = file_details.metadata(target, follow: false) else return false
  if not named.is_same_file(file_details.metadata_of(card.file)) { fail io.error(file, :changed) }
  _ = take card  // An open file would keep its space until after the removal is flushed.

  // Unlike `io.remove`, this tells us if another run got there first.
  file_changes.remove_file(target) catch io.Error { reason: :missing, .. } { return false }
  true
}
