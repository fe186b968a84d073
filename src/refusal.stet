// Why the program won't go on with the file or the record that it was given.
import ./block { block_size }
import ./span { BlockCount }
import ./survey { Plan }

pub type Refusal =
  | one_file
  | file_exists
  | file_missing
  | not_ordinary
  | wrong_card
  | not_record
  | other_test(BlockCount, Plan)  // What the record has instead.
  | running

pub Refusal is Shown {
  fn text(self) -> LogLine {
    match self {
      :one_file => "--file and --record are the same file"
      :file_exists => "--file already exists, and a new test won't overwrite it"
      :file_missing => "--file is missing. Is the card plugged in?"
      :not_ordinary => "--file isn't an ordinary file"
      :wrong_card => {
        causes: LogLine = "the wrong card, or one that keeps nothing"
        "--file exists, but has nothing of this test. It may be {causes}"
      }
      :not_record => "--record is damaged, or isn't the record of a test by this version"
      :other_test(claimed, Plan { passes, seed }) => {
        size = claimed * block_size / 1024
        "that doesn't match --record, which has {size}K --passes {passes} --seed {seed}"
      }
      :running => "another step is running on --record"
    }
  }
}
