// What the pattern needs to know that the findings leave out.
import bytes { Bytes }
import ./block { Label }
import ./diagnosis { Fault }

pub type Clues {
  pub readonly lost_from: Int = 0,  // No address from here on has ever read as anything but lost.
}

pub Clues is Bytes

pub fn Clues.new() -> Clues { Clues {} }

// Takes every read, with its fault if it had one.
pub fn Clues.note(edit self, expected: Label, fault: Fault?) {
  if fault is not some(:lost) { @lost_from = max(@lost_from, expected.address + 1) }
}
