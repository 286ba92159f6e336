// Counts the records that watches have passed over. Each has a twin, which is an earlier record
// with the same values in every field that those watches look at. It can tell them nothing that its
// twin didn't, so all that they need is how many there were.

import ./hashing { HashedRecord }
import ./records { Positive, Record }

pub data Repeat { twin: Frozen<HashedRecord>, count: Positive }

pub type Repeats {
  // By the twin's number.
  pub readonly counts: Map<Size, Repeat> = Map(),
}
  claim every number, repeat in @counts { repeat.twin.record.number == number }

pub fn Repeats.new() -> Repeats { Repeats {} }

// Counts one more repeat of a record, whose hashes are only asked for if it's the first.
pub fn Repeats.add(edit self, number: Size, twin: fn() -> Frozen<HashedRecord>) {
  if edit @counts.get(number) is some(repeat) {
    repeat.count += 1
  } else {
    @counts[number] = Repeat { twin: twin(), count: 1 }
  }
}
