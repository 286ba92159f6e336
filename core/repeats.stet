// Counts the records that watches have passed over. Each has a twin, which is an earlier record
// with the same values in every field that those watches look at. It can tell them nothing that its
// twin didn't, so all that they need is how many there were.

import ./hashing { HashedRecord }
import ./records { Positive }

pub data Repeat { twin: Frozen<HashedRecord>, count: Positive }

pub type Repeats {
  // By the twin's number.
  pub readonly counts: Map<Size, Repeat> = Map(),
  // Each record's twin, for the claims to speak of. It takes no memory.
  pub readonly twins: ProofOnly<List<HashedRecord>> = proof_only([]),
}
  claim every number, repeat in @counts {
    repeat.twin.record.number == number
      and repeat.count == @twins.count(twin => twin.record.number == number)
  }
  claim every twin in @twins {
    @counts.get(twin.record.number) is some(repeat) and repeat.twin.value == twin
  }

pub fn Repeats.new() -> Repeats {
  claim result.twins.is_empty() and result.counts.is_empty()

  Repeats {}
}

// Counts one more record that has this twin.
pub fn Repeats.add(edit self, twin: Frozen<HashedRecord>) {
  proved require if @counts.get(twin.record.number) is some(repeat) { repeat.twin == twin }

  claim @twins == old @twins + [twin.value] and @counts.size <= old @counts.size + 1
  claim every number, repeat in @counts {
    repeat.twin == twin or ((old @counts).get(number) is some(it) and it.twin == repeat.twin)
  }

  @twins = proof_only(@twins + [twin.value])
  if edit @counts.get(twin.record.number) is some(repeat) {
    repeat.count += 1
  } else {
    @counts[twin.record.number] = Repeat { twin, count: 1 }
  }
}
