// The records that watches have passed over, as a count for each twin. See passing.stet.

import ./hashing { HashedRecord }
import ./records { Positive }

pub data Repeat { twin: Frozen<HashedRecord>, count: Positive }

pub type Repeats {
  // By the twin's number.
  pub readonly counts: Map<Size, Repeat> = Map(),
  // The twin of each record that's still to be counted in a sample, for the claims to speak of. It
  // takes no memory.
  pub readonly uncounted: ProofOnly<List<HashedRecord>> = proof_only([]),
}
  claim every number, repeat in @counts {
    repeat.twin.record.number == number
      and repeat.count == @uncounted.count(twin => twin.record.number == number)
  }
  claim every twin in @uncounted {
    @counts.get(twin.record.number) is some(repeat) and repeat.twin.value == twin
  }

pub fn Repeats.new() -> Repeats {
  claim result.uncounted.is_empty() and result.counts.is_empty()

  Repeats {}
}

// Notes one more record that has this twin.
pub fn Repeats.add(edit self, twin: Frozen<HashedRecord>) {
  proved require if @counts.get(twin.record.number) is some(repeat) { repeat.twin == twin }

  claim @uncounted == old @uncounted + [twin.value] and @counts.size <= old @counts.size + 1
  claim every number, repeat in @counts {
    repeat.twin == twin or ((old @counts).get(number) is some(it) and it.twin == repeat.twin)
  }

  @uncounted = proof_only(@uncounted + [twin.value])
  if edit @counts.get(twin.record.number) is some(repeat) {
    repeat.count += 1
  } else {
    @counts[twin.record.number] = Repeat { twin, count: 1 }
  }
}
