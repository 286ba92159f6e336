// The first records of the feed, which are kept so that what comes up later can catch up on them.

import bitset { BitSet }
import ./hashing { HashedRecord }
import ./records { Field, Record, agree_on, same_in }
import ./repeats { Repeats }
import ./sample { Sample }

pub type Opening {
  pub readonly records: List<Frozen<HashedRecord>> = [],
  // Whether each field has the same value in all of them.
  is_constant: List<Bool>,
}
  claim every at, kept in @records { kept.record.number == at + 1 }
  claim every field, is_constant in @is_constant {
    if is_constant {
      every kept in @records {
        kept.record.values.get(field) == @records[0].record.values.get(field)
      }
    }
  }

// Which of the opening's records repeat an earlier one's values in some fields.
pub type Digest {
  // Their positions.
  pub readonly repeated: BitSet,
  pub readonly repeats: Repeats,
  // Each record's twin if it has one, for the claims to speak of. It takes no memory.
  pub readonly twins: ProofOnly<List<HashedRecord?>>,
}
  claim @repeats.uncounted == @twins.filter_map(twin => twin)
  claim every at: Size {
    @repeated.has(at) == (at < @twins.size and @twins[at] is not none)
  }

pub fn Opening.new(field_count: Size) -> Opening {
  claim result.records.is_empty()

  Opening { is_constant: List.filled(field_count, true) }
}

pub fn Opening.push(edit self, take next: HashedRecord) {
  proved require next.record.number == @records.size + 1

  claim @records == old @records + [Frozen.of(old next)]

  if @records.first() is some(first) {
    for field, edit is_constant in @is_constant {
      if first.record.values[field] != next.record.values[field] { is_constant = false }
    }
  }

  @records.push(Frozen.of(next))
}

// Returns the first of the records that has this one's hash in these fields.
pub fn Opening.first_with_hash_of(self, record: HashedRecord, fields: [Field]) -> Frozen<Record>? {
  claim if result is some(first) {
    any kept in @records { kept.record == first }
  }

  // None has a value that has only come into use since.
  constant = fields.filter(field => @is_constant[field])
  if not agree_on((try @records.first()).record.value, record.record.value, constant) {
    return none
  }

  hash = record.hash(fields)
  @records.first_where(kept => kept.hash(fields) == hash)?.record
}

// Returns those of the fields that can tell any of the records apart.
pub fn Opening.varying(self, fields: [Field]) -> List<Field> {
  claim every a in @records {
    every b in @records {
      if same_in(a.record.value, b.record.value, result) {
        same_in(a.record.value, b.record.value, fields)
      }
    }
  }

  fields.filter(field => not @is_constant[field])
}

pub fn Opening.digest(self, fields: [Field]) -> Digest {
  claim result.is_of(@records, fields)

  var sample = Sample.new(fields, @records.size)
  var repeated = BitSet.new(), repeats = Repeats.new()
  spec var twins: List<HashedRecord?> = []
  for at, kept in @records {
    invariant sample.fields == fields and every hash: u64 {
      if sample.first_with(hash) is some(first) {
        1 <= first.number <= at and @records[first.number - 1].record.value == first
      }
    }

    invariant every number, repeat in repeats.counts {
      1 <= number <= at and repeat.twin == @records[number - 1]
    }

    invariant every i: Int { repeated.has(i) == (0 <= i < at and twins[i] is not none) }

    if sample.offer(kept.record, kept.hash(fields)) is some(first) {
      repeated.add(at)
      repeats.add(@records[first.number - 1])
      spec twins += [@records[first.number - 1].value]
    } else {
      spec twins += [none]
    }
  }

  Digest { repeated, repeats, twins: proof_only(twins) }
}

pub spec fn Opening.has_digests(self, digests: Map<List<Field>, Digest>) -> Bool {
  every fields, digest in digests { digest.is_of(@records, fields) }
}

pub spec fn Digest.is_of(self, records: [Frozen<HashedRecord>], fields: [Field]) -> Bool {
  @twins.size == records.size and are_twins(@twins, records, fields)
}

// Whether each twin is an earlier record with the same values in these fields.
spec fn are_twins(
  twins: [HashedRecord?],
  records: [Frozen<HashedRecord>],
  fields: [Field],
) -> Bool {
  twins.size <= records.size and every at, each in twins {
    if each is some(twin) {
      1 <= twin.record.number <= at
        and records[twin.record.number - 1].value == twin
        and same_in(twin.record.value, records[at].record.value, fields)
    }
  }
}
