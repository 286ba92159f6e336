// The first records of the feed, which are kept so that what comes up later can catch up on them.

import bitset { BitSet }
import ./hashing { HashedRecord }
import ./records { Field, Record, agree_on }
import ./repeats { Repeats }
import ./sample { Sample }

pub type Opening {
  pub readonly records: List<Frozen<HashedRecord>> = [],
  // Whether each field has the same value in all of them.
  is_constant: List<Bool>,
}

// Which of the opening's records repeat an earlier one's values in some fields.
pub type Digest {
  // Their positions.
  pub readonly repeated: BitSet,
  pub readonly repeats: Repeats,
}

pub fn Opening.new(field_count: Size) -> Opening {
  Opening { is_constant: List.filled(field_count, true) }
}

pub fn Opening.push(edit self, take next: HashedRecord) {
  if @records.first() is some(first) {
    for field, edit is_constant in @is_constant {
      if first.record.values[field] != next.record.values[field] { is_constant = false }
    }
  }

  @records.push(Frozen.of(next))
}

// Returns the first of the records that has this one's hash in these fields.
pub fn Opening.first_like(self, record: HashedRecord, fields: [Field]) -> Frozen<Record>? {
  // None has a value that has only come into use since.
  constant = fields.filter(field => @is_constant[field])
  if not agree_on((try @records.first()).record.value, record.record.value, constant) {
    return none
  }

  hash = record.hash(fields)
  @records.first_where(kept => kept.hash(fields) == hash)?.record
}

// Returns those of the fields that can tell any of the records apart.
pub fn Opening.varying(self, fields: [Field]) -> List<Field> {
  fields.filter(field => not @is_constant[field])
}

pub fn Opening.digest(self, fields: [Field]) -> Digest {
  var sample = Sample.new(fields, @records.size)
  var repeated = BitSet.new(), repeats = Repeats.new()
  for at, kept in @records {
    twin = sample.offer(kept.record, kept.hash(fields)) else continue
    repeated.add(at)
    repeats.add(twin.number, () => @records[twin.number - 1])
  }

  Digest { repeated, repeats }
}
