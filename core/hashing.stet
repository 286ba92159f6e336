// Hashes each value of a record once, so that the hash of any set of its fields costs very little.

import siphash
import ./records { Field, Record, same_in }

pub type HashedRecord {
  pub readonly record: Frozen<Record>,
  pub readonly seed: ProofOnly<u64>,
  hashes: List<u64>,
}
  claim @hashes.size == @record.values.size
  claim every field, hash in @hashes { hash == hash_value(@seed, field, @record.values[field]) }

pub fn HashedRecord.new(take record: Record, seed: u64) -> HashedRecord {
  claim result.record.value == old record and result.seed == seed

  HashedRecord.of(Frozen.of(record), seed)
}

pub fn HashedRecord.of(take record: Frozen<Record>, seed: u64) -> HashedRecord {
  claim result.record == old record and result.seed == seed

  hashes =
    List.filled_by(record.values.size, field => hash_value(seed, field, record.values[field]))
  HashedRecord { record, seed: proof_only(seed), hashes }
}

// The position is hashed too, or two fields with the same value would cancel out in `hash`.
fn hash_value(seed: u64, field: Field, value: Str) -> u64 {
  var key = [u8(0); 16]
  key[..8].copy_from(seed.le_bytes())
  siphash.siphash13(key, u64(field), value)
}

// Returns a hash of the record's values in these fields.
pub fn HashedRecord.hash(self, fields: [Field]) -> u64 {
  claim result == @hash_of(fields)

  var hash: u64 = 0
  for field in fields { hash ^= @hashes[field] }
  hash
}

pub spec fn HashedRecord.hash_of(self, fields: [Field]) -> u64 {
  last = fields.last() else return 0
  @hash_of(fields[..fields.size - 1]) ^ (@hashes.get(last) else 0)
}

pub proof fn same_values_have_one_hash(a: HashedRecord, b: HashedRecord, fields: [Field]) {
  require a.seed == b.seed, same_in(a.record.value, b.record.value, fields)

  claim a.hash_of(fields) == b.hash_of(fields)

  if not fields.is_empty() { same_values_have_one_hash(a, b, fields[..fields.size - 1]) }
}

pub spec fn HashedRecord.is_from(self, feed: [Record], seed: u64) -> Bool {
  @record.value.is_from(feed) and @seed == seed
}
