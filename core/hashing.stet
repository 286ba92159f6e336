// Hashes each value of a record once, so that the hash of any set of its fields costs very little.

import siphash
import ./records { Field, Record }

pub type HashedRecord { pub readonly record: Frozen<Record>, hashes: List<u64> }

pub fn HashedRecord.new(take record: Record, seed: u64) -> HashedRecord {
  var key = [u8(0); 16]
  key[..8].copy_from(seed.le_bytes())

  // The position is hashed too, or two fields with the same value would cancel out in `hash`.
  hashes = List.filled_by(record.values.size, field => {
    siphash.siphash13(key, u64(field), record.values[field])
  })

  HashedRecord { record: Frozen.of(record), hashes }
}

// Returns a hash of the record's values in these fields.
pub fn HashedRecord.hash(self, fields: [Field]) -> u64 {
  var hash: u64 = 0
  for field in fields { hash ^= @hashes[field] }
  hash
}
