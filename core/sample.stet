// A bounded sample of the values that a set of fields takes.
//
// It keeps the values with the lowest hashes. Since a value's hash never changes, a value that's in
// the sample has been there since it first appeared, and no record that has it was overlooked. A
// sample of records chosen by chance would seldom hold both halves of a duplicate.

import ./records { Field, Positive, Record, agree_on }

// The first record that had a value, and how many have had it.
data Entry { first: Frozen<Record>, count: Positive }

pub type Sample {
  pub readonly fields: List<Field>,
  capacity: Size,
  entries: Map<u64, Entry> = Map(),
  // The keys of `entries`, with the highest on top.
  hashes: Heap<u64> = Heap(),
  // The lowest hash that has been dropped. Nothing at or above it can come in.
  cutoff: u64? = none,
  // Each record that was offered is counted in one of these, by whether its value is here now.
  pub readonly covered: Size = 0,
  pub readonly left_out: Size = 0,
}

pub fn Sample.new(take fields: List<Field>, capacity: Size) -> Sample {
  claim result.covered == 0 and result.left_out == 0
  claim every hash: u64 { result.first_with(hash) is none }

  Sample { fields, capacity }
}

pub fn Sample.value_count(self) -> Size { @entries.size }

// Takes in a record, given the hash of its values in this sample's fields. If the sample has an
// earlier record with the same values, it returns the first of those.
pub fn Sample.offer(edit self, record: Frozen<Record>, hash: u64) -> Frozen<Record>? {
  claim @fields == old @fields
  claim @covered + @left_out == old @covered + old @left_out + 1 and @left_out >= old @left_out
  claim if result is some(earlier) { (old self).first_with(hash) == earlier.value }
  claim every other: u64 {
    if @first_with(other) is some(first) {
      first == record.value or (old self).first_with(other) == first
    }
  }

  // Unless something was left out, the record now has an entry, and no other entry was lost.
  claim if @left_out == old @left_out {
    @first_with(hash) == (if result is some(earlier) { earlier.value } else { record.value })
      and every other: u64 {
        if (old self).first_with(other) is some(first) { @first_with(other) == first }
      }
  }

  if @cutoff is some(cutoff) and hash >= cutoff {
    @left_out += 1
    return none
  }

  if edit @entries.get(hash) is some(entry) {
    // Another value has the same hash, so there's no place for this one.
    if not agree_on(entry.first.value, record.value, @fields) {
      @left_out += 1
      return none
    }

    entry.count += 1
    @covered += 1
    return entry.first
  }

  @entries[hash] = Entry { first: record, count: 1 }
  @hashes.push(hash, is_higher)
  @covered += 1
  if @entries.size > @capacity { @drop_highest() }
  none
}

fn Sample.drop_highest(edit self) {
  highest = @hashes.pop(is_higher) else panic("an overfull sample has a hash")
  entry = @entries.swap_remove(highest) else panic("each hash has an entry")
  @cutoff = highest
  @covered -= entry.count
  @left_out += entry.count
}

fn is_higher(a: u64, b: u64) -> Bool { a > b }

pub spec fn Sample.first_with(self, hash: u64) -> Record? {
  if @entries.get(hash) is some(entry) { entry.first.value } else { none }
}
