// A bounded sample of the values that a set of fields takes.
//
// It keeps the values with the lowest hashes. Since a value's hash never changes, a value that's in
// the sample has been there since it first appeared, and no record that has it was overlooked. A
// sample of records chosen by chance would seldom hold both halves of a duplicate.

part proofs/sample

import ./lemmas { count_at_most }
import ./records { Field, Group, Record, agree_on, are_groups_of, is_member, same_in }

pub spec data Offer { record: Record, hash: u64 }

pub type Sample {
  pub readonly fields: List<Field>,
  pub readonly capacity: Size,
  entries: Map<u64, Group> = Map(),
  // The keys of `entries`, with the highest on top.
  hashes: Heap<u64> = Heap(),
  // The lowest hash that has been dropped. Nothing at or above it can come in.
  cutoff: u64? = none,
  // How many of the records that it has counted have a value that isn't here now.
  pub readonly left_out: Size = 0,
  // Every record that was offered or passed over, for the claims to speak of. It takes no memory.
  pub readonly offers: ProofOnly<List<Offer>> = proof_only([]),
  // The twin of each record that was passed over and has yet to be counted. See passing.stet.
  pub readonly uncounted: ProofOnly<List<Offer>> = proof_only([]),
}
  claim @hashes.size == @entries.size and is_heap(@hashes.items(), is_higher)
  claim every hash: u64 { @hashes.items().count_of(hash) == Int(@entries.has(hash)) }

  // The cutoff divides the hashes that are here from those that have been and gone.
  claim every hash, _ in @entries { is_below(hash, @cutoff) }
  claim every offer in @offers {
    @entries.has(offer.hash) or not is_below(offer.hash, @cutoff)
  }

  claim every twin in @uncounted { @offers.has(twin) }
  claim every hash, entry in @entries {
    entry.count + @uncounted.count(twin => twin.repeats(hash, entry.first.value, @fields))
      == @offers.count(offer => offer.repeats(hash, entry.first.value, @fields))
  }
  claim @covered_count() + @left_out + @uncounted.count(twin => not twin.is_in(@entries, @fields))
    == @offers.size
  claim if @left_out == 0 {
    every offer in @offers { offer.is_in(@entries, @fields) }
  }

pub fn Sample.new(take fields: List<Field>, capacity: Size) -> Sample {
  claim result.fields == old fields and result.capacity == capacity
  claim result.offers.is_empty() and result.uncounted.is_empty() and result.value_count() == 0
  claim every hash: u64 { result.first_with(hash) is none }

  Sample { fields, capacity }
}

pub fn Sample.value_count(self) -> Size { @entries.size }

// Until a value is dropped, these are in the order that they first came.
pub fn Sample.groups(self) -> List<Group> {
  proved require @uncounted.is_empty()

  claim @has_groups(result) and result.size == @value_count()

  @entries.values()
}

// Takes in a record, given the hash of its values in this sample's fields. If the sample has an
// earlier record with the same values, it returns the first of those.
pub fn Sample.offer(edit self, record: Frozen<Record>, hash: u64) -> Frozen<Record>? {
  spec newest = Offer { record: record.value, hash }

  claim @fields == old @fields and @capacity == old @capacity
  claim @offers == old @offers + [newest] and @uncounted == old @uncounted
  claim if (old self).value_count() <= @capacity { @value_count() <= @capacity }
  claim if result is some(earlier) {
    (old self).first_with(hash) == earlier.value and same_in(earlier.value, record.value, @fields)
  }

  claim every other: u64 {
    if @first_with(other) is some(first) {
      first == record.value or (old self).first_with(other) == first
    }
  }

  // A record that's covered is either the first with its values, or is given that one to compare.
  claim if @covers(newest) {
    @first_with(hash) == (if result is some(earlier) { earlier.value } else { record.value })
  }

  // An earlier record can only be covered if it has been all along.
  claim every offer in old @offers {
    if @first_with(offer.hash) is some(first) { (old self).first_with(offer.hash) == first }
  }

  @offers = proof_only(@offers + [newest])
  if is_cut_off(hash, @cutoff) {
    @left_out += 1
    return none
  }

  if edit @entries.get(hash) is some(entry) {
    // Another value has the same hash, so there's no place for this one.
    if not agree_on(entry.first.value, record.value, @fields) {
      @left_out += 1
      return none
    }

    entry.count += 1
    return entry.first
  }

  @entries[hash] = Group { first: record, count: 1 }
  @hashes.push(hash, is_higher)
  if @entries.size > @capacity { @drop_highest() }
  none
}

// Notes, for the claims alone, a record that has the same values as its twin. No count changes
// until `count_repeats`.
pub fn Sample.pass_over(edit self, offer: ProofOnly<Offer>, twin: ProofOnly<Offer>) {
  proved require @offers.has(twin) and twin.repeats(offer.hash, offer.record, @fields)

  claim @offers == old @offers + [offer] and @uncounted == old @uncounted + [twin]
  claim @has_values_of(old self)

  @offers = proof_only(@offers + [offer])
  @uncounted = proof_only(@uncounted + [twin])
}

// Counts all the records that were passed over with this twin.
pub fn Sample.count_repeats(edit self, twin: Record, hash: u64, count: Size) {
  spec offer = Offer { record: twin, hash }

  proved require count == @uncounted.count(each => each.record.number == twin.number) and count > 0
  proved require every each in @uncounted {
    if each.record.number == twin.number { each == offer }
  }

  claim @uncounted == (old @uncounted).filter(each => each.record.number != twin.number)
  claim @offers == old @offers and @has_values_of(old self)
  claim @covered_count() == (old self).covered_count()

  spec rest = @uncounted.filter(each => each.record.number != twin.number)
  prove every key, entry in @entries {
    @uncounted.count(each => each.repeats(key, entry.first.value, @fields))
      == rest.count(each => each.repeats(key, entry.first.value, @fields))
        + if offer.repeats(key, entry.first.value, @fields) { count } else { 0 }
  } by {
    count_without(@uncounted, offer, each => each.repeats(key, entry.first.value, @fields))
  }

  proof count_without(@uncounted, offer, each => not each.is_in(@entries, @fields))

  @uncounted = proof_only(rest)
  if not is_cut_off(hash, @cutoff)
      and edit @entries.get(hash) is some(entry)
      and agree_on(entry.first.value, twin, @fields) {
    entry.count += count
  } else {
    @left_out += count
  }
}

// Returns the record that the sample has under this hash.
pub fn Sample.first(self, hash: u64) -> Frozen<Record>? {
  claim if result is some(first) { @first_with(hash) == first.value }

  if is_cut_off(hash, @cutoff) { none } else { @entries.get(hash)?.first }
}

fn Sample.drop_highest(edit self) {
  claim @entries.size == old @entries.size - 1
  claim @fields == old @fields
    and @capacity == old @capacity
    and @offers == old @offers
    and @uncounted == old @uncounted
  claim every hash: u64 {
    if @first_with(hash) is some(first) { (old self).first_with(hash) == first }
  }

  highest = @hashes.pop(is_higher) else panic("an overfull sample has a hash")
  entry = @entries.swap_remove(highest) else panic("each hash has an entry")
  @cutoff = highest
  @left_out += entry.count

  proof count_splits(
    @offers,
    each => each.is_in(old @entries, @fields),
    each => each.is_in(@entries, @fields),
    each => each.repeats(highest, entry.first.value, @fields),
  )

  proof count_splits(
    @uncounted,
    each => not each.is_in(@entries, @fields),
    each => not each.is_in(old @entries, @fields),
    each => each.repeats(highest, entry.first.value, @fields),
  )
}

fn is_cut_off(hash: u64, cutoff: u64?) -> Bool { cutoff is some(limit) and hash >= limit }

fn is_higher(a: u64, b: u64) -> Bool { a > b }

pub spec fn Sample.first_with(self, hash: u64) -> Record? {
  if @entries.get(hash) is some(entry) { entry.first.value } else { none }
}

// Whether this is the same sample later on, with no value added or dropped.
pub spec fn Sample.has_values_of(self, earlier: Sample) -> Bool {
  @fields == earlier.fields
    and @capacity == earlier.capacity
    and @value_count() == earlier.value_count()
    and (@left_out == 0) == (earlier.left_out == 0)
    and every hash: u64 { @first_with(hash) == earlier.first_with(hash) }
}

// How many of the records that were offered or passed over have a value that the sample has.
pub spec fn Sample.covered_count(self) -> Int {
  @offers.count(offer => offer.is_in(@entries, @fields))
}

pub spec fn Sample.has_groups(self, groups: [Group]) -> Bool { groups == @entries.values() }

// Whether the sample has this record's values.
pub spec fn Sample.covers(self, offer: Offer) -> Bool { offer.is_in(@entries, @fields) }

spec fn Offer.is_in(self, entries: Map<u64, Group>, fields: [Field]) -> Bool {
  entries.get(@hash) is some(entry) and same_in(entry.first.value, @record, fields)
}

pub spec fn Offer.repeats(self, hash: u64, first: Record, fields: [Field]) -> Bool {
  @hash == hash and same_in(first, @record, fields)
}

spec fn is_below(hash: u64, cutoff: u64?) -> Bool {
  if cutoff is some(limit) { hash < limit } else { true }
}
