// Checks records against all that one set of fields might decide. Those candidates would each
// choose the same values, so they share one sample.

part proofs/watch

import ./comparison { Comparison }
import ./evidence { Evidence, Missed, Span, Status, size_of, supports }
import ./hashing { HashedRecord, same_values_have_one_hash }
import ./records {
  Candidate, Field, Group, Pair, Record, Target, agree_on, are_groups_of, same_in, same_target,
}
import ./repeats { Repeats }
import ./sample { Offer, Sample, sample_has_all_groups }
import ./targets { Targets }

// What a watch looks at: its own fields and those that they might decide, in rising order, in all
// the records but the unseen ones.
pub data Scope { fields: List<Field>, unseen: Span? }

pub type Watch {
  sample: Sample,
  // The targets that this watch has seen nothing against.
  unbroken: Targets,
  // The number of the last record that was checked or skipped.
  pub readonly latest: Size = 0,
  pub readonly unseen: Span? = none,
  // Every record that was checked, for the claims to speak of. It takes no memory.
  pub readonly seen: ProofOnly<List<HashedRecord>> = proof_only([]),
  // The twin of each record that it has passed over and has yet to count.
  pub readonly passed: ProofOnly<List<HashedRecord>> = proof_only([]),
}
  claim every hash: u64 {
    if @sample.first_with(hash) is some(first) {
      any each in @seen { each.record.value == first }
    }
  }
  claim every offer in @sample.offers {
    if @sample.first_with(offer.hash) is some(first) { first.number <= offer.record.number }
  }
  claim @sample.value_count() <= @sample.capacity
  claim @sample.offers.size == @seen.size
  claim every at, each in @seen { @sample.offers[at] == offer_of(each, @sample.fields) }
  claim @sample.owed.size == @passed.size
  claim every at, twin in @passed { @sample.owed[at] == offer_of(twin, @sample.fields) }

  // It has seen each record in turn, except for the unseen ones.
  claim if @unseen is some(span) { 1 <= span.first <= span.last <= @latest }
  claim @seen.size + size_of(@unseen) == @latest
  claim every at, each in @seen { each.record.number == number_at(at, @unseen) }

  // Each record that the sample covers agrees with the first one that had its values.
  claim every offer in @sample.offers {
    if @sample.covers(offer) {
      @sample.first_with(offer.hash) is some(first)
        and every target in @targets() { same_target(first, offer.record, target) }
    }
  }

pub fn Watch.new(take fields: List<Field>, take targets: List<Target>, capacity: Size) -> Watch {
  claim result.seen.is_empty() and result.latest == 0 and result.unseen is none
  claim result.fields() == old fields and result.targets() == old targets
  claim result.capacity() == capacity and result.passed.is_empty()

  Watch { sample: Sample.new(fields, capacity), unbroken: Targets.of(targets) }
}

pub fn Watch.fields(self) -> [Field] { @sample.fields }

pub fn Watch.targets(self) -> [Target] { @unbroken.items }

// Checks the next record. If that and an earlier one disprove any of the targets, it drops those
// targets and returns the two records.
pub fn Watch.check(edit self, next: HashedRecord) -> Pair? {
  require next.record.number == @latest + 1

  claim @seen == old @seen + [next] and @latest == old @latest + 1 and @unseen == old @unseen
  claim if result is some(pair) {
    pair.second == next.record and any each in old @seen { each.record == pair.first }
  }

  claim @has_come_from(old self) and @passed == old @passed
  claim every target in (old self).targets() {
    @targets().has(target)
      or (result is some(pair) and pair.breaks(Candidate { fields: @fields(), target }))
  }

  @latest += 1
  @seen = proof_only(@seen + [next])
  earlier = try @sample.offer(next.record, next.hash(@sample.fields))
  if not @unbroken.drop_differences(earlier.value, next.record.value) { return none }
  Pair { first: earlier, second: next.record }
}

// Returns none if the fields might be a key, since then no record can be passed over.
pub fn Watch.scope(self) -> Scope? {
  claim if result is some(scope) { @is_within(scope) }

  var fields = copy @fields()
  for target in @targets() {
    :field(field) = target else return none
    fields.push(field)
  }

  Scope { fields: fields.sorted(), unseen: @unseen }
}

// Returns the record in the sample that has this one's hash.
pub fn Watch.first_like(self, record: HashedRecord) -> Frozen<Record>? {
  claim if result is some(first) {
    (any each in @seen { each.record == first }) and is_seen(first.number, @latest, @unseen)
  }

  @sample.first(record.hash(@sample.fields))
}

// Passes over the next record, which is left for `count`. It has to have seen the twin.
pub fn Watch.pass(
  edit self,
  next: HashedRecord,
  twin: ProofOnly<HashedRecord>,
  feed: ProofOnly<List<Record>>,
) {
  proved require @is_ready_for(next, feed) and twin.is_from(feed, next.seed)
  proved require is_seen(twin.record.number, @latest, @unseen)
  proved require same_in(twin.record.value, next.record.value, @fields())
  proved require every target in @targets() {
    same_target(twin.record.value, next.record.value, target)
  }

  claim @has_passed(old self, next, twin)

  // The twin is at this position among the records that were seen, so the sample was offered it.
  spec at = twin.record.number
    - 1
    - if @unseen is some(span) and span.last < twin.record.number { size_of(@unseen) } else { 0 }
  prove @seen[at].record == twin.record
  proof same_values_have_one_hash(@seen[at], twin, @fields())
  proof same_values_have_one_hash(next, twin, @fields())
  prove @sample.offers[at] == offer_of(twin, @fields())

  @sample.pass(proof_only(offer_of(next, @fields())), proof_only(offer_of(twin, @fields())))
  @latest += 1
  @seen = proof_only(@seen + [next])
  @passed = proof_only(@passed + [twin])
}

// Counts the records that it has passed over.
pub fn Watch.count(edit self, repeats: Repeats) {
  proved require @passed == repeats.twins

  claim @has_counted(old self)

  for _, repeat in repeats.counts {
    invariant @sample.offers == old @sample.offers and @sample.has_values_of(old @sample)
    invariant @sample.covered_count() == (old @sample).covered_count()
    invariant every twin in @sample.owed {
      _rest.has(twin.record.number)
        and twin == offer_of(repeats.counts[twin.record.number].twin.value, @sample.fields)
    }

    invariant every number, each in repeats.counts {
      if _rest.has(number) {
        each.count == @sample.owed.count(twin => twin.record.number == number)
      }
    }

    @sample.count_repeats(repeat.twin.record.value, repeat.twin.hash(@sample.fields), repeat.count)
  }

  @passed = proof_only([])
}

// Returns a copy that has counted any records that it has passed over.
pub fn Watch.counted(self, repeats: read Repeats?) -> Watch {
  proved require @owes(repeats)

  claim result.has_counted(self)

  var counted = copy self
  if repeats is some(it) { counted.count(it) }
  counted
}

// Whether two records might share their values in its fields and not have been compared.
pub fn Watch.may_have_missed(self, a: HashedRecord, b: HashedRecord) -> Bool {
  @has_missed_any() and a.hash(@sample.fields) == b.hash(@sample.fields)
}

pub fn Watch.has_missed_any(self) -> Bool { @has_left_any_out() or @unseen is not none }

pub fn Watch.has_left_any_out(self) -> Bool { @sample.left_out > 0 }

// Whether a pair disproves any of the targets, even if the sample has neither of its records.
pub fn Watch.is_broken_by(self, comparison: Comparison) -> Bool {
  claim every target in @targets() {
    if comparison.pair.breaks(Candidate { fields: @fields(), target }) { result }
  }

  @unbroken.any_is_disproved(@fields(), comparison)
}

// Drops the targets that the pair disproves.
pub fn Watch.consider(edit self, pair: Pair) {
  claim identical(self, Watch { ..old self, unbroken: @unbroken })
  claim @targets().size <= (old self).targets().size and every target: Target {
    @targets().has(target)
      == ((old self).targets().has(target)
        and not pair.breaks(Candidate { fields: @fields(), target }))
  }

  if agree_on(pair.first.value, pair.second.value, @fields()) {
    @unbroken.drop_differences(pair.first.value, pair.second.value)
  }
}

// Gives up on the records that come before this number and haven't been checked.
pub fn Watch.skip_to(edit self, number: Size) {
  require number > @latest, @unseen is none

  claim @seen == old @seen and @latest == number - 1
  claim @unseen
    == if number == old @latest + 1 {
      none
    } else {
      Span { first: old @latest + 1, last: number - 1 }
    }

  claim @has_come_from(old self) and @targets() == (old self).targets() and @passed == old @passed

  if number == @latest + 1 { return }
  @unseen = Span { first: @latest + 1, last: number - 1 }
  @latest = number - 1
}

// Returns the evidence for each target that's left, given any records that it has yet to count.
pub fn Watch.evidence(self, repeats: read Repeats? = none) -> Evidence {
  proved require @owes(repeats)

  claim @has_evidence(result)

  // If the sample has every value, then it covers those records too.
  if repeats is none or not @has_left_any_out() { return @counted_evidence() }
  @counted(repeats).counted_evidence()
}

fn Watch.counted_evidence(self) -> Evidence {
  proved require @passed.is_empty() or @sample.left_out == 0

  claim @has_evidence(result)

  status: Status = if @has_missed_any() {
    :unconfirmed(Missed { unsampled: @sample.left_out, unseen: @unseen })
  } else {
    :confirmed
  }

  Evidence { status, checked: @sample.covered, repeats: @sample.covered - @sample.value_count() }
}

// Returns a group for each of the values in its sample.
pub fn Watch.groups(self) -> List<Group> {
  claim @has_groups(result) and result.size <= @capacity()

  @sample.groups()
}

pub spec fn Watch.has_groups(self, groups: [Group]) -> Bool { @sample.has_groups(groups) }

pub spec fn Watch.owes(self, repeats: read Repeats?) -> Bool {
  if repeats is some(it) { @passed == it.twins } else { @passed.is_empty() }
}

pub spec fn Watch.is_within(self, scope: Scope) -> Bool {
  @unseen == scope.unseen
    and (every field in @fields() { scope.fields.has(field) })
    and every target in @targets() { target is :field(field) and scope.fields.has(field) }
}

// Whether a watch within this scope can pass over the second record, for having seen the first.
pub spec fn Scope.has_twins(self, twin: Record, next: Record) -> Bool {
  is_seen(twin.number, next.number - 1, @unseen) and same_in(twin, next, @fields)
}

pub spec fn is_seen(number: Int, latest: Int, unseen: Span?) -> Bool {
  1 <= number <= latest and if unseen is some(span) { number < span.first or number > span.last }
}

pub spec fn Watch.is_ready_for(self, next: HashedRecord, feed: [Record]) -> Bool {
  @is_from(feed, next.seed) and next.record.number == @latest + 1
}

// Whether this is the same watch later on, with the same targets and the same unseen records.
pub spec fn Watch.has_kept(self, earlier: Watch) -> Bool {
  @has_come_from(earlier) and @targets() == earlier.targets() and @unseen == earlier.unseen
}

pub spec fn Watch.has_passed(self, earlier: Watch, next: HashedRecord, twin: HashedRecord) -> Bool {
  @has_kept(earlier)
    and @latest == earlier.latest + 1
    and @seen == earlier.seen + [next]
    and @passed == earlier.passed + [twin]
}

pub spec fn Watch.has_counted(self, earlier: Watch) -> Bool {
  @has_kept(earlier)
    and @latest == earlier.latest
    and @seen == earlier.seen
    and @passed.is_empty()
    and @has_missed_any() == earlier.has_missed_any()
    and @sample.covered_count() == earlier.sample.covered_count()
}

spec fn offer_of(record: HashedRecord, fields: [Field]) -> Offer {
  Offer { record: record.record.value, hash: record.hash_of(fields) }
}

pub spec fn Watch.is_from(self, feed: [Record], seed: u64) -> Bool {
  every each in @seen { each.is_from(feed, seed) }
}

pub spec fn Watch.capacity(self) -> Int { @sample.capacity }

pub spec fn Watch.records_held(self) -> Int { @sample.value_count() }

// Whether this is the same watch later on.
pub spec fn Watch.has_come_from(self, earlier: Watch) -> Bool {
  @fields() == earlier.fields()
    and @capacity() == earlier.capacity()
    and @targets().size <= earlier.targets().size
    and every target in @targets() { earlier.targets().has(target) }
}

pub spec fn Watch.has_evidence(self, evidence: Evidence) -> Bool {
  evidence.accounts_for(@latest)
    and evidence.checked == @sample.covered_count()
    and evidence.unseen() == @unseen
}

// The number of the record that's at this position once the unseen ones are taken out.
spec fn number_at(at: Int, unseen: Span?) -> Int {
  if unseen is some(span) and at + 1 >= span.first { at + 1 + size_of(unseen) } else { at + 1 }
}
