// Checks records against all that one set of fields might decide. Those candidates would each
// choose the same values, so they share one sample.

part passing, proofs/watch

import ./comparison { Comparison }
import ./evidence { Evidence, Missed, Span, size_of, supports }
import ./hashing { HashedRecord, same_values_have_one_hash }
import ./lemmas { count_at_most }
import ./records {
  Candidate, Field, Group, Pair, Record, Target, agree_on, are_groups_of, same_in, same_target,
}
import ./repeats { Repeats }
import ./sample { Offer, Sample, sample_has_all_groups }
import ./targets { Targets }

pub type Watch {
  sample: Sample,
  // The targets that this watch has seen nothing against.
  unbroken: Targets,
  // The number of the last record that was checked, passed over or skipped.
  pub readonly latest: Size = 0,
  pub readonly unseen: Span? = none,
  // Every record that was checked or passed over, for the claims to speak of. It takes no memory.
  pub readonly seen: ProofOnly<List<HashedRecord>> = proof_only([]),
  // The twin of each record that it has passed over and has yet to count. See passing.stet.
  pub readonly uncounted: ProofOnly<List<HashedRecord>> = proof_only([]),
}
  claim every hash: u64 {
    if @sample.first_with(hash) is some(first) {
      any each in @seen { each.record.value == first }
    }
  }
  claim every offer in @sample.offers {
    if @sample.first_with(offer.hash) is some(first) { first.number <= offer.record.number }
  }
  claim @sample.value_count() <= @sample.capacity
  claim @sample.offers.size == @seen.size
  claim every at, each in @seen { @sample.offers[at] == offer_of(each, @sample.fields) }
  claim @sample.uncounted.size == @uncounted.size
  claim every at, twin in @uncounted { @sample.uncounted[at] == offer_of(twin, @sample.fields) }

  // It has seen each record in turn, except for the unseen ones.
  claim if @unseen is some(span) { 1 <= span.first <= span.last <= @latest }
  claim @seen.size + size_of(@unseen) == @latest
  claim every at, each in @seen { each.record.number == number_at(at, @unseen) }

  // Each record that the sample covers agrees with the first one that had its values.
  claim every offer in @sample.offers {
    if @sample.covers(offer) {
      @sample.first_with(offer.hash) is some(first)
        and every target in @targets() { same_target(first, offer.record, target) }
    }
  }

pub fn Watch.new(take fields: List<Field>, take targets: List<Target>, capacity: Size) -> Watch {
  claim result.seen.is_empty() and result.latest == 0 and result.unseen is none
  claim result.fields() == old fields and result.targets() == old targets
  claim result.capacity() == capacity and result.uncounted.is_empty()

  Watch { sample: Sample.new(fields, capacity), unbroken: Targets.of(targets) }
}

pub fn Watch.fields(self) -> [Field] { @sample.fields }

pub fn Watch.targets(self) -> [Target] { @unbroken.items }

// Checks the next record. If that and an earlier one disprove any of the targets, it drops those
// targets and returns the two records.
pub fn Watch.check(edit self, next: HashedRecord) -> Pair? {
  require next.record.number == @latest + 1

  claim @seen == old @seen + [next] and @latest == old @latest + 1 and @unseen == old @unseen
  claim if result is some(pair) {
    pair.second == next.record and any each in old @seen { each.record == pair.first }
  }

  claim @has_come_from(old self) and @uncounted == old @uncounted
  claim every target in (old self).targets() {
    @targets().has(target)
      or (result is some(pair) and pair.breaks(Candidate { fields: @fields(), target }))
  }

  @latest += 1
  @seen = proof_only(@seen + [next])
  earlier = try @sample.offer(next.record, next.hash(@sample.fields))
  if not @unbroken.drop_differences(earlier.value, next.record.value) { return none }
  Pair { first: earlier, second: next.record }
}

// Whether two records might share their values in its fields and not have been compared.
pub fn Watch.may_have_missed(self, a: HashedRecord, b: HashedRecord) -> Bool {
  @has_missed_any() and a.hash(@sample.fields) == b.hash(@sample.fields)
}

pub fn Watch.has_missed_any(self) -> Bool { @has_left_any_out() or @unseen is not none }

pub fn Watch.has_left_any_out(self) -> Bool { @sample.left_out > 0 }

// Whether a pair disproves any of the targets, even if the sample has neither of its records.
pub fn Watch.is_broken_by(self, comparison: Comparison) -> Bool {
  claim every target in @targets() {
    if comparison.pair.breaks(Candidate { fields: @fields(), target }) { result }
  }

  @unbroken.any_is_disproved(@fields(), comparison)
}

// Drops the targets that the pair disproves.
pub fn Watch.consider(edit self, pair: Pair) {
  claim identical(self, Watch { ..old self, unbroken: @unbroken })
  claim @targets().size <= (old self).targets().size and every target: Target {
    @targets().has(target)
      == ((old self).targets().has(target)
        and not pair.breaks(Candidate { fields: @fields(), target }))
  }

  if agree_on(pair.first.value, pair.second.value, @fields()) {
    @unbroken.drop_differences(pair.first.value, pair.second.value)
  }
}

// Gives up on the records that come before this number and haven't been checked.
pub fn Watch.skip_to(edit self, number: Size) {
  require number > @latest, @unseen is none

  claim @seen == old @seen and @latest == number - 1
  claim @unseen
    == if number == old @latest + 1 {
      none
    } else {
      Span { first: old @latest + 1, last: number - 1 }
    }

  claim @has_come_from(old self)
    and @targets() == (old self).targets()
    and @uncounted == old @uncounted

  if number == @latest + 1 { return }
  @unseen = Span { first: @latest + 1, last: number - 1 }
  @latest = number - 1
}

// Returns the evidence for each target that's left, given any records that it has yet to count.
pub fn Watch.evidence(self, repeats: read Repeats? = none) -> Evidence {
  proved require @has_yet_to_count(repeats)

  claim @has_evidence(result)

  // A sample that has left nothing out has every twin, so counting them wouldn't change that.
  unsampled = if repeats is not none and @has_left_any_out() {
    @with_repeats_counted(repeats).sample.left_out
  } else {
    @sample.left_out
  }

  Evidence.of(@latest, Missed { unsampled, unseen: @unseen }, @sample.value_count())
}

// Returns a group for each of the values in its sample.
pub fn Watch.groups(self) -> List<Group> {
  proved require @uncounted.is_empty()

  claim @has_groups(result) and result.size <= @capacity()

  @sample.groups()
}

pub spec fn Watch.has_groups(self, groups: [Group]) -> Bool { @sample.has_groups(groups) }

spec fn offer_of(record: HashedRecord, fields: [Field]) -> Offer {
  Offer { record: record.record.value, hash: record.hash_of(fields) }
}

pub spec fn Watch.is_from(self, feed: [Record], seed: u64) -> Bool {
  every each in @seen { each.is_from(feed, seed) }
}

pub spec fn Watch.capacity(self) -> Int { @sample.capacity }

pub spec fn Watch.records_held(self) -> Int { @sample.value_count() }

// Whether this is the same watch later on.
pub spec fn Watch.has_come_from(self, earlier: Watch) -> Bool {
  @fields() == earlier.fields()
    and @capacity() == earlier.capacity()
    and @targets().size <= earlier.targets().size
    and every target in @targets() { earlier.targets().has(target) }
}

pub spec fn Watch.has_evidence(self, evidence: Evidence) -> Bool {
  evidence.accounts_for(@latest)
    and evidence.checked == @sample.covered_count()
    and evidence.unseen() == @unseen
}

// The number of the record that's at this position once the unseen ones are taken out.
spec fn number_at(at: Int, unseen: Span?) -> Int {
  if unseen is some(span) and at + 1 >= span.first { at + 1 + size_of(unseen) } else { at + 1 }
}
