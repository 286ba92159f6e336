// Checks records against all that one set of fields might decide. Those candidates would each
// choose the same values, so they share one sample.

part proofs/watch

import ./hashing { HashedRecord, same_values_have_one_hash }
import ./comparison { Comparison, TargetSet }
import ./records {
  Candidate, Field, Group, Pair, Record, Target, agree_on, are_groups_of, differ_on, same_in,
  same_target,
}
import ./repeats { Repeats }
import ./sample { Offer, Sample, sample_has_all_groups }

// The records with these numbers, including both ends.
pub data Span { first: Size, last: Size }

// The records that a candidate wasn't checked against.
pub data Missed {
  // How many had a value that its sample has no room for.
  unsampled: Size,
  // Those that went by before it was being watched, and weren't kept.
  unseen: Span?,
}

pub type Status = confirmed | unconfirmed(Missed)

pub data Evidence {
  status: Status,
  // How many records are known to agree with the candidate and with each other.
  checked: Size,
  // How many of those repeat the values that an earlier one has in the candidate's fields. Only a
  // repeat puts a dependency to the test, so one with few of them may hold by chance.
  repeats: Size,
}

// What a watch looks at: its own fields and those that they might decide, in rising order, in all
// the records but the unseen ones.
pub data Scope { fields: List<Field>, unseen: Span? }

pub type Watch {
  sample: Sample,
  // The targets that this watch has seen nothing against.
  pub readonly targets: List<Target>,
  target_set: TargetSet,
  // The number of the last record that was checked or skipped.
  pub readonly latest: Size = 0,
  pub readonly unseen: Span? = none,
  // Every record that was checked, for the claims to speak of. It takes no memory.
  pub readonly seen: ProofOnly<List<HashedRecord>> = proof_only([]),
}
  claim every hash: u64 {
    if @sample.first_with(hash) is some(first) {
      any each in @seen { each.record.value == first }
    }
  }
  claim every offer in @sample.offers {
    if @sample.first_with(offer.hash) is some(first) { first.number <= offer.record.number }
  }
  claim every target in @targets { @target_set.has(target) }
  claim @sample.value_count() <= @sample.capacity
  claim @sample.offers.size == @seen.size
  claim every at, each in @seen {
    @sample.offers[at] == Offer { record: each.record.value, hash: each.hash_of(@sample.fields) }
  }

  // It has seen each record in turn, except for the unseen ones.
  claim if @unseen is some(span) { 1 <= span.first <= span.last <= @latest }
  claim @seen.size + size_of(@unseen) == @latest
  claim every at, each in @seen { each.record.number == number_at(at, @unseen) }

  // Each record that the sample covers agrees with the first one that had its values.
  claim every offer in @sample.offers {
    if @sample.covers(offer) {
      @sample.first_with(offer.hash) is some(first)
        and every target in @targets { same_target(first, offer.record, target) }
    }
  }

pub fn Watch.new(take fields: List<Field>, take targets: List<Target>, capacity: Size) -> Watch {
  claim result.seen.is_empty() and result.latest == 0 and result.unseen is none
  claim result.fields() == old fields and result.targets == old targets
  claim result.capacity() == capacity

  Watch { sample: Sample.new(fields, capacity), target_set: TargetSet.of(targets), targets }
}

pub fn Watch.fields(self) -> [Field] { @sample.fields }

// Checks the next record. If that and an earlier one disprove any of the targets, it drops those
// targets and returns the two records.
pub fn Watch.check(edit self, next: HashedRecord) -> Pair? {
  require next.record.number == @latest + 1

  claim @seen == old @seen + [next] and @latest == old @latest + 1 and @unseen == old @unseen
  claim if result is some(pair) {
    pair.second == next.record and any each in old @seen { each.record == pair.first }
  }

  claim @has_come_from(old self)
  claim every target in old @targets {
    @targets.has(target)
      or (result is some(pair) and pair.breaks(Candidate { fields: @fields(), target }))
  }

  @latest += 1
  @seen = proof_only(@seen + [next])
  earlier = try @sample.offer(next.record, next.hash(@sample.fields))
  if not @targets.any(target => differ_on(earlier.value, next.record.value, target)) { return none }
  pair = Pair { first: earlier, second: next.record }
  @consider(pair)
  pair
}

// Returns none if the fields might be a key, since then no record can be passed over.
pub fn Watch.scope(self) -> Scope? {
  var fields = copy @fields()
  for target in @targets {
    :field(field) = target else return none
    fields.push(field)
  }

  Scope { fields: fields.sorted(), unseen: @unseen }
}

// Returns the record in the sample that has this one's hash.
pub fn Watch.first_like(self, record: HashedRecord) -> Frozen<Record>? {
  @sample.first(record.hash(@sample.fields))
}

// Passes over the next record, given that it has seen a twin with the same values in its scope.
pub fn Watch.pass(edit self, next: HashedRecord) {
  proved require next.record.number == @latest + 1

  @latest += 1
  @sample.pass()
}

// Counts the records that it has passed over.
pub fn Watch.count(edit self, repeats: Repeats) {
  for _, repeat in repeats.counts {
    @sample.count_repeats(repeat.twin.record.value, repeat.twin.hash(@sample.fields), repeat.count)
  }
}

fn Watch.counted(self, repeats: Repeats) -> Watch {
  var counted = copy self
  counted.count(repeats)
  counted
}

// Whether two records might share their values in its fields and not have been compared.
pub fn Watch.may_have_missed(self, a: HashedRecord, b: HashedRecord) -> Bool {
  @has_missed_any() and a.hash(@sample.fields) == b.hash(@sample.fields)
}

fn Watch.has_missed_any(self) -> Bool { @sample.left_out > 0 or @unseen is not none }

// Whether a pair disproves any of the targets, even if the sample has neither of its records.
pub fn Watch.is_broken_by(self, comparison: Comparison) -> Bool {
  claim every target in @targets {
    if comparison.pair.breaks(Candidate { fields: @fields(), target }) { result }
  }

  comparison.disproves_any(@fields(), @target_set)
}

// Drops the targets that the pair disproves.
pub fn Watch.consider(edit self, pair: Pair) {
  claim identical(self, Watch { ..old self, targets: @targets, target_set: @target_set })
  claim @targets.size <= old @targets.size and every target: Target {
    @targets.has(target)
      == ((old @targets).has(target) and not pair.breaks(Candidate { fields: @fields(), target }))
  }

  if not agree_on(pair.first.value, pair.second.value, @fields()) { return }
  @targets.retain(target => not differ_on(pair.first.value, pair.second.value, target))
  @target_set = TargetSet.of(@targets)
}

// Gives up on the records that come before this number and haven't been checked.
pub fn Watch.skip_to(edit self, number: Size) {
  require number > @latest, @unseen is none

  claim @seen == old @seen and @latest == number - 1
  claim @unseen
    == if number == old @latest + 1 {
      none
    } else {
      Span { first: old @latest + 1, last: number - 1 }
    }

  claim @has_come_from(old self) and @targets == old @targets

  if number == @latest + 1 { return }
  @unseen = Span { first: @latest + 1, last: number - 1 }
  @latest = number - 1
}

// Returns the evidence for each target that's left, given any records that it has yet to count.
pub fn Watch.evidence(self, repeats: read Repeats? = none) -> Evidence {
  // If the sample has every value, then it covers those records too.
  if repeats is some(it) and @sample.left_out > 0 {
    @counted(it).counted_evidence()
  } else {
    @counted_evidence()
  }
}

fn Watch.counted_evidence(self) -> Evidence {
  claim @has_evidence(result)

  status: Status = if @sample.left_out == 0 and @unseen is none {
    :confirmed
  } else {
    :unconfirmed(Missed { unsampled: @sample.left_out, unseen: @unseen })
  }

  Evidence { status, checked: @sample.covered, repeats: @sample.covered - @sample.value_count() }
}

// Returns a group for each of the values in its fields, unless it has missed any record.
pub fn Watch.all_groups(self, repeats: read Repeats?) -> List<Group>? {
  claim if result is some(groups) { @has_all_groups(groups) and groups.size <= @capacity() }

  if @has_missed_any() { return none }
  if repeats is some(it) { @counted(it).sample.groups() } else { @sample.groups() }
}

pub spec fn Watch.has_all_groups(self, groups: [Group]) -> Bool {
  @sample.has_groups(groups) and @sample.left_out == 0 and @unseen is none
}

pub spec fn Watch.is_from(self, feed: [Record], seed: u64) -> Bool {
  every each in @seen { each.is_from(feed, seed) }
}

pub spec fn Watch.capacity(self) -> Int { @sample.capacity }

pub spec fn Watch.records_held(self) -> Int { @sample.value_count() }

// Whether this is the same watch later on.
pub spec fn Watch.has_come_from(self, earlier: Watch) -> Bool {
  @fields() == earlier.fields()
    and @capacity() == earlier.capacity()
    and @targets.size <= earlier.targets.size
}

pub spec fn Watch.has_evidence(self, evidence: Evidence) -> Bool {
  evidence.accounts_for(@latest)
    and evidence.checked == @sample.covered
    and evidence.unseen() == @unseen
}

pub spec fn Evidence.unseen(self) -> Span? {
  if @status is :unconfirmed(missed) { missed.unseen } else { none }
}

// Whether each of this many records is counted once, as either checked or missed, and the status
// is confirmed exactly when none was missed.
pub spec fn Evidence.accounts_for(self, record_count: Int) -> Bool {
  :unconfirmed(missed) = @status else return @checked == record_count
  @checked < record_count
    and @checked + missed.unsampled + size_of(missed.unseen) == record_count
    and if missed.unseen is some(span) { 1 <= span.first <= span.last <= record_count }
}

// Whether any unseen records start just after this many, and stop before the last of the feed.
pub spec fn Evidence.saw_ends(self, opening_size: Int, record_count: Int) -> Bool {
  if @unseen() is some(span) { span.first == opening_size + 1 and span.last < record_count }
}

// The feed without the records that the evidence names as unseen.
pub spec fn Evidence.watched(self, feed: [Record]) -> [Record] {
  if @unseen() is some(span) and 1 <= span.first <= span.last <= feed.size {
    feed[..span.first - 1] + feed[span.last..]
  } else {
    feed
  }
}

// Whether, among the watched records, at least as many as were checked are in no pair that breaks
// the candidate.
pub spec fn supports(evidence: Evidence, candidate: Candidate, feed: [Record]) -> Bool {
  watched = evidence.watched(feed)
  evidence.checked <= watched.count(record => candidate.holds_for(record, watched))
}

spec fn size_of(span: Span?) -> Int {
  if span is some(it) { it.last - it.first + 1 } else { 0 }
}

// The number of the record that's at this position once the unseen ones are taken out.
spec fn number_at(at: Int, unseen: Span?) -> Int {
  if unseen is some(span) and at + 1 >= span.first { at + 1 + size_of(unseen) } else { at + 1 }
}
