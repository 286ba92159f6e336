// Checks records against all that one set of fields might decide. Those candidates would each
// choose the same values, so they share one sample.

import ./hashing { HashedRecord, same_values_have_one_hash }
import ./records { Candidate, Field, Pair, Record, Target, differ_on, same_in, same_target }
import ./sample { Sample }

// The records with these numbers, including both ends.
pub data Span { first: Size, last: Size }

// The records that a candidate wasn't checked against.
pub data Missed {
  // How many had a value that its sample has no room for.
  unsampled: Size,
  // Those that went by before it was being watched, and weren't kept.
  unseen: Span?,
}

pub type Status = confirmed | unconfirmed(Missed)

pub data Evidence {
  status: Status,
  // How many records are known to agree with the candidate and with each other.
  checked: Size,
  // How many of those repeat the values that an earlier one has in the candidate's fields. Only a
  // repeat puts a dependency to the test, so one with few of them may hold by chance.
  repeats: Size,
}

pub type Watch {
  sample: Sample,
  // The targets that this watch has seen nothing against.
  pub readonly targets: List<Target>,
  // The number of the last record that was checked or skipped.
  pub readonly latest: Size = 0,
  unseen: Span? = none,
  // Every record that was checked, for the claims to speak of. It takes no memory.
  pub readonly seen: ProofOnly<List<HashedRecord>> = proof_only([]),
}
  claim every hash: u64 {
    if @sample.first_with(hash) is some(first) {
      any each in @seen { each.record.value == first }
    }
  }
  claim @sample.covered + @sample.left_out == @seen.size
  claim if @unseen is some(span) {
    1 <= span.first <= span.last <= @latest and @seen.size + span.last - span.first + 1 == @latest
  } else {
    @seen.size == @latest and every at, each in @seen { each.record.number == at + 1 }
  }

  // While nothing is left out, each record agrees with the first one that had its hash.
  claim if @sample.left_out == 0 {
    every each in @seen {
      @sample.first_with(each.hash_of(@sample.fields)) is some(first)
        and every target in @targets { same_target(first, each.record.value, target) }
    }
  }

pub fn Watch.new(take fields: List<Field>, take targets: List<Target>, capacity: Size) -> Watch {
  claim result.seen.is_empty() and result.latest == 0

  Watch { sample: Sample.new(fields, capacity), targets }
}

pub fn Watch.fields(self) -> [Field] { @sample.fields }

// Checks the next record. If that and an earlier one disprove any of the targets, it drops those
// targets and returns the two records.
pub fn Watch.check(edit self, next: HashedRecord) -> Pair? {
  require next.record.number == @latest + 1

  claim @seen == old @seen + [next] and @latest == old @latest + 1
  claim if result is some(pair) {
    pair.second == next.record and any each in old @seen { each.record == pair.first }
  }

  @latest += 1
  @seen = proof_only(@seen + [next])
  earlier = try @sample.offer(next.record, next.hash(@sample.fields))
  if not @targets.any(target => differ_on(earlier.value, next.record.value, target)) { return none }
  @targets.retain(target => not differ_on(earlier.value, next.record.value, target))
  Pair { first: earlier, second: next.record }
}

// Gives up on the records that come before this number and haven't been checked.
pub fn Watch.skip_to(edit self, number: Size) {
  require number > @latest, @unseen is none

  claim @seen == old @seen and @latest == number - 1

  if number == @latest + 1 { return }
  @unseen = Span { first: @latest + 1, last: number - 1 }
  @latest = number - 1
}

// Returns the evidence for each target that's left.
pub fn Watch.evidence(self) -> Evidence {
  claim result.accounts_for(@latest)
  claim (result.status is :confirmed) == @has_missed_nothing()

  status: Status = if @sample.left_out == 0 and @unseen is none {
    :confirmed
  } else {
    :unconfirmed(Missed { unsampled: @sample.left_out, unseen: @unseen })
  }

  Evidence { status, checked: @sample.covered, repeats: @sample.covered - @sample.value_count() }
}

pub spec fn Watch.is_from(self, feed: [Record], seed: u64) -> Bool {
  every each in @seen { each.is_from(feed, seed) }
}

pub spec fn Watch.has_missed_nothing(self) -> Bool { @sample.left_out == 0 and @unseen is none }

// Whether each of this many records is counted once, as either checked or missed, and the status
// is confirmed exactly when none was missed.
pub spec fn Evidence.accounts_for(self, record_count: Int) -> Bool {
  :unconfirmed(missed) = @status else return @checked == record_count
  unseen = if missed.unseen is some(span) { span.last - span.first + 1 } else { 0 }
  @checked < record_count and @checked + missed.unsampled + unseen == record_count
}

pub proof fn what_is_confirmed_holds(watch: Watch, target: Target, feed: [Record], seed: u64) {
  require watch.has_missed_nothing(), watch.targets.has(target)
  require watch.is_from(feed, seed), watch.latest == feed.size

  claim Candidate { fields: watch.fields(), target }.holds_in(feed)

  prove every i in 0..feed.size {
    every j in 0..feed.size {
      if same_in(feed[i], feed[j], watch.fields()) { same_target(feed[i], feed[j], target) }
    }
  } by {
    if same_in(feed[i], feed[j], watch.fields()) {
      same_values_have_one_hash(watch.seen[i], watch.seen[j], watch.fields())
    }
  }
}
