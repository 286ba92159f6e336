// Checks records against all that one set of fields might decide. Those candidates would each
// choose the same values, so they share one sample.

import ./hashing { HashedRecord }
import ./records { Field, Pair, Record, Target, differ_on }
import ./sample { Sample }

// The records with these numbers, including both ends.
pub data Span { first: Size, last: Size }

// The records that a candidate wasn't checked against.
pub data Missed {
  // How many had a value that its sample has no room for.
  unsampled: Size,
  // Those that went by before it was being watched, and weren't kept.
  unseen: Span?,
}

pub type Status = confirmed | unconfirmed(Missed)

pub data Evidence {
  status: Status,
  // How many records are known to agree with the candidate and with each other.
  checked: Size,
  // How many of those repeat the values that an earlier one has in the candidate's fields. Only a
  // repeat puts a dependency to the test, so one with few of them may hold by chance.
  repeats: Size,
}

pub type Watch {
  sample: Sample,
  // The targets that this watch has seen nothing against.
  pub readonly targets: List<Target>,
  // The number of the last record that was checked or skipped.
  pub readonly latest: Size = 0,
  unseen: Span? = none,
  pub readonly seen: ProofOnly<List<HashedRecord>> = proof_only([]),
}
  claim every hash: u64 {
    if @sample.first_with(hash) is some(first) {
      any each in @seen { each.record.value == first }
    }
  }

pub fn Watch.new(take fields: List<Field>, take targets: List<Target>, capacity: Size) -> Watch {
  claim result.seen.is_empty() and result.latest == 0

  Watch { sample: Sample.new(fields, capacity), targets }
}

pub fn Watch.fields(self) -> [Field] { @sample.fields }

// Checks the next record. If that and an earlier one disprove any of the targets, it drops those
// targets and returns the two records.
pub fn Watch.check(edit self, next: HashedRecord) -> Pair? {
  require next.record.number == @latest + 1

  claim @seen == old @seen + [next] and @latest == old @latest + 1
  claim if result is some(pair) {
    pair.second == next.record and any each in old @seen { each.record == pair.first }
  }

  @latest += 1
  @seen = proof_only(@seen + [next])
  earlier = try @sample.offer(next.record, next.hash(@sample.fields))
  if not @targets.any(target => differ_on(earlier.value, next.record.value, target)) { return none }
  @targets.retain(target => not differ_on(earlier.value, next.record.value, target))
  Pair { first: earlier, second: next.record }
}

// Gives up on the records that come before this number and haven't been checked.
pub fn Watch.skip_to(edit self, number: Size) {
  require number > @latest, @unseen is none

  if number == @latest + 1 { return }
  @unseen = Span { first: @latest + 1, last: number - 1 }
  @latest = number - 1
}

// Returns the evidence for each target that's left.
pub fn Watch.evidence(self) -> Evidence {
  status: Status = if @sample.left_out == 0 and @unseen is none {
    :confirmed
  } else {
    :unconfirmed(Missed { unsampled: @sample.left_out, unseen: @unseen })
  }

  Evidence { status, checked: @sample.covered, repeats: @sample.covered - @sample.value_count() }
}

pub spec fn Watch.is_from(self, feed: [Record]) -> Bool {
  every each in @seen { each.record.value.is_from(feed) }
}
