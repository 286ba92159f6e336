// Checks a candidate that the user asked about, from the first record on. It goes by the values
// themselves and not by their hashes, so up to its limit it misses nothing.

import ./records { Candidate, Pair, Positive, Record, differ_on, values_in }
import ./tally { Tally }
import ./watch { Evidence, Missed, Status }

// The fewest records that would have to be removed for a rule to hold.
pub data Exceptions {
  count: Positive,
  // Whether the question went past its limit, so that there may be more.
  is_lower_bound: Bool,
  // How many records there are in all.
  record_count: Size,
}

pub type Question {
  tally: Tally,
  // The first record with each of the tally's values in the candidate's fields. These take most of
  // the memory, and aren't needed once there's a pair.
  firsts: Map<List<Text>, Frozen<Record>> = Map(),
  // The records that rejected the candidate.
  pub readonly pair: Pair? = none,
}

pub fn Question.new(take candidate: Candidate, limit: Positive) -> Question {
  Question { tally: Tally.new(candidate, limit) }
}

pub fn Question.candidate(self) -> read Candidate { @tally.candidate }

// Checks the next record. If that's the one to reject the candidate, it returns the pair.
pub fn Question.check(edit self, next: Frozen<Record>) -> Pair? {
  had_room = @tally.add(next.value)
  if @pair is not none { return none }

  values = values_in(next.value, @candidate().fields)
  first = @firsts.get(values) else {
    if had_room { @firsts[values] = next }
    return none
  }

  if not differ_on(first.value, next.value, @candidate().target) { return none }
  @reject(Pair { first, second: next })
  @pair
}

// Takes a pair that was found elsewhere. Past its limit, a question may have missed it.
pub fn Question.consider(edit self, pair: Pair) {
  if @pair is none and pair.disproves(@candidate()) { @reject(pair) }
}

fn Question.reject(edit self, take pair: Pair) {
  @pair = pair
  @firsts = Map()
}

// Returns the evidence for a candidate that hasn't been rejected.
pub fn Question.evidence(self) -> Evidence {
  require @pair is none

  status: Status = if @tally.left_out == 0 {
    :confirmed
  } else {
    :unconfirmed(Missed { unsampled: @tally.left_out, unseen: none })
  }

  checked = @tally.record_count - @tally.left_out
  Evidence { status, checked, repeats: checked - @firsts.size }
}

// Returns the exceptions to a candidate that has been rejected.
pub fn Question.exceptions(self) -> Exceptions {
  require @pair is not none

  Exceptions {
    // The pair shows that there's one, even if the tally had no room for its records.
    count: max(@tally.exceptions, 1),
    is_lower_bound: @tally.left_out > 0,
    record_count: @tally.record_count,
  }
}
