// Checks a candidate that the user asked about, from the first record on. It goes by the values
// themselves and not by their hashes, so up to its limit it misses nothing.

import bytes
import ./records { Candidate, Field, Pair, Positive, Record, agree_on }
import ./tally { Tally }
import ./watch { Evidence, Missed, Status }

// The fewest records that would have to be removed for a rule to hold.
pub data Exceptions {
  count: Positive,
  // Whether the question went past its limit, so that there may be more.
  is_lower_bound: Bool,
  // How many records there are in all.
  record_count: Size,
}

pub type Question {
  tally: Tally,
  // The first record with each of the tally's values in the candidate's fields. They're packed,
  // since they take most of the memory, and they aren't needed once there's a pair.
  firsts: List<List<u8>> = [],
  // The records that rejected the candidate.
  pub readonly pair: Pair? = none,
}

pub fn Question.new(take candidate: Candidate, limit: Positive) -> Question {
  Question { tally: Tally.new(candidate, limit) }
}

pub fn Question.candidate(self) -> read Candidate { @tally.candidate }

// Checks the next record. If that's the one to reject the candidate, it returns the pair.
pub fn Question.check(edit self, next: Frozen<Record>) -> Pair? {
  sighting = @tally.add(next.value)
  if @pair is not none { return none }
  match sighting {
    :first => @firsts.push(pack(next.value))
    :clash => @reject(Pair {
      first: Frozen.of(first_like(next.value, @candidate().fields, @firsts)),
      second: next,
    })
    :repeat | :no_room => {}
  }

  @pair
}

// A question is only rejected once, so this search is cheaper than keeping an index.
fn first_like(record: Record, fields: [Field], firsts: [List<u8>]) -> Record {
  for packed in firsts {
    first = unpack(packed)
    if agree_on(first, record, fields) { return first }
  }

  panic("each of the tally's values has a first record")
}

fn pack(record: Record) -> List<u8> {
  var packed = bytes.encode((record.number, record.values))
  packed.shrink_to_fit()
  packed
}

fn unpack(packed: [u8]) -> Record {
  (number, values) = bytes.try_decode<(Size, List<Text>)>(packed) else panic("it was packed here")
  Record { number, values }
}

// Takes a pair that was found elsewhere. Past its limit, a question may have missed it.
pub fn Question.consider(edit self, pair: Pair) {
  if @pair is none and pair.disproves(@candidate()) { @reject(pair) }
}

fn Question.reject(edit self, take pair: Pair) {
  @pair = pair
  @firsts = []
}

// Returns the evidence for a candidate that hasn't been rejected.
pub fn Question.evidence(self) -> Evidence {
  require @pair is none

  status: Status = if @tally.left_out == 0 {
    :confirmed
  } else {
    :unconfirmed(Missed { unsampled: @tally.left_out, unseen: none })
  }

  checked = @tally.record_count - @tally.left_out
  Evidence { status, checked, repeats: checked - @firsts.size }
}

// Returns the exceptions to a candidate that has been rejected.
pub fn Question.exceptions(self) -> Exceptions {
  require @pair is not none

  Exceptions {
    // The pair shows that there's one, even if the tally had no room for its records.
    count: max(@tally.exceptions, 1),
    is_lower_bound: @tally.left_out > 0,
    record_count: @tally.record_count,
  }
}
