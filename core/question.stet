// Checks a candidate that the user asked about, from the first record on. It goes by the values
// themselves and not by their hashes, so up to its limit it misses nothing.

import bytes
import ./evidence { Evidence, Missed, supports }
import ./records {
  Candidate, Field, Group, Pair, Positive, Record, agree_on, are_groups_of, is_numbered, same_in,
}
import ./tally { Tally, count_is_fewest, count_within }

// The fewest records that would have to be removed for a rule to hold.
pub data Exceptions {
  count: Positive,
  // Whether the question went past its limit, so that there may be more.
  is_lower_bound: Bool,
  // How many records there are in all.
  record_count: Size,
}

pub type Question {
  tally: Tally,
  // The first record with each of the tally's values in the candidate's fields. They're packed,
  // since they take most of the memory, and they aren't needed once there's a pair.
  firsts: List<List<u8>> = [],
  // The records that rejected the candidate.
  pub readonly pair: Pair? = none,
}
  claim @firsts.size <= @tally.combination_count() and @firsts.size <= @tally.record_count
  claim if @firsts.size == @tally.record_count {
    every at, packed in @firsts { is_packed(packed, @tally.feed[at]) }
  }
  claim if @pair is some(pair) {
    pair.is_from(@tally.feed)
      and pair.breaks(@tally.candidate)
      and @firsts.is_empty()
      and if @tally.left_out == 0 { pair.is_first_to_break(@tally.candidate, @tally.feed) }
  }
  claim if @pair is none {
    every record in @tally.counted { @tally.candidate.holds_for(record, @tally.feed) }
  }
  claim every packed in @firsts {
    any record in @tally.counted {
      is_packed(packed, record) and record.is_first_in(@tally.candidate.fields, @tally.feed)
    }
  }

pub fn Question.new(take candidate: Candidate, limit: Positive) -> Question {
  claim result.candidate() == old candidate and result.limit() == limit
  claim result.feed().is_empty() and result.pair is none

  Question { tally: Tally.new(candidate, limit) }
}

// Starts partway through a feed that the candidate holds in, given all the groups of records that
// share values in its fields.
pub fn Question.of_groups(
  candidate: Candidate,
  limit: Positive,
  groups: [Group],
  record_count: Size,
  feed: ProofOnly<List<Record>>,
) -> Question {
  proved require groups.size < feed.size and feed.size == record_count and is_numbered(feed)
  proved require are_groups_of(groups, candidate.fields, feed) and candidate.holds_in(feed)

  claim result.candidate() == candidate and result.limit() == limit and result.feed() == feed
  claim result.pair is none

  Question {
    tally: Tally.of_groups(candidate, limit, groups, record_count, feed),
    firsts: groups.first_items(limit).map(group => pack(group.first.value)),
  }
}

pub fn Question.candidate(self) -> read Candidate { @tally.candidate }

// Checks the next record. If that's the one to reject the candidate, it returns the pair.
pub fn Question.check(edit self, next: Frozen<Record>) -> Pair? {
  proved require next.number == @feed().size + 1

  claim @has_come_from(old self) and @feed() == (old self).feed() + [next.value]
  claim if result is some(pair) { old @pair is none and @pair == pair } else { @pair == old @pair }

  sighting = @tally.add(next.value)
  if @pair is not none { return none }
  match sighting {
    :first => @firsts.push(pack(next.value))
    :clash => {
      first = first_with_values_of(next.value, @tally.candidate.fields, @firsts)
      @pair = Pair { first: Frozen.of(first), second: next }
      @firsts = []
    }
    :repeat | :no_room => {}
  }

  @pair
}

// A question is only rejected once, so this search is cheaper than keeping an index.
fn first_with_values_of(record: Record, fields: [Field], firsts: [List<u8>]) -> Record {
  claim same_in(result, record, fields) and any packed in firsts { unpacks_to(packed, result) }

  for packed in firsts {
    first = unpack(packed)
    if agree_on(first, record, fields) { return first }
  }

  panic("each of the tally's values has a first record")
}

fn pack(record: Record) -> List<u8> {
  claim is_packed(result, record)

  var packed = bytes.encode((record.number, record.values))
  packed.shrink_to_fit()
  packed
}

fn unpack(packed: [u8]) -> Record {
  claim unpacks_to(packed, result)

  (number, values) = bytes.try_decode<(Size, List<Text>)>(packed) else panic("it was packed here")
  Record { number, values }
}

// Whether each record was the first with its values, as they all are for a key that's confirmed.
pub fn Question.has_every_record(self) -> Bool { @firsts.size == @tally.record_count }

// Returns the record at this position in the feed.
pub fn Question.recall(self, at: Size) -> Record {
  proved require @has_every_record() and at < @feed().size

  claim result == @feed()[at]

  unpack(@firsts[at])
}

// Takes a pair that was found elsewhere. Past its limit, a question may have missed it. It returns
// whether that's the pair to reject the candidate.
pub fn Question.consider(edit self, pair: Pair) -> ignorable Bool {
  proved require pair.is_from(@feed())

  claim @has_come_from(old self) and @feed() == (old self).feed()
  claim result == (old @pair is none and pair.breaks(@candidate()))
  claim @pair == if result { pair } else { old @pair }

  if @pair is not none or not pair.disproves(@candidate()) { return false }
  @pair = pair
  @firsts = []
  true
}

// Returns the evidence for a candidate that hasn't been rejected.
pub fn Question.evidence(self) -> Evidence {
  proved require @pair is none

  claim @has_evidence(result) and result.accounts_for(@feed().size)
  claim supports(result, @candidate(), @feed()) by {
    count_within(
      @tally.counted,
      _ => true,
      @feed(),
      record => @candidate().holds_for(record, @feed()),
    )
  }

  claim if result.status is :confirmed { @candidate().holds_in(@feed()) }
  claim (result.status is :confirmed) == @is_within_limit()

  missed = Missed { unsampled: @tally.left_out, unseen: none }
  Evidence.of(@tally.record_count, missed, @firsts.size)
}

// Returns the exceptions to a candidate that has been rejected.
pub fn Question.exceptions(self) -> Exceptions {
  proved require @pair is not none

  claim result.record_count == @feed().size and result.is_lower_bound == not @is_within_limit()
  claim @candidate().needs_removing(result.count, @feed())
  claim if @is_within_limit() { @candidate().holds_after_removing(result.count, @feed()) }

  proof count_is_fewest(@tally)
  Exceptions {
    // The pair shows that there's one, even if the tally had no room for its records.
    count: max(@tally.exceptions, 1),
    is_lower_bound: @tally.left_out > 0,
    record_count: @tally.record_count,
  }
}

pub spec fn Question.feed(self) -> [Record] { @tally.feed }

pub spec fn Question.limit(self) -> Int { @tally.limit }

pub spec fn Question.is_within_limit(self) -> Bool {
  @candidate().combinations_in(@feed()) <= @limit()
}

pub spec fn Question.has_evidence(self, evidence: Evidence) -> Bool {
  @pair is none and evidence.checked == @tally.counted.size and evidence.unseen() is none
}

// Whether this is the same question later on.
pub spec fn Question.has_come_from(self, earlier: Question) -> Bool {
  @candidate() == earlier.candidate()
    and @limit() == earlier.limit()
    and if earlier.pair is not none { @pair == earlier.pair }
}

// How many entries it has, of packed records and of counts.
pub spec fn Question.entries_held(self) -> Int { @firsts.size + @tally.entries_held() }

spec fn is_packed(packed: [u8], record: Record) -> Bool {
  bytes.spells(packed, (record.number, record.values))
}

spec fn unpacks_to(packed: [u8], unpacked: Record) -> Bool {
  every record: Record {
    if is_packed(packed, record) { unpacked == record }
  }
}
