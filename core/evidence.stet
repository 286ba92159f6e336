// How much of the feed a candidate was checked against, whether by a watch or by a question.

import ./records { Candidate, Record }

// The records with these numbers, including both ends.
pub data Span { first: Size, last: Size }

// The records that a candidate wasn't checked against.
pub data Missed {
  // How many had a value that its sample has no room for.
  unsampled: Size,
  // Those that went by before it was being watched, and weren't kept.
  unseen: Span?,
}

pub type Status = confirmed | unconfirmed(Missed)

pub data Evidence {
  status: Status,
  // How many records are known to agree with the candidate and with each other.
  checked: Size,
  // How many of those repeat the values that an earlier one has in the candidate's fields. Only a
  // repeat puts a dependency to the test, so one with few of them may hold by chance.
  repeats: Size,
}

// Counts each of the records that wasn't missed as checked. Those have this many different values.
pub fn Evidence.of(record_count: Size, missed: Missed, value_count: Size) -> Evidence {
  unseen_count = if missed.unseen is some(span) { span.last - span.first + 1 } else { 0 }
  checked = record_count - missed.unsampled - unseen_count
  status: Status = if checked == record_count { :confirmed } else { :unconfirmed(missed) }
  Evidence { status, checked, repeats: checked - value_count }
}

pub spec fn Evidence.unseen(self) -> Span? {
  if @status is :unconfirmed(missed) { missed.unseen } else { none }
}

// Whether each of this many records is counted once, as either checked or missed, and the status
// is confirmed exactly when none was missed.
pub spec fn Evidence.accounts_for(self, record_count: Int) -> Bool {
  :unconfirmed(missed) = @status else return @checked == record_count
  @checked < record_count
    and @checked + missed.unsampled + size_of(missed.unseen) == record_count
    and if missed.unseen is some(span) { 1 <= span.first <= span.last <= record_count }
}

// Whether any unseen records start just after this many, and stop before the last of the feed.
pub spec fn Evidence.saw_ends(self, opening_size: Int, record_count: Int) -> Bool {
  if @unseen() is some(span) { span.first == opening_size + 1 and span.last < record_count }
}

// The feed without the records that the evidence names as unseen.
pub spec fn Evidence.watched(self, feed: [Record]) -> [Record] {
  if @unseen() is some(span) and 1 <= span.first <= span.last <= feed.size {
    feed[..span.first - 1] + feed[span.last..]
  } else {
    feed
  }
}

// Whether, among the watched records, at least as many as were checked are in no pair that breaks
// the candidate.
pub spec fn supports(evidence: Evidence, candidate: Candidate, feed: [Record]) -> Bool {
  watched = evidence.watched(feed)
  evidence.checked <= watched.count(record => candidate.holds_for(record, watched))
}

pub spec fn size_of(span: Span?) -> Int {
  if span is some(it) { it.last - it.first + 1 } else { 0 }
}
