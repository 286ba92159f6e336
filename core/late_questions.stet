// Catches a new question up with the feed, from whatever the tracker still has of it.

part of tracker

// Returns a new question that has taken in the whole feed, if what's still at hand allows that.
fn Tracker.caught_up_question(self, candidate: Candidate, limit: Positive) -> Question? {
  proved require @is_between_calls()

  claim if @feed.size <= @options.sample_size { result is not none }
  claim if result is some(question) {
    question.candidate() == candidate
      and question.limit() == limit
      and question.feed() == @feed
      and (question.pair is none or @has_every_record())
      and (has_compared_all_for(question, @feed) or @search.is_disproved(candidate))
  }

  // The sample comes first, since it's far quicker than going over every record.
  if @question_from_sample(candidate, limit) is some(question) { return question }
  if not @has_every_record() { return none }

  var question = Question.new(candidate, limit)
  for at in 0..@record_count {
    invariant question.feed() == @feed[..at]

    _ = question.check(Frozen.of(@recall(at)))
  }

  // Past its limit it may have missed a pair. One that's known already is left to `admit`.
  if question.pair is none
      and question.evidence().status is :unconfirmed(_)
      and @search.counterexample(candidate) is none
      and @first_neighbors_against(candidate) is some(pair) {
    question.consider(pair)
  }

  question
}

// A sample that confirms the candidate has all that a question would have remembered.
fn Tracker.question_from_sample(self, candidate: Candidate, limit: Positive) -> Question? {
  proved require @is_between_calls()

  claim if result is some(question) {
    question.candidate() == candidate
      and question.limit() == limit
      and question.feed() == @feed
      and question.pair is none
      and candidate.holds_in(@feed)
  }

  groups = try @watches.groups_confirming(candidate, @search, @feed)

  // With no repeats, the feed fits in the opening and the sample would save nothing.
  if groups.size >= @record_count { return none }
  Question.of_groups(candidate, limit, groups, @record_count, @feed)
}

// Returns the first two records in a row that disprove the candidate.
fn Tracker.first_neighbors_against(self, candidate: Candidate) -> Pair? {
  proved require @has_every_record()

  claim if result is some(pair) {
    pair.is_from(@feed) and pair.breaks(candidate)
  } else {
    candidate.holds_between_neighbors(@feed)
  }

  for at in 1..@record_count {
    pair = Pair { first: Frozen.of(@recall(at - 1)), second: Frozen.of(@recall(at)) }
    if pair.disproves(candidate) { return pair }
  }

  none
}

fn Tracker.has_every_record(self) -> Bool {
  @opening.records.size == @record_count
    or @questions.items.any(question => question.has_every_record())
}

// Returns the record at this position in the feed.
fn Tracker.recall(self, at: Size) -> Record {
  proved require @has_every_record() and at < @record_count

  claim result == @feed[at]

  if at < @opening.records.size { return @opening.records[at].record.value }
  holder = @questions.items.first_where(question => question.has_every_record())
    else panic("a question has the records that came after the opening")

  holder.recall(at)
}
