// Passes each record and each question to the watches, the questions and the search, in order.
//
// A rule is rejected by the first pair to reach it, so this order decides which pair a user sees.
// For each record:
// 1. The questions check it, and then the watches do. Each gives the search any pair that it finds.
// 2. Those pairs are spread: first to the watches, and then to the questions. So a question that
//    can find its own pair has that one.
// 3. It's paired with the record before it, for the watches and then the questions to consider.
// 4. That pair is spread in the same way.
// A new question catches up by itself and gives the search any pair that it found. Then it's shown
// the search's pairs from the earliest on, and what's new is spread in the same way.

part late_questions, survivors, proofs/tracker

import ./evidence { Evidence, supports }
import ./hashing { HashedRecord }
import ./opening { Opening }
import ./options { Options }
import ./question { Question }
import ./question_list { QuestionList, are_same_questions }
import ./records { Candidate, Field, Pair, Positive, Record }
import ./search { Search, search_is_bounded, set_count }
import ./watch { evidence_is_true }
import ./watch_list { WatchList, watches_are_bounded, watches_have_compared }

pub type Tracker {
  pub readonly options: Options,
  pub readonly record_count: Size = 0,
  pub readonly search: Search,
  watches: WatchList,
  pub readonly questions: QuestionList = QuestionList.new(),
  // The first records. Most candidates fail early, so their successors can catch up on them all.
  // So can a question that's asked early.
  opening: Opening,
  // The last record, to compare the next one with.
  latest: HashedRecord? = none,
  // Every record so far, for the claims to speak of. It takes no memory.
  pub readonly feed: ProofOnly<List<Record>> = proof_only([]),
}
  claim @feed.size == @record_count and every at, record in @feed { record.number == at + 1 }
  claim @search.is_complete() and @search.is_from(@feed) and @watches.options == @options
  claim @watches.has_checked(@feed) and @watches.has_reported_to(@search)
  claim @search.max_set_size == @options.max_set_size and @questions.spare_pairs(@search) <= 0
  claim @questions.has_checked(@feed) and @questions.has_reported_to(@search)
  claim @opening.records.size == min(@record_count, @options.sample_size)
  claim every kept in @opening.records { kept.value.is_from(@feed, @options.seed) }

pub fn Tracker.new(field_count: Size, options: Options) -> Tracker {
  claim result.feed.is_empty() and result.is_between_calls() and result.questions.items.is_empty()
  claim result.options == options and result.search.field_count == field_count

  search = Search.new(field_count, options.max_set_size)
  watches = WatchList.new(search, options)
  Tracker { options, search, watches, opening: Opening.new(field_count) }
}

// Checks a candidate in full, from the first record on, unless it has been asked about already. If
// that needs records which are gone, it changes nothing and returns false.
pub fn Tracker.ask(edit self, candidate: Candidate, limit: Positive) -> Bool {
  proved require @is_between_calls()

  spec is_new = every question in old @questions.items { question.candidate() != candidate }

  claim @is_between_calls() and @feed == old @feed and @options == old @options
  claim @search.field_count == old @search.field_count
  claim if not is_new or @feed.size <= @options.sample_size { result }
  claim if is_new and result {
    @questions.items.size == old @questions.items.size + 1
  } else {
    identical(self, old self)
  }

  claim every at, question in @questions.items {
    if at < old @questions.items.size {
      question.has_come_from((old @questions.items)[at])
    } else {
      question.candidate() == candidate and question.limit() == limit
    }
  }

  if @questions.about(candidate) is not none { return true }
  question = @caught_up_question(candidate, limit) else return false
  @admit(question)
  true
}

// Adds a question that has caught up with the feed, and lets it and the rest share their pairs.
fn Tracker.admit(edit self, take question: Question) {
  proved require @is_between_calls() and question.feed() == @feed
  proved require has_compared_all_for(question, @feed) or @search.is_disproved(question.candidate())
  proved require every each in @questions.items { each.candidate() != question.candidate() }

  claim @is_between_calls() and @feed == old @feed and @options == old @options
  claim @search.field_count == old @search.field_count
  claim are_same_questions(@questions.items, old @questions.items + [old question])

  @questions.add(question, edit @search, @feed)
  if @latest is some(newest) { @spread_pairs(newest) }
}

// Takes the next record, which has one value for each field.
pub fn Tracker.add(edit self, take values: List<Text>) {
  proved require @is_between_calls()

  claim @is_between_calls()
    and @options == old @options
    and @search.field_count == old @search.field_count
  claim @feed.size == old @feed.size + 1 and (old @feed).is_prefix_of(@feed)
  claim @feed[@feed.size - 1].values == old values
  claim are_same_questions(@questions.items, old @questions.items)

  @record_count += 1
  newest = HashedRecord.new(Record { number: @record_count, values }, @options.seed)
  @feed = proof_only(@feed + [newest.record.value])
  if @opening.records.size < @options.sample_size { @opening.push(newest) }

  @questions.check(newest.record, edit @search, @feed)
  @watches.check(newest, edit @search, @feed)
  @spread_pairs(newest)

  if @latest.take() is some(previous) { @compare_neighbors(previous, newest) }
  @latest = newest
  proof comparing_carries_on(old self, self)
}

// Rejects whatever two records in a row disprove, though no sample or question had room for them.
fn Tracker.compare_neighbors(edit self, previous: HashedRecord, newest: HashedRecord) {
  proved require previous.is_from(@feed, @options.seed) and @ends_with(newest)
  proved require @has_spread_pairs()

  claim @has_spread_pairs() and @has_only_learned(old self)
  claim @has_compared(previous.record.value, newest.record.value)

  may_break_watch = @watches.may_have_missed(previous, newest)
  proof if not may_break_watch {
    watches_have_compared(@watches, @search, previous, newest, @feed)
  }

  if not may_break_watch and @questions.items.is_empty() { return }

  pair = Pair { first: previous.record, second: newest.record }
  if may_break_watch { @watches.consider(pair, edit @search, @feed) }
  @questions.consider(pair, edit @search, @feed)
  @spread_pairs(newest)
}

// Brings the watches and the questions into line with the pairs that the search has been given. The
// watches go first, since a new one may find more pairs as it catches up.
fn Tracker.spread_pairs(edit self, newest: HashedRecord) {
  proved require @ends_with(newest)

  claim @has_spread_pairs() and @has_only_learned(old self)

  @watches.follow(edit @search, @opening, newest, @feed)
  @questions.follow(@search, @feed)
}

// Returns a known pair that disproves the candidate. If it was asked about, that's its question's.
pub fn Tracker.counterexample(self, candidate: Candidate) -> Pair? {
  proved require @is_between_calls()

  claim if result is some(pair) { @search.pairs.has(pair) and pair.breaks(candidate) }
  claim (result is not none) == @search.is_disproved(candidate)

  if @questions.about(candidate) is some(question) { return question.pair }

  @search.counterexample(candidate)
}

// Whether it has done all that the records and the questions so far call for.
pub spec fn Tracker.is_between_calls(self) -> Bool {
  @has_spread_pairs()
    and @has_compared_all()
    and if @latest is some(last) { @ends_with(last) } else { @record_count == 0 }
}

spec fn Tracker.ends_with(self, record: HashedRecord) -> Bool {
  record.is_from(@feed, @options.seed) and record.record.number == @record_count
}

// Whether each candidate and question that any two records in a row break has been rejected.
spec fn Tracker.has_compared_all(self) -> Bool {
  (every at in 1..@feed.size { @search.has_rejected_all(@feed[at - 1], @feed[at]) })
    and every question in @questions.items { has_compared_all_for(question, @feed) }
}

spec fn Tracker.has_compared(self, a: Record, b: Record) -> Bool {
  @search.has_rejected_all(a, b) and every question in @questions.items {
    question.pair is not none or not question.candidate().is_broken_by(a, b)
  }
}

spec fn Tracker.has_spread_pairs(self) -> Bool {
  @watches.has_followed(@search) and @questions.has_followed(@search)
}

// Whether this is the same tracker later on, with no record or question added.
spec fn Tracker.has_only_learned(self, earlier: Tracker) -> Bool {
  @feed == earlier.feed
    and @options == earlier.options
    and @latest == earlier.latest
    and @search.has_grown_from(earlier.search)
    and are_same_questions(@questions.items, earlier.questions.items)
}

// Whether the question is rejected if any two records in a row break it.
spec fn has_compared_all_for(question: Question, feed: [Record]) -> Bool {
  question.pair is not none or question.candidate().holds_between_neighbors(feed)
}

// All that a tracker keeps, apart from its questions. A record is counted again for each place that
// shares it.
pub spec data Held {
  opening_records: Int,
  latest_records: Int,
  samples: Int,
  sampled_records: Int,
  // The records whose repeats the teams are counting.
  twins: Int,
  rejections: Int,
  paired_records: Int,
}

pub spec fn Tracker.held(self) -> Held {
  Held {
    opening_records: @opening.records.size,
    latest_records: Int(@latest is not none),
    samples: @watches.items.size,
    sampled_records: @watches.items.sum(watch => watch.records_held()),
    twins: @watches.twins_held(),
    rejections: @search.rejected.size,
    paired_records: 2 * @search.pairs.size,
  }
}
