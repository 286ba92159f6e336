// Shows each record to the questions and the watches, passes what they find to the search, and
// starts and stops watches so that there's one for each set of fields with a standing candidate.

part proofs/tracker

import ./comparison { Comparison }
import ./evidence { Evidence, supports }
import ./hashing { HashedRecord }
import ./opening { Digest, Opening }
import ./options { Options }
import ./question { Question }
import ./question_list { QuestionList, are_same_questions }
import ./records { Candidate, Field, Pair, Positive, Record, differ_on }
import ./search { Search, search_is_bounded, set_count, what_is_broken_is_rejected }
import ./teams { Teams, teams_are_bounded }
import ./watch { Scope, Watch, evidence_is_true, groups_are_true, none_was_missed }

pub data Survivor { candidate: Candidate, evidence: Evidence }

pub type Tracker {
  pub readonly options: Options,
  pub readonly record_count: Size = 0,
  pub readonly search: Search,
  watches: List<Watch>,
  teams: Teams = Teams.new(),
  pub readonly questions: QuestionList = QuestionList.new(),
  // The first records. Most candidates fail early, so their successors can catch up on them all.
  // So can a question that's asked early.
  opening: Opening,
  // The last record, to compare the next one with.
  latest: HashedRecord? = none,
  // Every record so far, for the claims to speak of. It takes no memory.
  pub readonly feed: ProofOnly<List<Record>> = proof_only([]),
}
  claim @feed.size == @record_count and every at, record in @feed { record.number == at + 1 }
  claim are_in_step(@watches, @search, @feed, @options)
  claim @teams.are_of(@watches) and @teams.keep_to(@options.sample_size, @feed, @options.seed)
  claim @search.max_set_size == @options.max_set_size and @questions.spare_pairs(@search) <= 0
  claim @questions.has_checked(@feed) and @questions.has_reported_to(@search)
  claim @opening.records.size == min(@record_count, @options.sample_size)
  claim every kept in @opening.records { kept.value.is_from(@feed, @options.seed) }

pub fn Tracker.new(field_count: Size, options: Options) -> Tracker {
  claim result.feed.is_empty() and result.is_settled() and result.questions.items.is_empty()
  claim result.options == options and result.search.field_count == field_count

  search = Search.new(field_count, options.max_set_size)
  watches = search.standing.map((fields, _) => new_watch(search, fields, options))
  Tracker { options, search, watches, opening: Opening.new(field_count) }
}

fn new_watch(search: Search, fields: [Field], options: Options) -> Watch {
  proved require search.is_complete()

  claim result.fields() == fields
    and keeps_up(result, search)
    and is_within_limits(result, search, options)
  claim result.seen.is_empty() and result.latest == 0 and result.unseen is none
  claim result.passed.is_empty()

  Watch.new(fields, search.possible_targets(fields), options.sample_size)
}

// Checks a candidate in full, from the first record on, unless it has been asked about already. If
// that needs records which are gone, it changes nothing and returns false.
pub fn Tracker.ask(edit self, candidate: Candidate, limit: Positive) -> ignorable Bool {
  proved require @is_settled()

  spec is_new = every question in old @questions.items { question.candidate() != candidate }

  claim @is_settled() and @feed == old @feed and @options == old @options
  claim @search.field_count == old @search.field_count
  claim if not is_new or @feed.size <= @options.sample_size { result }
  claim if is_new and result {
    @questions.items.size == old @questions.items.size + 1
  } else {
    identical(self, old self)
  }

  claim every at, question in @questions.items {
    if at < old @questions.items.size {
      question.has_come_from((old @questions.items)[at])
    } else {
      question.candidate() == candidate and question.limit() == limit
    }
  }

  if @questions.about(candidate) is not none { return true }
  question = @caught_up(candidate, limit) else return false
  @admit(question)
  true
}

// Returns a new question that has taken in the whole feed, if what's still at hand allows that.
fn Tracker.caught_up(self, candidate: Candidate, limit: Positive) -> Question? {
  proved require @is_settled()

  claim if @feed.size <= @options.sample_size { result is not none }
  claim if result is some(question) {
    question.candidate() == candidate
      and question.limit() == limit
      and question.feed() == @feed
      and (question.pair is none or @has_every_record())
      and (has_compared(question, @feed) or @search.is_disproved(candidate))
  }

  // The sample comes first, since it's far quicker than going over every record.
  if @question_from_sample(candidate, limit) is some(question) { return question }
  if not @has_every_record() { return none }

  var question = Question.new(candidate, limit)
  for at in 0..@record_count {
    invariant question.feed() == @feed[..at]

    _ = question.check(Frozen.of(@recall(at)))
  }

  // Past its limit it may have missed a pair. One that's known already is left to `admit`.
  if question.pair is none
      and question.evidence().status is :unconfirmed(_)
      and @search.counterexample(candidate) is none
      and @first_neighbors_against(candidate) is some(pair) {
    question.consider(pair)
  }

  question
}

// A sample that confirms the candidate has all that a question would have remembered.
fn Tracker.question_from_sample(self, candidate: Candidate, limit: Positive) -> Question? {
  proved require @is_settled()

  claim if result is some(question) {
    question.candidate() == candidate
      and question.limit() == limit
      and question.feed() == @feed
      and question.pair is none
      and candidate.holds_in(@feed)
  }

  standing = try @search.standing.get(candidate.fields)
  if not standing.has(candidate.target) { return none }
  at = @watches.find_where(each => each.fields() == candidate.fields)
    else panic("each standing candidate has a watch")

  if @watches[at].has_missed_any() { return none }
  watch = @watches[at].counted(@teams.repeats_for(at))
  groups = watch.groups()

  // With no repeats, the feed fits in the opening and the sample would save nothing.
  if groups.size >= @record_count { return none }
  proof groups_are_true(watch, groups, candidate.target, @feed, @options.seed)
  Question.of_groups(candidate, limit, groups, @record_count, @feed)
}

// Returns the first two records in a row that disprove the candidate.
fn Tracker.first_neighbors_against(self, candidate: Candidate) -> Pair? {
  proved require @has_every_record()

  claim if result is some(pair) {
    pair.is_from(@feed) and pair.breaks(candidate)
  } else {
    candidate.holds_between_neighbors(@feed)
  }

  for at in 1..@record_count {
    pair = Pair { first: Frozen.of(@recall(at - 1)), second: Frozen.of(@recall(at)) }
    if pair.disproves(candidate) { return pair }
  }

  none
}

fn Tracker.has_every_record(self) -> Bool {
  @opening.records.size == @record_count
    or @questions.items.any(question => question.has_every_record())
}

// Returns the record at this position in the feed.
fn Tracker.recall(self, at: Size) -> Record {
  proved require @has_every_record() and at < @record_count

  claim result == @feed[at]

  if at < @opening.records.size { return @opening.records[at].record.value }
  holder = @questions.items.first_where(question => question.has_every_record())
    else panic("a question has the records that came after the opening")

  holder.recall(at)
}

// Adds a question that has caught up with the feed, and lets it and the rest share their pairs.
fn Tracker.admit(edit self, take question: Question) {
  proved require @is_settled() and question.feed() == @feed
  proved require question.pair is none or @has_every_record()
  proved require has_compared(question, @feed) or @search.is_disproved(question.candidate())
  proved require every each in @questions.items { each.candidate() != question.candidate() }

  claim @is_settled() and @feed == old @feed and @options == old @options
  claim @search.field_count == old @search.field_count
  claim are_same_questions(@questions.items, old @questions.items + [old question])

  rejected_before = @search.rejected.size
  @questions.add(question, edit @search, @feed)
  if @search.rejected.size > rejected_before {
    @update_watches(HashedRecord.new(@recall(@record_count - 1), @options.seed))
  }

  @questions.follow(@search, @feed)
}

// Takes the next record, which has one value for each field.
pub fn Tracker.add(edit self, take values: List<Text>) {
  proved require @is_settled()

  claim @is_settled()
    and @options == old @options
    and @search.field_count == old @search.field_count
  claim @feed.size == old @feed.size + 1 and (old @feed).is_prefix_of(@feed)
  claim @feed[@feed.size - 1].values == old values
  claim are_same_questions(@questions.items, old @questions.items)

  @record_count += 1
  newest = HashedRecord.new(Record { number: @record_count, values }, @options.seed)
  @feed = proof_only(@feed + [newest.record.value])
  if @opening.records.size < @options.sample_size { @opening.push(newest) }

  rejected_before = @search.rejected.size
  @questions.check(newest.record, edit @search, @feed)

  @teams.pass(edit @watches, newest, @options.sample_size, @options.seed, @feed)

  // A watch that drops a target has a new scope, and so belongs in another team.
  if show_watches(edit @watches, edit @search, newest, @feed) { @teams.disband(edit @watches) }
  if @search.rejected.size > rejected_before { @update_watches(newest) }

  // This comes late, so that a question which can find its own pair has that one.
  @questions.follow(@search, @feed)
  if @latest.take() is some(previous) { @compare(previous, newest) }
  @latest = newest
  proof comparing_carries_on(old self, self)
}

// Shows a record to each watch that hasn't passed over it, and returns whether any found a pair.
fn show_watches(
  edit watches: List<Watch>,
  edit search: Search,
  newest: HashedRecord,
  feed: ProofOnly<List<Record>>,
) -> Bool {
  proved require search.is_from(feed) and search.is_complete()
  proved require newest.record.value.is_from(feed) and newest.record.number == feed.size
  proved require every watch in watches {
    is_sound(watch, search, feed, newest.seed) and feed.size - 1 <= watch.latest <= feed.size
  }

  claim search.is_from(feed) and search.is_complete() and search.has_come_from(old search)
  claim watches.size == old watches.size and every at, watch in watches {
    has_looked(watch, (old watches)[at])
      and is_sound(watch, search, feed, newest.seed)
      and watch.latest == feed.size
  }

  var has_found_pair = false
  for at, edit watch in watches {
    invariant search.is_from(feed) and search.is_complete() and search.has_come_from(old search)
    invariant every i, each in watches {
      has_looked(each, (old watches)[i])
        and keeps_up(each, search)
        and each.is_from(feed, newest.seed)
        and each.latest == if i < at { feed.size } else { (old watches)[i].latest }
    }

    if watch.latest < newest.record.number and show(edit watch, edit search, newest, feed) {
      has_found_pair = true
    }
  }

  has_found_pair
}

// Rejects whatever two records in a row disprove, though no sample or question had room for them.
fn Tracker.compare(edit self, previous: HashedRecord, newest: HashedRecord) {
  proved require previous.is_from(@feed, @options.seed) and newest.is_from(@feed, @options.seed)
  proved require newest.record.number == @record_count and @is_consistent()

  claim @is_consistent() and @feed == old @feed and @options == old @options
  claim @search.has_grown_from(old @search)
    and are_same_questions(@questions.items, old @questions.items)
  claim @has_compared(previous.record.value, newest.record.value)

  may_break_watch = @watches.any(watch => watch.may_have_missed(previous, newest))
  spec neighbors = Pair { first: previous.record, second: newest.record }
  proof if not may_break_watch {
    prove every watch in @watches { withstands(watch, neighbors) } by {
      none_was_missed(watch, previous, newest, @feed, @options.seed)
    }
  }

  if not may_break_watch and @questions.items.is_empty() {
    proof watches_speak_for_search(@watches, @search, neighbors)
    return
  }

  rejected_before = @search.rejected.size
  pair = Pair { first: previous.record, second: newest.record }
  spec watched = @watches
  if may_break_watch and breaks_any(pair, @watches) {
    @teams.disband(edit @watches)
    @search.refute(pair)
    proof what_is_broken_is_rejected(@search, pair)
    show_pair(edit @watches, @search, pair)
  } else {
    proof watches_speak_for_search(@watches, @search, pair)
  }

  prove @watches.size == watched.size
  prove every at, watch in watched { @watches[at].fields() == watch.fields() }
  prove every fields, _ in old @search.standing { is_watched(fields, @watches) }
  @questions.consider(pair, edit @search, @feed)
  prove @search.has_grown_from(old @search)
  prove if @search.rejected.size == rejected_before { @has_right_watches() }
  if @search.rejected.size > rejected_before { @update_watches(newest) }
  @questions.follow(@search, @feed)
}

fn breaks_any(pair: Pair, watches: [Watch]) -> Bool {
  claim result or every watch in watches { withstands(watch, pair) }

  comparison = Comparison.new(pair)
  watches.any(watch => watch.is_broken_by(comparison))
}

// Has each watch drop the targets that the search has rejected by this pair.
fn show_pair(edit watches: List<Watch>, search: Search, pair: Pair) {
  proved require has_rejected_all(search, pair.first.value, pair.second.value)
  proved require every watch in watches { keeps_up(watch, search) }

  claim watches.size == old watches.size and every at, watch in watches {
    has_only_dropped(watch, (old watches)[at]) and keeps_up(watch, search)
  }

  for edit watch in watches {
    invariant every i, each in watches {
      has_only_dropped(each, (old watches)[i]) and keeps_up(each, search)
    }

    watch.consider(pair)
  }
}

// Shows a record to a watch, and passes what it finds to the search. It returns whether there was
// anything to pass.
fn show(
  edit watch: Watch,
  edit search: Search,
  record: HashedRecord,
  feed: ProofOnly<List<Record>>,
) -> ignorable Bool {
  proved require record.record.value.is_from(feed)
  proved require is_sound(watch, search, feed, record.seed)

  claim is_sound(watch, search, feed, record.seed) and search.has_come_from(old search)
  claim has_looked(watch, old watch) and watch.latest == (old watch).latest + 1

  pair = watch.check(record) else return false
  search.refute(pair)
  proof what_is_broken_is_rejected(search, pair)
  true
}

fn Tracker.update_watches(edit self, newest: HashedRecord) {
  proved require newest.is_from(@feed, @options.seed) and newest.record.number == @record_count

  claim @has_right_watches() and @has_come_from(old self)

  @teams.disband(edit @watches)

  // A new watch may reject more candidates as it catches up, and their successors need watches too.
  loop {
    decreases (@search.room_left(), Int(not are_all_watched(@watches, @search)))
    invariant @has_come_from(old self)

    spec before = @search
    @watches.retain(watch => @search.standing.has(watch.fields()))
    watched = Set.of(@watches.map(watch => copy watch.fields()))
    unwatched = @search.standing.keys().filter(fields => not watched.has(fields))
    if unwatched.is_empty() { return }
    prove before.standing.has(unwatched[0]) and not watched.has(unwatched[0])
    @start_watches(unwatched, newest)
    proof search_is_bounded(@search)
  }
}

fn Tracker.start_watches(edit self, unwatched: [List<Field>], newest: HashedRecord) {
  proved require newest.is_from(@feed, @options.seed) and newest.record.number == @record_count
  proved require @teams.are_disbanded() and unwatched.all_distinct(fields => fields)
  proved require every fields, _ in @search.standing {
    unwatched.has(fields) or is_watched(fields, @watches)
  }

  proved require every fields in unwatched { not is_watched(fields, @watches) }

  claim @has_come_from(old self)
  claim @search.rejected.size > old @search.rejected.size or are_all_watched(@watches, @search)

  // Sets that differ only in fields which the opening has one value for can share a digest.
  var digests = Map<List<Field>, Digest>()
  for at, fields in unwatched {
    invariant @has_come_from(old self)
    invariant @opening.has_digests(digests)
    invariant every i in at..unwatched.size { not is_watched(unwatched[i], @watches) }
    invariant if @search.rejected.size == old @search.rejected.size {
      every set, _ in @search.standing { unwatched[at..].has(set) or is_watched(set, @watches) }
    }

    @start_watch(fields, newest, edit digests)
  }
}

fn Tracker.start_watch(
  edit self,
  fields: [Field],
  newest: HashedRecord,
  edit digests: Map<List<Field>, Digest>,
) {
  proved require newest.is_from(@feed, @options.seed) and newest.record.number == @record_count
  proved require not is_watched(fields, @watches)
  proved require @teams.are_disbanded() and @opening.has_digests(digests)

  claim @has_come_from(old self) and @opening.has_digests(digests)
  claim every set: List<Field> {
    if set != fields { is_watched(set, @watches) == is_watched(set, old @watches) }
  }

  claim is_watched(fields, @watches) or not @search.standing.has(fields)

  try_newest(fields, edit @search, @opening, newest, @feed)
  if not @search.standing.has(fields) { return }

  var watch = new_watch(@search, fields, @options)
  digest: read Digest? = if watch.scope() is some(scope) {
    varying = @opening.varying(scope.fields)
    digests.get_or_insert_by(varying, () => @opening.digest(varying))
  } else {
    none
  }

  if catch_up(edit watch, edit @search, @opening.records, digest, newest, @feed) {
    @watches.push(watch)
  }
}

// Most new candidates fall to the record that brought them up, and then need no watch.
fn try_newest(
  fields: [Field],
  edit search: Search,
  opening: Opening,
  newest: HashedRecord,
  feed: ProofOnly<List<Record>>,
) {
  proved require search.is_complete() and search.is_from(feed) and newest.record.value.is_from(feed)
  proved require every kept in opening.records { kept.record.value.is_from(feed) }

  claim search.is_complete() and search.is_from(feed) and search.has_come_from(old search)

  targets = search.standing.get(fields) else return
  first = opening.first_like(newest, fields) else return
  if targets.any(target => differ_on(first.value, newest.record.value, target)) {
    search.refute(Pair { first, second: newest.record })
  }
}

// Shows a new watch the records that are still at hand, apart from those that the digest has as
// repeats. It stops early and returns false if the watch has no standing candidate left.
fn catch_up(
  edit watch: Watch,
  edit search: Search,
  opening: [Frozen<HashedRecord>],
  digest: read Digest?,
  newest: HashedRecord,
  feed: ProofOnly<List<Record>>,
) -> Bool {
  proved require is_sound(watch, search, feed, newest.seed)
    and watch.latest == 0
    and watch.unseen is none
    and watch.passed.is_empty()
  proved require newest.record.value.is_from(feed) and newest.record.number == feed.size
  proved require every kept in opening { kept.value.is_from(feed, newest.seed) }
  proved require every at, kept in opening { kept.record.number == at + 1 }
  proved require if digest is some(it) { is_digest_for(watch, it, opening) }

  claim is_sound(watch, search, feed, newest.seed) and search.has_come_from(old search)
  claim watch.has_come_from(old watch)
  claim if result {
    watch.latest == feed.size and watch.passed.is_empty()
  } else {
    not search.standing.has(watch.fields())
  }

  claim if watch.unseen is some(span) {
    span.first == opening.size + 1 and span.last == feed.size - 1
  }

  for at, kept in opening {
    invariant is_sound(watch, search, feed, newest.seed) and search.has_come_from(old search)
    invariant watch.has_come_from(old watch) and watch.latest == at and watch.unseen is none
    invariant if digest is some(it) {
      watch.passed == it.twins[..at].filter_map(twin => twin)
    } else {
      watch.passed.is_empty()
    }

    if digest is some(it) and it.repeated.has(at) {
      watch.pass(kept.value, proof_only(it.twins[at] else kept.value), feed)
    } else if show(edit watch, edit search, kept.value, feed)
        and not search.standing.has(watch.fields()) {
      return false
    }
  }

  if digest is some(it) { watch.count(it.repeats) }

  if watch.latest < newest.record.number {
    watch.skip_to(newest.record.number)
    show(edit watch, edit search, newest, feed)
  }

  true
}

// Returns a known pair that disproves the candidate. If it was asked about, that's its question's.
pub fn Tracker.counterexample(self, candidate: Candidate) -> Pair? {
  proved require @is_settled()

  claim if result is some(pair) { @search.pairs.has(pair) and pair.breaks(candidate) }
  claim (result is not none) == @search.is_disproved(candidate)

  if @questions.about(candidate) is some(question) { return question.pair }

  @search.counterexample(candidate)
}

// Returns each standing candidate with its best evidence, in no particular order.
pub fn Tracker.survivors(self) -> List<Survivor> {
  proved require @is_settled()

  claim every survivor in result { survivor.is_honest(@feed) and @vouches_for(survivor) }
  claim every candidate: Candidate {
    if @search.stands(candidate) {
      any survivor in result { survivor.candidate == candidate }
    }
  }

  claim every survivor in result { @confirms_if_asked(survivor) }

  all_fields: List<Field> = List.filled_by(@search.field_count, field => field)
  prove every field in 0..@search.field_count {
    all_fields[field] == field and all_fields.has(field)
  }

  asked = @asked_survivors()
  @survivors_among(all_fields).map(survivor => best_of(survivor, asked))
}

// A question on the same candidate stands in for a watch, unless it was checked less.
fn best_of(survivor: Survivor, asked: [Survivor]) -> Survivor {
  same = asked.first_where(each => each.candidate == survivor.candidate) else return survivor
  if same.evidence.checked >= survivor.evidence.checked { same } else { survivor }
}

// Returns each question that hasn't been rejected, with its own evidence.
pub fn Tracker.asked_survivors(self) -> List<Survivor> {
  proved require @is_settled()

  claim every survivor in result { survivor.is_honest(@feed) and @vouches_for(survivor) }
  claim every survivor in result {
    any question in @questions.items { survivor.is_of(question) }
  }

  claim every question in @questions.items {
    if question.pair is none {
      any survivor in result { survivor.is_of(question) }
    }
  }

  @questions.items.filter_map(question => if question.pair is none {
    survivor_of(question)
  } else {
    none
  })
}

pub fn survivor_of(question: Question) -> Survivor {
  proved require question.pair is none

  claim result.is_of(question) and result.is_honest(question.feed())

  Survivor { candidate: question.candidate(), evidence: question.evidence() }
}

// Returns the standing candidates that have no fields but these, with their watches' evidence. On a
// wide feed that's far fewer than all of them.
pub fn Tracker.survivors_among(self, fields: [Field]) -> List<Survivor> {
  proved require @is_settled()

  claim every survivor in result { survivor.is_honest(@feed) and @vouches_for(survivor) }
  claim every survivor in result { @has_watch_for(survivor) }
  claim every candidate: Candidate {
    if @search.stands(candidate) and is_among(candidate.fields, fields) {
      any survivor in result { survivor.candidate == candidate }
    }
  }

  var found = List<Survivor>()
  for done, watch in @watches {
    invariant every candidate: Candidate {
      if @search.stands(candidate)
          and is_among(candidate.fields, fields)
          and any i in 0..done { @watches[i].fields() == candidate.fields } {
        any survivor in found { survivor.candidate == candidate }
      }
    }

    invariant every survivor in found {
      survivor.is_honest(@feed) and @vouches_for(survivor) and @has_watch_for(survivor)
    }

    if not watch.fields().all(field => fields.has(field)) { continue }
    standing = @search.standing[watch.fields()]
    evidence = watch.evidence(@teams.repeats_for(done))
    spec before = found
    for at, target in watch.targets {
      invariant before.is_prefix_of(found)
      invariant every survivor in found {
        survivor.is_honest(@feed) and @vouches_for(survivor) and @has_watch_for(survivor)
      }

      invariant every done_target in watch.targets[..at] {
        if standing.has(done_target) {
          any survivor in found {
            survivor.candidate.fields == watch.fields() and survivor.candidate.target == done_target
          }
        }
      }

      if not standing.has(target) { continue }
      candidate = Candidate { fields: watch.fields(), target }
      proof evidence_is_true(watch, evidence, target, @feed, @options.seed)
      proof survivor_holds_between_neighbors(self, candidate)
      found.push(Survivor { candidate, evidence })
    }
  }

  found
}

pub spec fn Survivor.is_honest(self, feed: [Record]) -> Bool {
  @evidence.accounts_for(feed.size)
    and supports(@evidence, @candidate, feed)
    and if @evidence.status is :confirmed { @candidate.holds_in(feed) }
}

pub spec fn Survivor.is_of(self, question: Question) -> Bool {
  @candidate == question.candidate()
    and question.has_evidence(@evidence)
    and (@evidence.status is :confirmed) == question.is_within_limit()
}

// Whether no known pair breaks the candidate, nor any two records in a row, and the evidence is a
// watch's or a question's.
pub spec fn Tracker.vouches_for(self, survivor: Survivor) -> Bool {
  not @search.is_disproved(survivor.candidate)
    and survivor.candidate.holds_between_neighbors(@feed)
    and survivor.evidence.saw_ends(@options.sample_size, @feed.size)
    and (@has_watch_for(survivor) or any question in @questions.items { survivor.is_of(question) })
}

// Whether the survivor is confirmed, if a question on its candidate is.
pub spec fn Tracker.confirms_if_asked(self, survivor: Survivor) -> Bool {
  every question in @questions.items {
    if question.candidate() == survivor.candidate
        and question.pair is none
        and question.is_within_limit() {
      survivor.evidence.status is :confirmed
    }
  }
}

// Whether the candidate stands, and the evidence is that of the watch on its fields.
pub spec fn Tracker.has_watch_for(self, survivor: Survivor) -> Bool {
  @search.stands(survivor.candidate) and any watch in @watches {
    watch.fields() == survivor.candidate.fields and watch.has_evidence(survivor.evidence)
  }
}

pub spec fn is_among(chosen: [Field], fields: [Field]) -> Bool {
  every field in chosen { fields.has(field) }
}

pub spec fn Tracker.is_settled(self) -> Bool {
  @is_consistent()
    and @has_compared_all()
    and if @latest is some(last) {
      last.is_from(@feed, @options.seed) and last.record.number == @record_count
    } else {
      @record_count == 0
    }
}

// Whether each candidate and question that any two records in a row break has been rejected.
spec fn Tracker.has_compared_all(self) -> Bool {
  (every at in 1..@feed.size { has_rejected_all(@search, @feed[at - 1], @feed[at]) })
    and every question in @questions.items { has_compared(question, @feed) }
}

spec fn Tracker.has_compared(self, a: Record, b: Record) -> Bool {
  has_rejected_all(@search, a, b) and every question in @questions.items {
    question.pair is not none or not question.candidate().is_broken_by(a, b)
  }
}

spec fn Tracker.is_consistent(self) -> Bool {
  @has_right_watches() and @questions.has_followed(@search)
}

// Whether the question is rejected if any two records in a row break it.
spec fn has_compared(question: Question, feed: [Record]) -> Bool {
  question.pair is not none or question.candidate().holds_between_neighbors(feed)
}

// Whether the search has rejected each of its candidates that these two records break.
spec fn has_rejected_all(search: Search, a: Record, b: Record) -> Bool {
  every candidate: Candidate {
    if search.answers_for(candidate) and candidate.is_broken_by(a, b) {
      search.rejected.has(candidate)
    }
  }
}

spec fn withstands(watch: Watch, pair: Pair) -> Bool {
  every target in watch.targets {
    not pair.breaks(Candidate { fields: watch.fields(), target })
  }
}

// Whether this is the same watch later on, which has neither skipped records nor passed over any.
spec fn has_looked(watch: Watch, earlier: Watch) -> Bool {
  watch.has_come_from(earlier) and watch.unseen == earlier.unseen and watch.passed == earlier.passed
}

spec fn has_only_dropped(watch: Watch, earlier: Watch) -> Bool {
  has_looked(watch, earlier) and watch.latest == earlier.latest and watch.seen == earlier.seen
}

// Whether each record that has a twin in the digest agrees with it on all that the watch looks at.
spec fn is_digest_for(watch: Watch, digest: Digest, opening: [Frozen<HashedRecord>]) -> Bool {
  any scope: Scope {
    watch.is_within(scope) and digest.is_of(opening, scope.fields)
  }
}

// Whether the sets of fields that have a watch are just those with a standing candidate.
spec fn Tracker.has_right_watches(self) -> Bool {
  (every watch in @watches { @search.standing.has(watch.fields()) })
    and are_all_watched(@watches, @search)
}

spec fn are_all_watched(watches: [Watch], search: Search) -> Bool {
  every fields, _ in search.standing { is_watched(fields, watches) }
}

spec fn is_watched(fields: [Field], watches: [Watch]) -> Bool {
  any watch in watches { watch.fields() == fields }
}

// Whether this is the same tracker later on, with no record added and its teams disbanded.
spec fn Tracker.has_come_from(self, earlier: Tracker) -> Bool {
  @feed == earlier.feed
    and @options == earlier.options
    and @search.has_come_from(earlier.search)
    and identical(@questions, earlier.questions)
    and identical(@opening, earlier.opening)
    and @latest == earlier.latest
    and @teams.are_disbanded()
}

// Whether the watch has only given up on targets that the search has rejected.
spec fn keeps_up(watch: Watch, search: Search) -> Bool {
  every candidate: Candidate {
    if candidate.fields == watch.fields() and search.answers_for(candidate) {
      watch.targets.has(candidate.target) or search.rejected.has(candidate)
    }
  }
}

spec fn is_sound(watch: Watch, search: Search, feed: [Record], seed: u64) -> Bool {
  watch.is_from(feed, seed)
    and search.is_from(feed)
    and search.is_complete()
    and keeps_up(watch, search)
}

// Whether each watch has a set of fields to itself, and has taken in the whole feed.
spec fn are_in_step(watches: [Watch], search: Search, feed: [Record], options: Options) -> Bool {
  search.is_from(feed)
    and search.is_complete()
    and watches.all_distinct(watch => watch.fields())
    and every watch in watches {
      watch.is_from(feed, options.seed)
        and watch.latest == feed.size
        and keeps_up(watch, search)
        and is_within_limits(watch, search, options)
    }
}

spec fn is_within_limits(watch: Watch, search: Search, options: Options) -> Bool {
  watch.capacity() == options.sample_size
    and watch.targets.size <= search.field_count + 1
    and if watch.unseen is some(span) {
      span.first == options.sample_size + 1 and span.last < watch.latest
    }
}

// How many records are kept, counting one again for each sample or pair that shares it.
pub spec fn Tracker.records_held(self) -> Int {
  @opening.records.size + @watches.sum(watch => watch.records_held()) + 2 * @search.pairs.size
}

// How many more are kept to pair later records with: the latest, and those that teams count for.
pub spec fn Tracker.twins_held(self) -> Int { Int(@latest is not none) + @teams.twins_held() }

pub spec fn Tracker.watch_count(self) -> Int { @watches.size }
