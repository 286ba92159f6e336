// Keeps one watch for each set of fields that has a standing candidate. Each gives the search the
// pairs that it finds, and watches are then started and stopped to match what still stands.

part catch_up, proofs/watch_list

import ./comparison { Comparison }
import ./evidence { Evidence }
import ./hashing { HashedRecord }
import ./opening { Digest, Opening }
import ./options { Options }
import ./records { Candidate, Field, Group, Pair, Record, are_groups_of, differ_on }
import ./search { Search, search_is_bounded, what_is_broken_is_rejected }
import ./teams { Teams, teams_are_bounded }
import ./watch { Scope, Watch, groups_are_true, none_was_missed }

pub type WatchList {
  pub readonly options: Options,
  pub readonly items: List<Watch>,
  teams: Teams = Teams.new(),
  // How many rejections the search had when the watches were last made to match it.
  rejections_followed: Size = 0,
}
  claim @items.all_distinct(watch => watch.fields()) and @teams.are_of(@items)

pub fn WatchList.new(search: Search, options: Options) -> WatchList {
  proved require search.is_complete()

  claim result.options == options and result.has_checked([])
  claim result.has_reported_to(search) and result.has_followed(search)

  WatchList {
    options,
    items: search.standing.map((fields, _) => new_watch(search, fields, options)),
  }
}

fn new_watch(search: Search, fields: [Field], options: Options) -> Watch {
  proved require search.is_complete()

  claim result.fields() == fields and keeps_up(result, search) and is_within_limits(result, options)
  claim result.seen.is_empty() and result.latest == 0 and result.unseen is none
  claim result.uncounted.is_empty()

  Watch.new(fields, search.possible_targets(fields), options.sample_size)
}

// Has each watch check the next record, unless its team passes over that, and gives the search the
// pairs that they find.
pub fn WatchList.check(
  edit self,
  newest: HashedRecord,
  edit search: Search,
  feed: ProofOnly<List<Record>>,
) {
  proved require search.is_complete() and search.is_from(feed)
  proved require newest.is_from(feed, @options.seed) and newest.record.number == feed.size
  proved require @has_checked(feed[..feed.size - 1]) and @has_reported_to(search)

  claim search.is_complete() and search.is_from(feed) and search.has_come_from(old search)
  claim @has_checked(feed) and @has_reported_to(search) and @options == old @options

  @teams.pass_over(edit @items, newest, @options.sample_size, @options.seed, feed)

  // A watch that drops a target has a new scope, and so belongs in another team.
  if check_each(edit @items, edit search, newest, feed) { @teams.disband(edit @items) }
}

// Has each watch that hasn't passed over the record check it, and returns whether any found a pair.
fn check_each(
  edit watches: List<Watch>,
  edit search: Search,
  newest: HashedRecord,
  feed: ProofOnly<List<Record>>,
) -> Bool {
  proved require search.is_from(feed) and search.is_complete()
  proved require newest.record.value.is_from(feed) and newest.record.number == feed.size
  proved require every watch in watches {
    can_report_to(watch, search, feed, newest.seed) and feed.size - 1 <= watch.latest <= feed.size
  }

  claim search.is_from(feed) and search.is_complete() and search.has_come_from(old search)
  claim watches.size == old watches.size and every at, watch in watches {
    has_looked(watch, (old watches)[at])
      and can_report_to(watch, search, feed, newest.seed)
      and watch.latest == feed.size
  }

  var has_found_pair = false
  for at, edit watch in watches {
    invariant search.is_from(feed) and search.is_complete() and search.has_come_from(old search)
    invariant every i, each in watches {
      has_looked(each, (old watches)[i])
        and keeps_up(each, search)
        and each.is_from(feed, newest.seed)
        and each.latest == if i < at { feed.size } else { (old watches)[i].latest }
    }

    if watch.latest < newest.record.number
        and check_and_report(edit watch, edit search, newest, feed) {
      has_found_pair = true
    }
  }

  has_found_pair
}

// Has a watch check a record, and returns whether it found a pair to give the search.
fn check_and_report(
  edit watch: Watch,
  edit search: Search,
  record: HashedRecord,
  feed: ProofOnly<List<Record>>,
) -> ignorable Bool {
  proved require record.record.value.is_from(feed)
  proved require can_report_to(watch, search, feed, record.seed)

  claim can_report_to(watch, search, feed, record.seed) and search.has_come_from(old search)
  claim has_looked(watch, old watch) and watch.latest == (old watch).latest + 1

  pair = watch.check(record) else return false
  search.refute(pair)
  proof what_is_broken_is_rejected(search, pair.first.value, pair.second.value)
  true
}

// Whether any watch might not have compared these two records, though they share its fields.
pub fn WatchList.may_have_missed(self, a: HashedRecord, b: HashedRecord) -> Bool {
  @items.any(watch => watch.may_have_missed(a, b))
}

// Has each watch consider a pair from elsewhere, and gives that to the search if it breaks any.
pub fn WatchList.consider(
  edit self,
  pair: Pair,
  edit search: Search,
  feed: ProofOnly<List<Record>>,
) {
  proved require search.is_complete() and search.is_from(feed) and pair.is_from(feed)
  proved require @has_checked(feed) and @has_reported_to(search) and @has_followed(search)

  claim search.is_complete() and search.is_from(feed) and search.has_come_from(old search)
  claim @has_checked(feed) and @has_reported_to(search) and @options == old @options
  claim search.has_rejected_all(pair.first.value, pair.second.value)

  comparison = Comparison.new(pair)
  if not @items.any(watch => watch.is_broken_by(comparison)) {
    proof watches_speak_for_search(@items, search, pair.first.value, pair.second.value)
    return
  }

  @teams.disband(edit @items)
  search.refute(pair)
  proof what_is_broken_is_rejected(search, pair.first.value, pair.second.value)

  spec before = @items
  for edit watch in @items {
    invariant @items.size == before.size and every at, each in @items {
      has_only_dropped(each, before[at]) and keeps_up(each, search)
    }

    watch.consider(pair)
  }
}

// Stops the watches that have no standing candidate left, and starts those that the search now
// needs. A new watch may reject more as it catches up, so this goes on until there's none to start.
pub fn WatchList.follow(
  edit self,
  edit search: Search,
  opening: Opening,
  newest: HashedRecord,
  feed: ProofOnly<List<Record>>,
) {
  proved require search.is_complete() and search.is_from(feed)
  proved require can_catch_up(opening, newest, feed, @options)
  proved require @has_checked(feed) and @has_reported_to(search)

  claim search.is_complete() and search.is_from(feed) and search.has_come_from(old search)
  claim @has_checked(feed) and @has_reported_to(search) and @options == old @options
  claim @has_followed(search)

  if search.rejected.size == @rejections_followed { return }
  @teams.disband(edit @items)
  loop {
    decreases (search.room_left(), Int(not are_all_watched(@items, search)))
    invariant search.is_complete() and search.is_from(feed) and search.has_come_from(old search)
    invariant are_on_their_own(@items, search, feed, @options)

    spec before = search
    @items.retain(watch => search.standing.has(watch.fields()))
    watched = Set.of(@items.map(watch => copy watch.fields()))
    unwatched = search.standing.keys().filter(fields => not watched.has(fields))
    if unwatched.is_empty() { break }
    prove before.standing.has(unwatched[0]) and not watched.has(unwatched[0])
    start_watches(edit @items, unwatched, edit search, opening, newest, @options, feed)
    proof search_is_bounded(search)
  }

  @rejections_followed = search.rejected.size
}

// Returns the evidence of the watch at this position.
pub fn WatchList.evidence(self, at: Size) -> Evidence {
  proved require at < @items.size

  claim @items[at].has_evidence(result)

  @items[at].evidence(@teams.repeats_for(at))
}

// Returns the feed's groups by the candidate's fields, if it stands and its watch has missed
// nothing.
pub fn WatchList.groups_confirming(
  self,
  candidate: Candidate,
  search: Search,
  feed: ProofOnly<List<Record>>,
) -> List<Group>? {
  proved require @has_checked(feed) and @has_reported_to(search)

  claim if result is some(groups) {
    are_groups_of(groups, candidate.fields, feed) and candidate.holds_in(feed)
  }

  standing = try search.standing.get(candidate.fields)
  if not standing.has(candidate.target) { return none }
  at = @items.find_where(each => each.fields() == candidate.fields)
    else panic("each standing candidate has a watch")

  if @items[at].has_missed_any() { return none }
  watch = @items[at].with_repeats_counted(@teams.repeats_for(at))
  groups = watch.groups()
  proof groups_are_true(watch, groups, candidate.target, feed, @options.seed)
  groups
}

pub spec fn WatchList.has_checked(self, feed: [Record]) -> Bool {
  @teams.keep_to(@options.sample_size, feed, @options.seed)
    and every watch in @items { has_taken_in(watch, feed, @options) }
}

// Whether the search has rejected each target that a watch has dropped. It may have rejected more
// since they last followed it.
pub spec fn WatchList.has_reported_to(self, search: Search) -> Bool {
  (every watch in @items { keeps_up(watch, search) })
    and @rejections_followed <= search.rejected.size
    and if @rejections_followed == search.rejected.size { @has_followed(search) }
}

// Whether the sets of fields that have a watch are just those with a standing candidate.
pub spec fn WatchList.has_followed(self, search: Search) -> Bool {
  (every watch in @items { search.standing.has(watch.fields()) })
    and are_all_watched(@items, search)
}

pub spec fn WatchList.twins_held(self) -> Int { @teams.twins_held() }

// Whether the watch has come to the end of the feed, with the sample and the opening that the
// options give it.
spec fn has_taken_in(watch: Watch, feed: [Record], options: Options) -> Bool {
  watch.is_from(feed, options.seed)
    and watch.latest == feed.size
    and is_within_limits(watch, options)
}

// Whether the watches are up to date without their teams, so that others can be added.
spec fn are_on_their_own(
  watches: [Watch],
  search: Search,
  feed: [Record],
  options: Options,
) -> Bool {
  watches.all_distinct(watch => watch.fields()) and every watch in watches {
    has_taken_in(watch, feed, options) and keeps_up(watch, search) and watch.uncounted.is_empty()
  }
}

spec fn are_all_watched(watches: [Watch], search: Search) -> Bool {
  every fields, _ in search.standing { is_watched(fields, watches) }
}

spec fn is_watched(fields: [Field], watches: [Watch]) -> Bool {
  any watch in watches { watch.fields() == fields }
}

// Whether the watch has only given up on targets that the search has rejected, and has no more of
// them than a set of fields can.
spec fn keeps_up(watch: Watch, search: Search) -> Bool {
  watch.targets().size <= search.field_count + 1 and every candidate: Candidate {
    if candidate.fields == watch.fields() and search.answers_for(candidate) {
      watch.targets().has(candidate.target) or search.rejected.has(candidate)
    }
  }
}

// Whether the watch and the search are about the same feed, and the watch has kept nothing back.
spec fn can_report_to(watch: Watch, search: Search, feed: [Record], seed: u64) -> Bool {
  watch.is_from(feed, seed)
    and search.is_from(feed)
    and search.is_complete()
    and keeps_up(watch, search)
}

spec fn is_within_limits(watch: Watch, options: Options) -> Bool {
  watch.capacity() == options.sample_size
    and if watch.unseen is some(span) {
      span.first == options.sample_size + 1 and span.last < watch.latest
    }
}

// Whether this is the same watch later on, which has neither skipped records nor passed over any.
spec fn has_looked(watch: Watch, earlier: Watch) -> Bool {
  watch.has_come_from(earlier)
    and watch.unseen == earlier.unseen
    and watch.uncounted == earlier.uncounted
}

spec fn has_only_dropped(watch: Watch, earlier: Watch) -> Bool {
  has_looked(watch, earlier) and watch.latest == earlier.latest and watch.seen == earlier.seen
}
