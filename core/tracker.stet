// Shows each record to the watches, passes what they find to the search, and starts and stops
// watches so that there's one for each set of fields with a standing candidate.

import ./hashing { HashedRecord }
import ./records { Candidate, Field, Positive, Record }
import ./search { Search }
import ./watch { Evidence, Watch, evidence_is_true, supports }

pub data Options {
  // The most fields in a key, or on the deciding side of a dependency.
  max_set_size: Positive = 2,
  // The most values remembered for each set of fields. This many records are also kept from the
  // start of the feed, for the candidates that come up later.
  sample_size: Positive = 4096,
  // Another seed samples other values. The same one always gives the same report.
  seed: u64 = 0,
}

pub data Survivor { candidate: Candidate, evidence: Evidence }

pub type Tracker {
  options: Options,
  pub readonly record_count: Size = 0,
  pub readonly search: Search,
  watches: List<Watch>,
  // The first records. Most candidates fail early, so their successors can catch up on them all.
  opening: List<HashedRecord> = [],
  // Every record so far, for the claims to speak of. It takes no memory.
  pub readonly feed: ProofOnly<List<Record>> = proof_only([]),
}
  claim @feed.size == @record_count and every at, record in @feed { record.number == at + 1 }
  claim @search.is_from(@feed) and @search.is_complete()
  claim every watch in @watches {
    watch.is_from(@feed, @options.seed) and watch.latest == @record_count
  }
  claim every kept in @opening { kept.is_from(@feed, @options.seed) }

pub fn Tracker.new(field_count: Size, options: Options) -> Tracker {
  claim result.feed.is_empty()

  search = Search.new(field_count, options.max_set_size)
  watches = search.standing.map((fields, _) => new_watch(search, fields, options))
  Tracker { options, search, watches }
}

fn new_watch(search: Search, fields: [Field], options: Options) -> Watch {
  Watch.new(fields, search.possible_targets(fields), options.sample_size)
}

// Takes the next record, which has one value for each field.
pub fn Tracker.add(edit self, take values: List<Text>) {
  claim @feed.size == old @feed.size + 1 and (old @feed).is_prefix_of(@feed)
  claim @feed[@feed.size - 1].values == old values

  @record_count += 1
  newest = HashedRecord.new(Record { number: @record_count, values }, @options.seed)
  @feed = proof_only(@feed + [newest.record.value])
  if @opening.size < @options.sample_size { @opening.push(newest) }

  rejected_before = @search.rejected.size
  for edit watch in @watches {
    if watch.check(newest) is some(pair) { @search.refute(pair) }
  }

  if @search.rejected.size > rejected_before { @update_watches(newest) }
}

fn Tracker.update_watches(edit self, newest: HashedRecord) {
  proved require newest.is_from(@feed, @options.seed) and newest.record.number == @record_count

  claim @feed == old @feed

  // A new watch may reject more candidates as it catches up, and their successors need watches too.
  loop {
    @watches.retain(watch => @search.standing.has(watch.fields()))
    watched = Set.of(@watches.map(watch => copy watch.fields()))
    unwatched = @search.standing.keys().filter(fields => not watched.has(fields))
    if unwatched.is_empty() { return }
    for fields in unwatched {
      var watch = new_watch(@search, fields, @options)
      if catch_up(edit watch, edit @search, @opening, newest, @feed) { @watches.push(watch) }
    }
  }
}

// Shows a new watch the records that are still at hand. It stops early and returns false if the
// watch has no standing candidate left.
fn catch_up(
  edit watch: Watch,
  edit search: Search,
  opening: [HashedRecord],
  newest: HashedRecord,
  feed: ProofOnly<List<Record>>,
) -> Bool {
  proved require watch.is_from(feed, newest.seed) and search.is_from(feed) and watch.latest == 0
  proved require newest.record.value.is_from(feed) and newest.record.number == feed.size
  proved require search.is_complete()
  proved require every kept in opening { kept.is_from(feed, newest.seed) }

  claim watch.is_from(feed, newest.seed) and search.is_from(feed) and search.is_complete()
  claim if result { watch.latest == feed.size }

  if not search.standing.has(watch.fields()) { return false }
  for kept in opening {
    if watch.check(kept) is some(pair) {
      search.refute(pair)
      if not search.standing.has(watch.fields()) { return false }
    }
  }

  if watch.latest < newest.record.number {
    watch.skip_to(newest.record.number)
    if watch.check(newest) is some(pair) { search.refute(pair) }
  }

  true
}

// Returns each standing candidate with its evidence, in no particular order.
pub fn Tracker.survivors(self) -> List<Survivor> {
  claim every survivor in result { survivor.is_honest(@feed) }

  var found = List<Survivor>()
  for watch in @watches {
    standing = @search.standing[watch.fields()]
    evidence = watch.evidence()
    for target in watch.targets {
      if not standing.has(target) { continue }
      candidate = Candidate { fields: watch.fields(), target }
      proof evidence_is_true(watch, evidence, target, @feed, @options.seed)
      found.push(Survivor { candidate, evidence })
    }
  }

  found
}

pub spec fn Survivor.is_honest(self, feed: [Record]) -> Bool {
  @evidence.accounts_for(feed.size)
    and supports(@evidence, @candidate, feed)
    and if @evidence.status is :confirmed { @candidate.holds_in(feed) }
}
