// Starts watches on the sets of fields that come up partway through the feed. Each is shown the
// opening and the newest record, and misses any between.

part of watch_list

fn start_watches(
  edit watches: List<Watch>,
  unwatched: [List<Field>],
  edit search: Search,
  opening: Opening,
  newest: HashedRecord,
  options: Options,
  feed: ProofOnly<List<Record>>,
) {
  proved require search.is_complete() and search.is_from(feed)
  proved require can_catch_up(opening, newest, feed, options)
  proved require are_on_their_own(watches, search, feed, options)
  proved require unwatched.all_distinct(fields => fields)
  proved require every fields in unwatched { not is_watched(fields, watches) }
  proved require every fields, _ in search.standing {
    unwatched.has(fields) or is_watched(fields, watches)
  }

  claim search.is_complete() and search.is_from(feed) and search.has_come_from(old search)
  claim are_on_their_own(watches, search, feed, options)
  claim search.rejected.size > (old search).rejected.size or are_all_watched(watches, search)

  // Sets that differ only in fields which the opening has one value for can share a digest.
  var digests = Map<List<Field>, Digest>()
  for at, fields in unwatched {
    invariant search.is_complete() and search.is_from(feed) and search.has_come_from(old search)
    invariant are_on_their_own(watches, search, feed, options) and opening.has_digests(digests)
    invariant every i in at..unwatched.size { not is_watched(unwatched[i], watches) }
    invariant if search.rejected.size == (old search).rejected.size {
      every set, _ in search.standing { unwatched[at..].has(set) or is_watched(set, watches) }
    }

    watch =
      start_watch(fields, edit search, opening, edit digests, newest, options, feed) else continue
    watches.push(watch)
  }
}

// Returns a watch that has caught up, or none if that rejected all the candidates on its fields.
fn start_watch(
  fields: [Field],
  edit search: Search,
  opening: Opening,
  edit digests: Map<List<Field>, Digest>,
  newest: HashedRecord,
  options: Options,
  feed: ProofOnly<List<Record>>,
) -> Watch? {
  proved require search.is_complete() and search.is_from(feed)
  proved require can_catch_up(opening, newest, feed, options) and opening.has_digests(digests)

  claim search.is_complete() and search.is_from(feed) and search.has_come_from(old search)
  claim opening.has_digests(digests)
  claim if result is some(watch) {
    watch.fields() == fields
      and has_taken_in(watch, feed, options)
      and keeps_up(watch, search)
      and watch.uncounted.is_empty()
  } else {
    not search.standing.has(fields)
  }

  try_newest(fields, edit search, opening, newest, feed)
  if not search.standing.has(fields) { return none }

  var watch = new_watch(search, fields, options)
  digest: read Digest? = if watch.scope() is some(scope) {
    varying = opening.varying(scope.fields)
    digests.get_or_insert_by(varying, () => opening.digest(varying))
  } else {
    none
  }

  if catch_up(edit watch, edit search, opening.records, digest, newest, feed) {
    watch
  } else {
    none
  }
}

// Most new candidates fall to the record that brought them up, and then need no watch.
fn try_newest(
  fields: [Field],
  edit search: Search,
  opening: Opening,
  newest: HashedRecord,
  feed: ProofOnly<List<Record>>,
) {
  proved require search.is_complete() and search.is_from(feed) and newest.record.value.is_from(feed)
  proved require every kept in opening.records { kept.record.value.is_from(feed) }

  claim search.is_complete() and search.is_from(feed) and search.has_come_from(old search)

  targets = search.standing.get(fields) else return
  first = opening.first_with_hash_of(newest, fields) else return
  if targets.any(target => differ_on(first.value, newest.record.value, target)) {
    search.refute(Pair { first, second: newest.record })
  }
}

// Shows a new watch the records that are still at hand, apart from those that the digest has as
// repeats. It stops early and returns false if the watch has no standing candidate left.
fn catch_up(
  edit watch: Watch,
  edit search: Search,
  opening: [Frozen<HashedRecord>],
  digest: read Digest?,
  newest: HashedRecord,
  feed: ProofOnly<List<Record>>,
) -> Bool {
  proved require can_report_to(watch, search, feed, newest.seed)
    and watch.latest == 0
    and watch.unseen is none
    and watch.uncounted.is_empty()
  proved require newest.record.value.is_from(feed) and newest.record.number == feed.size
  proved require every kept in opening { kept.value.is_from(feed, newest.seed) }
  proved require every at, kept in opening { kept.record.number == at + 1 }
  proved require if digest is some(it) { is_digest_for(watch, it, opening) }

  claim can_report_to(watch, search, feed, newest.seed) and search.has_come_from(old search)
  claim watch.has_come_from(old watch)
  claim if result {
    watch.latest == feed.size and watch.uncounted.is_empty()
  } else {
    not search.standing.has(watch.fields())
  }

  claim if watch.unseen is some(span) {
    span.first == opening.size + 1 and span.last == feed.size - 1
  }

  for at, kept in opening {
    invariant can_report_to(watch, search, feed, newest.seed) and search.has_come_from(old search)
    invariant watch.has_come_from(old watch) and watch.latest == at and watch.unseen is none
    invariant if digest is some(it) {
      watch.uncounted == it.twins[..at].filter_map(twin => twin)
    } else {
      watch.uncounted.is_empty()
    }

    if digest is some(it) and it.repeated.has(at) {
      watch.pass_over(kept.value, proof_only(it.twins[at] else kept.value), feed)
    } else if check_and_report(edit watch, edit search, kept.value, feed)
        and not search.standing.has(watch.fields()) {
      return false
    }
  }

  if digest is some(it) { watch.count_repeats(it.repeats) }

  if watch.latest < newest.record.number {
    watch.skip_to(newest.record.number)
    check_and_report(edit watch, edit search, newest, feed)
  }

  true
}

// Whether these are the feed's first records and its last.
pub spec fn can_catch_up(
  opening: Opening,
  newest: HashedRecord,
  feed: [Record],
  options: Options,
) -> Bool {
  opening.records.size == min(feed.size, options.sample_size)
    and (every kept in opening.records { kept.value.is_from(feed, options.seed) })
    and newest.is_from(feed, options.seed)
    and newest.record.number == feed.size
}

// Whether each record that has a twin in the digest agrees with it on all that the watch looks at.
spec fn is_digest_for(watch: Watch, digest: Digest, opening: [Frozen<HashedRecord>]) -> Bool {
  any scope: Scope {
    watch.is_within(scope) and digest.is_of(opening, scope.fields)
  }
}
