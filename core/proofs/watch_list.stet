// Why the watches can speak for the search, and why they can only hold so much.

part of watch_list

// Each standing candidate is among its watch's targets, so a pair that no watch minds breaks none.
proof fn watches_speak_for_search(watches: [Watch], search: Search, a: Record, b: Record) {
  require search.is_complete(), are_all_watched(watches, search)
  require every watch in watches { keeps_up(watch, search) and withstands(watch, a, b) }

  claim search.has_rejected_all(a, b)

  what_is_broken_is_rejected(search, a, b)
}

pub proof fn watches_have_compared(
  watches: WatchList,
  search: Search,
  a: HashedRecord,
  b: HashedRecord,
  feed: [Record],
) {
  require search.is_complete(), watches.has_checked(feed)
  require watches.has_reported_to(search), watches.has_followed(search)
  require a.is_from(feed, watches.options.seed), b.is_from(feed, watches.options.seed)
  require not watches.may_have_missed(a, b)

  claim search.has_rejected_all(a.record.value, b.record.value)

  prove every watch in watches.items { withstands(watch, a.record.value, b.record.value) } by {
    none_was_missed(watch, a, b, feed, watches.options.seed)
  }

  watches_speak_for_search(watches.items, search, a.record.value, b.record.value)
}

spec fn withstands(watch: Watch, a: Record, b: Record) -> Bool {
  every target in watch.targets() {
    not Candidate { fields: watch.fields(), target }.is_broken_by(a, b)
  }
}

// Each watch has its own set of fields, and a bounded sample.
pub proof fn watches_are_bounded(watches: WatchList, search: Search, feed: [Record]) {
  require watches.has_checked(feed), watches.has_followed(search)

  spec room = watches.items.size * watches.options.sample_size

  claim watches.items.size <= search.standing.size
  claim watches.items.sum(watch => watch.records_held()) <= room and watches.twins_held() <= room

  teams_are_bounded(
    watches.teams, watches.items, watches.options.sample_size, feed, watches.options.seed,
  )
  pigeonhole(watches.items, watch => watch.fields(), search.standing.keys())
}
