// Why a tracker can only hold so much: each watch has its own set of fields, and a bounded sample.

part of tracker

pub proof fn tracker_is_bounded(tracker: Tracker) {
  require tracker.is_settled()

  spec search = tracker.search
  spec sets = set_count(search.field_count, search.max_set_size)

  claim tracker.watch_count() <= sets and search.rejected.size <= sets * search.field_count
  claim tracker.records_held()
    <= (sets + 1) * tracker.options.sample_size
      + 2 * (sets * search.field_count + tracker.questions.size)

  search_is_bounded(search)
  pigeonhole(tracker.watches, watch => watch.fields(), search.standing.keys())
  prove tracker.watches.sum(watch => watch.records_held())
    <= tracker.watches.size * tracker.options.sample_size
}
