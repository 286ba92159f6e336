// Why a tracker can only hold so much, and why it only compares each record with the one before.

part of tracker

pub proof fn tracker_is_bounded(tracker: Tracker) {
  require tracker.is_between_calls()

  spec search = tracker.search
  spec sets = set_count(search.field_count, search.max_set_size)
  spec held = tracker.held()
  spec sample_size = tracker.options.sample_size

  claim held.opening_records <= sample_size and held.samples <= sets
  claim held.sampled_records <= sets * sample_size and held.twins <= sets * sample_size
  claim held.rejections <= sets * search.field_count
  claim held.paired_records <= 2 * (held.rejections + tracker.questions.items.size)

  search_is_bounded(search)
  watches_are_bounded(tracker.watches, search, tracker.feed)
}

// Nothing that's rejected comes back, so each record only has to be compared with the one before.
proof fn comparing_carries_on(earlier: Tracker, later: Tracker) {
  spec count = earlier.feed.size

  require earlier.has_compared_all(), later.search.has_grown_from(earlier.search)
  require are_same_questions(later.questions.items, earlier.questions.items)
  require later.feed.size == count + 1, earlier.feed.is_prefix_of(later.feed)
  require count == 0 or later.has_compared(later.feed[count - 1], later.feed[count])

  claim later.has_compared_all()
}

proof fn survivor_holds_between_neighbors(tracker: Tracker, candidate: Candidate) {
  require tracker.has_compared_all(), tracker.search.stands(candidate)

  claim candidate.holds_between_neighbors(tracker.feed)
}
