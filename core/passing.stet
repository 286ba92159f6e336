// Lets a watch pass over a record that has a twin, which is an earlier record with the same values
// in every field that the watch looks at. Such a record can disprove nothing that its twin didn't,
// so it only has to be counted, and that can wait.
//
// Whoever has a watch pass over records keeps their `Repeats`, and later hands that to
// `count_repeats`. A team does so when it disbands, and a new watch when it has been through the
// opening. Until then, the watch, its sample and the `Repeats` all list the twins as `uncounted`.
//
// While any are uncounted, two kinds of count may be too low: those of the sample's groups, and its
// `left_out`, though that's only 0 if it really is. All else is up to date. Neither can be read
// from a watch by mistake, since `groups` requires that none is uncounted, and `evidence` has to be
// given the `Repeats`.

part of watch

// What a watch looks at: its own fields and those that they might decide, in rising order, in all
// the records but the unseen ones.
pub data Scope { fields: List<Field>, unseen: Span? }

// Returns none if the fields might be a key, since then no record can be passed over.
pub fn Watch.scope(self) -> Scope? {
  claim if result is some(scope) { @is_within(scope) }

  var fields = copy @fields()
  for target in @targets() {
    :field(field) = target else return none
    fields.push(field)
  }

  Scope { fields: fields.sorted(), unseen: @unseen }
}

// Returns the record in the sample that has this one's hash.
pub fn Watch.first_with_hash_of(self, record: HashedRecord) -> Frozen<Record>? {
  claim if result is some(first) {
    (any each in @seen { each.record == first }) and is_seen(first.number, @latest, @unseen)
  }

  @sample.first(record.hash(@sample.fields))
}

// Passes over the next record, which is left for `count_repeats`. It has to have seen the twin.
pub fn Watch.pass_over(
  edit self,
  next: HashedRecord,
  twin: ProofOnly<HashedRecord>,
  feed: ProofOnly<List<Record>>,
) {
  proved require @is_ready_for(next, feed) and twin.is_from(feed, next.seed)
  proved require is_seen(twin.record.number, @latest, @unseen)
  proved require same_in(twin.record.value, next.record.value, @fields())
  proved require every target in @targets() {
    same_target(twin.record.value, next.record.value, target)
  }

  claim @has_passed_over(old self, next, twin)

  // The twin is at this position among the records that were seen, so the sample was offered it.
  spec at = twin.record.number
    - 1
    - if @unseen is some(span) and span.last < twin.record.number { size_of(@unseen) } else { 0 }
  prove @seen[at].record == twin.record
  proof same_values_have_one_hash(@seen[at], twin, @fields())
  proof same_values_have_one_hash(next, twin, @fields())
  prove @sample.offers[at] == offer_of(twin, @fields())

  @sample.pass_over(proof_only(offer_of(next, @fields())), proof_only(offer_of(twin, @fields())))
  @latest += 1
  @seen = proof_only(@seen + [next])
  @uncounted = proof_only(@uncounted + [twin])
}

// Counts the records that it has passed over.
pub fn Watch.count_repeats(edit self, repeats: Repeats) {
  proved require @uncounted == repeats.uncounted

  claim @has_counted(old self)

  for _, repeat in repeats.counts {
    invariant @sample.offers == old @sample.offers and @sample.has_values_of(old @sample)
    invariant @sample.covered_count() == (old @sample).covered_count()
    invariant every twin in @sample.uncounted {
      _rest.has(twin.record.number)
        and twin == offer_of(repeats.counts[twin.record.number].twin.value, @sample.fields)
    }

    invariant every number, each in repeats.counts {
      if _rest.has(number) {
        each.count == @sample.uncounted.count(twin => twin.record.number == number)
      }
    }

    @sample.count_repeats(repeat.twin.record.value, repeat.twin.hash(@sample.fields), repeat.count)
  }

  @uncounted = proof_only([])
}

// Returns a copy that has counted any records that it has passed over.
pub fn Watch.with_repeats_counted(self, repeats: read Repeats?) -> Watch {
  proved require @has_yet_to_count(repeats)

  claim result.has_counted(self)

  var counted = copy self
  if repeats is some(it) { counted.count_repeats(it) }
  counted
}

pub spec fn Watch.has_yet_to_count(self, repeats: read Repeats?) -> Bool {
  if repeats is some(it) { @uncounted == it.uncounted } else { @uncounted.is_empty() }
}

pub spec fn Watch.is_within(self, scope: Scope) -> Bool {
  @unseen == scope.unseen
    and (every field in @fields() { scope.fields.has(field) })
    and every target in @targets() { target is :field(field) and scope.fields.has(field) }
}

// Whether a watch within this scope can pass over the second record, for having seen the first.
pub spec fn Scope.has_twins(self, twin: Record, next: Record) -> Bool {
  is_seen(twin.number, next.number - 1, @unseen) and same_in(twin, next, @fields)
}

pub spec fn is_seen(number: Int, latest: Int, unseen: Span?) -> Bool {
  1 <= number <= latest and if unseen is some(span) { number < span.first or number > span.last }
}

pub spec fn Watch.is_ready_for(self, next: HashedRecord, feed: [Record]) -> Bool {
  @is_from(feed, next.seed) and next.record.number == @latest + 1
}

// Whether this is the same watch later on, with the same targets and the same unseen records.
pub spec fn Watch.has_kept(self, earlier: Watch) -> Bool {
  @has_come_from(earlier) and @targets() == earlier.targets() and @unseen == earlier.unseen
}

pub spec fn Watch.has_passed_over(
  self,
  earlier: Watch,
  next: HashedRecord,
  twin: HashedRecord,
) -> Bool {
  @has_kept(earlier)
    and @latest == earlier.latest + 1
    and @seen == earlier.seen + [next]
    and @uncounted == earlier.uncounted + [twin]
}

pub spec fn Watch.has_counted(self, earlier: Watch) -> Bool {
  @has_kept(earlier)
    and @latest == earlier.latest
    and @seen == earlier.seen
    and @uncounted.is_empty()
    and @has_missed_any() == earlier.has_missed_any()
    and @sample.covered_count() == earlier.sample.covered_count()
}
