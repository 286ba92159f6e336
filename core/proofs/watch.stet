// Why a watch's evidence is true. Records with the same values have the same hash, so the sample
// covers all of them or none, and those that it covers were each compared with the first.

part of watch

pub proof fn evidence_is_true(
  watch: Watch,
  evidence: Evidence,
  target: Target,
  feed: [Record],
  seed: u64,
) {
  require watch.has_evidence(evidence), watch.targets().has(target)
  require watch.is_from(feed, seed), watch.latest == feed.size

  spec candidate = Candidate { fields: watch.fields(), target }

  claim supports(evidence, candidate, feed)
  claim if evidence.status is :confirmed { candidate.holds_in(feed) }

  watched = evidence.watched(feed)
  offers = watch.sample.offers
  prove watched.size == offers.size
  prove every i in 0..offers.size { watched[i] == offers[i].record }
  prove every i in 0..offers.size {
    every j in 0..offers.size {
      if watch.sample.covers(offers[i]) { not candidate.is_broken_by(watched[i], watched[j]) }
    }
  } by {
    if same_in(watched[i], watched[j], watch.fields()) {
      same_values_have_one_hash(watch.seen[i], watch.seen[j], watch.fields())
      prove offers[i].hash == offers[j].hash
      prove watch.sample.covers(offers[i]) == watch.sample.covers(offers[j])
    }
  }

  count_at_most(
    offers,
    offer => watch.sample.covers(offer),
    watched,
    record => candidate.holds_for(record, watched),
  )
}

pub proof fn none_was_missed(
  watch: Watch,
  a: HashedRecord,
  b: HashedRecord,
  feed: [Record],
  seed: u64,
) {
  require watch.is_from(feed, seed), watch.latest == feed.size
  require a.is_from(feed, seed), b.is_from(feed, seed), not watch.may_have_missed(a, b)

  claim every target in watch.targets() {
    not Candidate { fields: watch.fields(), target }.is_broken_by(a.record.value, b.record.value)
  } by {
    if same_in(a.record.value, b.record.value, watch.fields()) {
      same_values_have_one_hash(a, b, watch.fields())
      evidence = Evidence { status: :confirmed, checked: watch.latest, repeats: 0 }
      evidence_is_true(watch, evidence, target, feed, seed)
    }
  }
}

pub proof fn groups_are_true(
  watch: Watch,
  groups: [Group],
  target: Target,
  feed: [Record],
  seed: u64,
) {
  require watch.has_groups(groups), not watch.has_missed_any(), watch.uncounted.is_empty()
  require watch.targets().has(target)
  require watch.is_from(feed, seed), watch.latest == feed.size

  claim are_groups_of(groups, watch.fields(), feed)
  claim Candidate { fields: watch.fields(), target }.holds_in(feed)

  evidence = Evidence { status: :confirmed, checked: watch.latest, repeats: 0 }
  evidence_is_true(watch, evidence, target, feed, seed)

  offers = watch.sample.offers
  prove every i in 0..offers.size {
    every j in 0..offers.size {
      if same_in(offers[i].record, offers[j].record, watch.fields()) {
        offers[i].hash == offers[j].hash
      }
    }
  } by {
    same_values_have_one_hash(watch.seen[i], watch.seen[j], watch.fields())
  }

  sample_has_all_groups(watch.sample, groups, feed)
}
