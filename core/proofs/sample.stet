// Why a sample that has left nothing out has all of the feed's groups.

part of sample

pub proof fn sample_has_all_groups(sample: Sample, groups: [Group], feed: [Record]) {
  require sample.has_groups(groups), sample.left_out == 0, sample.uncounted.is_empty()
  require sample.offers.size == feed.size,
    every at, offer in sample.offers { offer.record == feed[at] }
  require every a in sample.offers {
    every b in sample.offers {
      if same_in(a.record, b.record, sample.fields) { a.hash == b.hash }
    }
  }

  require every offer in sample.offers {
    if sample.first_with(offer.hash) is some(first) {
      first.is_from(feed) and first.number <= offer.record.number
    }
  }

  claim are_groups_of(groups, sample.fields, feed)

  prove every hash, group in sample.entries {
    any offer in sample.offers { offer.repeats(hash, group.first.value, sample.fields) }
  }

  prove every hash, group in sample.entries {
    every at, offer in sample.offers {
      offer.repeats(hash, group.first.value, sample.fields)
        == same_in(group.first.value, feed[at], sample.fields)
    }
  }

  prove every hash, group in sample.entries { group.is_of(sample.fields, feed) } by {
    count_at_most(
      sample.offers,
      offer => offer.repeats(hash, group.first.value, sample.fields),
      feed,
      other => same_in(group.first.value, other, sample.fields),
    )
    count_at_most(
      feed,
      other => same_in(group.first.value, other, sample.fields),
      sample.offers,
      offer => offer.repeats(hash, group.first.value, sample.fields),
    )
  }
}

proof fn count_splits(
  offers: [Offer],
  f: fn(Offer) -> Bool,
  g: fn(Offer) -> Bool,
  h: fn(Offer) -> Bool,
) {
  require every each in offers { Int(f(each)) == Int(g(each)) + Int(h(each)) }

  claim offers.count(f) == offers.count(g) + offers.count(h)

  if not offers.is_empty() { count_splits(offers[..offers.size - 1], f, g, h) }
}

// Taking out each copy of one twin takes all of them out of a count, or none.
proof fn count_without(uncounted: [Offer], twin: Offer, f: fn(Offer) -> Bool) {
  spec number = twin.record.number

  require every each in uncounted { each.record.number != number or each == twin }

  claim uncounted.count(f)
    == uncounted.filter(each => each.record.number != number).count(f)
      + if f(twin) { uncounted.count(each => each.record.number == number) } else { 0 }

  if not uncounted.is_empty() { count_without(uncounted[..uncounted.size - 1], twin, f) }
}
