// Why a sample that has left nothing out has all of the feed's groups.

part of sample

pub proof fn sample_has_all_groups(sample: Sample, groups: [Group], feed: [Record]) {
  require sample.has_groups(groups), sample.left_out == 0
  require sample.offers.size == feed.size,
    every at, offer in sample.offers { offer.record == feed[at] }
  require every a in sample.offers {
    every b in sample.offers {
      if same_in(a.record, b.record, sample.fields) { a.hash == b.hash }
    }
  }

  require every offer in sample.offers {
    if sample.first_with(offer.hash) is some(first) {
      first.is_from(feed) and first.number <= offer.record.number
    }
  }

  claim are_groups_of(groups, sample.fields, feed)

  prove every at, record in feed { is_member(record, groups, sample.fields) } by {
    prove sample.covers(sample.offers[at])
  }

  prove every hash, group in sample.entries {
    any offer in sample.offers { offer.repeats(hash, group.first.value, sample.fields) }
  }

  prove every hash, group in sample.entries {
    every at, offer in sample.offers {
      offer.repeats(hash, group.first.value, sample.fields)
        == same_in(group.first.value, feed[at], sample.fields)
    }
  }

  prove every hash, group in sample.entries { group.is_of(sample.fields, feed) } by {
    counts_agree(
      sample.offers,
      offer => offer.repeats(hash, group.first.value, sample.fields),
      feed,
      other => same_in(group.first.value, other, sample.fields),
    )
  }
}

proof fn counts_agree<A: Exact, B: Exact>(xs: [A], f: fn(A) -> Bool, ys: [B], g: fn(B) -> Bool) {
  require xs.size == ys.size, every i in 0..xs.size { f(xs[i]) == g(ys[i]) }

  claim xs.count(f) == ys.count(g)

  if not xs.is_empty() { counts_agree(xs[..xs.size - 1], f, ys[..ys.size - 1], g) }
}
