// Carries what's proved of the tracker's questions over to the rules that were asked.

part of determinants

spec fn has_questions(started: Tracker, names: [Text], rules: [Rule], limit: Int) -> Bool {
  started.questions.items.size == rules.size and every at, each in started.questions.items {
    rules[at].means(names, each.candidate())
      and is_rising(each.candidate().fields)
      and each.limit() == limit
  }
}

proof fn sameness_carries_over(
  names: [Text],
  rule: Rule,
  candidate: Candidate,
  other: Rule,
  listed: Candidate,
) {
  require are_distinct(names), rule.means(names, candidate), other.means(names, listed)
  require is_rising(candidate.fields), is_rising(listed.fields)

  claim rule.is_same_as(other) == (candidate == listed)

  if rule.is_same_as(other) {
    same_members_sorted(candidate.fields, listed.fields, (a, b) => a < b)
  }
}

proof fn counts_carry_over(rule: Rule, names: [Text], candidate: Candidate, feed: [Record]) {
  require are_distinct(names), rule.means(names, candidate)

  claim rule.acts_as(names, candidate)
  claim rule.combinations_in(names, feed) == candidate.combinations_in(feed)
  claim every removal: Removal {
    rule.holds_without(names, removal, feed) == candidate.holds_without(removal, feed)
  }

  if not feed.is_empty() {
    counts_carry_over(rule, names, candidate, feed[..feed.size - 1])
  }
}

// Whether these survivors are fit to be listed, or to stand in for the questions on them.
spec fn Finder.can_list(self, survivors: [Survivor]) -> Bool {
  every survivor in survivors {
    survivor.is_honest(@feed())
      and @tracker.vouches_for(survivor)
      and @tracker.confirms_if_asked(survivor)
  }
}

spec fn Finder.stands_behind(self, answer: Answer) -> Bool {
  match answer {
    :confirmed(found) | :unconfirmed(found) => @has_survivor_for(found)
    :rejected(rejected, _) => @has_pair_of(rejected)
  }
}

proof fn nothing_disproves_survivor(finder: Finder, report: Report, found: Finding) {
  require report.fields == finder.fields,
    finder.has_pairs_of(report),
    finder.has_survivor_for(found)

  claim not report.disproves(found.rule)

  prove every survivor: Survivor {
    if finder.tracker.vouches_for(survivor)
        and found.rule.means(finder.fields, survivor.candidate) {
      not report.disproves(found.rule)
    }
  } by {
    nothing_disproves(finder, report, found.rule, survivor.candidate)
  }
}

proof fn neighbors_carry_over(finder: Finder, found: Finding) {
  require finder.has_survivor_for(found)

  claim found.rule.holds_between_neighbors(finder.fields, finder.feed())
}
