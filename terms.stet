// The claims in determinants.stet are written in these terms, which are never compiled.

part of determinants

// Every record that has been added, in order.
pub spec fn Finder.feed(self) -> [Record] { @tracker.feed }

pub spec fn Finder.options(self) -> Options { @tracker.options }

// The questions that it has accepted, each once, in the order asked.
pub spec fn Finder.questions(self) -> [Rule] { @asked }

pub spec fn Finder.question_limit(self) -> Int { @limit }

pub spec fn Rule.can_be_asked(self, names: [Text]) -> Bool {
  @only_names(names)
    and not @fields.is_empty()
    and if @target is some(target) { not @fields.has(target) }
}

pub spec fn without_repeats(rules: [Rule]) -> [Rule] {
  last = rules.last() else return []
  earlier = without_repeats(rules[..rules.size - 1])
  if any each in earlier { last.is_same_as(each) } { earlier } else { earlier + [last] }
}

// Whether the rule is one of the ideas that a report has to settle. Its fields may be in any order.
pub spec fn Finder.answers_for(self, rule: Rule) -> Bool {
  rule.only_names(@fields)
    and 1 <= rule.fields.size <= @options().max_set_size
    and if rule.target is some(target) { not rule.fields.has(target) }
}

pub spec fn Rule.only_names(self, names: [Text]) -> Bool {
  (every name in @fields { names.has(name) }) and if @target is some(target) { names.has(target) }
}

pub spec fn Rule.follows_from(self, other: Rule) -> Bool {
  (other.target is none or other.target == @target)
    and every name in other.fields { @fields.has(name) }
}

// Whether they're the same rule, but for the order of their fields.
pub spec fn Rule.is_same_as(self, other: Rule) -> Bool {
  @follows_from(other) and other.follows_from(self)
}

// Whether two records, whose values have these names, go against the rule.
pub spec fn Rule.is_broken_by(self, names: [Text], a: Record, b: Record) -> Bool {
  share_fields = every at, name in names {
    if @fields.has(name) { a.values.get(at) == b.values.get(at) }
  }

  if @target is some(target) {
    share_fields
      and any at, name in names { name == target and a.values.get(at) != b.values.get(at) }
  } else {
    share_fields and a.number != b.number
  }
}

pub spec fn Rule.holds_in(self, names: [Text], feed: [Record]) -> Bool {
  every a in feed {
    every b in feed { not @is_broken_by(names, a, b) }
  }
}

// Whether no two records in a row break the rule.
pub spec fn Rule.holds_between_neighbors(self, names: [Text], feed: [Record]) -> Bool {
  every at in 1..feed.size { not @is_broken_by(names, feed[at - 1], feed[at]) }
}

pub spec fn Rejection.is_proved_by(self, names: [Text], feed: [Record]) -> Bool {
  @header.value == names
    and @first.value.is_from(feed)
    and @second.value.is_from(feed)
    and @rule.is_broken_by(names, @first.value, @second.value)
}

// Whether no record in the feed breaks the rule together with this one.
pub spec fn Rule.holds_for(self, names: [Text], record: Record, feed: [Record]) -> Bool {
  every other in feed { not @is_broken_by(names, record, other) }
}

// Whether the finding's evidence is true. With the records that it names as unseen taken out, at
// least as many as it checked are in no pair that breaks its rule.
pub spec fn Finding.is_honest(self, names: [Text], feed: [Record]) -> Bool {
  watched = @evidence.watched(feed)
  @evidence.accounts_for(feed.size)
    and @evidence.checked <= watched.count(record => @rule.holds_for(names, record, watched))
    and if @evidence.status is :confirmed { @rule.holds_in(names, feed) }
}

// Whether two records have the same values in these fields.
spec fn share(fields: [Text], names: [Text], a: Record, b: Record) -> Bool {
  every at, name in names {
    if fields.has(name) { a.values.get(at) == b.values.get(at) }
  }
}

// How many different combinations of values the feed has in the rule's fields and target.
pub spec fn Rule.combinations_in(self, names: [Text], feed: [Record]) -> Int {
  last = feed.last() else return 0
  earlier = feed[..feed.size - 1]
  @combinations_in(names, earlier)
    + Int(not any other in earlier { @same_combination(names, last, other) })
}

pub spec fn Rule.same_combination(self, names: [Text], a: Record, b: Record) -> Bool {
  share(@fields, names, a, b) and (@target is none or not @is_broken_by(names, a, b))
}

spec fn Rule.holds_without(self, names: [Text], removal: Removal, feed: [Record]) -> Bool {
  every a in feed {
    every b in feed {
      removal.records.has(a) or removal.records.has(b) or not @is_broken_by(names, a, b)
    }
  }
}

// Whether removing fewer records than the count never makes the rule hold, and unless the count is
// marked as a lower bound, removing that many can.
pub spec fn Rule.has_exceptions(
  self,
  exceptions: Exceptions,
  names: [Text],
  feed: [Record],
) -> Bool {
  exceptions.record_count == feed.size
    and (every removal: Removal {
      if @holds_without(names, removal, feed) { removal.records.size >= exceptions.count }
    })
    and (exceptions.is_lower_bound or any removal: Removal {
      removal.records.size == exceptions.count and @holds_without(names, removal, feed)
    })
}

// Whether the rule held until the second record, and the first is the earliest with its values.
pub spec fn Rejection.has_first_pair(self, names: [Text], feed: [Record]) -> Bool {
  (every other in feed {
    if share(@rule.fields, names, @first.value, other) { @first.number <= other.number }
  })
    and every a in feed {
      every b in feed {
        if @rule.is_broken_by(names, a, b) { max(a.number, b.number) >= @second.number }
      }
    }
}

pub spec fn Answer.rule(self) -> Rule {
  match self {
    :confirmed(found) | :unconfirmed(found) => found.rule
    :rejected(rejected, _) => rejected.rule
  }
}

// Whether the answer is true of the feed, and is also exact unless the feed is past the limit.
pub spec fn Answer.is_right(self, names: [Text], feed: [Record], limit: Int) -> Bool {
  is_past_limit = @rule().combinations_in(names, feed) > limit
  match self {
    :confirmed(found) => found.evidence.status is :confirmed and found.is_honest(names, feed)
    :unconfirmed(found) =>
      found.evidence.status is :unconfirmed(_) and found.is_honest(names, feed) and is_past_limit
    :rejected(rejected, exceptions) => rejected.is_proved_by(names, feed)
      and rejected.rule.has_exceptions(exceptions, names, feed)
      and exceptions.is_lower_bound == is_past_limit
      and (is_past_limit or rejected.has_first_pair(names, feed))
  }
}

pub spec fn Report.findings(self) -> [Finding] { @keys + @dependencies }

// The answers that are confirmed or unconfirmed.
pub spec fn Report.answered(self) -> [Finding] { findings_of(@answers) }

spec fn findings_of(answers: [Answer]) -> [Finding] {
  claim every found in result {
    any each in answers { each is :confirmed(it) | :unconfirmed(it) and it == found }
  }

  answers.filter_map(each => if each is :confirmed(found) | :unconfirmed(found) {
    found
  } else {
    none
  })
}

pub spec fn Report.survivors(self) -> [Finding] { @findings() + @answered() }

pub spec fn Report.rejects(self, rule: Rule) -> Bool {
  any each in @rejections { each.rule.is_same_as(rule) }
}

pub spec fn Report.implies(self, rule: Rule) -> Bool {
  any each in @findings() { rule.follows_from(each.rule) }
}

// Whether any pair of records in the report breaks the rule.
pub spec fn Report.disproves(self, rule: Rule) -> Bool {
  (any each in @rejections {
    rule.is_broken_by(@fields, each.first.value, each.second.value)
  })
    or any answer in @answers {
      answer is :rejected(each, _)
        and rule.is_broken_by(@fields, each.first.value, each.second.value)
    }
}

// Whether the verdict settles the rule in the same way as the report. Of the report's findings and
// answers that imply the rule, none may have been checked against more records than the verdict's.
pub spec fn Verdict.agrees_with(self, report: Report, rule: Rule) -> Bool {
  is_implied = any each in report.survivors() { rule.follows_from(each.rule) }
  match self {
    :confirmed(best) | :unconfirmed(best) => not report.disproves(rule)
      and every each in report.survivors() {
        if rule.follows_from(each.rule) { each.evidence.checked <= best.evidence.checked }
      }
    :rejected(_) => not is_implied
    :untested => not report.disproves(rule) and not is_implied
  }
}

spec fn are_distinct(names: [Text]) -> Bool {
  every i in 0..names.size {
    every j in 0..i { names[i] != names[j] }
  }
}
