// The claims in determinants.stet are written in these terms, which are never compiled.

part of determinants

// Every record that has been added, in order.
pub spec fn Finder.feed(self) -> [Record] { @tracker.feed }

pub spec fn Finder.options(self) -> Options { @tracker.options }

// Whether the rule is one of the ideas that a report has to settle. Its fields may be in any order.
pub spec fn Finder.answers_for(self, rule: Rule) -> Bool {
  rule.only_names(@fields)
    and 1 <= rule.fields.size <= @options().max_set_size
    and if rule.target is some(target) { not rule.fields.has(target) }
}

pub spec fn Rule.only_names(self, names: [Text]) -> Bool {
  (every name in @fields { names.has(name) }) and if @target is some(target) { names.has(target) }
}

pub spec fn Rule.follows_from(self, other: Rule) -> Bool {
  (other.target is none or other.target == @target)
    and every name in other.fields { @fields.has(name) }
}

// Whether they're the same rule, but for the order of their fields.
pub spec fn Rule.is_same_as(self, other: Rule) -> Bool {
  @follows_from(other) and other.follows_from(self)
}

// Whether two records, whose values have these names, go against the rule.
pub spec fn Rule.is_broken_by(self, names: [Text], a: Record, b: Record) -> Bool {
  share_fields = every at, name in names {
    if @fields.has(name) { a.values.get(at) == b.values.get(at) }
  }

  if @target is some(target) {
    share_fields
      and any at, name in names { name == target and a.values.get(at) != b.values.get(at) }
  } else {
    share_fields and a.number != b.number
  }
}

pub spec fn Rule.holds_in(self, names: [Text], feed: [Record]) -> Bool {
  every a in feed {
    every b in feed { not @is_broken_by(names, a, b) }
  }
}

pub spec fn Rejection.is_proved_by(self, names: [Text], feed: [Record]) -> Bool {
  @header.value == names
    and @first.value.is_from(feed)
    and @second.value.is_from(feed)
    and @rule.is_broken_by(names, @first.value, @second.value)
}

// Whether no record in the feed breaks the rule together with this one.
pub spec fn Rule.holds_for(self, names: [Text], record: Record, feed: [Record]) -> Bool {
  every other in feed { not @is_broken_by(names, record, other) }
}

// Whether the finding's evidence is true. With the records that it names as unseen taken out, at
// least as many as it checked are in no pair that breaks its rule.
pub spec fn Finding.is_honest(self, names: [Text], feed: [Record]) -> Bool {
  watched = @evidence.watched(feed)
  @evidence.accounts_for(feed.size)
    and @evidence.checked <= watched.count(record => @rule.holds_for(names, record, watched))
    and if @evidence.status is :confirmed { @rule.holds_in(names, feed) }
}

pub spec fn Report.findings(self) -> [Finding] { @keys + @dependencies }

pub spec fn Report.rejects(self, rule: Rule) -> Bool {
  any each in @rejections { each.rule.is_same_as(rule) }
}

pub spec fn Report.implies(self, rule: Rule) -> Bool {
  any each in @findings() { rule.follows_from(each.rule) }
}

// Whether any pair of records in the report breaks the rule.
pub spec fn Report.disproves(self, rule: Rule) -> Bool {
  any each in @rejections {
    rule.is_broken_by(@fields, each.first.value, each.second.value)
  }
}

// Whether the verdict settles the rule in the same way as the report. Of the report's findings that
// imply the rule, none may have been checked against more records than the verdict's.
pub spec fn Verdict.agrees_with(self, report: Report, rule: Rule) -> Bool {
  match self {
    :confirmed(best) | :unconfirmed(best) => not report.disproves(rule)
      and every each in report.findings() {
        if rule.follows_from(each.rule) { each.evidence.checked <= best.evidence.checked }
      }
    :rejected(_) => not report.implies(rule)
    :untested => not report.disproves(rule) and not report.implies(rule)
  }
}

spec fn are_distinct(names: [Text]) -> Bool {
  every i in 0..names.size {
    every j in 0..i { names[i] != names[j] }
  }
}
