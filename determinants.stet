// Watches records go by to find which small sets of fields are keys or decide another field, and
// keeps a counterexample for every idea that it rejects.
//
//     var finder = Finder.new(["order", "postal_code", "city"])
//     finder.add(["1001", "10115", "Berlin"])
//     finder.add(["1002", "10115", "Berlin"])
//     report = finder.report()

pub module

part wording

import ./core/records { Candidate, Field, Pair, Target }
import ./core/tracker { Survivor, Tracker }
import ./core/watch

pub type Options = tracker.Options
pub type Positive = records.Positive
pub type Record = records.Record
pub type Evidence = watch.Evidence
pub type Status = watch.Status
pub type Missed = watch.Missed
pub type Span = watch.Span

// The idea that records which agree on `fields` also agree on `target`. With no target, it's the
// idea that they're a key, so that no two records agree on them.
pub data Rule { fields: List<Text>, target: Text? }

pub fn Rule.key(take fields: List<Text>) -> Rule { Rule { fields, target: none } }

pub fn Rule.dependency(take fields: List<Text>, take target: Text) -> Rule {
  Rule { fields, target }
}

// A rule that nothing has disproved.
pub data Finding { rule: Rule, evidence: Evidence }

// A rule, and two records that disprove it. The header names the records' values.
pub data Rejection {
  rule: Rule,
  first: Frozen<Record>,
  second: Frozen<Record>,
  header: Frozen<List<Text>>,
}

// Each list has smaller sets first, and then follows the order of the fields. A rule that follows
// from a finding isn't listed, so neither is what a key decides.
pub data Report {
  fields: List<Text>,
  record_count: Size,
  keys: List<Finding>,
  dependencies: List<Finding>,
  rejections: List<Rejection>,
}

// The answer to a question about one rule. A finding may be for a smaller rule that implies it.
// A rule is untested if nothing settles it and it can't be a candidate, as when it's too large.
pub type Verdict = confirmed(Finding) | unconfirmed(Finding) | rejected(Rejection) | untested

pub data UnknownField { name: Text }

UnknownField is Shown {
  fn text(self) -> Text { "no field is called \"{@name}\"" }
}

pub data DuplicateField { name: Text }

DuplicateField is Shown {
  fn text(self) -> Text { "two fields are called \"{@name}\"" }
}

pub data WrongWidth { expected: Size, found: Size }

WrongWidth is Shown {
  fn text(self) -> Text {
    "a record has {@found.with_noun("value", "values")}, not {@expected}"
  }
}

pub type Finder { pub readonly fields: List<Text>, tracker: Tracker }
  claim are_distinct(@fields)
  claim @tracker.is_settled() and @tracker.search.field_count == @fields.size

// Starts on a feed whose records have these fields.
pub fn Finder.new(fields: [Text], options: Options = Options {}) -> Finder fails DuplicateField {
  claim if succeeds { result.fields == fields and result.feed().is_empty() }

  for at, name in fields {
    if fields[..at].has(name) { fail DuplicateField { name } }
  }

  Finder { fields, tracker: Tracker.new(fields.size, options) }
}

// Takes the next record, as one value for each field. A record that's refused isn't counted.
pub fn Finder.add(edit self, take values: List<Text>) fails WrongWidth {
  claim fails == ((old values).size != @fields.size)
  claim if fails { identical(self, old self) }
  claim @fields == old @fields
  claim if succeeds {
    @feed().size == (old self).feed().size + 1
      and (old self).feed().is_prefix_of(@feed())
      and @feed()[@feed().size - 1].values == old values
  }

  if values.size != @fields.size {
    fail WrongWidth { expected: @fields.size, found: values.size }
  }

  @tracker.add(values)
}

// Reports on the records so far. More can be added afterward.
pub fn Finder.report(self) -> Report {
  claim result.fields == @fields and result.record_count == @feed().size
  claim every each in result.keys { each.is_honest(@fields, @feed()) }
  claim every each in result.dependencies { each.is_honest(@fields, @feed()) }
  claim every each in result.rejections { each.is_proved_by(@fields, @feed()) }
  claim every each in result.rejections { not each.rule.holds_in(@fields, @feed()) }

  survivors = @tracker.survivors().sorted_by(survivor => survivor.candidate.rank())
  keys = survivors.filter(survivor => survivor.candidate.target is :identity)
  key_fields = Set.of(keys.map(key => key.candidate.fields))
  dependencies = survivors.filter(survivor => not key_fields.has(survivor.candidate.fields))
  Report {
    fields: @fields,
    record_count: @tracker.record_count,
    keys: @findings(keys),
    dependencies: @findings(dependencies),
    rejections: @rejections(),
  }
}

fn Finder.findings(self, survivors: [Survivor]) -> List<Finding> {
  proved require every survivor in survivors { survivor.is_honest(@feed()) }

  claim every each in result { each.is_honest(@fields, @feed()) }

  survivors.map(survivor => @finding(survivor))
}

fn Finder.rejections(self) -> List<Rejection> {
  claim every each in result { each.is_proved_by(@fields, @feed()) }

  header = Frozen.of(@fields)
  rejected = @tracker.search.rejected.entry_list().sorted_by(entry => entry.key.rank())
  rejected.map(entry => rejection(header, entry.key, entry.value))
}

// Says what the records so far show about one rule, whose fields may be in any order.
pub fn Finder.verdict(self, rule: Rule) -> Verdict fails UnknownField {
  claim if succeeds and result is :confirmed(each) {
    each.evidence.status is :confirmed
      and each.is_honest(@fields, @feed())
      and rule.holds_in(@fields, @feed())
  }

  claim if succeeds and result is :unconfirmed(each) {
    each.evidence.status is :unconfirmed(_) and each.is_honest(@fields, @feed())
  }

  claim if succeeds and result is :rejected(each) {
    each.is_proved_by(@fields, @feed()) and not rule.holds_in(@fields, @feed())
  }

  candidate = numbered(@fields, rule)
  if @tracker.search.counterexample(candidate) is some(pair) {
    return :rejected(rejection(Frozen.of(@fields), candidate, pair))
  }

  reasons = @tracker.survivors().filter(survivor => survivor.candidate.implies(candidate))
  best = reasons.min_by(reason => (-reason.evidence.checked, reason.candidate.rank()))
    else return :untested

  match best.evidence.status {
    :confirmed => :confirmed(@finding(best))
    :unconfirmed(_) => :unconfirmed(@finding(best))
  }
}

fn Finder.finding(self, survivor: Survivor) -> Finding {
  claim result.evidence == survivor.evidence
  claim if survivor.is_honest(@feed()) { result.is_honest(@fields, @feed()) }

  Finding { rule: named(@fields, survivor.candidate), evidence: survivor.evidence }
}

fn rejection(header: Frozen<List<Text>>, candidate: Candidate, pair: Pair) -> Rejection {
  proved require are_distinct(header.value)

  Rejection { rule: named(header.value, candidate), first: pair.first, second: pair.second, header }
}

fn named(names: [Text], candidate: Candidate) -> Rule {
  proved require are_distinct(names)

  claim result.means(names, candidate)

  fields = candidate.fields.map(field => names[field])
  match candidate.target {
    :identity => Rule.key(fields)
    :field(field) => Rule.dependency(fields, names[field])
  }
}

fn numbered(names: [Text], rule: Rule) -> Candidate fails UnknownField {
  proved require are_distinct(names)

  claim if succeeds { rule.means(names, result) }

  var fields = rule.fields.map(name => position(names, name)).sorted()
  fields.dedup()
  target: Target = if rule.target is some(name) { :field(position(names, name)) } else { :identity }
  Candidate { fields, target }
}

fn position(names: [Text], name: Text) -> Field fails UnknownField {
  names.find(name) else fail UnknownField { name }
}

// The claims above are written in these terms, which are never compiled.

// Every record that has been added, in order.
pub spec fn Finder.feed(self) -> [Record] { @tracker.feed }

// Whether two records, whose values have these names, go against the rule.
pub spec fn Rule.is_broken_by(self, names: [Text], a: Record, b: Record) -> Bool {
  share_fields = every at, name in names {
    if @fields.has(name) { a.values.get(at) == b.values.get(at) }
  }

  if @target is some(target) {
    share_fields
      and any at, name in names { name == target and a.values.get(at) != b.values.get(at) }
  } else {
    share_fields and a.number != b.number
  }
}

pub spec fn Rule.holds_in(self, names: [Text], feed: [Record]) -> Bool {
  every a in feed {
    every b in feed { not @is_broken_by(names, a, b) }
  }
}

pub spec fn Rejection.is_proved_by(self, names: [Text], feed: [Record]) -> Bool {
  @header.value == names
    and @first.value.is_from(feed)
    and @second.value.is_from(feed)
    and @rule.is_broken_by(names, @first.value, @second.value)
}

// Whether no record in the feed breaks the rule together with this one.
pub spec fn Rule.holds_for(self, names: [Text], record: Record, feed: [Record]) -> Bool {
  every other in feed { not @is_broken_by(names, record, other) }
}

// Whether the finding's evidence is true. With the records that it names as unseen taken out, at
// least as many as it checked are in no pair that breaks its rule.
pub spec fn Finding.is_honest(self, names: [Text], feed: [Record]) -> Bool {
  watched = @evidence.watched(feed)
  @evidence.accounts_for(feed.size)
    and @evidence.checked <= watched.count(record => @rule.holds_for(names, record, watched))
    and if @evidence.status is :confirmed { @rule.holds_in(names, feed) }
}

// Whether the rule says by name what the candidate says by position.
spec fn Rule.means(self, names: [Text], candidate: Candidate) -> Bool {
  every a: Record {
    every b: Record { @is_broken_by(names, a, b) == candidate.is_broken_by(a, b) }
  }
}

spec fn are_distinct(names: [Text]) -> Bool {
  every i in 0..names.size {
    every j in 0..i { names[i] != names[j] }
  }
}
