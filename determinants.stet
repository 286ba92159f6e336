// Watches records go by to find which small sets of fields are keys or decide another field, and
// keeps a counterexample for every idea that it rejects.
//
//     var finder = Finder.new(["order", "postal_code", "city"])
//     finder.add(["1001", "10115", "Berlin"])
//     finder.add(["1002", "10115", "Berlin"])
//     report = finder.report()

pub module

import ./core/records { Candidate, Pair }
import ./core/tracker { Survivor, Tracker }
import ./core/watch

pub type Positive = tracker.Positive

pub type Options = tracker.Options
pub type Record = records.Record
pub type Evidence = watch.Evidence
pub type Status = watch.Status
pub type Missed = watch.Missed
pub type Span = watch.Span

// The idea that records which agree on `fields` also agree on `target`. With no target, it's the
// idea that they're a key, so that no two records agree on them.
pub data Rule { fields: List<Text>, target: Text? }

pub fn Rule.key(take fields: List<Text>) -> Rule { Rule { fields, target: none } }

pub fn Rule.dependency(take fields: List<Text>, take target: Text) -> Rule {
  Rule { fields, target }
}

// A rule that nothing has disproved.
pub data Finding { rule: Rule, evidence: Evidence }

// A rule, and two records that disprove it.
pub data Rejection { rule: Rule, first: Frozen<Record>, second: Frozen<Record> }

// Each list has smaller sets first, and then follows the order of the fields. A rule that follows
// from a finding isn't listed, so neither is what a key decides.
pub data Report {
  fields: List<Text>,
  record_count: Size,
  keys: List<Finding>,
  dependencies: List<Finding>,
  rejections: List<Rejection>,
}

pub data DuplicateField { name: Text }

DuplicateField is Shown {
  fn text(self) -> Text { "two fields are called \"{@name}\"" }
}

pub data WrongWidth { expected: Size, found: Size }

WrongWidth is Shown {
  fn text(self) -> Text {
    "a record has {@found.with_noun("value", "values")}, not {@expected}"
  }
}

pub type Finder { pub readonly fields: List<Text>, tracker: Tracker }

// Starts on a feed whose records have these fields.
pub fn Finder.new(fields: [Text], options: Options = Options {}) -> Finder fails DuplicateField {
  for at, name in fields {
    if fields[..at].has(name) { fail DuplicateField { name } }
  }

  Finder { fields, tracker: Tracker.new(fields.size, options) }
}

// Takes the next record, as one value for each field. A record that's refused isn't counted.
pub fn Finder.add(edit self, take values: List<Text>) fails WrongWidth {
  if values.size != @fields.size {
    fail WrongWidth { expected: @fields.size, found: values.size }
  }

  @tracker.add(values)
}

// Reports on the records so far. More can be added afterward.
pub fn Finder.report(self) -> Report {
  survivors = @tracker.survivors().sorted_by(survivor => survivor.candidate.rank())
  keys = survivors.filter(survivor => survivor.candidate.target is :identity)
  key_fields = Set.of(keys.map(key => key.candidate.fields))
  dependencies = survivors.filter(survivor => not key_fields.has(survivor.candidate.fields))
  rejected = @tracker.search.rejected.entry_list().sorted_by(entry => entry.key.rank())
  Report {
    fields: @fields,
    record_count: @tracker.record_count,
    keys: keys.map(survivor => finding(@fields, survivor)),
    dependencies: dependencies.map(survivor => finding(@fields, survivor)),
    rejections: rejected.map(entry => rejection(@fields, entry.key, entry.value)),
  }
}

fn finding(names: [Text], survivor: Survivor) -> Finding {
  Finding { rule: named(names, survivor.candidate), evidence: survivor.evidence }
}

fn rejection(names: [Text], candidate: Candidate, pair: Pair) -> Rejection {
  Rejection { rule: named(names, candidate), first: pair.first, second: pair.second }
}

fn named(names: [Text], candidate: Candidate) -> Rule {
  fields = candidate.fields.map(field => names[field])
  match candidate.target {
    :identity => Rule.key(fields)
    :field(field) => Rule.dependency(fields, names[field])
  }
}
