// Watches records go by to find which small sets of fields are keys or decide another field, and
// keeps a counterexample for every idea that it rejects.
//
//     var finder = Finder.new(["order", "postal_code", "city"])
//     finder.add(["1001", "10115", "Berlin"])
//     finder.add(["1002", "10115", "Berlin"])
//     report = finder.report()

pub module

part wording, terms, proofs/naming, proofs/asking

import ./core/evidence
import ./core/options
import ./core/question { Question }
import ./core/records { Candidate, Field, Pair, Removal, Target, is_rising }
import ./core/search { none_is_lost, set_count }
import ./core/tracker { Survivor, Tracker, survivor_of, tracker_is_bounded }

pub type Options = options.Options
pub type Positive = records.Positive
pub type Record = records.Record
pub type Evidence = evidence.Evidence
pub type Status = evidence.Status
pub type Missed = evidence.Missed
pub type Span = evidence.Span
pub type Exceptions = question.Exceptions

// The idea that records which agree on `fields` also agree on `target`. With no target, it's the
// idea that they're a key, so that no two records agree on them.
pub data Rule { fields: List<Text>, target: Text? }

pub fn Rule.key(take fields: List<Text>) -> Rule { Rule { fields, target: none } }

pub fn Rule.dependency(take fields: List<Text>, take target: Text) -> Rule {
  Rule { fields, target }
}

// A rule that nothing has disproved.
pub data Finding { rule: Rule, evidence: Evidence }

// A rule, and two records that disprove it. The header names the records' values.
pub data Rejection {
  rule: Rule,
  first: Frozen<Record>,
  second: Frozen<Record>,
  header: Frozen<List<Text>>,
}

// What the records show about one of the questions that a finder has been asked.
pub type Answer = confirmed(Finding) | unconfirmed(Finding) | rejected(Rejection, Exceptions)

// The answers are in the order asked. Each other list has smaller sets first, and then follows the
// order of the fields. A rule that follows from a finding isn't listed in those, so neither is what
// a key decides.
pub data Report {
  fields: List<Text>,
  record_count: Size,
  keys: List<Finding>,
  dependencies: List<Finding>,
  rejections: List<Rejection>,
  answers: List<Answer> = [],
}

// What's known of any one rule, asked or not. A finding may be for a smaller rule that implies it.
// A rule is untested if nothing settles it and it can't be a candidate, as when it's too large.
pub type Verdict = confirmed(Finding) | unconfirmed(Finding) | rejected(Rejection) | untested

pub data UnknownField { name: Text }

UnknownField is Shown {
  fn text(self) -> Text { "no field is called {quoted(@name)}" }
}

pub data DuplicateField { name: Text }

DuplicateField is Shown {
  fn text(self) -> Text { "two fields are called {quoted(@name)}" }
}

pub type BadQuestion = no_fields(Rule) | target_among_fields(Rule)

BadQuestion is Shown {
  fn text(self) -> Text {
    match self {
      :no_fields(rule) => "a question has no fields: {rule}"
      :target_among_fields(rule) => "a question has its target among its fields: {rule}"
    }
  }
}

// A question that can't be checked against the whole feed, since records that it needs are gone.
pub data TooLate { rule: Rule, sample_size: Positive }

TooLate is Shown {
  fn text(self) -> Text {
    "a question needs records that are gone, as sample_size is {@sample_size.with_commas()}: {@rule}"
  }
}

pub data WrongWidth { expected: Size, found: Size }

WrongWidth is Shown {
  fn text(self) -> Text {
    "a record has {@found.with_noun("value", "values")}, not {@expected}"
  }
}

const default_question_limit = 1_000_000

pub type Finder {
  pub readonly fields: List<Text>,
  tracker: Tracker,
  // The most combinations of values that each question remembers.
  limit: Positive = default_question_limit,
  // The questions, for the claims to speak of. They take no memory.
  asked: ProofOnly<List<Rule>> = proof_only([]),
}
  claim has_questions(@tracker, @fields, @asked, @limit)
  claim are_distinct(@fields)
  claim @tracker.is_between_calls() and @tracker.search.field_count == @fields.size

// All that a finder keeps has a limit that doesn't depend on how many records it has been given.
pub proof fn memory_is_bounded(finder: Finder) {
  spec held = finder.tracker.held()
  spec sample_size = finder.options().sample_size
  spec sets = set_count(finder.fields.size, finder.options().max_set_size)
  spec rules = sets * finder.fields.size

  // It has the first records of the feed, and the last.
  claim held.opening_records <= sample_size and held.latest_records <= 1

  // Each set of fields has at most one sample, and as many twins as that has room for records.
  claim held.samples <= sets
  claim held.sampled_records <= sets * sample_size and held.twins <= sets * sample_size

  // Each rule has at most one rejection, and each rule or question adds at most one pair.
  claim held.rejections <= rules and held.paired_records <= 2 * (rules + finder.questions().size)

  // A question has at most one record and two counts for each combination that it has room for.
  claim finder.tracker.questions.items.size == finder.questions().size
  claim every each in finder.tracker.questions.items {
    each.entries_held() <= 3 * finder.question_limit()
  }

  tracker_is_bounded(finder.tracker)
}

// Starts on a feed whose records have these fields.
pub fn Finder.new(fields: [Text], options: Options = Options {}) -> Finder fails DuplicateField {
  claim terminates
  claim succeeds == are_distinct(fields)
  claim if succeeds { result.fields == fields and result.feed().is_empty() }
  claim if succeeds {
    result.options() == options
      and result.questions().is_empty()
      and result.question_limit() == 1_000_000
  }

  for at, name in fields {
    if fields[..at].has(name) { fail DuplicateField { name } }
  }

  Finder { fields, tracker: Tracker.new(fields.size, options) }
}

// Starts on a feed, with rules to check in full whatever the options say. Each of these questions
// remembers at most `question_limit` combinations of values in its fields and target.
pub fn Finder.with_questions(
  fields: [Text],
  questions: [Rule],
  options: Options = Options {},
  question_limit: Positive = default_question_limit,
) -> Finder fails DuplicateField | UnknownField | BadQuestion {
  claim terminates
  claim succeeds == (are_distinct(fields) and every rule in questions { rule.can_be_asked(fields) })
  claim if succeeds { result.fields == fields and result.feed().is_empty() }
  claim if succeeds {
    result.options() == options and result.question_limit() == question_limit
  }

  claim if succeeds { result.questions() == without_repeats(questions) }

  var finder = Finder { ..Finder.new(fields, options), limit: question_limit }
  for at, rule in questions {
    invariant finder.fields == fields and finder.feed().is_empty()
    invariant finder.questions() == without_repeats(questions[..at])

    finder.ask(rule) catch TooLate(_) {
      // With no records, none can be gone.
      prove false
      never
    }
  }

  finder
}

// Asks one more question, which is answered about the whole feed. It's too late for that once the
// records that it needs are gone, which is never before there are more than `sample_size`.
pub fn Finder.ask(edit self, rule: Rule) fails UnknownField | BadQuestion | TooLate {
  spec is_repeat = any each in (old self).questions() { rule.is_same_as(each) }

  claim terminates
  claim if succeeds { rule.can_be_asked(@fields) }
  claim if rule.can_be_asked(@fields) and (is_repeat or @feed().size <= @options().sample_size) {
    succeeds
  }

  claim if fails or is_repeat {
    identical(self, old self)
  } else {
    @questions() == (old self).questions() + [rule]
  }

  claim @fields == old @fields and @feed() == (old self).feed()
  claim @options() == (old self).options() and @question_limit() == (old self).question_limit()

  candidate = question_about(@fields, rule)
  prove every i, each in @tracker.questions.items {
    (each.candidate() == candidate) == rule.is_same_as(@asked[i])
  } by {
    sameness_carries_over(@fields, rule, candidate, @asked[i], each.candidate())
  }

  if not @tracker.ask(candidate, @limit) {
    fail TooLate { rule, sample_size: @tracker.options.sample_size }
  }

  @asked = proof_only(if is_repeat { @asked } else { @asked + [rule] })
}

fn question_about(names: [Text], rule: Rule) -> Candidate fails UnknownField | BadQuestion {
  proved require are_distinct(names)

  claim succeeds == rule.can_be_asked(names)
  claim if succeeds { rule.means(names, result) and is_rising(result.fields) }

  candidate = numbered(names, rule)
  if rule.fields.is_empty() { fail BadQuestion.no_fields(rule) }
  if rule.target is some(name) and rule.fields.has(name) {
    fail BadQuestion.target_among_fields(rule)
  }

  candidate
}

// Takes the next record, as one value for each field. A record that's refused isn't counted.
pub fn Finder.add(edit self, take values: List<Text>) fails WrongWidth {
  claim terminates
  claim fails == ((old values).size != @fields.size)
  claim if fails { identical(self, old self) }
  claim @fields == old @fields and @options() == (old self).options()
  claim @questions() == (old self).questions() and @question_limit() == (old self).question_limit()
  claim if succeeds {
    @feed().size == (old self).feed().size + 1
      and (old self).feed().is_prefix_of(@feed())
      and @feed()[@feed().size - 1].values == old values
  }

  if values.size != @fields.size {
    fail WrongWidth { expected: @fields.size, found: values.size }
  }

  @tracker.add(values)
}

// Reports on the records so far. More can be added afterward.
pub fn Finder.report(self) -> Report {
  claim terminates
  claim result.fields == @fields and result.record_count == @feed().size
  claim every each in result.keys { each.is_honest(@fields, @feed()) }
  claim every each in result.dependencies { each.is_honest(@fields, @feed()) }
  claim every each in result.rejections { each.is_proved_by(@fields, @feed()) }
  claim every each in result.rejections { not each.rule.holds_in(@fields, @feed()) }
  claim every each in result.survivors() {
    each.evidence.saw_ends(@options().sample_size, @feed().size)
  }

  claim every each in result.survivors() { each.rule.holds_between_neighbors(@fields, @feed()) }
  claim every each in result.keys { each.rule.target is none }
  claim every each in result.dependencies { each.rule.target is not none }

  claim result.answers.size == @questions().size
  claim every at, each in result.answers {
    each.rule().is_same_as(@questions()[at]) and each.is_right(@fields, @feed(), @question_limit())
  }

  // No idea goes missing, and the report doesn't contradict itself.
  claim every rule: Rule {
    if @answers_for(rule) { result.rejects(rule) or result.implies(rule) }
  }

  claim every each in result.survivors() { not result.disproves(each.rule) }

  // A verdict draws on the same pairs and survivors.
  claim @has_pairs_of(result)
  claim every each in result.survivors() { @has_survivor_for(each) }

  survivors = @tracker.survivors().sorted_by(survivor => survivor.candidate.rank())
  keys = survivors.filter(survivor => survivor.candidate.target is :identity)
  key_fields = Set.of(keys.map(key => key.candidate.fields))
  dependencies = survivors.filter(survivor => not key_fields.has(survivor.candidate.fields))
  report = Report {
    fields: @fields,
    record_count: @tracker.record_count,
    keys: @findings(keys),
    dependencies: @findings(dependencies),
    rejections: @rejections(),
    answers: @answer_all(keys, dependencies),
  }

  // A survivor is either listed, or follows from a key on the same fields that is.
  prove every survivor in survivors {
    keys.has(survivor)
      or dependencies.has(survivor)
      or any key in keys { key.candidate.fields == survivor.candidate.fields }
  }

  // Both kinds are listed under their own names.
  prove every key in keys { report.lists(key.candidate) }
  prove every dependency in dependencies { report.lists(dependency.candidate) }
  prove every survivor in survivors {
    report.lists(survivor.candidate)
      or report.lists(Candidate { ..survivor.candidate, target: :identity })
  }

  prove every at, each in report.keys { not report.disproves(each.rule) } by {
    nothing_disproves(self, report, each.rule, keys[at].candidate)
  }

  prove every at, each in report.dependencies { not report.disproves(each.rule) } by {
    nothing_disproves(self, report, each.rule, dependencies[at].candidate)
  }

  prove every each in report.answered() { not report.disproves(each.rule) } by {
    nothing_disproves_survivor(self, report, each)
  }

  prove every each in report.survivors() {
    each.rule.holds_between_neighbors(@fields, @feed())
  } by {
    neighbors_carry_over(self, each)
  }

  proof nothing_is_missing(self, report)
  report
}

fn Finder.findings(self, survivors: [Survivor]) -> List<Finding> {
  proved require every survivor in survivors { survivor.is_honest(@feed()) }

  claim every each in result { each.is_honest(@fields, @feed()) }
  claim result.size == survivors.size and every at, each in result {
    each.rule.means(@fields, survivors[at].candidate) and each.evidence == survivors[at].evidence
  }

  survivors.map(survivor => @finding(survivor))
}

fn Finder.rejections(self) -> List<Rejection> {
  claim every each in result { each.is_proved_by(@fields, @feed()) }
  claim every each in result {
    @tracker.search.pairs.has(Pair { first: each.first, second: each.second })
  }

  claim every candidate, _ in @tracker.search.rejected {
    any each in result { each.rule.means(@fields, candidate) }
  }

  header = Frozen.of(@fields)
  rejected = @tracker.search.rejected.entry_list().sorted_by(entry => entry.key.rank())
  rejected.map(entry => rejection(header, entry.key, entry.value))
}

fn Finder.answer_all(self, keys: [Survivor], dependencies: [Survivor]) -> List<Answer> {
  proved require @can_list(keys) and @can_list(dependencies)

  claim result.size == @questions().size and every at, each in result {
    each.rule().is_same_as(@questions()[at])
      and each.is_right(@fields, @feed(), @question_limit())
      and @stands_behind(each)
  }

  answers = @tracker.questions.items.map(question => @answer(question, keys, dependencies))
  prove every at, each in answers { each.rule().is_same_as(@questions()[at]) } by {
    following_carries_over(@fields, @questions()[at], @tracker.questions.items[at].candidate())
  }

  answers
}

fn Finder.answer(self, question: Question, keys: [Survivor], dependencies: [Survivor]) -> Answer {
  proved require @can_list(keys) and @can_list(dependencies)
  proved require any each in @tracker.questions.items { identical(each, question) }

  claim result.rule().means(@fields, question.candidate())
  claim result.is_right(@fields, @feed(), @question_limit()) by {
    counts_carry_over(result.rule(), @fields, question.candidate(), @feed())
  }

  claim @stands_behind(result)

  candidate = question.candidate()
  if question.pair is some(pair) {
    return :rejected(rejection(Frozen.of(@fields), candidate, pair), question.exceptions())
  }

  // If it's a finding too, that has the better of their evidence.
  listed = if candidate.target is :identity { keys } else { dependencies }
  finding =
    @finding(listed.first_where(each => each.candidate == candidate) else survivor_of(question))
  match finding.evidence.status {
    :confirmed => :confirmed(finding)
    :unconfirmed(_) => :unconfirmed(finding)
  }
}

// Says what the records so far show about one rule, whose fields may be in any order.
pub fn Finder.verdict(self, rule: Rule) -> Verdict fails UnknownField {
  claim terminates
  claim succeeds == rule.only_names(@fields)
  claim if succeeds and result is :confirmed(each) {
    each.evidence.status is :confirmed
      and each.is_honest(@fields, @feed())
      and rule.holds_in(@fields, @feed())
  }

  claim if succeeds and result is :unconfirmed(each) {
    each.evidence.status is :unconfirmed(_) and each.is_honest(@fields, @feed())
  }

  claim if succeeds and result is :rejected(each) {
    each.rule.is_same_as(rule)
      and each.is_proved_by(@fields, @feed())
      and not rule.holds_in(@fields, @feed())
  }

  claim if succeeds and result is :confirmed(each) | :unconfirmed(each) {
    rule.follows_from(each.rule) and each.evidence.saw_ends(@options().sample_size, @feed().size)
  }

  claim if succeeds and result is :confirmed(each) | :unconfirmed(each) {
    each.rule.holds_between_neighbors(@fields, @feed())
  }

  claim if succeeds and @answers_for(rule) { result is not :untested }
  claim if succeeds and @report() returns report { result.agrees_with(report, rule) }

  candidate = numbered(@fields, rule)
  proof following_carries_over(@fields, rule, candidate)
  proof if @answers_for(rule) {
    search_answers_for_it(self, rule, candidate)
    none_is_lost(@tracker.search, candidate)
  }

  if @tracker.counterexample(candidate) is some(pair) {
    prove every other: Candidate {
      if not @tracker.search.is_disproved(other) { not candidate.follows_from(other) }
    }

    return :rejected(rejection(Frozen.of(@fields), candidate, pair))
  }

  proof if @report() returns report { nothing_disproves(self, report, rule, candidate) }

  // The questions come first, since one wins a tie with its own finding, as it does in a report.
  survivors = @tracker.asked_survivors() + @tracker.survivors_among(candidate.fields)
  reasons = survivors.filter(survivor => survivor.candidate.implies(candidate))
  prove every survivor in survivors {
    if candidate.follows_from(survivor.candidate) { reasons.has(survivor) }
  }

  prove if @answers_for(rule) { not reasons.is_empty() }
  prove if @report() returns report {
    every each in report.survivors() {
      if rule.follows_from(each.rule) {
        any reason in reasons { reason.evidence.checked == each.evidence.checked }
      }
    }
  }

  best = reasons.min_by(reason => (-reason.evidence.checked, reason.candidate.rank()))
    else return :untested

  prove every reason in reasons { reason.evidence.checked <= best.evidence.checked }
  match best.evidence.status {
    :confirmed => :confirmed(@finding(best))
    :unconfirmed(_) => :unconfirmed(@finding(best))
  }
}

fn Finder.finding(self, survivor: Survivor) -> Finding {
  claim result.evidence == survivor.evidence and result.rule.means(@fields, survivor.candidate)
  claim if survivor.is_honest(@feed()) { result.is_honest(@fields, @feed()) }

  Finding { rule: named(@fields, survivor.candidate), evidence: survivor.evidence }
}

fn rejection(header: Frozen<List<Text>>, candidate: Candidate, pair: Pair) -> Rejection {
  proved require are_distinct(header.value)

  Rejection { rule: named(header.value, candidate), first: pair.first, second: pair.second, header }
}

fn named(names: [Text], candidate: Candidate) -> Rule {
  proved require are_distinct(names)

  claim result.means(names, candidate) and result.acts_as(names, candidate)

  fields = candidate.fields.map(field => names[field])
  match candidate.target {
    :identity => Rule.key(fields)
    :field(field) => Rule.dependency(fields, names[field])
  }
}

fn numbered(names: [Text], rule: Rule) -> Candidate fails UnknownField {
  proved require are_distinct(names)

  claim succeeds == rule.only_names(names)
  claim if succeeds { rule.means(names, result) and is_rising(result.fields) }
  claim if succeeds { rule.acts_as(names, result) } by {
    meaning_decides_breaking(rule, names, result)
  }

  var fields = rule.fields.map(name => position(names, name)).sorted()
  fields.dedup()
  target: Target = if rule.target is some(name) { :field(position(names, name)) } else { :identity }
  Candidate { fields, target }
}

fn position(names: [Text], name: Text) -> Field fails UnknownField {
  names.find(name) else fail UnknownField { name }
}
