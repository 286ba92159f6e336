// Judges reports by the spec's words, with a model that keeps every record and tries every pair.

import determinants {
  Answer, Evidence, Finder, Finding, Missed, Options, Rejection, Report, Rule, Span, TooLate,
}
import random

// A feed has as many of these fields as it needs. They aren't in alphabetical order, so that
// mistaking a name's order for its position would show.
const names: List<Text> = ["d", "a", "g", "c", "f", "b", "e"]

type Row = List<Text>

fn position(name: Text) -> Int { names.find(name) else panic("no field is called {name}") }

fn values_in(row: Row, fields: [Text]) -> List<Text> { fields.map(name => row[position(name)]) }

fn breaks(rule: Rule, a: Row, b: Row) -> Bool {
  if values_in(a, rule.fields) != values_in(b, rule.fields) { return false }
  target = rule.target else return true
  values_in(a, [target]) != values_in(b, [target])
}

fn is_true(rule: Rule, rows: [Row]) -> Bool {
  for at, row in rows {
    if rows[..at].any(earlier => breaks(rule, earlier, row)) { return false }
  }

  true
}

fn holds_between_neighbors(rule: Rule, rows: [Row]) -> Bool {
  for at in 1..rows.size {
    if breaks(rule, rows[at - 1], rows[at]) { return false }
  }

  true
}

fn all_rules(fields: [Text], max_set_size: Int) -> List<Rule> {
  var sets: List<List<Text>> = [[]], rules = List<Rule>()
  for name in fields { sets = sets + sets.map(set => set + [name]) }
  for set in sets.filter(set => 1 <= set.size <= max_set_size) {
    rules.push(Rule.key(set))
    for name in fields {
      if not set.has(name) { rules.push(Rule.dependency(set, name)) }
    }
  }

  rules
}

fn implies(strong: Rule, weak: Rule) -> Bool {
  strong.fields.all(name => weak.fields.has(name))
    and (strong.target is none or strong.target == weak.target)
}

fn rejected_answers(report: Report) -> List<Rejection> {
  report.answers.filter_map(answer => if answer is :rejected(it, _) { it } else { none })
}

fn surviving_answers(report: Report) -> List<Finding> {
  report.answers.filter_map(it => if it is :confirmed(found) | :unconfirmed(found) {
    found
  } else {
    none
  })
}

fn is_disproved(rule: Rule, report: Report) -> Bool {
  (report.rejections + rejected_answers(report)).any(
    it => breaks(rule, it.first.values, it.second.values)
  )
}

fn check_rejection(rejection: Rejection, rows: [Row]) {
  expect rejection.first.number < rejection.second.number
  expect rejection.first.values == rows[rejection.first.number - 1]
  expect rejection.second.values == rows[rejection.second.number - 1]
  expect breaks(rejection.rule, rejection.first.values, rejection.second.values)
}

fn check_evidence(rule: Rule, evidence: Evidence, rows: [Row], options: Options) {
  expect 0 <= evidence.checked - evidence.repeats <= options.sample_size
  if rule.target is none { expect evidence.repeats == 0 }

  var seen = copy rows, unsampled = 0
  match evidence.status {
    :confirmed => expect is_true(rule, rows) and evidence.checked == rows.size
    :unconfirmed(missed) => {
      if missed.unseen is some(span) { seen.remove_range(span.first - 1, span.last) }
      unsampled = missed.unsampled
      expect evidence.checked < rows.size
    }
  }

  // Records are left out of a sample only when it's full.
  expect evidence.checked + unsampled == seen.size
  value_count = Set.of(seen.map(row => values_in(row, rule.fields))).size
  expect evidence.checked - evidence.repeats == min(value_count, options.sample_size)
  if unsampled == 0 { expect is_true(rule, seen) }
}

fn check_report(report: Report, rows: [Row], options: Options) {
  findings = report.keys + report.dependencies
  expect report.record_count == rows.size
  expect report.keys.all(key => key.rule.target is none)
  expect report.dependencies.all(dependency => dependency.rule.target is not none)
  for rejection in report.rejections { check_rejection(rejection, rows) }

  rules = all_rules(report.fields, options.max_set_size)
  for finding in findings {
    // One that's also an answer is left to `check_survivor`.
    if not surviving_answers(report).has(finding) {
      check_evidence(finding.rule, finding.evidence, rows, options)
    }

    expect rules.has(finding.rule)
    expect findings.count(other => implies(other.rule, finding.rule)) == 1
    expect not is_disproved(finding.rule, report) and holds_between_neighbors(finding.rule, rows)
    if rows.size <= options.sample_size { expect finding.evidence.status == :confirmed }
  }

  expect report.keys.map(it => place(it.rule)).is_sorted()
  expect report.dependencies.map(it => place(it.rule)).is_sorted()
  expect report.rejections.map(it => place(it.rule)).is_sorted()
  expect report.rejections.all(rejection => rules.has(rejection.rule))
  for rule in rules {
    survives = findings.any(finding => implies(finding.rule, rule))
    expect report.rejections.count(rejection => rejection.rule == rule) == Int(not survives)
    if is_true(rule, rows) { expect survives }
  }
}

// The best finding was checked against the most records. A tie goes to the smaller set, and then
// to the earlier fields.
fn is_best(finding: Finding, reasons: [Finding]) -> Bool {
  most = reasons.filter(reason => reason.evidence.checked >= finding.evidence.checked)
  most.has(finding) and most.all(other => {
    other.evidence.checked == finding.evidence.checked and place(finding.rule) <= place(other.rule)
  })
}

fn place(rule: Rule) -> (Int, List<Int>) { (rule.fields.size, rule.fields.map(position)) }

fn check_verdict(finder: Finder, report: Report, rule: Rule, rows: [Row]) {
  reasons = (report.keys + report.dependencies + surviving_answers(report)).filter(
    finding => implies(finding.rule, rule)
  )
  is_confirmed = reasons.any(reason => reason.evidence.status == :confirmed)
  match finder.verdict(rule) {
    :confirmed(finding) => expect is_best(finding, reasons) and is_confirmed and is_true(rule, rows)
    :unconfirmed(finding) => expect is_best(finding, reasons) and not is_confirmed
    :rejected(rejection) => {
      expect rejection.rule == rule and reasons.is_empty()
      check_rejection(rejection, rows)
    }
    :untested => expect reasons.is_empty() and not is_disproved(rule, report)
  }
}

fn unseen(finding: Finding) -> Span? {
  if finding.evidence.status is :unconfirmed(missed) { missed.unseen } else { none }
}

// Compares the findings before and after one record. A set of fields that the record brought up
// has missed all that came between the opening records and that one. Any other has missed no more.
fn check_unseen(before: Report, after: Report, options: Options) {
  gap = Span { first: options.sample_size + 1, last: before.record_count }
  missed_by_new: Span? = if gap.first <= gap.last { gap } else { none }
  earlier = before.keys + before.dependencies
  for finding in after.keys + after.dependencies {
    if earlier.first_where(it => it.rule == finding.rule) is some(same) {
      expect unseen(finding) == unseen(same)
    } else {
      // It may share the sample of another rule on the same fields.
      expect unseen(finding) == missed_by_new
        or earlier.any(
          it => it.rule.fields == finding.rule.fields and unseen(it) == unseen(finding)
        )
    }
  }
}

fn check_feed(width: Size, rows: [Row], options: Options) {
  var finder = Finder.new(names[..width], options)
  var report = finder.report()
  for row in rows {
    finder.add(row)
    before = replace(edit report, finder.report())
    check_unseen(before, report, options)
  }

  expect report.fields == names[..width]
  check_report(report, rows, options)
  for rule in all_rules(report.fields, width) { check_verdict(finder, report, rule, rows) }
}

type Value = u8 where it <= 3
type SetSize = Int where 1 <= it <= 5
type SampleSize = Int where 1 <= it <= 12

test "any short feed" (
  cells: List<[Value; 4]>,
  max_set_size: SetSize,
  sample_size: SampleSize,
  seed: u64,
) {
  rows = cells.map(row => row.map(value => "{value}"))
  check_feed(4, rows, Options { max_set_size, sample_size, seed })
}

// Random values break every rule at once. Here c follows from a, and d from a and b, until a rare
// slip, so candidates fail late and their successors have something to miss.
fn quiet_feed(length: Size, seed: u64) -> List<Row> {
  var rng = random.new(seed), rows = List<Row>()
  spread = 2 + rng.below(8)
  for _ in 0..length {
    a = rng.below(spread)
    b = rng.below(spread)
    var numbers = [a, b, a / 2, (a + b) % 3]
    if rng.below(20) == 0 { numbers[rng.below(4)] = rng.below(spread) }
    rows.push(numbers.map(number => "{number}"))
  }

  rows
}

test "a long, quiet feed" (max_set_size: SetSize, sample_size: SampleSize, seed: u64) {
  check_feed(4, quiet_feed(60, seed), Options { max_set_size, sample_size, seed })
}

type Width = Int where 1 <= it <= 7
type WideSetSize = Int where 1 <= it <= 8

// Each record differs from the one before in a field or two, so it takes a large set to tell them
// apart.
test "a feed of any width, whose records differ little" (
  width: Width,
  max_set_size: WideSetSize,
  sample_size: SampleSize,
  seed: u64,
) {
  var rng = random.new(seed), rows = List<Row>(), row: Row = List.filled(width, "0")
  for _ in 0..rng.below(12) {
    for _ in 0..=rng.below(2) { row[rng.below(width)] = "{rng.below(3)}" }
    rows.push(row)
  }

  check_feed(width, rows, Options { max_set_size, sample_size, seed })
}

fn combination(rule: Rule, row: Row) -> List<Text> {
  values_in(row, if rule.target is some(target) { rule.fields + [target] } else { rule.fields })
}

// They're in the order that they first came.
fn combinations(rule: Rule, rows: [Row]) -> List<List<Text>> {
  Set.of(rows.map(row => combination(rule, row))).keys()
}

// Of the rows that share the rule's fields, it keeps the most that get along with one of them.
fn fewest_to_remove(rule: Rule, rows: [Row]) -> Int {
  var removed = rows.size
  for _, group in rows.group_by(row => values_in(row, rule.fields)) {
    removed -= group.map(row => max(1, group.count(other => not breaks(rule, row, other)))).max()
      else 0
  }

  removed
}

fn first_pair(rule: Rule, rows: [Row]) -> (Int, Int)? {
  for at, row in rows {
    if is_true(rule, rows[..=at]) { continue }
    earliest = try rows.find_where(it => values_in(it, rule.fields) == values_in(row, rule.fields))
    return (earliest + 1, at + 1)
  }

  none
}

// What a question has checked by itself: the rows with the first values to come.
fn own_evidence(rule: Rule, rows: [Row], limit: Int) -> Evidence {
  values = Set.of(rows.map(row => values_in(row, rule.fields))).keys()
  kept = values.first_items(limit)
  checked = rows.filter(row => kept.has(values_in(row, rule.fields)))
  expect is_true(rule, checked)
  missed = Missed { unsampled: rows.size - checked.size, unseen: none }
  Evidence {
    status: if missed.unsampled == 0 { :confirmed } else { :unconfirmed(missed) },
    checked: checked.size,
    repeats: checked.size - kept.size,
  }
}

fn check_survivor(found: Finding, report: Report, rows: [Row], options: Options, limit: Int) {
  expect not is_disproved(found.rule, report) and holds_between_neighbors(found.rule, rows)
  listed = (report.keys + report.dependencies).first_where(it => it.rule == found.rule)
  if listed is some(finding) { expect finding == found }

  own = own_evidence(found.rule, rows, limit)
  if listed is not none and found.evidence.checked > own.checked {
    check_evidence(found.rule, found.evidence, rows, options)
  } else {
    expect found.evidence == own
  }
}

fn check_answer(answer: Answer, rule: Rule, rows: [Row], limit: Int) {
  all = combinations(rule, rows)
  is_within = all.size <= limit
  match answer {
    :confirmed(found) => expect found.rule == rule and found.evidence.status == :confirmed
    :unconfirmed(found) =>
      expect found.rule == rule and found.evidence.status != :confirmed and not is_within
    :rejected(found, exceptions) => {
      check_rejection(found, rows)
      expect found.rule == rule and exceptions.record_count == rows.size
      expect exceptions.is_lower_bound == not is_within
      expect exceptions.count <= fewest_to_remove(rule, rows)
      counted = rows.filter(row => all.first_items(limit).has(combination(rule, row)))
      expect exceptions.count == max(1, fewest_to_remove(rule, counted))
      if is_within {
        expect exceptions.count == fewest_to_remove(rule, rows)
        expect first_pair(rule, rows) == (found.first.number, found.second.number)
      }
    }
  }
}

fn check_answers(report: Report, rules: [Rule], rows: [Row], options: Options, limit: Int) {
  expect report.answers.size == rules.size
  for at, answer in report.answers { check_answer(answer, rules[at], rows, limit) }
  for found in surviving_answers(report) { check_survivor(found, report, rows, options, limit) }
}

fn keeps_pairs(before: Report, after: Report) -> Bool {
  rejected_answers(before).all(it => rejected_answers(after).has(it))
}

fn check_all_rules(finder: Finder, rows: [Row], options: Options) {
  report = finder.report()
  check_report(report, rows, options)
  for rule in all_rules(report.fields, 4) { check_verdict(finder, report, rule, rows) }
  for found in rejected_answers(report) { expect finder.verdict(found.rule) == :rejected(found) }
}

// Returns the same rule, with its fields shuffled and one of them repeated.
fn reworded(rule: Rule, edit rng: random.Rng) -> Rule {
  var fields = rule.fields + [rule.fields[0]]
  rng.shuffle(edit fields)
  Rule { ..rule, fields }
}

// Starts with some rules of any size.
fn check_questions(rows: [Row], options: Options, limit: SampleSize) {
  var rng = random.new(options.seed), rules = List<Rule>(), asked = List<Rule>()
  possible = all_rules(names[..4], 4)
  for _ in 0..=rng.below(8) {
    rule = possible[rng.below(possible.size)]
    asked.push(reworded(rule, edit rng))
    rules.push_unique(rule)
  }

  var finder = Finder.with_questions(names[..4], asked, options, limit)
  var report = finder.report()
  for at, row in rows {
    finder.add(row)
    before = replace(edit report, finder.report())
    expect keeps_pairs(before, report)
    check_answers(report, rules, rows[..=at], options, limit)
  }

  check_all_rules(finder, rows, options)
}

type ShortFeed = List<[Value; 4]> where it.size <= 16

test "any questions about a short feed" (
  cells: ShortFeed,
  max_set_size: SetSize,
  sample_size: SampleSize,
  limit: SampleSize,
  seed: u64,
) {
  rows = cells.map(row => row.map(value => "{value}"))
  check_questions(rows, Options { max_set_size, sample_size, seed }, limit)
}

test "any questions about a quiet feed" (
  max_set_size: SetSize,
  sample_size: SampleSize,
  limit: SampleSize,
  seed: u64,
) {
  check_questions(quiet_feed(24, seed), Options { max_set_size, sample_size, seed }, limit)
}

fn is_in_time(rule: Rule, report: Report, options: Options) -> Bool {
  report.record_count <= options.sample_size
    or report.dependencies.any(it => it.rule == rule and it.evidence.status == :confirmed)
    or report.answers.any(it => it is :confirmed(found) and found.evidence.repeats == 0)
}

// Asks a rule before each record and after the last. Half of them are the report's findings.
fn check_late_questions(rows: [Row], options: Options, limit: SampleSize) {
  var rng = random.new(options.seed), rules = List<Rule>()
  var finder = Finder.with_questions(names[..4], [], options, limit)
  possible = all_rules(names[..4], 4)
  for done in 0..=rows.size {
    before = finder.report()
    found = (before.keys + before.dependencies).map(finding => finding.rule)
    choices = if not found.is_empty() and rng.below(2) == 0 { found } else { possible }
    rule = choices[rng.below(choices.size)]

    is_new = not rules.has(rule)
    if is_new and not is_in_time(rule, before, options) {
      expect finder.ask(reworded(rule, edit rng)) fails TooLate { .. }
      expect finder.report() == before
    } else {
      finder.ask(reworded(rule, edit rng))
      rules.push_unique(rule)
      expect if is_new { keeps_pairs(before, finder.report()) } else { finder.report() == before }
    }

    check_answers(finder.report(), rules, rows[..done], options, limit)
    if rows.get(done) is some(row) { finder.add(row) }
  }

  check_all_rules(finder, rows, options)
}

test "any late questions about a short feed" (
  cells: ShortFeed,
  max_set_size: SetSize,
  sample_size: SampleSize,
  limit: SampleSize,
  seed: u64,
) {
  rows = cells.map(row => row.map(value => "{value}"))
  check_late_questions(rows, Options { max_set_size, sample_size, seed }, limit)
}

test "any late questions about a quiet feed" (
  max_set_size: SetSize,
  sample_size: SampleSize,
  limit: SampleSize,
  seed: u64,
) {
  check_late_questions(quiet_feed(24, seed), Options { max_set_size, sample_size, seed }, limit)
}

// An order number, an item, and five attributes of which any two decide the item. That's enough
// sets of fields to form a team. Now and then an attribute is wrong.
fn joined_feed(length: Size, edit rng: random.Rng) -> List<Row> {
  item_count = 6 + rng.below(10)
  List.filled_by(length, order => {
    item = rng.below(item_count)
    var numbers = [order, item] + List.filled_by(5, at => (item + at * (item / 5)) % 5)
    if rng.below(100) == 0 { numbers[2 + rng.below(5)] = rng.below(5) }
    numbers.map(number => "{number}")
  })
}

type TableSampleSize = Int where 1 <= it <= 40

test "a joined table, and late questions about it" (sample_size: TableSampleSize, seed: u64) {
  options = Options { sample_size, seed }
  var rng = random.new(seed), finder = Finder.new(names, options)
  var rows = joined_feed(120, edit rng)
  for row in rows { finder.add(row) }
  report = finder.report()
  check_report(report, rows, options)

  // The exceptions that come later depend on how many records had each value before.
  confirmed = report.dependencies.filter(it => it.evidence.status == :confirmed).map(it => it.rule)
  rules = copy confirmed.last_items(3)
  for rule in rules { finder.ask(rule) }
  for _ in 0..20 {
    rows.push(copy rows[0][..5] + ["x", "x"])
    rows.push(copy rows[0][..2] + ["x", "x", "x"] + rows[0][5..])
  }

  for row in rows[120..] { finder.add(row) }
  check_answers(finder.report(), rules, rows, options, 1_000_000)
}

// Each field is empty until a drawn record, which may be in the opening or after it.
test "a feed that gains fields" (max_set_size: SetSize, sample_size: TableSampleSize, seed: u64) {
  var rng = random.new(seed), rows = quiet_feed(60, seed)
  for field in 0..4 {
    for edit row in rows[..rng.below(2) * rng.below(60)] { row[field] = "" }
  }

  check_feed(4, rows, Options { max_set_size, sample_size, seed })
}
