// Examples of the questions that a finder can start with, and of their answers.

import determinants { BadQuestion, DuplicateField, Exceptions, Finder, Options, Rule, UnknownField }
import ./helpers { add_lines, answers }

const tiny_sample = Options { sample_size: 1 }

fn orders() -> Finder {
  questions = [
    Rule.dependency(["zip"], "city"),
    Rule.key(["line", "order"]),
    Rule.dependency(["city"], "zip"),
    Rule.key(["order", "line", "order"]),
  ]

  var finder = Finder.with_questions(["order", "line", "zip", "city"], questions, tiny_sample)
  add_lines(edit finder, [
    "1,1,10115,Berln", "1,2,10115,Berlin", "2,1,10115,Berlin", "3,1,80331,Munich",
    "3,1,80331,Munich",
  ])

  finder
}

test "each question is answered once, in the order asked, whatever the sample size" {
  expect "{orders().report()}".lines().first_items(7).join("\n") == """
    5 records

    Questions:
      rejected: zip decides city (records 1 and 2 both have "10115", but then "Berln" and "Berlin"); 1 exception in 5 records
      rejected: (order, line) is a key (records 4 and 5 both have ("3", "1")); 1 exception in 5 records
      confirmed: city decides zip (checked 5 records, with 2 repeats)

    """
}

test "exceptions go on being counted after the first pair" {
  var finder =
    Finder.with_questions(["zip", "city"], [Rule.dependency(["zip"], "city"), Rule.key(["zip"])])
  dependency = `rejected: zip decides city (records 2 and 3 both have "2", but then "x" and "y")`
  key = `rejected: zip is a key (records 2 and 3 both have "2")`

  add_lines(edit finder, ["1,a", "2,x", "2,y", "1,b", "1,b", "1,c"])
  expect answers(finder)
    == ["{dependency}; 3 exceptions in 6 records", "{key}; 4 exceptions in 6 records"]

  add_lines(edit finder, ["1,a", "1,a"])
  expect answers(finder)
    == ["{dependency}; 4 exceptions in 8 records", "{key}; 6 exceptions in 8 records"]
  expect finder.report().answers[0] is :rejected(_, exceptions)
    and exceptions == Exceptions { count: 4, is_lower_bound: false, record_count: 8 }
}

fn ids(lines: [Str], options: Options) -> Finder {
  var finder = Finder.with_questions(["id"], [Rule.key(["id"])], options, question_limit: 2)
  add_lines(edit finder, lines)
  finder
}

test "past its limit, a survivor says what it missed" {
  expect answers(ids(["1", "2"], tiny_sample)) == ["confirmed: id is a key (checked 2 records)"]
  expect answers(ids(["1", "2", "3"], tiny_sample))
    == ["unconfirmed: id is a key (checked 2 records; missed 1 outside its sample)"]
}

test "past its limit, a rejection stays and its count is a lower bound" {
  rejected = `rejected: id is a key (records 1 and 2 both have "1")`
  expect answers(ids(["1", "1", "2"], tiny_sample)) == ["{rejected}; 1 exception in 3 records"]
  expect answers(ids(["1", "1", "2", "3"], tiny_sample))
    == ["{rejected}; at least 1 exception in 4 records"]
}

test "large counts have commas" {
  expect answers(ids(List.filled(1002, "1"[..]), tiny_sample))[0]
    .ends_with("; 1,001 exceptions in 1,002 records")
}

// Returns why a finder can't start with this question after a good one.
fn refusal(rule: Rule) -> Text? {
  _ = Finder.with_questions(["zip", "city"], [Rule.key(["zip"]), rule]) catch e { return "{e}" }
  none
}

test "a question needs known fields, and a target that isn't one of them" {
  expect refusal(Rule.key(["zap"])) == `no field is called "zap"`
  expect refusal(Rule.dependency(["zip"], "zap")) == `no field is called "zap"`
  expect refusal(Rule.key([])) == "a question has no fields: () is a key"
  expect refusal(Rule.dependency([], "city")) == "a question has no fields: () decides city"
  expect refusal(Rule.dependency(["zip", "city"], "city"))
    == "a question has its target among its fields: (zip, city) decides city"
}

test "a program can tell why starting failed" {
  expect Finder.with_questions(["a", "a"], []) fails DuplicateField { name: "a" }
  expect Finder.with_questions(["a"], [Rule.key(["b"])]) fails UnknownField { name: "b" }
  expect Finder.with_questions(["a"], [Rule.key([])]) fails BadQuestion.no_fields(_)
}

test "with no records a question is confirmed, and a refused record doesn't count" {
  var finder = Finder.with_questions(["zip", "city"], [Rule.dependency(["zip"], "city")])
  confirmed = "confirmed: zip decides city (checked 0 records, with 0 repeats)"
  expect answers(finder) == [confirmed]
  expect finder.add(["1", "a", "x"]) fails _
  expect answers(finder) == [confirmed]
}

// This is how a program that was written before there were questions might start.
fn start(fields: [Text]) -> Finder fails DuplicateField { Finder.new(fields) }

test "with no questions, the report has no such section" {
  expect Finder.with_questions(["a"], []).report() == start(["a"]).report()
  expect not "{start(["a"]).report()}".contains("Questions")
}

test "a question's pair settles the verdicts on other rules" {
  expect orders().verdict(Rule.key(["order", "city"])) is :rejected(found)
    and (found.first.number, found.second.number) == (4, 5)
}

fn one_late_duplicate() -> Finder {
  var finder = Finder.with_questions(["id", "ref"], [Rule.key(["id"]), Rule.key(["ref"])])
  for n in 1..=10_000 { finder.add(["{n}", "{if n == 10_000 { 7 } else { n }}"]) }
  finder
}

test "a question's pair rejects the findings that it breaks" {
  finder = one_late_duplicate()
  expect answers(finder) == [
    "confirmed: id is a key (checked 10,000 records)",
    `rejected: ref is a key (records 7 and 10000 both have "7"); 1 exception in 10,000 records`,
  ]

  expect finder.report().rejections.map(each => "{each.rule}") == ["ref is a key", "ref decides id"]
}

test "the search moves on to larger sets after a question's pair" {
  var finder = Finder.with_questions(["a", "b"], [Rule.key(["a"]), Rule.key(["b"])], tiny_sample)
  for n in 0..100 { finder.add(["{n}", "{n}"]) }
  add_lines(edit finder, ["5,x", "x,5"])
  expect finder.report().keys.map(key => key.rule) == [Rule.key(["a", "b"])]
}

test "a pair from the search rejects a question that had no room for it" {
  expect answers(ids(["1", "2", "3", "3", "1"], Options {}))
    == [`rejected: id is a key (records 3 and 4 both have "3"); at least 1 exception in 5 records`]
}

// Only the first question has room for record 3.
test "one question's pair rejects another, above the size limit" {
  var finder = Finder.with_questions(
    ["a", "b", "c", "d"],
    [Rule.dependency(["a", "b"], "d"), Rule.key(["a", "b", "c"])],
    Options { max_set_size: 1 },
    question_limit: 2,
  )

  add_lines(edit finder, ["0,0,0,0", "0,0,1,0", "0,1,0,1", "0,1,0,2"])
  expect finder.report().answers.all(answer => {
    answer is :rejected(found, _) and (found.first.number, found.second.number) == (3, 4)
  })
}

fn Finder.keys(self) -> List<Text> { @report().keys.map(key => "{key}") }

test "a finding has its question's evidence, if that was checked more" {
  expect orders()
    .report().dependencies
    .map(each => "{each}")
    .has("confirmed: city decides zip (checked 5 records, with 2 repeats)")
  expect one_late_duplicate().keys() == ["confirmed: id is a key (checked 10,000 records)"]
  for finder in [ids(["1", "2"], tiny_sample), ids(["1", "2", "3"], tiny_sample)] {
    expect finder.keys() == answers(finder)
  }
}

test "a question has its finding's evidence, if that was checked more" {
  finder = ids(["1", "2", "3"], Options {})
  expect answers(finder) == ["confirmed: id is a key (checked 3 records)"]
  expect finder.keys() == answers(finder)
}

test "a question that only follows from a finding shows its own evidence" {
  rule = Rule.dependency(["id", "zip"], "city")
  var finder = Finder.with_questions(["id", "zip", "city"], [rule], question_limit: 2)
  add_lines(edit finder, ["1,a,x", "2,a,x", "3,b,y"])
  expect answers(finder) == [
    "unconfirmed: (id, zip) decides city (checked 2 records, with 0 repeats; "
      + "missed 1 outside its sample)",
  ]

  expect "{finder.verdict(rule)}" == "confirmed: id is a key (checked 3 records)"
}

test "a question's answer is its verdict" {
  finder = one_late_duplicate()
  expect "{finder.verdict(Rule.key(["id"]))}" == answers(finder)[0]
  expect finder.report().answers[1] is :rejected(found, _)
    and finder.verdict(Rule.key(["ref"])) == :rejected(found)
}

fn four_fields(questions: [Rule]) -> Finder {
  var finder = Finder.with_questions(["a", "b", "c", "d"], questions, Options { max_set_size: 1 })
  add_lines(edit finder, ["0,0,0,0", "0,0,1,1", "0,1,0,1", "1,0,0,1"])
  finder
}

test "a question above the size limit isn't listed as a key, but settles verdicts" {
  finder = four_fields([Rule.key(["a", "b", "c"])])
  confirmed = "confirmed: (a, b, c) is a key (checked 4 records)"
  expect answers(finder) == [confirmed]
  expect "{finder.report()}".contains("\nKeys: none\n")

  rule = Rule.dependency(["a", "b", "c"], "d")
  expect "{finder.verdict(rule)}" == confirmed
  expect four_fields([]).verdict(rule) == :untested
}
