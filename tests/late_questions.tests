// Examples of the questions that are asked after records have been added.

import determinants { Finder, Options, Positive, Rule, TooLate }
import ./helpers { add_lines, answers }
import ./feeds { finder_of }

const zip_decides_city = Rule.dependency(["zip"], "city")

fn orders(questions: [Rule]) -> Finder {
  var finder = Finder.with_questions(["order", "line", "zip", "city"], questions)
  add_lines(edit finder, ["1,1,10115,Berlin", "1,2,10115,Berlin", "2,1,80331,Munich"])
  finder
}

test "a late question is in the next report, and goes on being checked" {
  var finder = orders([])
  expect not "{finder.report()}".contains("Questions:")

  finder.ask(zip_decides_city)
  expect "{finder.report()}".contains(
    "\nQuestions:\n  confirmed: zip decides city (checked 3 records, with 1 repeat)\n\n"
  )

  add_lines(edit finder, ["3,1,80331,Muinch"])
  expect answers(finder) == [
    `rejected: zip decides city (records 3 and 4 both have "80331", but then "Munich" and "Muinch")`
      + "; 1 exception in 4 records",
  ]
}

test "a late question counts the exceptions that came before it" {
  var finder = Finder.new(["zip", "city"])
  add_lines(edit finder, ["1,a", "2,x", "2,y", "1,b", "1,b", "1,c"])
  finder.ask(zip_decides_city)
  rejected = `rejected: zip decides city (records 2 and 3 both have "2", but then "x" and "y")`
  expect answers(finder) == ["{rejected}; 3 exceptions in 6 records"]

  add_lines(edit finder, ["1,a", "1,a"])
  expect answers(finder) == ["{rejected}; 4 exceptions in 8 records"]
}

test "a question that was asked before keeps its place" {
  var finder = orders([zip_decides_city])
  finder.ask(Rule.key(["line", "order"]))
  finder.ask(zip_decides_city)
  finder.ask(Rule.key(["order", "line", "order"]))
  expect "{finder.report()}".contains("""

    Questions:
      confirmed: zip decides city (checked 3 records, with 1 repeat)
      confirmed: (order, line) is a key (checked 3 records)

    Keys:
    """)
}

// Returns why the question is refused, once it has checked that the report is as it was.
fn Finder.refusal(edit self, rule: Rule) -> Text? {
  before = @report()
  @ask(rule) catch e {
    expect @report() == before
    return "{e}"
  }

  none
}

test "a question that would make starting fail is refused, and I can go on" {
  var finder = Finder.new(["zip", "city"])
  add_lines(edit finder, ["1,a"])
  expect finder.refusal(Rule.key(["zap"])) == `no field is called "zap"`
  expect finder.refusal(Rule.key([])) == "a question has no fields: () is a key"
  expect finder.refusal(Rule.dependency(["zip", "city"], "city"))
    == "a question has its target among its fields: (zip, city) decides city"
  expect not "{finder.report()}".contains("Questions:")

  add_lines(edit finder, ["2,a"])
  finder.ask(Rule.key(["zip"]))
  expect answers(finder) == ["confirmed: zip is a key (checked 2 records)"]
}

test "a late question above the size limit settles verdicts" {
  var finder = Finder.new(["a", "b", "c", "d"], Options { max_set_size: 1 })
  add_lines(edit finder, ["0,0,0,0", "0,0,1,1", "0,1,0,1", "1,0,0,1"])
  rule = Rule.dependency(["a", "b", "c"], "d")
  expect finder.verdict(rule) == :untested

  finder.ask(Rule.key(["a", "b", "c"]))
  expect "{finder.verdict(rule)}" == "confirmed: (a, b, c) is a key (checked 4 records)"
  expect "{finder.report()}".contains("\nKeys: none\n")
}

test "a late question has the limit that was set at the start" {
  var finder = Finder.with_questions(["id"], [], question_limit: 2)
  add_lines(edit finder, ["1", "1", "1", "2"])
  finder.ask(Rule.key(["id"]))
  rejected = `rejected: id is a key (records 1 and 2 both have "1")`
  expect answers(finder) == ["{rejected}; 2 exceptions in 4 records"]

  add_lines(edit finder, ["3"])
  expect answers(finder) == ["{rejected}; at least 2 exceptions in 5 records"]
}

test "a known pair rejects a late question that had no room for it" {
  var finder = Finder.with_questions(["id"], [], question_limit: 2)
  add_lines(edit finder, ["1", "2", "3", "3"])
  finder.ask(Rule.key(["id"]))
  expect answers(finder)
    == [`rejected: id is a key (records 3 and 4 both have "3"); at least 1 exception in 4 records`]
}

test "past its limit, a late question's own pair comes before a known one" {
  var finder = Finder.with_questions(["id"], [], question_limit: 2)
  add_lines(edit finder, ["1", "2", "3", "3", "1"])
  finder.ask(Rule.key(["id"]))
  expect answers(finder)
    == [`rejected: id is a key (records 1 and 5 both have "1"); at least 1 exception in 5 records`]
}

test "the keys in an early report can be settled for a long feed" {
  var finder = Finder.new(["id", "ref"])
  for n in 1..=100 { finder.add(["{n}", "{n}"]) }
  for key in finder.report().keys { finder.ask(key.rule) }
  for n in 101..=10_000 { finder.add(["{n}", "{if n == 10_000 { 7 } else { n }}"]) }

  confirmed = "confirmed: id is a key (checked 10,000 records)"
  expect answers(finder) == [
    confirmed,
    `rejected: ref is a key (records 7 and 10000 both have "7"); 1 exception in 10,000 records`,
  ]

  expect finder.report().keys.map(key => "{key}") == [confirmed]
}

test "a new question is too late once a record that it needs is gone" {
  var finder = Finder.new(["id", "kind"])
  for n in 1..=4096 { finder.add(["{n}", "a"]) }
  finder.ask(Rule.key(["kind"]))

  finder.add(["4097", "a"])
  expect finder.refusal(Rule.key(["id"]))
    == "a question needs records that are gone, as sample_size is 4,096: id is a key"
  expect finder.ask(Rule.key(["id"])) fails TooLate { .. }
  expect finder.refusal(Rule.key(["zap"])) == `no field is called "zap"`

  finder.add(["4098", "a"])
  finder.ask(Rule.key(["kind"]))
  expect answers(finder) == [
    `rejected: kind is a key (records 1 and 2 both have "a"); 4,097 exceptions in 4,098 records`,
  ]
}

// The sample of `ref` has no room for the one value that it repeats.
fn long_feed_with_key() -> Finder {
  var finder = Finder.with_questions(["id", "ref", "kind"], [Rule.key(["id"])])
  for n in 1..=10_000 {
    finder.add(["{n}", "{if n == 9000 { 8 } else { n }}", "{n % 7}"])
  }

  finder
}

test "a confirmed key has every record, so nothing is too late until that's rejected" {
  var finder = long_feed_with_key()
  finder.ask(Rule.key(["kind"]))
  expect answers(finder)[1]
    == `rejected: kind is a key (records 1 and 8 both have "1")`
      + "; 9,993 exceptions in 10,000 records"

  finder.add(["1", "x", "x"])
  expect finder.ask(Rule.key(["ref"])) fails TooLate { .. }
}

test "a late question's pair rejects a finding, and the search moves on to larger sets" {
  var finder = long_feed_with_key()
  expect finder.verdict(Rule.key(["ref"])) is :unconfirmed(_)

  finder.ask(Rule.key(["ref"]))
  expect answers(finder)[1]
    == `rejected: ref is a key (records 8 and 9000 both have "8"); 1 exception in 10,000 records`
  expect finder.report().keys.map(key => "{key}") == [
    "confirmed: id is a key (checked 10,000 records)",
    "unconfirmed: (ref, kind) is a key (checked 4,096 records; missed 1 outside its sample, and "
      + "records 4097 to 9999, before it was a candidate)",
  ]
}

test "a late question's pair rejects an earlier question that had no room for it" {
  var finder = Finder.with_questions(
    ["a", "b", "c", "d"],
    [Rule.key(["a", "b", "c"])],
    Options { max_set_size: 1 },
    question_limit: 2,
  )

  add_lines(edit finder, ["0,0,0,0", "0,0,1,0", "0,1,0,1", "1,0,0,1", "0,1,0,2"])
  expect finder.report().answers[0] is :unconfirmed(_)

  finder.ask(Rule.dependency(["a", "b"], "d"))
  expect finder.report().answers.all(answer => {
    answer is :rejected(found, _) and (found.first.number, found.second.number) == (3, 5)
  })
}

// It has 50 postal codes, with two for each city.
fn long_feed_of_places(question_limit: Positive) -> Finder {
  var finder = Finder.with_questions(["id", "zip", "city"], [], question_limit: question_limit)
  for n in 0..10_000 { finder.add(["{n}", "{n % 50}", "c{n % 25}"]) }
  finder
}

test "a confirmed finding can be asked about, however long the feed is" {
  var finder = long_feed_of_places(50)
  expect finder.ask(Rule.key(["id"])) fails TooLate { .. }
  expect finder.ask(Rule.dependency(["city"], "zip")) fails TooLate { .. }
  expect finder.ask(Rule.dependency(["id", "zip"], "city")) fails TooLate { .. }

  finder.ask(zip_decides_city)
  expect answers(finder)
    == ["confirmed: zip decides city (checked 10,000 records, with 9,950 repeats)"]
}

test "the records from before it was asked count toward its exceptions" {
  var finder = long_feed_of_places(51)
  finder.ask(zip_decides_city)
  for _ in 0..300 { add_lines(edit finder, ["x,3,new"]) }
  expect answers(finder) == [
    `rejected: zip decides city (records 4 and 10001 both have "3", but then "c3" and "new")`
      + "; 200 exceptions in 10,300 records",
  ]
}

// Any two of the fields decide the rest, so their watches pass over most records as a team.
test "so do the repeats that were passed over, and asking a copy leaves the original alone" {
  var finder = finder_of(13, Options { sample_size: 100 })
  for n in 0..260 {
    item = n % 26
    finder.add(List.filled_by(13, field => "{if item < 13 { item } else { (item + field) % 13 }}"))
  }

  rule = Rule.dependency(["f0", "f1"], "f12")
  var asked = copy finder
  asked.ask(rule)
  for _ in 0..15 { asked.add(List.filled(12, "0") + ["x"]) }
  expect answers(asked) == [
    `rejected: (f0, f1) decides f12 (records 1 and 261 both have ("0", "0"), but then "0" and "x")`
      + "; 10 exceptions in 275 records",
  ]

  expect answers(finder).is_empty()
  expect "{finder.verdict(rule)}"
    == "confirmed: (f0, f1) decides f12 (checked 260 records, with 234 repeats)"
}

test "past its limit, it has the combinations that came first" {
  var finder = long_feed_of_places(4)
  finder.ask(zip_decides_city)
  add_lines(edit finder, ["x,3,new"])
  expect answers(finder) == [
    `rejected: zip decides city (records 4 and 10001 both have "3", but then "c3" and "new")`
      + "; at least 1 exception in 10,001 records",
  ]
}
