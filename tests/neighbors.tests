// Examples of two records in a row that break a rule, where no sample or question has room for
// them.

import determinants { Finder, Options, Rule }
import ./helpers { add_lines, answers }

test "a run of blank ids rejects the key, whatever the seed" {
  var finder = Finder.new(["id", "x"], Options { sample_size: 4, seed: u64(each(0..10)) })
  for n in 1..=150 {
    finder.add([if n <= 100 { "{n}" } else { "" }, "a"])
  }

  expect finder.report().keys.is_empty()
  expect "{finder.verdict(Rule.key(["id"]))}"
    == `rejected: id is a key (records 101 and 102 both have "")`
}

const zip_decides_city = Rule.dependency(["zip"], "city")

// Only the first postal code fits in the question.
fn three_places(seed: Int) -> Finder {
  options = Options { sample_size: 1, seed: u64(seed) }
  var finder = Finder.with_questions(["zip", "city"], [zip_decides_city], options, 1)
  add_lines(edit finder, ["1,a", "2,b", "3,c"])
  finder
}

test "two records in a row reject a question past its limit, even with a refused one between" {
  var finder = three_places(each(0..100))
  if each(false, true) { expect finder.add(["3"]) fails _ }
  finder.add(["3", "d"])

  rejected = `rejected: zip decides city (records 3 and 4 both have "3", but then "c" and "d")`
  expect answers(finder) == ["{rejected}; at least 1 exception in 4 records"]
  expect "{finder.verdict(zip_decides_city)}" == rejected
}

test "a record that's sent twice doesn't reject a dependency" {
  var finder = three_places(each(0..100))
  finder.add(["3", "c"])
  expect finder.report().answers[0] is :unconfirmed(_)
}

test "they reject a question above the size limit, whenever it's asked" {
  key = Rule.key(["a", "b"])
  var finder = Finder.with_questions(["a", "b", "c"], [], Options { max_set_size: 1 }, 1)
  if each(true, false) { finder.ask(key) }
  add_lines(edit finder, ["0,0,0", "0,1,0", "1,0,0", "1,1,0", "1,1,0"])
  finder.ask(key)

  expect answers(finder) == [
    `rejected: (a, b) is a key (records 4 and 5 both have ("1", "1"))`
      + "; at least 1 exception in 5 records",
  ]

  expect "{finder.report()}".contains("confirmed: a decides c (checked 5 records, with 3 repeats)")
}

test "a question within its limit is still paired with the earliest record" {
  var finder =
    Finder.with_questions(["zip", "city"], [zip_decides_city], Options { sample_size: 1 })
  add_lines(edit finder, ["1,a", "2,b", "2,b", "2,c"])
  expect finder.report().answers[0] is :rejected(found, _)
    and (found.first.number, found.second.number) == (2, 4)
}

test "past its limit, a question takes a sample's pair before the two records in a row" {
  var finder = Finder.with_questions(["zip", "city"], [zip_decides_city], question_limit: 1)
  add_lines(edit finder, ["0,z", "1,a", "1,a", "1,b"])

  rejected = `rejected: zip decides city (records 2 and 4 both have "1", but then "a" and "b")`
  expect answers(finder) == ["{rejected}; at least 1 exception in 4 records"]
  expect "{finder.verdict(zip_decides_city)}" == rejected
}

test "a value that's never in two records in a row can slip by, unless it's asked about" {
  key = Rule.key(["id"])
  var plain = Finder.new(["id"]), asked = Finder.with_questions(["id"], [key])
  for n in 1..=101_000 {
    id = if n > 100_000 and n % 2 == 1 { "" } else { "{n}" }
    plain.add([id])
    asked.add([id])
  }

  expect plain.report().keys.map(each => "{each}")
    == ["unconfirmed: id is a key (checked 4,096 records; missed 96,904 outside its sample)"]
  expect answers(asked) == [
    `rejected: id is a key (records 100001 and 100003 both have "")`
      + "; 499 exceptions in 101,000 records",
  ]
}

// Returns the numbers of the pair that rejects "(a, b) is a key", when that's asked at the end.
fn late_pair(lines: [Str]) -> (Int, Int)? {
  var finder = Finder.with_questions(["a", "b", "c"], [], Options { max_set_size: 1 }, 1)
  add_lines(edit finder, lines)
  finder.ask(Rule.key(["a", "b"]))
  :rejected(found, _) = finder.report().answers[0] else return none
  (found.first.number, found.second.number)
}

test "a late question takes its own pair, or else a known one, or else the first two in a row" {
  start = ["0,0,0"[..], "0,1,0", "1,0,0", "1,1,0", "1,1,0", "2,2,0", "2,2,0"]
  expect late_pair(start) == (4, 5)
  expect late_pair(start + ["2,2,1"]) == (6, 8)
  expect late_pair(start + ["2,2,1", "0,0,0"]) == (1, 9)
}
