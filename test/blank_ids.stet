// Repeats an id in records that are next to each other, long after the sample and a question have
// filled up.

import determinants { Finder, Options, Rule }

fn catches_blanks(seed: u64) -> Bool {
  var finder = Finder.new(["id", "x"], Options { seed })
  for n in 1..=150_000 {
    finder.add([if n <= 100_000 { "{n}" } else { "" }, "a"])
  }

  lines = "{finder.report()}".lines().map(line => copy line.trim())
  is_right = lines.has("Keys: none")
    and lines.has(`rejected: id is a key (records 100001 and 100002 both have "")`)

  if not is_right { Log.line("wrong report for seed {seed}") }
  is_right
}

fn catches_a_record_sent_twice() -> Bool {
  var finder = Finder.with_questions(["id"], [Rule.key(["id"])])
  for n in 1..=1_200_000 { finder.add(["{if n == 1_100_000 { n - 1 } else { n }}"]) }

  found = "{finder.report().answers[0]}"
  expected = `rejected: id is a key (records 1099999 and 1100000 both have "1099999")`
    + "; at least 1 exception in 1,200,000 records"

  if found != expected { Log.line("wrong answer: {found}") }
  found == expected
}

fn main() -> u8 {
  var checks = List.filled_by(10, seed => catches_blanks(u64(seed)))
  checks.push(catches_a_record_sent_twice())
  if checks.has(false) { 1 } else { 0 }
}
