// Fills questions to the default limit of a million combinations, and then goes past it.

import determinants { Finder, Rule }

// One id is used twice, and one postal code's city has a typo.
fn row(n: Size) -> List<Text> {
  id = if n == 900_000 { 7 } else { n }
  city = if n == 800_000 { "Typo" } else { "City {n % 30_000 / 10}" }
  ["{id}", "{(n - 1) / 4}", "{(n - 1) % 4}", "{n % 30_000}", city]
}

fn has_answers(finder: Finder, expected: [Str]) -> Bool {
  found = finder.report().answers.map(answer => "{answer}").join("\n")
  if found != expected.join("\n") { Log.line("wrong answers: {found}") }
  found == expected.join("\n")
}

fn main() -> u8 {
  questions = [
    Rule.key(["order", "line"]),
    Rule.key(["id"]),
    Rule.dependency(["postal_code"], "city"),
  ]
  var finder = Finder.with_questions(["id", "order", "line", "postal_code", "city"], questions)
  id = `rejected: id is a key (records 7 and 900000 both have "7")`
  city = `rejected: postal_code decides city (records 20000 and 800000 both have "20000", `
    + `but then "City 2000" and "Typo")`

  for n in 1..=1_000_000 { finder.add(row(n)) }
  is_right_when_full = has_answers(finder, [
    "confirmed: (order, line) is a key (checked 1,000,000 records)",
    "{id}; 1 exception in 1,000,000 records",
    "{city}; 1 exception in 1,000,000 records",
  ])

  for n in 1_000_001..=1_000_002 { finder.add(row(n)) }
  is_right_when_past = has_answers(finder, [
    "unconfirmed: (order, line) is a key (checked 1,000,000 records; missed 2 outside its sample)",
    "{id}; at least 1 exception in 1,000,002 records",
    "{city}; 1 exception in 1,000,002 records",
  ])

  if is_right_when_full and is_right_when_past { 0 } else { 1 }
}
