// Asks questions after a million records, which is as many as a key has room for by default.

import determinants { Finder, Rule, TooLate }

// One ref is used twice, and there are 1,000 postal codes.
fn row(n: Size) -> List<Text> {
  ["{n}", "{if n == 900_000 { 7 } else { n }}", "{n % 1000}", "City {n % 100}"]
}

fn is_too_late(edit finder: Finder, rule: Rule) -> Bool {
  finder.ask(rule) catch TooLate(_) { return true }
  false
}

fn main() -> u8 {
  var finder = Finder.new(["id", "ref", "postal_code", "city"])
  for n in 1..=4096 { finder.add(row(n)) }
  finder.ask(Rule.key(["id"]))

  for n in 4097..=1_000_000 { finder.add(row(n)) }
  finder.ask(Rule.key(["ref"]))

  // The key is now past its limit, which leaves only the samples to catch up from.
  finder.add(row(1_000_001))
  is_refused = is_too_late(edit finder, Rule.key(["city"]))
  finder.ask(Rule.dependency(["postal_code"], "city"))

  expected = """
    unconfirmed: id is a key (checked 1,000,000 records; missed 1 outside its sample)
    rejected: ref is a key (records 7 and 900000 both have "7"); 1 exception in 1,000,001 records
    confirmed: postal_code decides city (checked 1,000,001 records, with 999,001 repeats)
    """

  found = finder.report().answers.map(answer => "{answer}").join("\n")
  if found != expected { Log.line("wrong answers: {found}") }
  if is_refused and found == expected { 0 } else { 1 }
}
