// Asking about what a long feed's report has confirmed. Going over the feed again for each question
// would run past a test's limit on steps.

import determinants { Answer, Options, Rule }
import ../feeds { half_empty_feed }

test "1,200 confirmed dependencies are asked about, with a key asked first or not" {
  first: List<Rule> = each([], [Rule.key(["f0"])])
  var finder = half_empty_feed(50_000, first)
  found = finder.report().dependencies
  for finding in found { finder.ask(finding.rule) }

  answers = finder.report().answers
  expect found.size == 1200 and answers[first.size..] == found.map(it => Answer.confirmed(it))
  expect "{answers[first.size]}"
    == "confirmed: f1 decides f25 (checked 50,000 records, with 49,970 repeats)"
  if not first.is_empty() {
    expect "{answers[0]}" == "confirmed: f0 is a key (checked 50,000 records)"
  }
}

// Each of these leaves a finder with every record.
type Keeper = large_sample | key | dependency_with_no_repeats

test "that's so whatever has kept every record" {
  var finder = match each(Keeper.all) {
    :large_sample => half_empty_feed(50_000, [], Options { sample_size: 50_000 })
    :key => half_empty_feed(50_000, [Rule.key(["f0", "f1", "f2"])])
    :dependency_with_no_repeats => half_empty_feed(50_000, [Rule.dependency(["f0"], "f1")])
  }

  found = finder.report().dependencies
  for finding in found { finder.ask(finding.rule) }
  expect found.size >= 1200
  answers = finder.report().answers
  expect found.all(finding => answers.has(:confirmed(finding)))
}
