// Asking about what a long feed's report has confirmed. Going over the feed again for each question
// would run past a test's limit on steps.

import determinants { Answer, Finder, Options, Rule }
import random

// It has an id, 24 fields with 30 values each, and 25 that are always empty.
fn finder_after(record_count: Size, questions: [Rule], options: Options = Options {}) -> Finder {
  var finder = Finder.with_questions(List.filled_by(50, at => "c{at}"), questions, options)
  var rng = random.new(1)
  for n in 0..record_count {
    finder.add(List.filled_by(50, at => {
      if at == 0 { "{n}" } else if at < 25 { "{rng.below(30)}" } else { "" }
    }))
  }

  finder
}

test "1,200 confirmed dependencies are asked about, with a key asked first or not" {
  first: List<Rule> = each([], [Rule.key(["c0"])])
  var finder = finder_after(50_000, first)
  found = finder.report().dependencies
  for finding in found { finder.ask(finding.rule) }

  answers = finder.report().answers
  expect found.size == 1200 and answers[first.size..] == found.map(it => Answer.confirmed(it))
  expect "{answers[first.size]}"
    == "confirmed: c1 decides c25 (checked 50,000 records, with 49,970 repeats)"
  if not first.is_empty() {
    expect "{answers[0]}" == "confirmed: c0 is a key (checked 50,000 records)"
  }
}

// Each of these leaves a finder with every record.
type Keeper = large_sample | key | dependency_with_no_repeats

test "that's so whatever has kept every record" {
  var finder = match each(Keeper.all) {
    :large_sample => finder_after(50_000, [], Options { sample_size: 50_000 })
    :key => finder_after(50_000, [Rule.key(["c0", "c1", "c2"])])
    :dependency_with_no_repeats => finder_after(50_000, [Rule.dependency(["c0"], "c1")])
  }

  found = finder.report().dependencies
  for finding in found { finder.ask(finding.rule) }
  expect found.size >= 1200
  answers = finder.report().answers
  expect found.all(finding => answers.has(:confirmed(finding)))
}
