// Runs three jobs that have taken nine minutes or more, at their full size. Each takes seconds, so
// the limit leaves room for a slow or busy machine.

import determinants { Rule }
import random
import /tests/feeds { finder_of, growing_feed, half_empty_feed }

const limit = 3m

// A million orders each carry one of 1,000 items and its 48 attributes.
fn joined_table() -> Bool {
  var finder = finder_of(50), rng = random.new(1)
  items = List.filled_by(1000, item => ["{item}"] + List.filled_by(48, _ => "{rng.below(5000)}"))
  for order in 0..1_000_000 { finder.add(["{order}"] + items[rng.below(1000)]) }

  report = finder.report()
  report.keys.map(key => key.rule) == [Rule.key(["f0"])]
    and report.dependencies.size > 50_000
    and report.dependencies.all(it => it.evidence.status == :confirmed)
}

fn gaining_fields() -> Bool {
  report = growing_feed(150, 100_000).report()
  report.keys.is_empty() and report.dependencies.is_empty() and report.rejections.size == 1_687_575
}

// After a million records, each of the 1,200 confirmed dependencies is asked about.
fn questions_after_a_key() -> Bool {
  var finder = half_empty_feed(1_000_000, [Rule.key(["f0"])])
  for finding in finder.report().dependencies { finder.ask(finding.rule) }
  answers = finder.report().answers.map(answer => "{answer}")
  answers.size == 1201
    and answers[0] == "confirmed: f0 is a key (checked 1,000,000 records)"
    and answers[1] == "confirmed: f1 decides f25 (checked 1,000,000 records, with 999,970 repeats)"
}

fn passes<E>(name: Str, job: fn() -> Bool fails E) -> Bool fails E {
  start = Clock.monotonic()
  is_right = job()
  time = Clock.monotonic() - start
  if not is_right { Log.line("wrong report: {name}") }
  if time > limit { Log.line("too slow: {name} took {time}") }
  is_right and time <= limit
}

fn main() -> u8 {
  checks = [
    passes("the joined table", joined_table),
    passes("the growing feed", gaining_fields),
    passes("questions after a key", questions_after_a_key),
  ]

  if checks.has(false) { 1 } else { 0 }
}
