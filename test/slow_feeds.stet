// Runs three jobs that have taken nine minutes or more, at their full size. Each takes seconds, so
// the limit leaves room for a slow or busy machine.

import determinants { Finder, Rule }
import random

const limit = 3m

fn finder_of(width: Size) -> Finder { Finder.new(List.filled_by(width, at => "c{at}")) }

// A million orders each carry one of 1,000 items and its 48 attributes.
fn joined_table() -> Bool {
  var finder = finder_of(50), rng = random.new(1)
  items = List.filled_by(1000, item => ["{item}"] + List.filled_by(48, _ => "{rng.below(5000)}"))
  for order in 0..1_000_000 { finder.add(["{order}"] + items[rng.below(1000)]) }

  report = finder.report()
  report.keys.map(key => key.rule) == [Rule.key(["c0"])]
    and report.dependencies.size > 50_000
    and report.dependencies.all(it => it.evidence.status == :confirmed)
}

// Half of the 150 fields start out empty, and one of those comes into use every 1,000 records.
fn growing_feed() -> Bool {
  var finder = finder_of(150), rng = random.new(1)
  for n in 0..100_000 {
    finder.add(List.filled_by(150, at => if n >= (at - 75) * 1000 {
      "{rng.below(30)}"
    } else {
      ""
    }))
  }

  report = finder.report()
  report.keys.is_empty() and report.dependencies.is_empty() and report.rejections.size == 1_687_575
}

// After a million records, each of the 1,200 confirmed dependencies is asked about.
fn questions_after_a_key() -> Bool {
  var finder = finder_of(50), rng = random.new(1)
  finder.ask(Rule.key(["c0"]))
  for n in 0..1_000_000 {
    finder.add(List.filled_by(50, at => {
      if at == 0 { "{n}" } else if at < 25 { "{rng.below(30)}" } else { "" }
    }))
  }

  for finding in finder.report().dependencies { finder.ask(finding.rule) }
  answers = finder.report().answers.map(answer => "{answer}")
  answers.size == 1201
    and answers[0] == "confirmed: c0 is a key (checked 1,000,000 records)"
    and answers[1] == "confirmed: c1 decides c25 (checked 1,000,000 records, with 999,970 repeats)"
}

fn passes<E>(name: Str, job: fn() -> Bool fails E) -> Bool fails E {
  start = Clock.monotonic()
  is_right = job()
  time = Clock.monotonic() - start
  if not is_right { Log.line("wrong report: {name}") }
  if time > limit { Log.line("too slow: {name} took {time}") }
  is_right and time <= limit
}

fn main() -> u8 {
  checks = [
    passes("the joined table", joined_table),
    passes("the growing feed", growing_feed),
    passes("questions after a key", questions_after_a_key),
  ]

  if checks.has(false) { 1 } else { 0 }
}
