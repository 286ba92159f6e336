// Wide feeds on which needless work soon runs past a test's limit on steps.

import determinants { Answer, Finder, Options, Rule }
import random
import ../feeds { finder_of }

// Adds a record that shares these fields with the first record, and nothing with any other.
fn add_record_sharing(edit finder: Finder, fields: [Int]) {
  finder.add(List.filled_by(finder.fields.size, field => if fields.has(field) {
    ""
  } else {
    "{fields}"
  }))
}

test "each of 2,415 keys gets its verdict" {
  var finder = finder_of(70)
  finder.add(List.filled(70, ""))
  for field in 0..70 { add_record_sharing(edit finder, [field]) }

  keys = finder.report().keys
  expect keys.size == 2415
  for key in keys { expect finder.verdict(key.rule) == :confirmed(key) }
}

test "each of 780 keys can be made a question after the records are in" {
  var finder = finder_of(40)
  finder.add(List.filled(40, ""))
  for field in 0..40 { add_record_sharing(edit finder, [field]) }

  keys = finder.report().keys
  for key in keys { finder.ask(key.rule) }
  expect keys.size == 780 and finder.report().answers == keys.map(key => Answer.confirmed(key))
}

// The feed fits in the first sample size and outgrows the second, so all four verdicts come up.
test "verdicts of every kind are cheap, however many rules survive" {
  var finder = finder_of(70, Options { sample_size: each(40, 20) }), rng = random.new(1)
  for _ in 0..40 {
    finder.add(List.filled_by(70, field => "{rng.below(if field % 3 == 0 { 2 } else { 60 })}"))
  }

  var untested = 0, rejected = 0, found = 0
  for _ in 0..40_000 {
    fields = List.filled_by(1 + rng.below(4), _ => finder.fields[rng.below(70)])
    target: Text? = if rng.below(2) == 0 { none } else { finder.fields[rng.below(70)] }
    match finder.verdict(Rule { fields, target }) {
      :untested => untested += 1
      :rejected(_) => rejected += 1
      :confirmed(_) | :unconfirmed(_) => found += 1
    }
  }

  expect untested > 1000 and rejected > 1000 and found > 1000
}

// Each two of the common fields are found together in a pair of records, and then each rare field
// repeats once. That leaves as keys just the sets of two that have a rare field.
fn key_count(common: [Int], rare: [Int]) -> Int {
  var finder = finder_of(common.size + rare.size)
  finder.add(List.filled(finder.fields.size, ""))
  for at, field in common {
    for other in common[..at] { add_record_sharing(edit finder, [other, field]) }
  }

  for field in rare { add_record_sharing(edit finder, [field]) }
  finder.report().keys.size
}

test "new candidates aren't held up by 2,415 counterexamples on other fields" {
  fields = List.filled_by(140, field => field)
  expect key_count(fields[..70], fields[70..]) == 7315
}

test "that's so wherever the common fields are among the rest" {
  var fields = List.filled_by(140, field => field), rng = random.new(1)
  if each(false, true) { rng.shuffle(edit fields) }
  expect key_count(fields[70..], fields[..70]) == 7315
}

// Twelve fields belong to the order, and there are far more orders than a sample has room for.
test "verdicts stay cheap when several fields decide each other" {
  var finder = finder_of(13)
  for n in 0..60_000 {
    finder.add(["{n}"] + List.filled_by(12, at => "{at}-{n / 4}"))
  }

  for at in 0..300_000 {
    expect finder.verdict(Rule.dependency([finder.fields[2 + at % 11]], "f1")) is :unconfirmed(_)
  }
}
