// Made-up feeds for the tests. This is no .tests file, since test/slow_feeds.stet needs them too.

import determinants { Finder, Options, Rule }
import random

// Starts on a feed whose fields are called f0, f1 and so on.
pub fn finder_of(width: Size, options: Options = Options {}, questions: [Rule] = []) -> Finder {
  Finder.with_questions(List.filled_by(width, field => "f{field}"), questions, options)
}

// It has an id, 24 fields with 30 values each, and 25 that are always empty.
pub fn half_empty_feed(
  record_count: Size,
  questions: [Rule],
  options: Options = Options {},
) -> Finder {
  var finder = finder_of(50, options, questions), rng = random.new(1)
  for n in 0..record_count {
    finder.add(List.filled_by(50, at => {
      if at == 0 { "{n}" } else if at < 25 { "{rng.below(30)}" } else { "" }
    }))
  }

  finder
}

// Half of the fields start out empty, and one of those comes into use every 1,000 records.
pub fn growing_feed(width: Size, record_count: Size, is_oldest_first: Bool = true) -> Finder {
  var finder = finder_of(width), rng = random.new(1)
  for at in 0..record_count {
    age = if is_oldest_first { at } else { record_count - 1 - at }
    finder.add(List.filled_by(width, field => {
      if age >= (field - width / 2) * 1000 { "{rng.below(30)}" } else { "" }
    }))
  }

  finder
}
