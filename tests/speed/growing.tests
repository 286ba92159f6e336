// Feeds whose fields come into use one by one. Each that does brings up every set of two others
// again, and showing each of those the whole opening would run past a test's limit on steps.

import determinants { Finder, Options }
import random
import ../feeds { finder_of, growing_feed }

const width = 100

// Whether each key and dependency, of one field or two, has been rejected.
fn rejects_everything(finder: Finder) -> Bool {
  report = finder.report()
  report.keys.is_empty()
    and report.dependencies.is_empty()
    and report.rejections.size == width * width + width * (width - 1) / 2 * (width - 1)
}

test "a feed gains a field every 1,000 records" {
  set_time_limit(120s)
  expect rejects_everything(growing_feed(width, 51_000, is_oldest_first: each(false, true)))
}

// How a field that has had one value all along comes to have another.
type Change = comes_into_use | leaves_its_default | is_flagged_once

test "that's so however its fields change, in any order and at any pace" {
  set_time_limit(120s)
  change = each(Change.all)
  var finder = finder_of(width, Options { sample_size: each(4096, 20_000) }), rng = random.new(1)

  // Half of the fields are in use from the start, and the rest change after the first 5,000
  // records.
  var starts = List.filled_by(width, at => if at % 2 == 0 { 0 } else { 5000 + rng.below(10_000) })
  rng.shuffle(edit starts)
  for at in 0..20_000 {
    finder.add(starts.map(start => match change {
      :is_flagged_once if start > 0 => "{at == start}"
      :leaves_its_default if at < start => "0"
      :comes_into_use if at < start => ""
      else => "{rng.below(10)}"
    }))
  }

  expect rejects_everything(finder)
}
