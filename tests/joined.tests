// Orders that each carry one of a table's items, with all its attributes. Showing each order to
// every set of attributes would run past a test's limit on steps.

import determinants { Finder, Options, Rule }
import random

const attribute_count = 48
const pair_count = attribute_count * (attribute_count - 1) / 2

// The number of values in each attribute. It's a prime, so two items share at most one attribute,
// and any two attributes decide the item.
const spread = 53

// Returns the item's number, and then its attributes.
fn item_row(item: Size) -> List<Text> {
  ["{item}"] + List.filled_by(attribute_count, at => "{(item + at * (item / spread)) % spread}")
}

fn finder_of(width: Size, options: Options = Options {}) -> Finder {
  Finder.new(List.filled_by(width, field => "f{field}"), options)
}

test "100,000 orders are joined to 1,000 items" {
  var finder = finder_of(attribute_count + 2), rng = random.new(1)
  items = List.filled_by(1000, item_row)
  for order in 0..100_000 { finder.add(["{order}"] + items[rng.below(1000)]) }

  report = finder.report()
  expect report.keys.map(key => key.rule) == [Rule.key(["f0"])]
  expect report.dependencies.size == attribute_count + pair_count * (attribute_count - 1)
  expect report.dependencies.all(
    it => it.evidence.status == :confirmed and it.evidence.repeats == 99_000
  )
}
