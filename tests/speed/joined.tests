// Orders that each carry one of a table's items, with all its attributes. Showing each order to
// every set of attributes would run past a test's limit on steps.

import determinants { Options, Rule }
import random
import ../feeds { finder_of }

const attribute_count = 48
const pair_count = attribute_count * (attribute_count - 1) / 2

// The number of values in each attribute. It's a prime, so two items share at most one attribute,
// and any two attributes decide the item.
const spread = 53

// Returns the item's number, and then its attributes.
fn item_row(item: Size) -> List<Text> {
  ["{item}"] + List.filled_by(attribute_count, at => "{(item + at * (item / spread)) % spread}")
}

test "100,000 orders are joined to 1,000 items" {
  set_time_limit(40s)
  var finder = finder_of(attribute_count + 2), rng = random.new(1)
  items = List.filled_by(1000, item_row)
  for order in 0..100_000 { finder.add(["{order}"] + items[rng.below(1000)]) }

  report = finder.report()
  expect report.keys.map(key => key.rule) == [Rule.key(["f0"])]
  expect report.dependencies.size == attribute_count + pair_count * (attribute_count - 1)
  expect report.dependencies.all(
    it => it.evidence.status == :confirmed and it.evidence.repeats == 99_000
  )
}

// Each of these is a way for records to repeat only in part, or only for a while.
type Twist = sorted_by_item | with_quantity | with_changes | larger_than_sample

test "that's so whatever else is true of the feed" {
  set_time_limit(40s)
  twist = each(Twist.all)
  options = Options { sample_size: if twist == :larger_than_sample { 990 } else { 4096 } }
  var finder = finder_of(attribute_count + 3, options), rng = random.new(1)
  var items = List.filled_by(1000, item_row)
  rng.shuffle(edit items)
  for order in 0..100_000 {
    item = if twist == :sorted_by_item { order / 100 } else { rng.below(1000) }
    quantity = if twist == :with_quantity { rng.below(9) } else { 1 }
    if twist == :with_changes and order % 40_000 == 39_999 { items[item][order / 40_000 + 1] = "" }
    finder.add(["{order}", "{quantity}"] + items[item])
  }

  // The last two attributes never change.
  expect finder.verdict(Rule.dependency(["f49", "f50"], "f2")) is :confirmed(it) | :unconfirmed(it)
    and it.evidence.checked - it.evidence.repeats == min(1000, options.sample_size)
}
