// Plants one rule in a feed that's too wide for the model, and expects just that rule to be found.

import determinants { Finder, Options, Rule }
import random
import ./helpers { add_lines }
import ./feeds { finder_of }

fn name(field: Int) -> Text { "f{field}" }

// Each later record differs from the first in just one of the planted fields, so no smaller set of
// them tells the records apart, and the other fields are no help. The target, if there is one, is
// 0 in the first record and 1 in the rest.
fn planted_in(width: Size, planted: [Int], target: Int? = none) -> Finder {
  var finder = finder_of(width, Options { max_set_size: planted.size })
  finder.add(List.filled(width, "0"))
  for changed in planted {
    finder.add(List.filled_by(width, field => "{Int(field == changed or field == target)}"))
  }

  finder
}

fn keys(finder: Finder) -> List<Rule> { finder.report().keys.map(key => key.rule) }

test "a key in the last two of six fields is found" {
  var finder = Finder.new(["a", "b", "c", "d", "e", "f"])
  add_lines(edit finder, ["x,x,x,x,1,1", "x,x,x,x,1,2", "x,x,x,x,2,1"])
  expect keys(finder) == [Rule.key(["e", "f"])]
}

test "a key is found at the far end of a wide feed" {
  expect keys(planted_in(70, [68, 69])) == [Rule.key(["f68", "f69"])]
}

test "a key that takes nine fields is found" {
  planted = List.filled_by(9, field => field)
  expect keys(planted_in(9, planted)) == [Rule.key(planted.map(name))]
}

type Width = Int where 3 <= it <= 9

test "any set of fields is found as a key, or as deciding a field" (width: Width, seed: u64) {
  var rng = random.new(seed), fields = List.filled_by(width, field => field)
  rng.shuffle(edit fields)
  target = fields[0]
  planted = fields[1..3 + rng.below(width - 2)].sorted()

  expect keys(planted_in(width, planted)) == [Rule.key(planted.map(name))]

  // After a duplicate it's no longer a key, but still decides the target.
  var finder = planted_in(width, planted, target)
  finder.add(List.filled(width, "0"))
  expect keys(finder).is_empty()
  expect finder.report().dependencies.map(it => it.rule).filter(it => it.target == name(target))
    == [Rule.dependency(planted.map(name), name(target))]
}
