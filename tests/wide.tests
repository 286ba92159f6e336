// Wide feeds on which needless work soon runs past a test's limit on steps.

import determinants { Finder }

fn finder_of(width: Size) -> Finder { Finder.new(List.filled_by(width, field => "f{field}")) }

// Adds a record that shares these fields with the first record, and nothing with any other.
fn add_twin(edit finder: Finder, fields: [Int]) {
  finder.add(List.filled_by(finder.fields.size, field => if fields.has(field) {
    ""
  } else {
    "{fields}"
  }))
}

test "each of 2,415 keys can be asked about" {
  var finder = finder_of(70)
  finder.add(List.filled(70, ""))
  for field in 0..70 { add_twin(edit finder, [field]) }

  keys = finder.report().keys
  expect keys.size == 2415
  for key in keys { expect finder.verdict(key.rule) == :confirmed(key) }
}
