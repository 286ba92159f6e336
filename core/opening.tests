import ./helpers { hashed }

fn opening_of(rows: [Str]) -> Opening {
  var opening = Opening.new(3)
  for at, row in rows { opening.push(hashed(at + 1, row)) }
  opening
}

test "a field varies once any record differs from the first" {
  expect opening_of(["axp", "axp"]).varying([0, 1, 2]).is_empty()
  expect opening_of(["axp", "bxp", "axq"]).varying([0, 1, 2]) == [0, 2]
}

test "a record is paired with the first that has its values" {
  opening = opening_of(["axp", "bxp", "bxq"])
  expect opening.first_with_hash_of(hashed(9, "bxr"), [0, 1])?.number == 2
  expect opening.first_with_hash_of(hashed(9, each("cxp", "byp")), [0, 1]) is none
}

test "a digest counts each repeat toward the first record with its values" {
  digest = opening_of(["axp", "bxp", "axq", "ayp", "axr"]).digest([0, 1])
  expect digest.repeated.list() == [2, 4]
  expect digest.repeats.counts.map((number, repeat) => (number, repeat.count)) == [(1, 2)]
}
