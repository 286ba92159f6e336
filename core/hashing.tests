import ./helpers { hashed }

test "a hash depends on the chosen fields alone" {
  expect hashed(1, "abx").hash([0, 1]) == hashed(2, "aby").hash([0, 1])
  expect hashed(1, "abx").hash([0, 2]) != hashed(2, "aby").hash([0, 2])
}

test "equal or swapped values don't share a hash" {
  expect Set.of(["aa", "bb", "ab", "ba"].map(letters => hashed(1, letters).hash([0, 1]))).size == 4
}

test "another seed gives another hash" {
  record = Record { number: 1, values: ["a"] }
  expect HashedRecord.new(record, 0).hash([0]) != HashedRecord.new(record, 1).hash([0])
}
