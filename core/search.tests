import ./helpers { pair }

fn Search.standing_keys(self) -> List<List<Field>> {
  @standing.keys().filter(fields => @standing[fields].has(:identity)).sorted()
}

test "it starts with each single field" {
  search = Search.new(3, 2)
  expect search.standing_keys() == [[0], [1], [2]]
  expect search.possible_targets([1]) == [:identity, :field(0), :field(2)]
}

test "a larger set waits until all its subsets have failed" {
  var search = Search.new(3, 2)
  search.refute(pair("abc", "axy"))
  expect search.standing_keys() == [[1], [2]]
  search.refute(pair("abc", "xby"))
  expect search.standing_keys() == [[0, 1], [2]]
}

test "the pair that brings up a larger set rejects that too, if it breaks it" {
  var search = Search.new(3, 3)
  search.refute(pair("abc", "abx"))
  expect search.standing_keys() == [[2]]
  expect search.rejected.has(Candidate { fields: [0, 1], target: :identity })
  expect search.possible_targets([0, 1]).is_empty()
}

test "no set grows past the limit" {
  var search = Search.new(3, 2)
  search.refute(pair("abc", "abc"))
  expect search.standing_keys().is_empty() and search.rejected.size == 6
}

test "a pair that rejects nothing new isn't kept" {
  var search = Search.new(3, 2)
  search.refute(pair("abc", "axy"))
  search.refute(pair("pqr", "pst"))
  expect search.pairs.size == 1
}

test "a question's pair is kept all the same, but only once" {
  var search = Search.new(3, 1)
  search.adopt(pair("abc", "axy"))
  for _ in 0..2 { search.adopt(pair("pqr", "pst")) }
  expect search.pairs == [pair("abc", "axy"), pair("pqr", "pst")]
}
