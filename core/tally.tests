import ./helpers { record }
import ./records { Target }

// The candidate's only field is the first.
fn tally_after(rows: [Text], target: Target, limit: Positive = 99) -> Tally {
  var tally = Tally.new(Candidate { fields: [0], target }, limit)
  for at, row in rows { _ = tally.add(record(at + 1, row).value) }
  tally
}

test "a typo is one exception, even if it comes first" {
  expect tally_after(["ay", "ax", "ax", "ax"], :field(1)).exceptions == 1
}

test "each repeat is an exception to a key, even of a whole record" {
  expect tally_after(["ax", "ax", "ay", "bx"], :identity).exceptions == 2
}

test "a full tally goes on counting the combinations that it has" {
  tally = tally_after(["ax", "ay", "az", "bx", "ax", "ay"], :field(1), 2)
  expect tally.exceptions == 2 and tally.left_out == 2 and tally.combination_count() == 2
}

test "values aren't run together" {
  var tally = Tally.new(Candidate { fields: [0, 1], target: :identity }, 9)
  _ = tally.add(Record { number: 1, values: ["a", "bc"] })
  _ = tally.add(Record { number: 2, values: ["ab", "c"] })
  expect tally.exceptions == 0
}

// Tries every choice of rows to keep.
fn fewest_to_remove(rows: [Text], is_key: Bool) -> Int {
  var choices: List<List<Text>> = [[]]
  for row in rows {
    fitting = choices.filter(kept => kept.all(it => it[0] != row[0] or (not is_key and it == row)))
    choices += fitting.map(kept => kept + [row])
  }

  rows.size - (choices.map(kept => kept.size).max() else 0)
}

type Value = u8 where it <= 2
type Cells = List<(Value, Value)> where it.size <= 10
type Limit = Int where 1 <= it <= 9

test "it's exact up to its limit, and never too high" (cells: Cells, is_key: Bool, limit: Limit) {
  rows = cells.map(((value, target)) => "{value}{target}")
  tally = tally_after(rows, if is_key { :identity } else { :field(1) }, limit)
  combinations = Set.of(rows.map(row => copy row[..2 - Int(is_key)])).size
  expect tally.combination_count() == min(combinations, limit)
  expect (tally.left_out == 0) == (combinations <= limit)
  expect tally.exceptions <= fewest_to_remove(rows, is_key)
  if combinations <= limit { expect tally.exceptions == fewest_to_remove(rows, is_key) }
}
