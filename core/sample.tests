import ./helpers { record }

fn Sample.counted_in_groups(self) -> Int { @groups().sum(group => group.count) }

test "a repeated value brings back the first record that had it" {
  var sample = Sample.new([0], 2)
  expect sample.offer(record(1, "ax"), 7) is none
  expect sample.offer(record(2, "ay"), 7)?.number == 1
  expect sample.offer(record(3, "az"), 7)?.number == 1
  expect sample.counted_in_groups() == 3 and sample.left_out == 0 and sample.value_count() == 1
}

test "a dropped value takes all its records with it, and never comes back" {
  var sample = Sample.new([0], 1)
  for number in 1..=3 { _ = sample.offer(record(number, "a"), 7) }
  _ = sample.offer(record(4, "b"), 2)
  expect sample.counted_in_groups() == 1 and sample.left_out == 3
  expect sample.offer(record(5, "a"), 7) is none
  expect sample.counted_in_groups() == 1 and sample.left_out == 4
}

test "a value that only shares a hash with another is left out, and not mistaken for it" {
  var sample = Sample.new([0], 2)
  _ = sample.offer(record(1, "a"), 7)
  expect sample.offer(record(2, "b"), 7) is none
  expect sample.counted_in_groups() == 1 and sample.left_out == 1
}

type Digit = u8 where it <= 9

// Here each value is its own hash.
test "it holds the lowest values, and counts their records" (digits: List<Digit>, capacity: Digit) {
  var sample = Sample.new([0], capacity)
  for at, digit in digits { _ = sample.offer(record(at + 1, "{digit}"), digit) }

  distinct = Set.of(digits).keys().sorted()
  lowest = distinct.first_items(capacity)
  expect sample.entries.keys().sorted() == lowest.map(digit => u64(digit))
  expect sample.counted_in_groups() == digits.count(digit => lowest.has(digit))
  expect sample.left_out == digits.count(digit => not lowest.has(digit))
}
