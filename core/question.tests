import ./helpers { record }

// Asks whether the first field decides the second.
fn question_after(rows: [Str], limit: Positive) -> Question {
  var question = Question.new(Candidate { fields: [0], target: :field(1) }, limit)
  for at, row in rows { _ = question.check(record(at + 1, row)) }
  question
}

test "the first record to break it is paired with the earliest that shares its values" {
  var question = question_after(["bx", "ax", "ax"], 9)
  pair = Pair { first: record(2, "ax"), second: record(4, "ay") }
  expect question.check(record(4, "ay")) == pair
  expect question.check(record(5, "by")) is none and question.pair == pair
  expect question.exceptions() == Exceptions { count: 2, is_lower_bound: false, record_count: 5 }
}

test "a question that's exactly full confirms, and one more value ends that" {
  expect question_after(["ax", "bx", "ax"], 2).evidence()
    == Evidence { status: :confirmed, checked: 3, repeats: 1 }
  expect question_after(["ax", "bx", "cx", "cy", "ax"], 2).evidence() == Evidence {
    status: :unconfirmed(Missed { unsampled: 2, unseen: none }),
    checked: 3,
    repeats: 1,
  }
}

test "a record that there's no room for can still reject it" {
  question = question_after(["ax", "bx", "ay"], 2)
  expect question.pair == Pair { first: record(1, "ax"), second: record(3, "ay") }
  expect question.exceptions() == Exceptions { count: 1, is_lower_bound: true, record_count: 3 }
}

test "it keeps no more records than its limit, and only its pair once it's rejected" {
  expect question_after(["ax", "bx", "cx", "dx"], 2).firsts.size == 2
  expect question_after(["ax", "bx", "ay", "cx"], 9).firsts.is_empty()
}

test "any record comes back as it was packed" (original: Record) {
  expect unpack(pack(original)) == original
}
