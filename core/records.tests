import ./helpers { pair, record }

test "a dependency is disproved by records that share its fields and differ in its target" {
  candidate = Candidate { fields: [0, 1], target: :field(2) }
  expect pair("abx", "aby").disproves(candidate)
  expect not pair("abx", "abx").disproves(candidate)
  expect not pair("abx", "acy").disproves(candidate)
}

test "a key is disproved by any two records that share it, even identical ones" {
  key = Candidate { fields: [0], target: :identity }
  expect pair("ax", "ay").disproves(key) and pair("ax", "ax").disproves(key)
  expect not pair("ax", "bx").disproves(key)
}

test "a record disproves nothing when it's paired with itself" {
  twice = Pair { first: record(1, "ax"), second: record(1, "ax") }
  expect not twice.disproves(Candidate { fields: [0], target: :identity })
}

expect targets_of([0, 2], 4) == [:identity, :field(1), :field(3)]
