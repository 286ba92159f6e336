// Why the search can only hold so much: it has each set and each candidate at most once.

part of search

// How many sets of 1 to `max_set_size` fields there are. A set leaves out the last field, or has it
// alone, or has it with others.
pub spec fn set_count(field_count: Int, max_set_size: Int) -> Int {
  claim result >= 0

  if field_count <= 0 or max_set_size <= 0 { return 0 }
  set_count(field_count - 1, max_set_size) + 1 + set_count(field_count - 1, max_set_size - 1)
}

// This checks the definition above against the usual formulas.
pub proof fn small_sets_are_counted(field_count: Size) {
  claim set_count(field_count, 1) == field_count
  claim 2 * set_count(field_count, 2) == field_count * (field_count + 1)

  if field_count > 0 { small_sets_are_counted(field_count - 1) }
}

spec fn all_sets(field_count: Size, max_set_size: Int) -> [List<Field>] {
  claim result.size == set_count(field_count, max_set_size)

  if field_count <= 0 or max_set_size <= 0 { return [] }
  last = field_count - 1
  all_sets(last, max_set_size)
    + [[last]]
    + all_sets(last, max_set_size - 1).map(fields => fields + [last])
}

proof fn all_sets_has(fields: [Field], field_count: Size, max_set_size: Int) {
  require is_small_set(fields, field_count, max_set_size)

  claim all_sets(field_count, max_set_size).has(fields)

  last = field_count - 1
  rest = fields[..fields.size - 1]
  if fields[fields.size - 1] < last {
    all_sets_has(fields, last, max_set_size)
  } else if fields.size > 1 {
    all_sets_has(rest, last, max_set_size - 1)
  }
}

// Each of the sets with each number below the limit.
spec fn numbered_sets(sets: [List<Field>], limit: Int) -> [(List<Field>, Int)] {
  claim result.size == sets.size * max(limit, 0)
  claim every fields in sets {
    every number in 0..limit { result.has((fields, number)) }
  }

  if limit <= 0 { return [] }
  numbered_sets(sets, limit - 1) + sets.map(fields => (fields, limit - 1))
}

// A set never has one of its own fields as a target, so a key can go under the first of them.
spec fn target_number(candidate: Candidate) -> Int {
  if candidate.target is :field(field) { field } else { candidate.fields.first() else 0 }
}

pub proof fn search_is_bounded(search: Search) {
  spec count = set_count(search.field_count, search.max_set_size)

  claim search.standing.size <= count and search.rejected.size <= count * search.field_count

  sets = all_sets(search.field_count, search.max_set_size)
  prove every fields, targets in search.standing { sets.has(fields) } by {
    prove search.stands(Candidate { fields, target: targets[0] })
    all_sets_has(fields, search.field_count, search.max_set_size)
  }

  pigeonhole(search.standing.keys(), fields => fields, sets)

  prove every candidate, _ in search.rejected {
    sets.has(candidate.fields) and 0 <= target_number(candidate) < search.field_count
  }

  pigeonhole(
    search.rejected.keys(),
    candidate => (candidate.fields, target_number(candidate)),
    numbered_sets(sets, search.field_count),
  )
}
