// Why the search loses no candidate.

part of search

spec fn smaller(candidate: Candidate, at: Int) -> Candidate {
  if 0 <= at < candidate.fields.size {
    Candidate { fields: candidate.fields.without(at), target: candidate.target }
  } else {
    candidate
  }
}

spec fn is_one_larger(larger: Candidate, candidate: Candidate) -> Bool {
  any at in 0..larger.fields.size { smaller(larger, at) == candidate }
}

// Whether each of these is listed once and is yet to be rejected, and only this pair disproves it.
spec fn Search.can_reject(self, failed: [Candidate], pair: Pair) -> Bool {
  @pairs.has(pair) and failed.all_distinct(each => each) and every candidate in failed {
    @is_due(candidate)
      and not @rejected.has(candidate)
      and pair.breaks(candidate)
      and every other in @pairs { other == pair or not other.breaks(candidate) }
  }
}

spec fn Search.is_complete_but_for(self, failed: [Candidate], pair: Pair) -> Bool {
  @can_reject(failed, pair) and every candidate: Candidate {
    if @is_due(candidate) {
      @rejected.has(candidate) or @stands(candidate) or failed.has(candidate)
    }
  }
}

// Whether the larger candidate is the other one with this field added.
spec fn is_with(larger: Candidate, candidate: Candidate, added: Int) -> Bool {
  claim if result {
    every field: Field {
      larger.fields.has(field) == (field == added or candidate.fields.has(field))
    }
  }

  claim if result {
    larger.target == candidate.target and larger.fields.size == candidate.fields.size + 1
  }

  claim if result and is_rising(larger.fields) {
    every field in candidate.fields { field != added }
  }

  any at, field in larger.fields { field == added and smaller(larger, at) == candidate }
}

// A candidate that isn't due has a subset that hasn't been rejected, and so on down to one that is
// due, and stands.
pub proof fn none_is_lost(search: Search, candidate: Candidate) {
  require search.is_complete(), search.answers_for(candidate)
  decreases candidate.fields.size

  claim search.rejected.has(candidate) or any other: Candidate {
    search.stands(other) and other.target == candidate.target and candidate.follows_from(other)
  }

  prove every at in 0..candidate.fields.size {
    if candidate.fields.size > 1 and not search.rejected.has(smaller(candidate, at)) {
      any other: Candidate {
        search.stands(other) and other.target == candidate.target and candidate.follows_from(other)
      }
    }
  } by {
    none_is_lost(search, smaller(candidate, at))
  }
}

// A pair that breaks a candidate also breaks its subsets, so none of those can be standing in for
// it.
pub proof fn what_is_broken_is_rejected(search: Search, a: Record, b: Record) {
  require search.is_complete()
  require every candidate: Candidate {
    if search.stands(candidate) { not candidate.is_broken_by(a, b) }
  }

  claim every candidate: Candidate {
    if search.answers_for(candidate) and candidate.is_broken_by(a, b) {
      search.rejected.has(candidate)
    }
  } by {
    none_is_lost(search, candidate)
  }
}

spec fn has_subsets(subsets: [List<Field>], fields: [Field]) -> Bool {
  every subset: List<Field> {
    if is_rising(subset) and every field in subset { fields.has(field) } { subsets.has(subset) }
  }
}

// A subset either ends with the last field, or doesn't have it.
proof fn subsets_grow(subsets: [List<Field>], fields: [Field], last: Field) {
  require has_subsets(subsets, fields), every field in fields { field < last }

  spec grown = subsets + subsets.map(subset => subset + [last])

  claim has_subsets(grown, fields + [last])

  prove every subset: List<Field> {
    if is_rising(subset) and every field in subset { (fields + [last]).has(field) } {
      grown.has(subset)
    }
  } by {
    if subset.last() == last { prove subsets.has(subset[..subset.size - 1]) }
  }
}
