// Why a tally's count is the fewest records to remove. Call the records that share values in the
// candidate's fields a group. No removal leaves more of a group than have its commonest target, and
// `best_removal` leaves just those.

part of tally

spec fn are_in_order(records: [Record]) -> Bool {
  every j in 0..records.size {
    every i in 0..j { records[i].number < records[j].number }
  }
}

// Whether these are some of the feed's records, in order.
spec fn is_taken_from(records: [Record], feed: [Record]) -> Bool {
  (every record in records { record.is_from(feed) }) and are_in_order(records)
}

spec fn has_each_most(most: Map<List<u8>, Size>, candidate: Candidate, records: [Record]) -> Bool {
  (every _, count in most { count > 0 }) and every values: List<u8> {
    every record: Record {
      if is_joined(values, record, candidate.fields) {
        (most.get(values) else 0) == most_alike(candidate, records, record)
      }
    }
  }
}

spec fn has_each_count(
  counts: Map<(List<u8>, Text), Size>,
  candidate: Candidate,
  field: Field,
  records: [Record],
) -> Bool {
  (every _, count in counts { count > 0 }) and every combination: (List<u8>, Text) {
    every record: Record {
      if is_joined(combination.0, record, candidate.fields)
          and record.values.get(field) == combination.1 {
        (counts.get(combination) else 0) == alike_count(candidate, records, record)
      }
    }
  }
}

spec fn alike_count(candidate: Candidate, records: [Record], record: Record) -> Int {
  records.count(other => are_alike(candidate, record, other))
}

spec fn group_size(fields: [Field], records: [Record], member: Record) -> Int {
  records.count(other => same_in(member, other, fields))
}

// How many records of this one's group have the group's commonest target.
spec fn most_alike(candidate: Candidate, records: [Record], member: Record) -> Int {
  claim result >= 0
  claim (result > 0) == any other in records { same_in(member, other, candidate.fields) }

  last = records.last() else return 0
  earlier = records[..records.size - 1]
  before = most_alike(candidate, earlier, member)
  if not same_in(member, last, candidate.fields) { return before }
  max(before, alike_count(candidate, earlier, last) + 1)
}

spec fn is_exception(candidate: Candidate, earlier: [Record], next: Record) -> Bool {
  alike_count(candidate, earlier, next) < most_alike(candidate, earlier, next)
}

spec fn exceptions_in(candidate: Candidate, records: [Record]) -> Int {
  last = records.last() else return 0
  earlier = records[..records.size - 1]
  exceptions_in(candidate, earlier) + Int(is_exception(candidate, earlier, last))
}

spec fn best_removal(candidate: Candidate, records: [Record]) -> [Record] {
  last = records.last() else return []
  earlier = records[..records.size - 1]
  before = best_removal(candidate, earlier)
  if is_exception(candidate, earlier, last) { return before + [last] }
  before.filter(other => not same_in(last, other, candidate.fields))
    + earlier.filter(other => candidate.is_broken_by(last, other))
}

proof fn group_has_one_most(candidate: Candidate, records: [Record], a: Record, b: Record) {
  require same_in(a, b, candidate.fields)

  claim most_alike(candidate, records, a) == most_alike(candidate, records, b)

  if not records.is_empty() {
    group_has_one_most(candidate, records[..records.size - 1], a, b)
  }
}

proof fn none_is_commoner(candidate: Candidate, records: [Record], record: Record) {
  claim alike_count(candidate, records, record) <= most_alike(candidate, records, record)

  if records.last() is some(last) {
    earlier = records[..records.size - 1]
    none_is_commoner(candidate, earlier, record)
  }
}

proof fn best_removal_works(candidate: Candidate, records: [Record]) {
  claim candidate.holds_without(Removal { records: best_removal(candidate, records) }, records)

  if not records.is_empty() { best_removal_works(candidate, records[..records.size - 1]) }
}

proof fn best_removal_leaves_most(candidate: Candidate, records: [Record], member: Record) {
  spec fields = candidate.fields

  claim group_size(fields, best_removal(candidate, records), member)
    == group_size(fields, records, member) - most_alike(candidate, records, member)

  if records.last() is some(last) {
    earlier = records[..records.size - 1]
    before = best_removal(candidate, earlier)
    best_removal_leaves_most(candidate, earlier, member)
    none_is_commoner(candidate, earlier, last)
    if same_in(member, last, fields) { group_has_one_most(candidate, earlier, member, last) }
    without_group(fields, before, last, member)
    breakers_of(candidate, earlier, last, member)
  }
}

proof fn without_group(fields: [Field], records: [Record], gone: Record, member: Record) {
  spec rest = records.filter(other => not same_in(gone, other, fields))

  claim rest.size == records.size - group_size(fields, records, gone)
  claim group_size(fields, rest, member)
    == if same_in(member, gone, fields) { 0 } else { group_size(fields, records, member) }

  if not records.is_empty() {
    without_group(fields, records[..records.size - 1], gone, member)
  }
}

proof fn breakers_of(candidate: Candidate, records: [Record], record: Record, member: Record) {
  spec fields = candidate.fields
  spec breakers = records.filter(other => candidate.is_broken_by(record, other))

  claim breakers.size
    == group_size(fields, records, record) - alike_count(candidate, records, record)
  claim group_size(fields, breakers, member)
    == if same_in(member, record, fields) {
      group_size(fields, records, member) - alike_count(candidate, records, record)
    } else {
      0
    }

  if not records.is_empty() {
    breakers_of(candidate, records[..records.size - 1], record, member)
  }
}

proof fn best_removal_is_counted(candidate: Candidate, records: [Record]) {
  claim best_removal(candidate, records).size == exceptions_in(candidate, records)

  if records.last() is some(last) {
    earlier = records[..records.size - 1]
    best_removal_is_counted(candidate, earlier)
    best_removal_leaves_most(candidate, earlier, last)
    none_is_commoner(candidate, earlier, last)
    breakers_of(candidate, earlier, last, last)
  }
}

proof fn no_removal_leaves_more(
  candidate: Candidate,
  records: [Record],
  removal: Removal,
  member: Record,
) {
  require are_in_order(records), candidate.holds_without(removal, records)

  spec fields = candidate.fields

  claim group_size(fields, removal.records, member)
    >= group_size(fields, records, member) - most_alike(candidate, records, member)

  if records.first_where(it => same_in(member, it, fields) and not removal.records.has(it))
      is some(kept) {
    breakers_of(candidate, records, kept, member)
    none_is_commoner(candidate, records, kept)
    group_has_one_most(candidate, records, member, kept)
    count_same(
      records,
      other => same_in(member, other, fields),
      other => same_in(kept, other, fields),
    )
    count_within(
      records,
      other => candidate.is_broken_by(kept, other),
      removal.records,
      other => same_in(member, other, fields),
    )
  } else {
    count_within(
      records,
      other => same_in(member, other, fields),
      removal.records,
      other => same_in(member, other, fields),
    )
  }
}

pub proof fn count_within(
  records: [Record],
  f: fn(Record) -> Bool,
  others: [Record],
  g: fn(Record) -> Bool,
) {
  require are_in_order(records)
  require every record in records {
    if f(record) { others.has(record) and g(record) }
  }

  claim records.count(f) <= others.count(g)

  pigeonhole(records.filter(f), record => record, others.filter(g))
}

proof fn smaller_in_each_group(fields: [Field], small: [Record], large: [Record]) {
  require every member in small {
    group_size(fields, small, member) <= group_size(fields, large, member)
  }

  decreases small.size

  claim small.size <= large.size

  if small.first() is some(gone) {
    less = small.filter(other => not same_in(gone, other, fields))
    more = large.filter(other => not same_in(gone, other, fields))
    prove every member in less {
      group_size(fields, less, member) <= group_size(fields, more, member)
    } by {
      without_group(fields, small, gone, member)
      without_group(fields, large, gone, member)
    }

    smaller_in_each_group(fields, less, more)
  }
}

pub proof fn count_is_fewest(tally: Tally) {
  spec candidate = tally.candidate

  claim candidate.needs_removing(tally.exceptions, tally.feed)
  claim if tally.left_out == 0 { candidate.holds_after_removing(tally.exceptions, tally.feed) }

  best = best_removal(candidate, tally.counted)
  best_removal_works(candidate, tally.counted)
  best_removal_is_counted(candidate, tally.counted)
  prove every removal: Removal {
    if candidate.holds_without(removal, tally.feed) { removal.records.size >= best.size }
  } by {
    prove every member in best {
      group_size(candidate.fields, best, member)
        <= group_size(candidate.fields, removal.records, member)
    } by {
      best_removal_leaves_most(candidate, tally.counted, member)
      no_removal_leaves_more(candidate, tally.counted, removal, member)
    }

    smaller_in_each_group(candidate.fields, best, removal.records)
  }
}
