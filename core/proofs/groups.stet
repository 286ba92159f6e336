// Why a tally that's made from groups is the one that counting their records would have made. The
// candidate holds, so each group is one combination and has no exceptions.

part of tally

proof fn holding_leaves_no_exceptions(candidate: Candidate, records: [Record]) {
  require candidate.holds_in(records)

  claim exceptions_in(candidate, records) == 0

  if records.last() is some(last) {
    earlier = records[..records.size - 1]
    holding_leaves_no_exceptions(candidate, earlier)
    whole_group_is_alike(candidate, earlier, last)
  }
}

proof fn whole_group_is_alike(candidate: Candidate, records: [Record], member: Record) {
  require candidate.holds_in(records)

  claim most_alike(candidate, records, member) == group_size(candidate.fields, records, member)

  if records.last() is some(last) {
    earlier = records[..records.size - 1]
    whole_group_is_alike(candidate, earlier, member)
    if same_in(member, last, candidate.fields) {
      count_same(
        earlier,
        other => are_alike(candidate, last, other),
        other => same_in(member, other, candidate.fields),
      )
    }
  }
}

// What changes when the members of one more group are counted.
proof fn one_more_group(
  candidate: Candidate,
  groups: [Group],
  group: Group,
  records: [Record],
  record: Record,
) {
  require not is_member(group.first.value, groups, candidate.fields)
  require candidate.holds_for(group.first.value, records)

  spec fields = candidate.fields
  spec first = group.first.value
  spec before = members_of(groups, fields, records)
  spec after = members_of(groups + [group], fields, records)
  spec size = group_size(fields, records, first)

  claim after.size == before.size + size
  claim group_size(fields, after, record)
    == if same_in(first, record, fields) { size } else { group_size(fields, before, record) }
  claim alike_count(candidate, after, record)
    == if are_alike(candidate, first, record) {
      size
    } else {
      alike_count(candidate, before, record)
    }

  if records.last() is some(last) {
    earlier = records[..records.size - 1]
    one_more_group(candidate, groups, group, earlier, record)
    prove is_member(last, groups + [group], fields)
      == (is_member(last, groups, fields) or same_in(first, last, fields))
    prove not (is_member(last, groups, fields) and same_in(first, last, fields))
    prove before
      == members_of(groups, fields, earlier)
        + if is_member(last, groups, fields) { [last] } else { [] }
    prove after
      == members_of(groups + [group], fields, earlier)
        + if is_member(last, groups + [group], fields) { [last] } else { [] }
  }
}

proof fn next_group_is_counted(candidate: Candidate, groups: [Group], at: Int, feed: [Record]) {
  require 0 <= at < groups.size,
    are_groups_of(groups, candidate.fields, feed),
    candidate.holds_in(feed)

  spec fields = candidate.fields
  spec group = groups[at]
  spec before = members_of(groups[..at], fields, feed)
  spec after = members_of(groups[..at + 1], fields, feed)

  claim after.size == before.size + group.count
  claim most_alike(candidate, before, group.first.value) == 0
    and alike_count(candidate, before, group.first.value) == 0
  claim every record: Record {
    most_alike(candidate, after, record)
      == if same_in(group.first.value, record, fields) {
        group.count
      } else {
        most_alike(candidate, before, record)
      }
  } by {
    one_more_group(candidate, groups[..at], group, feed, record)
    whole_group_is_alike(candidate, before, record)
    whole_group_is_alike(candidate, after, record)
  }

  claim every record: Record {
    alike_count(candidate, after, record)
      == if are_alike(candidate, group.first.value, record) {
        group.count
      } else {
        alike_count(candidate, before, record)
      }
  }

  one_more_group(candidate, groups[..at], group, feed, group.first.value)
  none_is_commoner(candidate, before, group.first.value)
}

// Up to any point in the feed, there's a combination for each group that has begun.
proof fn groups_are_combinations(candidate: Candidate, groups: [Group], feed: [Record], end: Int) {
  require 0 <= end <= feed.size, is_numbered(feed), candidate.holds_in(feed)
  require are_groups_of(groups, candidate.fields, feed)

  claim candidate.combinations_in(feed[..end]) == groups.count(group => group.first.number <= end)

  if end > 0 {
    groups_are_combinations(candidate, groups, feed, end - 1)
    last = feed[end - 1]
    prove is_member(last, groups, candidate.fields)
    if groups.find_where(group => same_in(group.first.value, last, candidate.fields)) is some(at) {
      prove (groups[at].first.number < end)
        == any other in feed[..end - 1] { candidate.same_combination(last, other) }
      count_differs_at(
        groups,
        at,
        group => group.first.number <= end,
        group => group.first.number <= end - 1,
      )
    }
  }
}
