// Counts a candidate's exceptions: the fewest records that would have to go for it to hold.
//
// Of the records that share values in the candidate's fields, only those with the commonest target
// can stay. So a record is one more exception, unless it makes its target commoner than any was.

part proofs/tally, proofs/joining, proofs/groups

import ./records {
  Candidate, Field, Group, Positive, Record, Removal, are_groups_of, is_member, is_numbered,
  members_of, same_in, same_target,
}

// How a record compares with those that were counted before it.
pub type Sighting =
  | first    // None has its values in the candidate's fields.
  | repeat   // Some have those, and its target too.
  | clash    // Some have those, but none has its target. There may be no room for it.
  | no_room  // None has those, and there's no room for it.

pub type Tally {
  pub readonly candidate: Candidate,
  // The most combinations of values to remember. It keeps those that come first, so each count is
  // of every record that has the combination.
  pub readonly limit: Positive,
  // For the values in the candidate's fields, how many records have their commonest target.
  most: Map<List<u8>, Size> = Map(),
  // How many records have those values with each target. A key needs none, since its target is
  // different in every record.
  counts: Map<(List<u8>, Text), Size> = Map(),
  pub readonly record_count: Size = 0,
  // How many records had a combination that there was no room for.
  pub readonly left_out: Size = 0,
  // How many of the other records would have to go.
  pub readonly exceptions: Size = 0,
  // Every record, and those that there was room for, for the claims to speak of. They take no
  // memory.
  pub readonly feed: ProofOnly<List<Record>> = proof_only([]),
  pub readonly counted: ProofOnly<List<Record>> = proof_only([]),
}
  claim @feed.size == @record_count and is_numbered(@feed)
  claim @counted.size + @left_out == @record_count and is_taken_from(@counted, @feed)
  claim @exceptions == exceptions_in(@candidate, @counted)
  claim has_each_most(@most, @candidate, @counted)
  claim if @candidate.target is :field(field) {
    has_each_count(@counts, @candidate, field, @counted)
  }

  // It only leaves a record out when the feed has more combinations than its limit.
  claim @most.size <= @combination_count() <= @limit and @counts.size <= @limit
  claim if @left_out == 0 {
    @counted == @feed and @combination_count() == @candidate.combinations_in(@feed)
  } else {
    @combination_count() == @limit and @candidate.combinations_in(@feed) > @limit
  }

pub fn Tally.new(take candidate: Candidate, limit: Positive) -> Tally {
  claim result.candidate == old candidate and result.limit == limit and result.feed.is_empty()

  Tally { candidate, limit }
}

// Starts partway through a feed that the candidate holds in, so that each group is one combination.
// It keeps as many of the first groups as it has room for.
pub fn Tally.of_groups(
  candidate: Candidate,
  limit: Positive,
  groups: [Group],
  record_count: Size,
  feed: ProofOnly<List<Record>>,
) -> Tally {
  proved require feed.size == record_count and is_numbered(feed)
  proved require are_groups_of(groups, candidate.fields, feed) and candidate.holds_in(feed)

  claim result.candidate == candidate and result.limit == limit and result.feed == feed
  claim result.combination_count() == min(groups.size, limit)
  claim every group in groups.first_items(limit) { result.counted.has(group.first.value) }

  var most = Map<List<u8>, Size>(), counts = Map<(List<u8>, Text), Size>(), left_out = record_count
  kept = groups.first_items(limit)
  for at, group in kept {
    invariant left_out + members_of(groups[..at], candidate.fields, feed).size == record_count
    invariant most.size == at and counts.size == if candidate.target is :identity { 0 } else { at }
    invariant has_each_most(most, candidate, members_of(groups[..at], candidate.fields, feed))
    invariant if candidate.target is :field(field) {
      has_each_count(counts, candidate, field, members_of(groups[..at], candidate.fields, feed))
    }

    proof next_group_is_counted(candidate, groups, at, feed)
    values = joined(group.first.value, candidate.fields)
    if candidate.target is :field(field) {
      counts[(values, group.first.values[field])] = group.count
    }

    most[values] = group.count
    left_out -= group.count
  }

  spec counted = members_of(groups[..kept.size], candidate.fields, feed)
  proof holding_leaves_no_exceptions(candidate, counted)
  proof groups_are_combinations(candidate, groups, feed, feed.size)
  prove candidate.combinations_in(feed) == groups.size
  proof if kept.size < groups.size {
    prove not is_member(groups[kept.size].first.value, groups[..kept.size], candidate.fields)
    prove counted.size < feed.size
  } else {
    prove counted == feed
  }

  Tally {
    candidate,
    limit,
    most,
    counts,
    record_count,
    left_out,
    feed,
    counted: proof_only(counted),
  }
}

pub fn Tally.combination_count(self) -> Size {
  if @candidate.target is :identity { @most.size } else { @counts.size }
}

// Counts the next record, if there's room for it.
pub fn Tally.add(edit self, record: Record) -> Sighting {
  require record.number == @record_count + 1

  spec earlier = old @counted
  spec is_known = any other in earlier { same_in(record, other, (old @candidate).fields) }
  spec is_repeat = any other in earlier { are_alike(old @candidate, record, other) }

  claim @candidate == old @candidate and @limit == old @limit and @feed == old @feed + [record]
  claim @counted == earlier or @counted == earlier + [record]
  claim @combination_count() >= (old self).combination_count() + Int(result is :first)
  claim match result {
    :first => not is_known and @left_out == 0
    :repeat => is_repeat and @left_out == old @left_out
    :clash => is_known and not is_repeat
    :no_room => not is_known and @counted == earlier
  }

  values = joined(record, @candidate.fields)
  is_full = @combination_count() >= @limit
  count: Size? = match @candidate.target {
    :identity => if is_full and not @most.has(values) { none } else { 1 }
    :field(field) => count_in(edit @counts, (values, record.values[field]), is_full)
  }

  @record_count += 1
  @feed = proof_only(@feed + [record])
  alike = count else {
    @left_out += 1
    return if @most.has(values) { :clash } else { :no_room }
  }

  @counted = proof_only(@counted + [record])
  edit most = @most.get_or_insert(values, 0)
  sighting: Sighting = if most == 0 { :first } else if alike > 1 { :repeat } else { :clash }
  if alike > most { most = alike } else { @exceptions += 1 }
  sighting
}

// Adds one to a combination's count and returns that, unless it's new and there's no room.
fn count_in(
  edit counts: Map<(List<u8>, Text), Size>,
  combination: (List<u8>, Text),
  is_full: Bool,
) -> Size? {
  if is_full and not counts.has(combination) { return none }
  edit count = counts.get_or_insert(combination, 0)
  count += 1
  count
}

// No text has this byte, so it shows where each value ends.
const end_mark: u8 = 0xff

// Returns the record's values in these fields, in much less memory than a list of texts takes.
fn joined(record: Record, fields: [Field]) -> List<u8> {
  claim is_joined(result, record, fields)

  var out = List<u8>()
  out.reserve(fields.sum(field => record.values[field].size + 1))
  for field in fields {
    out.extend(record.values[field])
    out.push(end_mark)
  }

  out
}

pub spec fn are_alike(candidate: Candidate, a: Record, b: Record) -> Bool {
  same_in(a, b, candidate.fields) and same_target(a, b, candidate.target)
}

pub spec fn Tally.entries_held(self) -> Int { @most.size + @counts.size }
