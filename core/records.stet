// Records, the rules that they might follow, and what it takes to disprove one.

pub type Positive = Size where it >= 1

// A field's position in a record.
pub type Field = Size

// A record as it went in. The first one is number 1.
pub data Record { number: Size, values: List<Text> }

// What a set of fields might decide. A key decides which record it is, so keys and dependencies
// can be searched for in the same way.
pub type Target = identity | field(Field)

// The idea that records which agree on these fields also agree on the target. The fields are in
// rising order.
pub data Candidate { fields: List<Field>, target: Target }

// Whether the other candidate has to hold if this one does.
pub fn Candidate.implies(self, other: Candidate) -> Bool {
  claim result == other.follows_from(self)

  @fields.all(field => other.fields.has(field))
    and (@target is :identity or @target == other.target)
}

// A key for sorting candidates, which puts smaller sets first, and a set's key before the rest.
pub fn Candidate.rank(self) -> (Size, List<Field>, Int) {
  (@fields.size, @fields, if @target is :field(field) { field } else { -1 })
}

// Two records, in the order that they went in. Many samples and rejections may share a record.
pub data Pair { first: Frozen<Record>, second: Frozen<Record> }

// The first record that had some values in a set of fields, and how many have had them.
pub data Group { first: Frozen<Record>, count: Positive }

pub fn agree_on(a: Record, b: Record, fields: [Field]) -> Bool {
  claim result == same_in(a, b, fields)

  fields.all(field => a.values[field] == b.values[field])
}

pub fn differ_on(a: Record, b: Record, target: Target) -> Bool {
  claim result == not same_target(a, b, target)

  match target {
    :identity => a.number != b.number
    :field(field) => a.values[field] != b.values[field]
  }
}

pub fn Pair.disproves(self, candidate: Candidate) -> Bool {
  claim result == @breaks(candidate)

  agree_on(@first.value, @second.value, candidate.fields)
    and differ_on(@first.value, @second.value, candidate.target)
}

// Returns all that a set of fields might decide, apart from those fields themselves.
pub fn targets_of(fields: [Field], field_count: Size) -> List<Target> {
  claim every target: Target {
    result.has(target) == is_target_of(target, fields, field_count)
  }

  claim result.all_distinct(target => target) and result.size <= field_count + 1

  var targets: List<Target> = [:identity]
  for field in 0..field_count {
    if not fields.has(field) { targets.push(:field(field)) }
  }

  targets
}

// The claims are written in these terms, which are kept apart from the code that they judge.

pub spec fn is_rising(fields: [Field]) -> Bool {
  every j in 0..fields.size {
    every i in 0..j { fields[i] < fields[j] }
  }
}

pub spec fn is_small_set(fields: [Field], field_count: Int, max_set_size: Int) -> Bool {
  1 <= fields.size <= max_set_size
    and is_rising(fields)
    and every field in fields { field < field_count }
}

pub spec fn is_target_of(target: Target, fields: [Field], field_count: Int) -> Bool {
  if target is :field(field) { field < field_count and not fields.has(field) } else { true }
}

// Whether it's one of the ideas that the search has to answer for.
pub spec fn Candidate.is_within(self, field_count: Int, max_set_size: Int) -> Bool {
  is_small_set(@fields, field_count, max_set_size) and is_target_of(@target, @fields, field_count)
}

pub spec fn Candidate.follows_from(self, other: Candidate) -> Bool {
  (other.target is :identity or other.target == @target)
    and every field in other.fields { @fields.has(field) }
}

pub spec fn same_in(a: Record, b: Record, fields: [Field]) -> Bool {
  every field in fields { a.values.get(field) == b.values.get(field) }
}

pub spec fn same_target(a: Record, b: Record, target: Target) -> Bool {
  match target {
    :identity => a.number == b.number
    :field(field) => a.values.get(field) == b.values.get(field)
  }
}

pub spec fn Candidate.is_broken_by(self, a: Record, b: Record) -> Bool {
  same_in(a, b, @fields) and not same_target(a, b, @target)
}

pub spec fn Pair.breaks(self, candidate: Candidate) -> Bool {
  candidate.is_broken_by(@first.value, @second.value)
}

pub spec fn Candidate.holds_in(self, feed: [Record]) -> Bool {
  every a in feed {
    every b in feed { not @is_broken_by(a, b) }
  }
}

// Whether no two records in a row break the candidate.
pub spec fn Candidate.holds_between_neighbors(self, feed: [Record]) -> Bool {
  every at in 1..feed.size { not @is_broken_by(feed[at - 1], feed[at]) }
}

// Whether no record in the feed breaks the candidate together with this one.
pub spec fn Candidate.holds_for(self, record: Record, feed: [Record]) -> Bool {
  every other in feed { not @is_broken_by(record, other) }
}

// How many different combinations of values the feed has in the candidate's fields and target.
pub spec fn Candidate.combinations_in(self, feed: [Record]) -> Int {
  last = feed.last() else return 0
  earlier = feed[..feed.size - 1]
  @combinations_in(earlier) + Int(not any other in earlier { @same_combination(last, other) })
}

pub spec fn Candidate.same_combination(self, a: Record, b: Record) -> Bool {
  same_in(a, b, @fields) and (@target is :identity or same_target(a, b, @target))
}

// Whether no earlier record in the feed has this one's values in the fields.
pub spec fn Record.is_first_in(self, fields: [Field], feed: [Record]) -> Bool {
  every other in feed {
    if same_in(self, other, fields) { @number <= other.number }
  }
}

// Whether the candidate held until the second record, and the first is the earliest that it could
// be paired with.
pub spec fn Pair.is_first_to_break(self, candidate: Candidate, feed: [Record]) -> Bool {
  @first.value.is_first_in(candidate.fields, feed) and every a in feed {
    every b in feed {
      if candidate.is_broken_by(a, b) { max(a.number, b.number) >= @second.number }
    }
  }
}

// Some records to take out of a feed.
pub spec data Removal { records: List<Record> }

pub spec fn Candidate.holds_without(self, removal: Removal, feed: [Record]) -> Bool {
  every a in feed {
    every b in feed {
      removal.records.has(a) or removal.records.has(b) or not @is_broken_by(a, b)
    }
  }
}

// Whether there's no way to make the candidate hold by removing fewer records than this.
pub spec fn Candidate.needs_removing(self, count: Int, feed: [Record]) -> Bool {
  every removal: Removal {
    if @holds_without(removal, feed) { removal.records.size >= count }
  }
}

pub spec fn Candidate.holds_after_removing(self, count: Int, feed: [Record]) -> Bool {
  any removal: Removal {
    removal.records.size == count and @holds_without(removal, feed)
  }
}

pub spec fn is_numbered(feed: [Record]) -> Bool {
  every at, record in feed { record.number == at + 1 }
}

// Whether this is the record that the feed has under its number.
pub spec fn Record.is_from(self, feed: [Record]) -> Bool {
  1 <= @number <= feed.size and feed[@number - 1] == self
}

pub spec fn Pair.is_from(self, feed: [Record]) -> Bool {
  @first.value.is_from(feed) and @second.value.is_from(feed)
}

pub spec fn is_member(record: Record, groups: [Group], fields: [Field]) -> Bool {
  any group in groups { same_in(group.first.value, record, fields) }
}

pub spec fn members_of(groups: [Group], fields: [Field], feed: [Record]) -> [Record] {
  feed.filter(record => is_member(record, groups, fields))
}

// Whether these are all of the feed's groups, by its values in the fields, and each is there once.
pub spec fn are_groups_of(groups: [Group], fields: [Field], feed: [Record]) -> Bool {
  (every record in feed { is_member(record, groups, fields) })
    and (every group in groups { group.is_of(fields, feed) })
    and every j in 0..groups.size {
      every i in 0..j {
        not same_in(groups[i].first.value, groups[j].first.value, fields)
      }
    }
}

pub spec fn Group.is_of(self, fields: [Field], feed: [Record]) -> Bool {
  @first.value.is_from(feed)
    and @first.value.is_first_in(fields, feed)
    and @count == feed.count(other => same_in(@first.value, other, fields))
}
