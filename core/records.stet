// Records, the rules that they might follow, and what it takes to disprove one.

// A field's position in a record.
pub type Field = Size

// A record as it went in. The first one is number 1.
pub data Record { number: Size, values: List<Text> }

// What a set of fields might decide. A key decides which record it is, so keys and dependencies
// can be searched for in the same way.
pub type Target = identity | field(Field)

// The idea that records which agree on these fields also agree on the target. The fields are in
// rising order.
pub data Candidate { fields: List<Field>, target: Target }

// Whether the other candidate has to hold if this one does.
pub fn Candidate.implies(self, other: Candidate) -> Bool {
  @fields.all(field => other.fields.has(field))
    and (@target is :identity or @target == other.target)
}

// A key for sorting candidates, which puts smaller sets first, and a set's key before the rest.
pub fn Candidate.rank(self) -> (Size, List<Field>, Int) {
  (@fields.size, @fields, if @target is :field(field) { field } else { -1 })
}

// Two records, in the order that they went in. Many samples and rejections may share a record.
pub data Pair { first: Frozen<Record>, second: Frozen<Record> }

pub fn agree_on(a: Record, b: Record, fields: [Field]) -> Bool {
  fields.all(field => a.values[field] == b.values[field])
}

pub fn differ_on(a: Record, b: Record, target: Target) -> Bool {
  match target {
    :identity => a.number != b.number
    :field(field) => a.values[field] != b.values[field]
  }
}

pub fn Pair.disproves(self, candidate: Candidate) -> Bool {
  agree_on(@first.value, @second.value, candidate.fields)
    and differ_on(@first.value, @second.value, candidate.target)
}

// Returns all that a set of fields might decide, apart from those fields themselves.
pub fn targets_of(fields: [Field], field_count: Size) -> List<Target> {
  var targets: List<Target> = [:identity]
  for field in 0..field_count {
    if not fields.has(field) { targets.push(:field(field)) }
  }

  targets
}
