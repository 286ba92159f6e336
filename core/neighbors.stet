// Compares two records in a row. That's done once for all the sets of fields, so that each can tell
// in a few steps whether the two disprove any of its targets, however many it has.

import bitset { BitSet }
import ./records { Candidate, Field, Pair, Target }

pub type Neighbors {
  pub readonly pair: Pair,
  // The targets that the two records differ on.
  differences: TargetSet,
}
  claim @differences.has(:identity)
  claim every field: Field {
    @differences.has(:field(field))
      == (@pair.first.values.get(field) != @pair.second.values.get(field))
  }

pub fn Neighbors.new(take pair: Pair) -> Neighbors {
  require pair.first.values.size == pair.second.values.size

  claim result.pair == old pair

  var differences = TargetSet.of([:identity])
  for field, value in pair.first.values {
    if value != pair.second.values[field] { differences.add(:field(field)) }
  }

  Neighbors { pair, differences }
}

// Whether the two records agree on these fields, and differ on any of these targets.
pub fn Neighbors.disprove_any(self, fields: [Field], targets: TargetSet) -> Bool {
  claim every target: Target {
    if targets.has(target) and @pair.breaks(Candidate { fields, target }) { result }
  }

  fields.all(field => not @differences.has(:field(field)))
    and @differences.bits.has_any(targets.bits)
}

pub type TargetSet { bits: BitSet }

pub fn TargetSet.of(targets: [Target]) -> TargetSet {
  claim every target: Target { result.has(target) == targets.has(target) }

  var set = TargetSet { bits: BitSet.new() }
  for target in targets { set.add(target) }
  set
}

pub fn TargetSet.has(self, target: Target) -> Bool { @bits.has(bit_of(target)) }

fn TargetSet.add(edit self, target: Target) { @bits.add(bit_of(target)) }

fn bit_of(target: Target) -> Int {
  if target is :field(field) { field + 1 } else { 0 }
}
