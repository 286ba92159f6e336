// Compares a pair of records once for all the sets of fields, so that each can tell in a few steps
// whether the pair disproves any of its targets, however many it has.

import bitset { BitSet }
import ./records { Candidate, Field, Pair, Target, same_in }

pub type Comparison {
  pub readonly pair: Pair,
  // The targets that the two records differ on.
  differences: TargetSet,
}
  claim @differences.has(:identity)
  claim every field: Field {
    @differences.has(:field(field))
      == (@pair.first.values.get(field) != @pair.second.values.get(field))
  }

pub fn Comparison.new(take pair: Pair) -> Comparison {
  require pair.first.values.size == pair.second.values.size

  claim result.pair == old pair

  var differences = TargetSet.of([:identity])
  for field, value in pair.first.values {
    if value != pair.second.values[field] { differences.add(:field(field)) }
  }

  Comparison { pair, differences }
}

pub fn Comparison.agrees_on(self, fields: [Field]) -> Bool {
  claim result == same_in(@pair.first.value, @pair.second.value, fields)

  fields.all(field => not @differences.has(:field(field)))
}

// Whether the two records agree on these fields, and differ on any of these targets.
pub fn Comparison.disproves_any(self, fields: [Field], targets: TargetSet) -> Bool {
  claim every target: Target {
    if targets.has(target) and @pair.breaks(Candidate { fields, target }) { result }
  }

  @agrees_on(fields) and @differences.bits.has_any(targets.bits)
}

pub type TargetSet { bits: BitSet }

pub fn TargetSet.of(targets: [Target]) -> TargetSet {
  claim every target: Target { result.has(target) == targets.has(target) }

  var set = TargetSet { bits: BitSet.new() }
  for target in targets { set.add(target) }
  set
}

pub fn TargetSet.has(self, target: Target) -> Bool { @bits.has(bit_of(target)) }

fn TargetSet.add(edit self, target: Target) { @bits.add(bit_of(target)) }

fn bit_of(target: Target) -> Int {
  if target is :field(field) { field + 1 } else { 0 }
}
