// What a set of fields might still decide.

import ./comparison { Comparison, TargetSet }
import ./records { Candidate, Field, Record, Target, differ_on, same_target }

pub type Targets {
  pub readonly items: List<Target>,
  // The same targets, so that a comparison can test them all in a few steps.
  set: TargetSet,
}
  claim every target in @items { @set.has(target) }

pub fn Targets.of(take items: List<Target>) -> Targets {
  claim result.items == old items

  Targets { set: TargetSet.of(items), items }
}

// Drops the targets that the two records differ on, and returns whether there were any.
pub fn Targets.drop_differences(edit self, a: Record, b: Record) -> ignorable Bool {
  claim result == any target in old @items { not same_target(a, b, target) }
  claim @items.size <= old @items.size and every target: Target {
    @items.has(target) == ((old @items).has(target) and same_target(a, b, target))
  }

  if not @items.any(target => differ_on(a, b, target)) { return false }
  @items.retain(target => not differ_on(a, b, target))
  @set = TargetSet.of(@items)
  true
}

// Whether the compared pair shows that these fields don't decide one of the targets.
pub fn Targets.any_is_disproved(self, fields: [Field], comparison: Comparison) -> Bool {
  claim every target in @items {
    if comparison.pair.breaks(Candidate { fields, target }) { result }
  }

  comparison.disproves_any(fields, @set)
}
