// Decides which candidates are worth checking, and keeps the counterexample for each that failed.
//
// It starts with single fields. A larger set becomes a candidate for a target only when all its
// subsets have failed for that target, since it says nothing new while one of them holds.

import ./records { Candidate, Field, Pair, Record, Target, agree_on, differ_on, targets_of }

pub type Search {
  field_count: Size,
  max_set_size: Size,
  // The candidates that still stand, by their fields. No list of targets is empty.
  pub readonly standing: Map<List<Field>, List<Target>>,
  pub readonly rejected: Map<Candidate, Pair> = Map(),
  // Each pair that's in `rejected`, once.
  pub readonly pairs: List<Pair> = [],
}
  claim every candidate, pair in @rejected {
    @pairs.has(pair) and candidate.is_broken_by(pair.first.value, pair.second.value)
  }

pub fn Search.new(field_count: Size, max_set_size: Size) -> Search {
  claim result.pairs.is_empty()

  var standing = Map<List<Field>, List<Target>>()
  for field in 0..field_count { standing[[field]] = targets_of([field], field_count) }
  Search { field_count, max_set_size, standing }
}

// Returns what a set of fields might still decide, including what one of its subsets may.
pub fn Search.possible_targets(self, fields: [Field]) -> List<Target> {
  targets_of(fields, @field_count)
    .filter(target => not @rejected.has(Candidate { fields: copy fields, target }))
}

// Returns a pair that has already been found and that disproves the candidate.
pub fn Search.counterexample(self, candidate: Candidate) -> Pair? {
  claim if result is some(pair) {
    @pairs.has(pair) and candidate.is_broken_by(pair.first.value, pair.second.value)
  }

  if @rejected.get(candidate) is some(pair) { return pair }

  // A new candidate most often falls to the pair that has just brought down its subset.
  try @pairs.last_where(pair => pair.disproves(candidate))
}

// Rejects every candidate that the pair disproves, and moves on to larger sets in their place. One
// candidate's sample often turns up a pair that another's had no room for.
pub fn Search.refute(edit self, pair: Pair) {
  claim every kept in @pairs { kept == pair or (old @pairs).has(kept) }

  var failed = @withdraw(pair)
  if failed.is_empty() { return }
  @pairs.push(pair)

  while failed.pop() is some((candidate, reason)) {
    invariant every (waiting, cause) in failed {
      @pairs.has(cause) and waiting.is_broken_by(cause.first.value, cause.second.value)
    }

    @rejected[candidate] = reason
    for larger in @successors(candidate) {
      if @counterexample(larger) is some(known) {
        failed.push((larger, known))
      } else {
        @standing.get_or_insert(larger.fields, []).push(larger.target)
      }
    }
  }
}

// Removes the standing candidates that the pair disproves, and returns each of them with the pair.
fn Search.withdraw(edit self, pair: Pair) -> List<(Candidate, Pair)> {
  claim every (candidate, reason) in result {
    reason == pair and candidate.is_broken_by(pair.first.value, pair.second.value)
  }

  var failed = List<(Candidate, Pair)>()
  for fields, edit targets in @standing {
    if not agree_on(pair.first.value, pair.second.value, fields) { continue }
    for target in targets {
      if differ_on(pair.first.value, pair.second.value, target) {
        failed.push((Candidate { fields, target }, pair))
      }
    }

    targets.retain(target => not differ_on(pair.first.value, pair.second.value, target))
  }

  if not failed.is_empty() { @standing.retain((_, targets) => not targets.is_empty()) }
  failed
}

// Returns the candidates with one more field that were waiting only for this one to be rejected.
fn Search.successors(self, candidate: Candidate) -> List<Candidate> {
  var found = List<Candidate>()
  if candidate.fields.size >= @max_set_size { return found }
  for added in 0..@field_count {
    if candidate.fields.has(added) or candidate.target == :field(added) { continue }
    var larger = copy candidate
    larger.fields.insert(larger.fields.partition_point(field => field < added), added)
    if larger.fields.all(field => @rejected.has(without(larger, field))) { found.push(larger) }
  }

  found
}

fn without(candidate: Candidate, removed: Field) -> Candidate {
  Candidate { fields: candidate.fields.filter(field => field != removed), target: candidate.target }
}

pub spec fn Search.is_from(self, feed: [Record]) -> Bool {
  every pair in @pairs { pair.is_from(feed) }
}
