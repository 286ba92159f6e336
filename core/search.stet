// Decides which candidates are worth checking, and keeps the counterexample for each that failed.
//
// It starts with single fields. A larger set becomes a candidate for a target only when all its
// subsets have failed for that target, since it says nothing new while one of them holds.

part proofs/search, proofs/counting

import ./comparison { Comparison }
import ./records {
  Candidate, Field, Pair, Positive, Record, Target, agree_on, differ_on, is_rising, is_small_set,
  is_target_of, targets_of,
}

pub type Search {
  pub readonly field_count: Size,
  pub readonly max_set_size: Positive,
  // The candidates that still stand, by their fields. No list of targets is empty.
  pub readonly standing: Map<List<Field>, List<Target>>,
  pub readonly rejected: Map<Candidate, Pair> = Map(),
  // Each pair that's in `rejected` or has rejected a question, once.
  pub readonly pairs: List<Pair> = [],
  // For each field, the positions in `pairs` of those whose records agree on it, in rising order.
  agreeing: List<List<Size>>,
}
  claim is_index_of(@agreeing, @pairs) and @agreeing.size == @field_count
  claim every candidate, pair in @rejected { @pairs.has(pair) and pair.breaks(candidate) }
  claim every candidate, _ in @rejected { @is_due(candidate) }
  claim every _, targets in @standing {
    not targets.is_empty() and targets.all_distinct(target => target)
  }
  claim every candidate: Candidate {
    if @stands(candidate) { @is_due(candidate) and not @is_disproved(candidate) }
  }

pub fn Search.new(field_count: Size, max_set_size: Positive) -> Search {
  claim result.field_count == field_count and result.max_set_size == max_set_size
  claim result.pairs.is_empty() and result.rejected.is_empty() and result.is_complete()

  var standing = Map<List<Field>, List<Target>>()
  for field in 0..field_count {
    invariant every fields, targets in standing {
      fields.size == 1
        and fields[0] < field
        and targets.has(:identity)
        and targets.all_distinct(target => target)
        and every target: Target {
          targets.has(target) == is_target_of(target, fields, field_count)
        }
    }

    invariant every fields: List<Field> {
      if fields.size == 1 and fields[0] < field { standing.has(fields) }
    }

    standing[[field]] = targets_of([field], field_count)
  }

  Search { field_count, max_set_size, standing, agreeing: List.filled(field_count, []) }
}

// Returns what a set of fields might still decide, including what one of its subsets may.
pub fn Search.possible_targets(self, fields: [Field]) -> List<Target> {
  proved require @is_complete()

  claim result.size <= @field_count + 1
  claim every candidate: Candidate {
    if candidate.fields == fields and @answers_for(candidate) {
      result.has(candidate.target) or @rejected.has(candidate)
    }
  } by {
    none_is_lost(self, candidate)
  }

  // On a wide feed, this takes far fewer lookups than asking whether each target is rejected.
  var targets = Set<Target>()
  subsets = subsets_of(fields)
  for at, subset in subsets {
    invariant every other: Candidate {
      if @stands(other) and subsets[..at].has(other.fields) { targets.has(other.target) }
    }

    if @standing.get(subset) is some(standing) { targets.extend(standing) }
  }

  targets_of(fields, @field_count).filter(target => targets.has(target))
}

fn subsets_of(fields: [Field]) -> List<List<Field>> {
  claim if is_rising(fields) { has_subsets(result, fields) }

  var subsets: List<List<Field>> = [[]]
  for at, field in fields {
    proof if is_rising(fields) { subsets_grow(subsets, fields[..at], field) }
    subsets += subsets.map(subset => subset + [field])
  }

  subsets
}

// Returns a pair that has already been found and that disproves the candidate.
pub fn Search.counterexample(self, candidate: Candidate) -> Pair? {
  claim if result is some(pair) { @pairs.has(pair) and pair.breaks(candidate) }

  claim (result is not none) == @is_disproved(candidate)

  if @rejected.get(candidate) is some(pair) { return pair }

  // The pair has to agree on each of the fields, so the one with the fewest pairs will do. A
  // verdict's rule may name no fields, and then any pair might.
  rarest = candidate.fields.min_by(field => @agreeing[field].size)
    else return try @pairs.last_where(pair => pair.disproves(candidate))

  @pairs[try @agreeing[rarest].last_where(at => @pairs[at].disproves(candidate))]
}

// Rejects every candidate that the pair disproves, and moves on to larger sets in their place. One
// candidate's sample often turns up a pair that another's had no room for.
pub fn Search.refute(edit self, pair: Pair) {
  proved require @is_complete()

  claim @is_complete() and @has_come_from(old self)
  claim every kept in @pairs { kept == pair or (old @pairs).has(kept) }
  claim every candidate: Candidate {
    if @stands(candidate) { not pair.breaks(candidate) }
  }

  var failed = @withdraw(pair)
  if failed.is_empty() { return }
  keep(pair, edit @pairs, edit @agreeing)

  while failed.pop() is some(candidate) {
    decreases @room_left()
    invariant @is_complete_but_for(failed, pair)
    invariant every earlier, _ in old @rejected { @rejected.has(earlier) }
    invariant @rejected.size >= old @rejected.size + Int(failed.is_empty())

    @reject(candidate, pair, edit failed)
    proof search_is_bounded(self)
  }
}

// Takes a pair that has rejected a question. It's kept even if it disproves no candidate here,
// since it's in the report and may settle a larger rule.
pub fn Search.adopt(edit self, pair: Pair) {
  proved require @is_complete()

  claim @is_complete() and @has_grown_from(old self) and @pairs.has(pair)
  claim every kept in @pairs { kept == pair or (old @pairs).has(kept) }
  claim @pairs.size - old @pairs.size <= @rejected.size - old @rejected.size + 1

  @refute(pair)
  if not @pairs.has(pair) { keep(pair, edit @pairs, edit @agreeing) }
}

// Adds a pair to the list, and to the index.
fn keep(pair: Pair, edit pairs: List<Pair>, edit agreeing: List<List<Size>>) {
  proved require is_index_of(agreeing, pairs)

  claim pairs == old pairs + [pair]
  claim is_index_of(agreeing, pairs) and agreeing.size == old agreeing.size

  for field, edit positions in agreeing {
    if agree_on(pair.first.value, pair.second.value, [field]) { positions.push(pairs.size) }
  }

  pairs.push(pair)
}

// Records a candidate's failure. Each of its successors then stands, unless the same pair disproves
// it. No earlier pair can, since that would have disproved this candidate too.
fn Search.reject(edit self, candidate: Candidate, pair: Pair, edit failed: List<Candidate>) {
  proved require @is_complete_but_for(failed + [candidate], pair)

  claim @is_complete_but_for(failed, pair)
  claim @pairs == old @pairs
    and @agreeing == old @agreeing
    and @field_count == old @field_count
    and @max_set_size == old @max_set_size
  claim @rejected.size == old @rejected.size + 1
  claim every earlier, _ in old @rejected { @rejected.has(earlier) }

  prove not failed.has(candidate)
  @rejected[candidate] = pair
  successors = @successors(candidate)
  prove every larger in successors { not (old self).is_due(larger) }

  for at, larger in successors {
    invariant @can_reject(failed, pair)
    invariant every other: Candidate {
      @stands(other)
        == ((old self).stands(other) or (successors[..at].has(other) and not @is_disproved(other)))
    }

    invariant every _, targets in @standing {
      not targets.is_empty() and targets.all_distinct(target => target)
    }

    invariant every other: Candidate {
      failed.has(other)
        == ((old failed).has(other) or (successors[..at].has(other) and @is_disproved(other)))
    }

    prove not successors[..at].has(larger) and not @stands(larger) and not failed.has(larger)
    if pair.disproves(larger) {
      failed.push(larger)
    } else {
      @standing.get_or_insert(larger.fields, []).push(larger.target)
    }
  }
}

// Removes the standing candidates that the pair disproves, and returns them.
fn Search.withdraw(edit self, pair: Pair) -> List<Candidate> {
  claim result.all_distinct(each => each)
  claim every candidate: Candidate {
    result.has(candidate) == ((old self).stands(candidate) and pair.breaks(candidate))
  }

  claim every candidate: Candidate {
    @stands(candidate) == ((old self).stands(candidate) and not pair.breaks(candidate))
  }

  claim identical(self, Search { ..old self, standing: @standing })
  claim if result.is_empty() {
    every fields: List<Field> { @standing.has(fields) == (old @standing).has(fields) }
  }

  comparison = Comparison.new(pair)
  var failed = List<Candidate>()
  for fields, edit targets in @standing {
    invariant failed.all_distinct(each => each)
    invariant every candidate: Candidate {
      failed.has(candidate)
        == (not _rest.has(candidate.fields)
          and (old self).stands(candidate)
          and pair.breaks(candidate))
    }

    invariant every _, kept in @standing { kept.all_distinct(target => target) }
    invariant every candidate: Candidate {
      @stands(candidate) == ((old self).stands(candidate) and not failed.has(candidate))
    }

    if not comparison.agrees_on(fields) { continue }
    spec before = failed
    for at, target in targets {
      invariant failed.all_distinct(each => each)
      invariant every candidate: Candidate {
        failed.has(candidate)
          == (before.has(candidate)
            or (candidate.fields == fields
              and targets[..at].has(candidate.target)
              and pair.breaks(candidate)))
      }

      prove not failed.has(Candidate { fields, target })
      if differ_on(pair.first.value, pair.second.value, target) {
        failed.push(Candidate { fields, target })
      }
    }

    targets.retain(target => not differ_on(pair.first.value, pair.second.value, target))
  }

  if not failed.is_empty() { @standing.retain((_, targets) => not targets.is_empty()) }
  failed
}

// Returns the candidates with one more field that were waiting only for this one to be rejected.
fn Search.successors(self, candidate: Candidate) -> List<Candidate> {
  proved require @answers_for(candidate)

  claim every larger: Candidate {
    result.has(larger) == (@is_due(larger) and is_one_larger(larger, candidate))
  }

  claim result.all_distinct(larger => larger)

  var found = List<Candidate>()
  if candidate.fields.size >= @max_set_size { return found }
  for added in 0..@field_count {
    invariant every larger: Candidate {
      found.has(larger)
        == (@is_due(larger) and any field in 0..added { is_with(larger, candidate, field) })
    }

    if candidate.fields.has(added) or candidate.target == :field(added) { continue }
    larger = with_field(candidate, added)
    prove larger.is_within(@field_count, @max_set_size)
    prove every other: Candidate {
      if is_rising(other.fields) and is_with(other, candidate, added) { other == larger }
    }

    if larger.fields.all(field => @rejected.has(without(larger, field))) { found.push(larger) }
  }

  prove every larger: Candidate {
    every at, field in larger.fields {
      if smaller(larger, at) == candidate { is_with(larger, candidate, field) }
    }
  }

  found
}

fn with_field(candidate: Candidate, added: Field) -> Candidate {
  proved require is_rising(candidate.fields) and not candidate.fields.has(added)

  claim is_rising(result.fields) and is_with(result, candidate, added)

  var larger = copy candidate
  at = larger.fields.partition_point(field => field < added)
  larger.fields.insert(at, added)
  larger
}

fn without(candidate: Candidate, removed: Field) -> Candidate {
  claim if is_rising(candidate.fields) {
    every at, field in candidate.fields {
      if field == removed { result == smaller(candidate, at) }
    }
  }

  Candidate { fields: candidate.fields.filter(field => field != removed), target: candidate.target }
}

// Whether each pair is listed under every field that its records agree on, and no list is longer
// than there are pairs.
spec fn is_index_of(agreeing: [List<Size>], pairs: [Pair]) -> Bool {
  every field, positions in agreeing {
    positions.size <= pairs.size and every at, pair in pairs {
      if pair.first.values.get(field) == pair.second.values.get(field) { positions.has(at) }
    }
  }
}

pub spec fn Search.is_from(self, feed: [Record]) -> Bool {
  every pair in @pairs { pair.is_from(feed) }
}

pub spec fn Search.stands(self, candidate: Candidate) -> Bool {
  @standing.get(candidate.fields) is some(targets) and targets.has(candidate.target)
}

pub spec fn Search.is_disproved(self, candidate: Candidate) -> Bool {
  any pair in @pairs { pair.breaks(candidate) }
}

// Whether it has rejected each of its candidates that these two records break.
pub spec fn Search.has_rejected_all(self, a: Record, b: Record) -> Bool {
  every candidate: Candidate {
    if @answers_for(candidate) and candidate.is_broken_by(a, b) { @rejected.has(candidate) }
  }
}

// Whether it's time for the candidate, as each set with one field fewer has been rejected.
pub spec fn Search.is_due(self, candidate: Candidate) -> Bool {
  @answers_for(candidate)
    and (candidate.fields.size == 1
      or every at in 0..candidate.fields.size { @rejected.has(smaller(candidate, at)) })
}

// Whether no candidate that's due has been overlooked.
pub spec fn Search.is_complete(self) -> Bool {
  every candidate: Candidate {
    if @is_due(candidate) { @rejected.has(candidate) or @stands(candidate) }
  }
}

pub spec fn Search.answers_for(self, candidate: Candidate) -> Bool {
  candidate.is_within(@field_count, @max_set_size)
}

// Whether this is the same search later on. Nothing changes without a new rejection.
pub spec fn Search.has_come_from(self, earlier: Search) -> Bool {
  @has_grown_from(earlier)
    and @pairs.size - earlier.pairs.size <= @rejected.size - earlier.rejected.size
}

// The same, but it may have adopted pairs too.
pub spec fn Search.has_grown_from(self, earlier: Search) -> Bool {
  @field_count == earlier.field_count
    and @max_set_size == earlier.max_set_size
    and (every candidate, _ in earlier.rejected { @rejected.has(candidate) })
    and earlier.pairs.is_prefix_of(@pairs)
    and earlier.rejected.size <= @rejected.size
    and if @rejected.size == earlier.rejected.size {
      every fields: List<Field> { @standing.has(fields) == earlier.standing.has(fields) }
    }
}

// At most this many more candidates can be rejected.
pub spec fn Search.room_left(self) -> Int {
  set_count(@field_count, @max_set_size) * @field_count - @rejected.size
}
