// Lets watches that look at the same fields pass over a repeated record together.
//
// In a joined table, hundreds of sets of fields each decide the rest of the joined row. If one of
// their watches has a twin of the newest record, then none of them needs to look it up or compare
// it. The team counts it once, and its members add those counts to their samples when it disbands.

import ./hashing { HashedRecord }
import ./records { Positive, Record, agree_on }
import ./repeats { Repeats }
import ./watch { Scope, Watch }

// One member in this many looks for twins, which limits the waste if there are none. That makes it
// the size of the smallest team too.
const members_per_scout = 8

// Once a sample has left records out, each verdict has to go over what its team has counted. That
// only pays in a team this large.
const smallest_past_sample = 64

// Forming teams costs as much as a few records do, so it waits until this many have changed
// nothing.
const wait_to_form = 32

type Team {
  scope: Scope,
  // The positions of the members that look for twins. If the table is too large for a sample, each
  // has a different part of it.
  scouts: List<Size>,
  repeats: Repeats = Repeats.new(),
}

pub type Teams {
  teams: List<Team> = [],
  // The position of each watch's team, by its own position. It's empty until they have formed.
  team_of: List<Size?> = [],
  // How many records have come since they last disbanded.
  waited: Size = 0,
}
  claim @teams.size <= @team_of.size and (@waited >= wait_to_form or @team_of.is_empty())
  claim every team in @team_of {
    if team is some(at) { at < @teams.size }
  }

pub fn Teams.new() -> Teams {
  claim result.are_disbanded()

  Teams {}
}

fn Teams.of(watches: [Watch]) -> Teams {
  proved require every watch in watches { watch.uncounted.is_empty() }

  claim result.are_of(watches) and every team in result.teams { team.repeats.counts.is_empty() }

  var by_scope = Map<Scope, List<Size>>()
  for at, watch in watches {
    invariant by_scope.size <= at and every scope, members in by_scope {
      every member in members { member < watches.size and watches[member].is_within(scope) }
    }

    if watch.scope() is some(scope) { by_scope.get_or_insert(scope, []).push(at) }
  }

  var teams = List<Team>(), team_of = List<Size?>.filled(watches.size, none)
  for scope, members in by_scope {
    invariant team_of.size == watches.size and teams.size + _rest.size() <= by_scope.size
    invariant every at, each in team_of {
      if each is some(it) { it < teams.size and watches[at].is_within(teams[it].scope) }
    }

    invariant every team in teams {
      team.repeats.counts.is_empty()
        and team.repeats.uncounted.is_empty()
        and team.has_scouts_in(watches)
    }

    if members.size < members_per_scout { continue }
    if members.size < smallest_past_sample and watches[members[0]].has_left_any_out() { continue }
    for at in members {
      invariant team_of.size == watches.size and every i, each in team_of {
        if each is some(it) {
          it <= teams.size
            and watches[i].is_within(if it < teams.size { teams[it].scope } else { scope })
        }
      }

      team_of[at] = teams.size
    }

    teams.push(Team { scope, scouts: members[..members.size / members_per_scout] })
  }

  Teams { teams, team_of, waited: wait_to_form }
}

// Has each team that finds a twin of the next record pass over it. The other watches are left to
// be shown it. No team counts for more than `capacity` twins at a time.
pub fn Teams.pass_over(
  edit self,
  edit watches: List<Watch>,
  next: HashedRecord,
  capacity: Positive,
  seed: u64,
  feed: ProofOnly<List<Record>>,
) {
  proved require @are_of(watches) and @keep_to(capacity, feed, seed) and next.is_from(feed, seed)
  proved require every watch in watches { watch.is_ready_for(next, feed) }

  claim @are_of(watches) and @keep_to(capacity, feed, seed)
  claim watches.size == old watches.size and every at, watch in watches {
    watch.has_kept((old watches)[at])
      and watch.is_from(feed, seed)
      and next.record.number - 1 <= watch.latest <= next.record.number
  }

  if @teams.any(team => team.repeats.counts.size >= capacity) { @disband(edit watches) }
  if @waited < wait_to_form {
    if @waited + 1 < wait_to_form { @waited += 1 } else { self = Teams.of(watches) }
  }

  if @teams.is_empty() { return }
  twins = @teams.map(team => team.twin_of(next, watches, seed, feed))
  spec before = watches
  for at, edit watch in watches {
    invariant every i, each in watches {
      if i < at and @team_of[i] is some(team) and twins[team] is some(twin) {
        each.has_passed_over(before[i], next, twin.value)
      } else {
        identical(each, before[i])
      }
    }

    if @team_of[at] is some(team) and twins[team] is some(twin) {
      watch.pass_over(next, proof_only(twin.value), feed)
    }
  }

  spec earlier = @teams
  for at, edit team in @teams {
    invariant every i, each in @teams {
      each.scope == earlier[i].scope
        and each.scouts == earlier[i].scouts
        and each.keeps_to(capacity, feed, seed)
        and if i < at and twins[i] is some(twin) {
          each.repeats.uncounted == earlier[i].repeats.uncounted + [twin.value]
        } else {
          identical(each.repeats, earlier[i].repeats)
        }
    }

    if twins[at] is some(twin) { team.repeats.add(twin) }
  }
}

fn Team.twin_of(
  self,
  next: HashedRecord,
  watches: [Watch],
  seed: u64,
  feed: ProofOnly<List<Record>>,
) -> Frozen<HashedRecord>? {
  proved require @has_scouts_in(watches) and @has_twins_from(feed, seed) and next.seed == seed
  proved require every watch in watches { watch.is_ready_for(next, feed) }

  claim if result is some(twin) {
    twin.value.is_from(feed, seed)
      and @scope.has_twins(twin.record.value, next.record.value)
      and if @repeats.counts.get(twin.record.number) is some(repeat) { repeat.twin == twin }
  }

  for at in @scouts {
    first = watches[at].first_with_hash_of(next) else continue
    if not agree_on(first.value, next.record.value, @scope.fields) { return none }
    if @repeats.counts.get(first.number) is some(repeat) { return repeat.twin }
    return Frozen.of(HashedRecord.of(first, seed))
  }

  none
}

// Returns the records that the watch at this position has passed over and has yet to count.
pub fn Teams.repeats_for(self, at: Size) -> read Repeats? {
  claim @uncounted_by(at) == if result is some(repeats) { repeats.uncounted[..] } else { [] }

  @teams[try try @team_of.get(at)].repeats
}

// Brings each member's counts up to date. This has to come before any watch is added or removed.
pub fn Teams.disband(edit self, edit watches: List<Watch>) {
  proved require @are_of(watches)

  claim @are_disbanded() and watches.size == old watches.size
  claim every at, watch in watches { watch.has_counted((old watches)[at]) }

  for at, team in @team_of {
    invariant watches.size == old watches.size and every i, each in watches {
      if i < at { each.has_counted((old watches)[i]) } else { identical(each, (old watches)[i]) }
    }

    if team is some(it) { watches[at].count_repeats(@teams[it].repeats) }
  }

  self = Teams.new()
}

pub spec fn Teams.are_disbanded(self) -> Bool { @teams.is_empty() and @team_of.is_empty() }

// Whether each member is within its team's scope, and what it has yet to count is what its team
// has.
pub spec fn Teams.are_of(self, watches: [Watch]) -> Bool {
  (@team_of.is_empty() or @team_of.size == watches.size)
    and (every team in @teams { team.has_scouts_in(watches) })
    and every at, watch in watches {
      watch.uncounted == @uncounted_by(at)
        and if @team_at(at) is some(team) { watch.is_within(team.scope) }
    }
}

pub spec fn Teams.uncounted_by(self, at: Int) -> [HashedRecord] {
  if @team_at(at) is some(team) { team.repeats.uncounted } else { [] }
}

spec fn Teams.team_at(self, at: Int) -> Team? {
  if 0 <= at < @team_of.size and @team_of[at] is some(it) { @teams.get(it) } else { none }
}

spec fn Team.has_scouts_in(self, watches: [Watch]) -> Bool {
  every at in @scouts { at < watches.size and watches[at].unseen == @scope.unseen }
}

pub spec fn Teams.keep_to(self, capacity: Int, feed: [Record], seed: u64) -> Bool {
  every team in @teams { team.keeps_to(capacity, feed, seed) }
}

spec fn Team.keeps_to(self, capacity: Int, feed: [Record], seed: u64) -> Bool {
  @repeats.counts.size <= capacity and @has_twins_from(feed, seed)
}

spec fn Team.has_twins_from(self, feed: [Record], seed: u64) -> Bool {
  every _, repeat in @repeats.counts { repeat.twin.value.is_from(feed, seed) }
}

pub spec fn Teams.twins_held(self) -> Int { @teams.sum(team => team.repeats.counts.size) }

pub proof fn teams_are_bounded(
  teams: Teams,
  watches: [Watch],
  capacity: Size,
  feed: [Record],
  seed: u64,
) {
  require teams.are_of(watches), teams.keep_to(capacity, feed, seed)

  claim teams.twins_held() <= watches.size * capacity
}
