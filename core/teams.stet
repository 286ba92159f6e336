// Lets watches that look at the same fields pass over a repeated record together.
//
// In a joined table, hundreds of sets of fields each decide the rest of the joined row. If one of
// their watches has a twin of the newest record, then none of them needs to look it up or compare
// it. The team counts it once, and its members add those counts to their samples when it disbands.

import ./hashing { HashedRecord }
import ./records { Record, agree_on }
import ./repeats { Repeats }
import ./watch { Scope, Watch }

// One member in this many looks for twins, which limits the waste if there are none. That makes it
// the size of the smallest team too.
const members_per_scout = 8

// Forming teams costs as much as a few records do, so it waits until this many have changed
// nothing.
const wait_to_form = 32

type Team {
  scope: Scope,
  // The positions of the members that look for twins. If the table is too large for a sample, each
  // has a different part of it.
  scouts: List<Size>,
  repeats: Repeats = Repeats.new(),
}

pub type Teams {
  teams: List<Team> = [],
  // The position of each watch's team, by its own position. It's empty until they have formed.
  team_of: List<Size?> = [],
  // How many records have come since they last disbanded.
  waited: Size = 0,
}

pub fn Teams.new() -> Teams { Teams {} }

fn Teams.of(watches: [Watch]) -> Teams {
  var by_scope = Map<Scope, List<Size>>()
  for at, watch in watches {
    if watch.scope() is some(scope) { by_scope.get_or_insert(scope, []).push(at) }
  }

  var teams = List<Team>(), team_of = List<Size?>.filled(watches.size, none)
  for scope, members in by_scope {
    if members.size < members_per_scout { continue }
    for at in members { team_of[at] = teams.size }
    teams.push(Team { scope, scouts: members[..members.size / members_per_scout] })
  }

  Teams { teams, team_of, waited: wait_to_form }
}

// Has each team that finds a twin of the next record pass over it. The other watches are left to
// be shown it.
pub fn Teams.pass(
  edit self,
  edit watches: List<Watch>,
  next: HashedRecord,
  sample_size: Size,
  seed: u64,
) {
  if @teams.any(team => team.repeats.counts.size >= sample_size) { @disband(edit watches) }
  if @waited < wait_to_form {
    @waited += 1
    if @waited == wait_to_form { self = Teams.of(watches) }
  }

  if @teams.is_empty() { return }
  twins = @teams.map(team => team.twin_of(next, watches))
  for at, edit watch in watches {
    if @team_of[at] is some(team) and twins[team] is not none { watch.pass(next) }
  }

  for at, edit team in @teams {
    if twins[at] is some(twin) {
      team.repeats.add(twin.number, () => Frozen.of(HashedRecord.of(twin, seed)))
    }
  }
}

fn Team.twin_of(self, next: HashedRecord, watches: [Watch]) -> Frozen<Record>? {
  for at in @scouts {
    first = watches[at].first_like(next) else continue
    return if agree_on(first.value, next.record.value, @scope.fields) { first } else { none }
  }

  none
}

// Returns the records that the watch at this position has passed over and has yet to count.
pub fn Teams.repeats_for(self, at: Size) -> read Repeats? {
  @teams[try try @team_of.get(at)].repeats
}

// Brings each member's counts up to date. This has to come before any watch is added or removed.
pub fn Teams.disband(edit self, edit watches: List<Watch>) {
  for at, team in @team_of {
    if team is some(it) { watches[at].count(@teams[it].repeats) }
  }

  self = Teams.new()
}
