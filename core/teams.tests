import random
import ./records { targets_of }

const width = 13

// Any two fields decide the rest, as `width` is a prime.
fn item_record(number: Size, item: Size, slip: Size? = none) -> HashedRecord {
  var values = List.filled_by(width, at => "{(item + at * (item / width)) % width}")
  if slip is some(at) { values[at] = "x" }
  HashedRecord.new(Record { number, values }, 0)
}

// Returns a watch for each of the 78 sets of two fields.
fn all_watches(capacity: Size) -> List<Watch> {
  var watches = List<Watch>()
  for second in 0..width {
    for first in 0..second {
      watches.push(Watch.new([first, second], targets_of([first, second], width), capacity))
    }
  }

  watches
}

type Capacity = Int where 1 <= it <= 30
type ItemCount = Int where 1 <= it <= 30

test "watches in teams find and count what they would alone" (
  capacity: Capacity,
  item_count: ItemCount,
  seed: u64,
) {
  var teams = Teams.new(), watches = all_watches(capacity), rng = random.new(seed)

  // Some come up late, and so haven't seen the others' twins.
  late_count = rng.below(20)
  for edit watch in watches[..late_count] { watch.skip_to(11) }
  var alone = copy watches

  for number in 1..=150 {
    slip: Size? = if rng.below(100) == 0 { rng.below(width) } else { none }
    next = item_record(number, rng.below(item_count), slip)
    teams.pass_over(edit watches, next, capacity, 0, proof_only([]))

    var has_found_pair = false
    for at, edit watch in watches {
      if alone[at].latest >= number { continue }
      pair = if watch.latest < number { watch.check(next) } else { none }
      expect pair == alone[at].check(next)
      expect watch.evidence(teams.repeats_for(at)) == alone[at].evidence()
      expect watch.with_repeats_counted(teams.repeats_for(at)).groups() == alone[at].groups()
      if pair is not none { has_found_pair = true }
    }

    if has_found_pair { teams.disband(edit watches) }
    expect teams.teams.all(team => team.repeats.counts.size <= capacity)
  }
}

test "a team counts a repeat once for all its members" {
  var teams = Teams.new(), watches = all_watches(9)
  for number in 1..=100 {
    next = item_record(number, number % 2)
    teams.pass_over(edit watches, next, 9, 0, proof_only([]))
    for edit watch in watches {
      if watch.latest < number { _ = watch.check(next) }
    }
  }

  [team] = teams.teams else panic("the watches have one scope")
  expect team.repeats.counts.values().map(repeat => repeat.count) == [35, 34]
}
