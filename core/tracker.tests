import ./evidence { Missed, Span }
import ./helpers { record }

fn tracker_after(rows: [Str], sample_size: Positive) -> Tracker {
  var tracker = Tracker.new(rows[0].size, Options { sample_size })
  for row in rows { tracker.add(record(0, row).values) }
  tracker
}

fn Tracker.evidence_for(self, candidate: Candidate) -> Evidence? {
  @survivors().first_where(survivor => survivor.candidate == candidate)?.evidence
}

test "a candidate that comes up early catches up, and is confirmed" {
  tracker = tracker_after(["a1", "a2", "b1", "b2"], 4)
  expect tracker.survivors() == [
    Survivor {
      candidate: Candidate { fields: [0, 1], target: :identity },
      evidence: Evidence { status: :confirmed, checked: 4, repeats: 0 },
    },
  ]
}

test "a larger set is rejected in its turn, and its watch is dropped" {
  tracker = tracker_after(["a1", "a2", "b1", "b2", "b2"], 9)
  pair = tracker.search.rejected[Candidate { fields: [0, 1], target: :identity }]
  expect pair.first.number == 4 and pair.second.number == 5
  expect tracker.watches.items.is_empty()
}

test "a candidate that comes up late says which records went by before it" {
  tracker = tracker_after(["a1x", "b1y", "a1x", "a1x", "a1x", "a1x", "a2z"], 3)
  expect tracker.evidence_for(Candidate { fields: [0, 1], target: :field(2) }) == Evidence {
    status: :unconfirmed(Missed { unsampled: 0, unseen: Span { first: 4, last: 6 } }),
    checked: 4,
    repeats: 1,
  }
}

test "what's held doesn't grow with the feed" {
  var tracker = Tracker.new(3, Options { sample_size: 8 })
  for n in 0..2000 { tracker.add(["{n}", "{n / 40}", "{n % 40}"]) }
  expect tracker.opening.records.size == 8 and tracker.watches.items.size == 2
  for watch in tracker.watches.items { expect watch.evidence().checked == 8 }
}
