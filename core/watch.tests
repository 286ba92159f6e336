import ./helpers { hashed }
import ./records { targets_of }

// Watches the first of three fields.
fn watch_after(rows: [Str], capacity: Size) -> Watch {
  var watch = Watch.new([0], targets_of([0], 3), capacity)
  for at, row in rows { _ = watch.check(hashed(at + 1, row)) }
  watch
}

test "a pair is returned when it disproves a target that was still standing" {
  var watch = watch_after(["axp", "byq"], 9)
  expect watch.check(hashed(3, "axq")) is some(pair)
    and pair.first.number == 1
    and pair.second.number == 3
  expect watch.targets() == [:field(1)]
  expect watch.check(hashed(4, "axr")) is none
  expect watch.evidence() == Evidence { status: :confirmed, checked: 4, repeats: 2 }
}

test "a sample that's exactly full confirms, and one more value ends that" {
  expect watch_after(["axp", "bxp"], 2).evidence().status == :confirmed
  expect watch_after(["axp", "bxp", "cxp"], 2).evidence() == Evidence {
    status: :unconfirmed(Missed { unsampled: 1, unseen: none }),
    checked: 2,
    repeats: 0,
  }
}

test "skipped records are reported by number" {
  var watch = watch_after(["axp"], 9)
  watch.skip_to(2)
  expect watch.evidence().status == :confirmed

  watch.skip_to(5)
  _ = watch.check(hashed(5, "axp"))
  expect watch.evidence() == Evidence {
    status: :unconfirmed(Missed { unsampled: 0, unseen: Span { first: 2, last: 4 } }),
    checked: 2,
    repeats: 1,
  }
}
