// Runs a million records of twelve fields through the package, with the default options.

import determinants { Finder, Rule }
import random

const record_count = 1_000_000

const names: List<Text> = [
  "id", "order", "line", "customer", "postal_code", "city", "sku", "price", "quantity", "day",
  "warehouse", "carrier",
]

fn row(at: Size, edit rng: random.Rng) -> List<Text> {
  order = at / 4
  customer = order * 7919 % 50_000
  postal_code = customer % 3000
  sku = rng.below(2000)
  warehouse = rng.below(8)

  // One record, near the end, goes by another carrier than its warehouse's.
  carrier = if at == 900_000 { 3 } else { warehouse % 3 }
  [
    "{at}",
    "O{order}",
    "{at % 4}",
    "C{customer}",
    "{10_000 + postal_code}",
    "City {postal_code / 10}",
    "SKU-{sku}",
    "{sku * 37 % 500}.99",
    "{1 + rng.below(9)}",
    "{order / 700}",
    "W{warehouse}",
    "Carrier {carrier}",
  ]
}

fn main() -> u8 {
  var finder = Finder.new(names), rng = random.new(1)
  for at in 0..record_count { finder.add(row(at, edit rng)) }

  checks = [
    ("id", finder.verdict(Rule.key(["id"])) is :unconfirmed(key) and key.evidence.checked == 4096),
    ("order and line", finder.verdict(Rule.key(["order", "line"])) is :unconfirmed(_)),
    ("city", finder.verdict(Rule.dependency(["postal_code"], "city")) is :confirmed(_)),
    ("price", finder.verdict(Rule.dependency(["sku"], "price")) is :confirmed(_)),
    (
      "carrier",
      finder.verdict(Rule.dependency(["warehouse"], "carrier")) is :rejected(rejection)
        and rejection.second.number == 900_001,
    ),
  ]

  for (name, passed) in checks {
    if not passed { Log.line("wrong verdict: {name}") }
  }

  if checks.all(((_, passed)) => passed) { 0 } else { 1 }
}
