# determinants
Is order number unique? Does postal code decide city? This Stet package watches a feed's records go by, once each, and finds the small sets of fields that are keys or decide another field. It says how much evidence each one has, and keeps two records that disprove every idea it rejects.

Add it with `stet add PATH_TO_THIS_FOLDER local/determinants`, and then:

```stet
import local/determinants { Finder, Rule }

fn main() {
  var finder = Finder.new(["order", "postal_code", "city"])
  finder.add(["1", "10115", "Berlin"])
  finder.add(["2", "10117", "Berlin"])
  finder.add(["3", "10115", "Berlin"])

  report = finder.report()
  for finding in report.keys + report.dependencies { Console.print("{finding}") }
  Console.print("{finder.verdict(Rule.dependency(["city"], "postal_code"))}")
}
```
```text
confirmed: order is a key (checked 3 records)
confirmed: postal_code decides city (checked 3 records, with 1 repeat)
rejected: city decides postal_code (records 1 and 2 both have "Berlin", but then "10115" and "10117")
```

demo/main.stet does the same for a CSV file with a header row:

    stet build demo/main.stet -o tmp/demo
    tmp/demo < demo/orders.csv

## Calls
| Call | What it does |
|-|-|
| `Finder.new(fields, options)` | Starts on a feed. It fails if two fields share a name. |
| `finder.add(values)` | Takes a record, as one text for each field. It fails if there are more or fewer. Records are numbered from 1. |
| `finder.report()` | Returns the `keys`, `dependencies` and `rejections` so far. You can go on adding afterward. |
| `finder.verdict(rule)` | Answers one question with `:confirmed`, `:unconfirmed`, `:rejected` or, if the rule is too large to have been tried, `:untested`. It fails on an unknown field. |

A report lists only the smallest findings. If `order` is a key, it doesn't add that `(order, city)` is one, or that `order` decides `city`. `verdict` answers those with the finding that they follow from.

| In `Options` | Default | What it sets |
|-|-|-|
| `max_set_size` | 2 | The most fields in a key, or on the deciding side of a dependency |
| `sample_size` | 4096 | The most values remembered for each set of fields, and how many records are kept from the start of the feed |
| `seed` | 0 | Which values are sampled. The same seed and feed give the same report |

## Reading the evidence
A finding's `evidence` has the number of records that it was `checked` against, and how many of those were `repeats` of an earlier one's values. Only a repeat tests a dependency, so one with few repeats may hold by chance. Its `status` is `:confirmed` if it was checked against every record. Otherwise it's `:unconfirmed`, with what it missed:

- **`unsampled`** counts records whose values didn't fit in the sample. The sample keeps the values with the lowest hashes, and checks every record that has one. So a flaw that touches many values is soon found, however far apart its records are, but a lone duplicate is likely to slip by.
- **`unseen`** is a range of record numbers. A larger set becomes a candidate only when its subsets have failed. It then catches up on the first `sample_size` records, and misses any between those and the one that brought it up.

**An unconfirmed finding may be false.** To settle everything, set `sample_size` to at least the number of records. A dependency on one field only needs it to be at least that field's number of distinct values.

## Cost
Memory has a bound that doesn't depend on the feed's length. It grows with the number of field sets, since each that survives holds up to `sample_size` records, and each rejection is kept. So raise `max_set_size` with care on a wide feed. These are for made-up feeds with the default `sample_size`, on one core:

| Fields | `max_set_size` | Records | Time | Memory |
|-:|-:|-:|-:|-:|
| 20 | 2 | 1,000,000 | 1 s | 25 MB |
| 20 | 3 | 1,000,000 | 5 s | 150 MB |
| 50 | 2 | 1,000,000 | 4 s | 170 MB |
| 100 | 2 | 100,000 | 8 s | 620 MB |
| 50 | 3 | 20,000 | 90 s | 1.5 GB |

## What's proved
These hold of every report and verdict that's returned, for any feed and options, and even if hashes collide:
- A rejection's two records are the ones that were added under those numbers, and they break its rule. So a rule that's true of the feed is never rejected.
- A confirmed rule is broken by no two records in the feed, and its `checked` is the number of records added.
- An unconfirmed finding has checked fewer than that, and its checked, unsampled and unseen records add up to it.

It's also proved that `add` refuses just the records of the wrong width, and then changes nothing.

## What's only tested
Most of this is tested against a model that keeps every record and tries every pair.
- Every rule within `max_set_size` is rejected or follows from a finding, no finding follows from another, and no pair in a report disproves one of its findings.
- A feed that fits in `sample_size` leaves nothing unconfirmed.
- The count of repeats, which records are named as unseen, and which values are sampled.
- The bound on a sample's size, the order and wording of a report, and that no call panics or runs forever.
