# determinants
Is order number unique? Does postal code decide city? This Stet package watches a feed's records go by, once each, and finds the small sets of fields that are keys or decide another field. It says how much evidence each one has, and keeps two records that disprove every idea it rejects.

Add it with `stet add PATH_TO_THIS_FOLDER local/determinants`, and then:

```stet
import local/determinants { Finder, Rule }

fn main() {
  var finder = Finder.new(["order", "postal_code", "city"])
  finder.add(["1", "10115", "Berlin"])
  finder.add(["2", "10117", "Berlin"])
  finder.add(["3", "10115", "Berlin"])

  report = finder.report()
  for finding in report.keys + report.dependencies { Console.print("{finding}") }
  Console.print("{finder.verdict(Rule.dependency(["city"], "postal_code"))}")
}
```
```text
confirmed: order is a key (checked 3 records)
confirmed: postal_code decides city (checked 3 records, with 1 repeat)
rejected: city decides postal_code (records 1 and 2 both have "Berlin", but then "10115" and "10117")
```

demo/main.stet does the same for a CSV file with a header row:

    stet build demo/main.stet -o tmp/demo
    tmp/demo < demo/orders.csv

It stops at the first row of the wrong width, prints no report and exits with 1. Its error gives the line that the row starts on, as in `error: a record has 16 values, not 15, on line 150000`. The header, blank lines and line breaks inside quoted values all count.

## Calls
| Call | What it does |
|-|-|
| `Finder.new(fields, options)` | Starts on a feed. It fails if two fields share a name. |
| `finder.add(values)` | Takes a record, as one text for each field. It fails if there are more or fewer. Records are numbered from 1. |
| `finder.report()` | Returns the `keys`, `dependencies` and `rejections` so far. You can go on adding afterward. |
| `finder.verdict(rule)` | Answers one question with `:confirmed`, `:unconfirmed`, `:rejected` or, if the rule is too large to have been tried, `:untested`. It fails on an unknown field. |

A report lists only the smallest findings. If `order` is a key, it doesn't add that `(order, city)` is one, or that `order` decides `city`. `verdict` answers those with the finding that they follow from. If there are several, it picks the one that was checked against the most records. A tie goes to the smaller set, and then to the earlier fields.

| In `Options` | Default | What it sets |
|-|-|-|
| `max_set_size` | 2 | The most fields in a key, or on the deciding side of a dependency |
| `sample_size` | 4096 | The most values remembered for each set of fields, and how many records are kept from the start of the feed |
| `seed` | 0 | Which values are sampled. The same seed and feed give the same report |

## Reading the evidence
A finding's `evidence` has the number of records that it was `checked` against, and how many of those were `repeats` of an earlier one's values. Only a repeat tests a dependency, so one with few repeats may hold by chance. Its `status` is `:confirmed` if it was checked against every record. Otherwise it's `:unconfirmed`, with what it missed:

- **`unsampled`** counts records whose values didn't fit in the sample. The sample keeps the values with the lowest hashes, and checks every record that has one. So a flaw that touches many values is soon found, however far apart its records are, but a lone duplicate is likely to slip by.
- **`unseen`** is a range of record numbers. A larger set becomes a candidate only when its subsets have failed. It then catches up on the first `sample_size` records, and misses any between those and the one that brought it up.

**An unconfirmed finding may be false.** To settle everything, set `sample_size` to at least the number of records. A dependency on one field only needs it to be at least that field's number of distinct values.

## Reading a rejection
Two values can differ and still look alike, as when one has a no-break space. So the text of a rejected dependency looks at the first position where the target's two values differ. If either has a character above U+007F there, it names the position and what each has:

```text
rejected: zip decides city (records 1 and 2 both have "1", but then "New York" and "New York", which differ at character 4: U+0020 and U+00A0)
```

Characters are the Unicode code points of the value itself, before any escaping, and are counted from 1. The first record's comes first, and a value that has run out has `the end`. The text is the same in a report and in a verdict.

Only the first difference is named, so nothing is added if that one is in ASCII, whatever comes after it. Field names that look alike aren't marked.

## Cost
Memory has a bound that doesn't depend on the feed's length. It grows with the number of field sets, since each that survives holds up to `sample_size` records, and each rejection is kept. So raise `max_set_size` with care on a wide feed. These are for made-up feeds with the default `sample_size`, on one core:

| Fields | `max_set_size` | Records | Time | Memory |
|-:|-:|-:|-:|-:|
| 20 | 2 | 1,000,000 | 1 s | 25 MB |
| 20 | 3 | 1,000,000 | 5 s | 150 MB |
| 50 | 2 | 1,000,000 | 4 s | 170 MB |
| 100 | 2 | 100,000 | 8 s | 620 MB |
| 50 | 3 | 20,000 | 45 s | 2 GB |
| 100, each with few repeats | 2 | 20,000 | 55 s | 2.4 GB |
| 300 | 2 | 1,000 | 30 s | 3.7 GB |

The data matters as much as the width. If each field repeats only now and then, every set of two survives and fills a sample. And with `max_set_size` at 2, the number of rejections grows as the cube of the number of fields, to 9 million in the last row. So set it to 1 for several hundred fields.

## What's proved
These hold for any feed and options, and even if hashes collide. They're about the values that calls return, and not their text. The claims are in determinants.stet, and terms.stet defines their words.

**Of each report and verdict:**
- A rejection's two records are the ones that were added under those numbers, and they break its rule. So a rule that's true of the feed is never rejected.
- A confirmed rule is broken by no two records in the feed, and its `checked` is the number of records added.
- An unconfirmed finding has checked fewer than that, and its checked, unsampled and unseen records add up to it. With its unseen range taken out of the feed, at least `checked` records are in no pair that breaks the rule. So if none is unsampled, the rule holds outside that range.
- An unseen range starts just after the first `sample_size` records, and ends before the latest one.

**Of each report:**
- No idea goes missing. Each key of 1 to `max_set_size` fields, and each dependency of another field on such a set, is rejected or follows from a finding.
- No rejection's pair of records breaks a finding. Two records from different rejections may still break an unconfirmed one.

**Of each verdict:**
- It fails just when the rule names an unknown field, and it's never `:untested` for one of the ideas above.
- Its rejection is of the rule that was asked about, and its finding implies that rule.
- It rejects a rule that a rejection's pair breaks, and has a finding for one that follows from the report's. None of the report's findings that imply the rule was checked against more records than the verdict's.

**Of a finder:**
- With F fields, which make S sets of 1 to `max_set_size`, it keeps at most S samples and S × F rejections. Its samples, its opening records and its pairs hold at most (S + 1) × `sample_size` + 2 × S × F records between them. That counts records and not bytes, and a field that's added to the code later has to be added to the count.
- `new` refuses just the headers that repeat a name. `add` refuses just the records of the wrong width, and then changes nothing.
- None of the four calls runs forever.

## What's only tested
Most of this is tested against a model that keeps every record and tries every pair, on feeds of up to seven fields. Wider feeds are tested by planting a rule in them.
- That a finding checks as much as it could. The proofs would allow a cautious `:unconfirmed`, so it's only tested that a feed which fits in `sample_size` leaves nothing unconfirmed, that a sample fills up, and that an unseen range ends just before the record that brought its set up.
- No finding follows from another, no rule is listed twice, and none is past `max_set_size`.
- A verdict's finding is one of the report's, and how a tie is broken.
- The count of repeats, and which values are sampled.
- The order and wording of a report. That includes that each value can be read back from its text, that no two rules read alike, and that a feed can't put a control character in a report or a failure.
- That a rejected dependency's text names its values' first difference, just when that's outside ASCII.
- That the demo hands the finder exactly the rows of its file, and names the line of the first one of the wrong width.
- That adding records and asking questions stay quick on a wide feed.
- That no call panics. Indexes and counts are checked at run time, and the proofs say nothing about a call that panics.

The memory in bytes, under Cost, was measured by hand.
