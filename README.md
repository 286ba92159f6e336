# determinants
Is order number unique? Does postal code decide city? This Stet package answers such questions about a feed that nobody has documented. You give it each record once, and its memory doesn't grow with the length of the feed.

It looks for two kinds of rule. A set of fields is a **key** if no two records have the same values in them. It **decides** another field if records that agree on the set always agree on that field too, and such a rule is called a dependency. The package reports the smallest rules that survive and the evidence for each, and keeps two records that disprove every rule it rejects.

## Getting started
In your Stet project, run `stet add PATH_TO_THIS_FOLDER local/determinants`. Then save this program as src/main.stet, and run it with `stet run src/main.stet`. It names the fields, adds three records, prints what was found, and asks for the verdict on one rule.

```stet
import local/determinants { Finder, Rule }

fn main() {
  var finder = Finder.new(["order", "postal_code", "city"])
  finder.add(["1", "10115", "Berlin"])
  finder.add(["2", "10117", "Berlin"])
  finder.add(["3", "10115", "Berlin"])

  report = finder.report()
  for finding in report.keys + report.dependencies { Console.print("{finding}") }
  Console.print("{finder.verdict(Rule.dependency(["city"], "postal_code"))}")
}
```
```text
confirmed: order is a key (checked 3 records)
confirmed: postal_code decides city (checked 3 records, with 1 repeat)
rejected: city decides postal_code (records 1 and 2 both have "Berlin", but then "10115" and "10117")
```

Values are texts, and are compared byte for byte. An empty one is a value like any other, so two records with no order number disprove that it's a key.

To try the package on a CSV file with a header row, build [the demo](#the-demo) in this folder:

    stet build demo/main.stet -o tmp/demo
    tmp/demo < demo/orders.csv

## What the results mean
- A **confirmed** rule was checked against every record so far, and no two of them break it.
- A **rejected** rule is false, and comes with two of your records that show it.
- An **unconfirmed** rule hasn't been disproved, but was only checked against some of the records. **It may be false.**

A rule that's confirmed or unconfirmed is called a finding. Most that are unconfirmed are so because the package only remembers a sample of the values in each set of fields, and by default that holds 4,096. So on a longer feed even a true key is unconfirmed, and a rare duplicate may well slip by. Here the last of 10,001 records repeats the first:

```stet
import local/determinants { Finder }

fn main() {
  var finder = Finder.new(["id"])
  for id in 1..=10_000 { finder.add(["{id}"]) }
  finder.add(["1"])

  for finding in finder.report().keys { Console.print("{finding}") }
}
```
```text
unconfirmed: id is a key (checked 4,096 records; missed 5,905 outside its sample)
```

To settle one rule, [ask it as a question](#asking-questions) at the start or early in the feed. To settle them all, set `sample_size` to at least the number of records, by importing `Options` too and writing `Finder.new(fields, Options { sample_size: 20_000 })`. A dependency on one field only needs that to be at least the field's number of distinct values. A larger sample [costs more](#cost), and so does a wide feed.

## How far you can trust it
It's proved that each rejection's two records are real and disprove its rule, that a true rule is never rejected, and that a confirmed rule holds of the whole feed. It's also proved that an unconfirmed finding accounts for every record that it missed, and that the number of entries that a finder keeps is bounded.

It's only tested that the package confirms as much as it could, that it doesn't panic, and that it's quick on some wide feeds. The text of a report and the demo are only tested too. [What's proved](#whats-proved) and [What's only tested](#whats-only-tested) have the full lists.

## Calls
A rule is written `Rule.key(fields)` or `Rule.dependency(fields, target)`. A report, a finding, a rejection, an answer and a verdict can each be printed, or read by their fields.

| Call | What it does |
|-|-|
| `Finder.new(fields, options)` | It starts on a feed. It fails if two fields share a name. |
| `Finder.with_questions(fields, questions, options, question_limit)` | It does the same, with [questions](#asking-questions) to check in full. It also fails if one names an unknown field, has no fields, or has its target among its fields. |
| `finder.add(values)` | It takes a record, as one text for each field. It fails if there are more or fewer. Records are numbered from 1. |
| `finder.ask(rule)` | It adds a question at any point. It fails on one that `with_questions` would refuse, or that comes too late. |
| `finder.report()` | It returns the `answers`, `keys`, `dependencies` and `rejections` so far. You can go on adding afterward. |
| `finder.verdict(rule)` | It judges one rule, which needn't have been a question, as `:confirmed`, `:unconfirmed`, `:rejected` or, if the rule is too large to have been tried, `:untested`. It fails on an unknown field. |

A report lists only the smallest findings. If `order` is a key, it doesn't add that `(order, city)` is one, or that `order` decides `city`. `verdict` answers those with the finding or the answer that they follow from. If there are several, it picks the one that was checked against the most records. A tie goes to the smaller set, and then to the earlier fields.

| In `Options` | Default | What it sets |
|-|-|-|
| `max_set_size` | 2 | The most fields in a key, or on the deciding side of a dependency |
| `sample_size` | 4096 | The most values remembered for each set of fields, and how many records are kept from the start of the feed |
| `seed` | 0 | Which values are sampled. The same seed and feed give the same report |

## Reading the evidence
A finding's `evidence` has the number of records that it was `checked` against, and how many of those were `repeats` of an earlier one's values. Only a repeat tests a dependency, so one with few repeats may hold by chance. Its `status` is `:confirmed` if it was checked against every record. Otherwise it's `:unconfirmed`, with what it missed:

- **`unsampled`** counts records whose values didn't fit in the sample. The sample keeps the values with the lowest hashes, and checks every record that has one. So a flaw that touches many values is soon found, however far apart its records are, but one that touches a single value is likely to slip by.
- **`unseen`** is a range of record numbers. A larger set becomes a candidate only when its subsets have failed. It then catches up on the first `sample_size` records, and misses any between those and the one that brought it up.

### Two records in a row
Each record is also compared with the one before it, so two records in a row never break a finding or a surviving answer. That catches a record that's sent twice, or a source that starts sending a blank id. It's so whatever the sample size, seed and question limit, for questions above `max_set_size`, and for late ones. In a row means that their numbers differ by one, so a refused record doesn't come between them. Such a pair is shared as any other is, and the comparison adds nothing to `checked`.

**A value that's never in two records in a row can still slip by, however often it repeats.** If every other id is blank, and the sample has no room for that value, `id is a key` survives as unconfirmed.

## Reading a rejection
Two values can differ and still look alike, as when one has a no-break space. So the text of a rejected dependency looks at the first position where the target's two values differ. If either has a character above U+007F there, it names the position and what each has:

```text
rejected: zip decides city (records 1 and 2 both have "1", but then "New York" and "New York", which differ at character 4: U+0020 and U+00A0)
```

Characters are the Unicode code points of the value itself, before any escaping, and are counted from 1. The first record's comes first, and a value that has run out has `the end`. The text is the same in a report and in a verdict.

Only the first difference is named, so nothing is added if that one is in ASCII, whatever comes after it. Field names that look alike aren't marked.

## Asking questions
A question is a rule that's checked in full, and not against a sample. Name the rules that you care about when you start, or [ask them later](#asking-later). Each is checked from the first record on, whatever `sample_size` and `max_set_size` are:

```stet
import local/determinants { Finder, Rule }

fn main() {
  questions = [Rule.key(["order", "line"]), Rule.dependency(["zip"], "city")]
  var finder = Finder.with_questions(["order", "line", "zip", "city"], questions)
  finder.add(["1", "1", "10115", "Berln"])
  finder.add(["1", "2", "10115", "Berlin"])
  finder.add(["2", "1", "10115", "Berlin"])

  for answer in finder.report().answers { Console.print("{answer}") }
}
```
```text
confirmed: (order, line) is a key (checked 3 records)
rejected: zip decides city (records 1 and 2 both have "10115", but then "Berln" and "Berlin"); 1 exception in 3 records
```

An `Answer` is `:confirmed(finding)`, `:unconfirmed(finding)` or `:rejected(rejection, exceptions)`. `exceptions.count` is the fewest records that would have to be removed for the rule to hold, which tells a typo from a rule that's just false. The answers are in the order asked, and a report's text has them first, under `Questions:`. The order of a question's fields doesn't matter, and a repeated field or question counts once.

A question remembers at most `question_limit` different combinations of values in its fields and target. That's 1,000,000 unless you pass another, as in `Finder.with_questions(fields, questions, question_limit: 5_000_000)`.
- **Up to and including the limit,** the answer is exact. A rejection's pair is the first record to break the rule, with the earliest one that shares its values in the question's fields.
- **Past it,** the question goes on with the combinations that came first, so it can miss a flaw that only touches later ones, unless [two records in a row](#two-records-in-a-row) show it. A survivor says what it missed. A rejection has `exceptions.is_lower_bound` set, and reads `; at least 2 exceptions in 1,200,000 records`.

Questions and the search share their pairs, so any pair in a report rejects each finding and question that it breaks. A question that's also a finding has the same evidence in both places, whichever was checked against more records. Verdicts draw on the answers too, even above `max_set_size`.

## Asking later
If you don't know what to ask until you've seen a report, look at one early in the feed, and `ask` then:

```stet
import local/determinants { Finder }

fn main() {
  var finder = Finder.new(["order", "line", "zip", "city"])
  finder.add(["1", "1", "10115", "Berlin"])
  finder.add(["1", "2", "10115", "Berlin"])
  finder.add(["2", "1", "80331", "Munich"])

  for finding in finder.report().dependencies {
    if finding.rule.fields == ["zip"] and finding.rule.target == "city" {
      Console.print("{finding}")
      finder.ask(finding.rule)
    }
  }

  finder.add(["3", "1", "80331", "Muinch"])
  for answer in finder.report().answers { Console.print("{answer}") }
}
```
```text
confirmed: zip decides city (checked 3 records, with 1 repeat)
rejected: zip decides city (records 3 and 4 both have "80331", but then "Munich" and "Muinch"); 1 exception in 4 records
```

The answer is about the whole feed, and all that's said above holds of it. It has the `question_limit` that the finder started with. To set one with no questions, write `Finder.with_questions(fields, [], question_limit: 5_000_000)`. Asking a question again changes nothing.

**A question can come too late,** since a finder doesn't keep every record.
- **You can ask anything while there are at most `sample_size` records,** which is 4,096 by default. So take your first report by then, or raise `sample_size`.
- **You can ask anything while an answer confirms a key,** or a dependency with no repeats, since that question has a copy of every record. So a true key that's asked early keeps every other question open for up to `question_limit` records.
- **You can ask about a confirmed finding in the report at any time.** Its sample has all that the question needs.

Any other new question fails with `TooLate`, rather than get an answer that skips part of the feed. That's so even if it follows from a confirmed finding, or the report rejects it. A refusal changes nothing, so you can go on adding and asking, and `verdict` still says what's known of the rule.

## The demo
demo/main.stet reads a CSV file with a header row from standard input, and prints the report. It takes any number of questions. Their names are written as one CSV row, and a dependency's last name is its target.

    tmp/demo --key order,line --dependency postal_code,city < demo/orders.csv

In each of these cases it prints an error and no report, and exits with 1:
- The input has no header row, or isn't valid CSV.
- The header has just one name, with a semicolon, a tab or a vertical bar in it. Only commas separate fields, so the demo takes that for another kind of file. The package itself takes any name.
- A row has the wrong width. The error gives the line that the first such row starts on, as in `error: a record has 16 values, not 15, on line 150000`. The header, blank lines and line breaks inside quoted values all count.
- Two fields share a name, a question is bad, or there's any other argument.

The demo holds a whole row at a time, so a quote that's never closed makes it hold the rest of the file.

## Cost
Memory has a bound that doesn't depend on the feed's length. It grows with the number of field sets, since each that survives holds up to `sample_size` records, and each rejection is kept. So raise `max_set_size` with care on a wide feed. These are for made-up feeds with the default `sample_size`, on one core. Unless a row says otherwise, a feed has an id, and fields with 2 to 1,000 values each:

| Fields | `max_set_size` | Records | Time | Memory |
|-:|-:|-:|-:|-:|
| 20 | 2 | 1,000,000 | 1 s | 11 MB |
| 20 | 3 | 1,000,000 | 1 s | 65 MB |
| 50 | 2 | 1,000,000 | 2 s | 45 MB |
| 100 | 2 | 100,000 | 1.5 s | 200 MB |
| 50, joined to a table of 1,000 items | 2 | 1,000,000 | 9 s | 110 MB |
| 150, of which 75 come into use one by one | 2 | 100,000 | 28 s | 700 MB |
| The same, newest first | 2 | 100,000 | 5 s | 620 MB |
| 50 | 3 | 20,000 | 30 s | 1.6 GB |
| 100, each with few repeats | 2 | 20,000 | 55 s | 2.4 GB |
| 300 | 2 | 1,000 | 50 s | 4.7 GB |

The data matters as much as the width. **A feed is still slow in these cases:**
- **It has many fields that each repeat only now and then.** Every set of two survives and fills a sample, and each record is shown to them all.
- **It has several hundred fields.** With `max_set_size` at 2, the number of rejections grows as the cube of the number of fields, to 13 million in the last row. So set it to 1.
- **It's joined to a table with more items than `sample_size`.** With 10,000 items, the million orders above take 80 s, and a verdict takes longer too. With a `sample_size` of 20,000 they take 15 s, in 1.1 GB.
- **It's wide and gains fields, and those have many values or `sample_size` is large.** Those above have 30 values. With 100 it takes nearly 3 minutes, and with a `sample_size` of 100,000 it takes nearly 2. It's worse the sooner one new field follows another. If you can, add the newest records first.

A question costs memory for each combination that it remembers. Until it's rejected, that includes a packed copy of the first record with each, so long records cost more. These are for the demo on a made-up feed of 12 fields and 72 bytes a record, at the default limit:

| Questions | Combinations in each | 1,000,000 records | 3,000,000 records |
|-|-:|-:|-:|
| None | | 1.1 s, 24 MB | 3.0 s, 24 MB |
| A dependency on postal code | 20,000 | 1.2 s, 30 MB | 2.9 s, 30 MB |
| A dependency that's rejected at once | At the limit | 1.0 s, 125 MB | 3.7 s, 126 MB |
| A key | At the limit | 1.5 s, 192 MB | 3.0 s, 192 MB |
| A dependency that holds | At the limit | 1.3 s, 297 MB | 3.0 s, 297 MB |
| Two keys | At the limit | 2.3 s, 359 MB | 5.0 s, 360 MB |

A late question about a confirmed finding starts from that finding's sample, whatever was asked before. So after a million records of 50 fields, asking about 1,200 of them takes 0.03 s in all. Any other late question goes over every record, which takes 0.4 s each on that feed.

## What's proved
These hold for any feed and options, and even if hashes collide. They're about the values that calls return, and not their text. They say nothing of a call that panics, or of how long one takes. The claims are in determinants.stet, and terms.stet defines their words.

**Of each report, answer and verdict:**
- A rejection's two records are the ones that were added under those numbers, and they break its rule. So a rule that's true of the feed is never rejected.
- A confirmed rule is broken by no two records in the feed, and its `checked` is the number of records added.
- No two records in a row break a finding, or an answer that isn't rejected.
- An unconfirmed finding has missed at least one record. Its checked, unsampled and unseen records add up to the number added.
- Its `checked` isn't overstated: leaving out the unseen records, at least that many conflict with no other. So if none is unsampled, the rule holds outside the unseen range.
- An unseen range starts just after the first `sample_size` records, and ends before the latest record.

**Of each report:**
- No idea goes missing. Each key of 1 to `max_set_size` fields, and each dependency of another field on such a set, is rejected or follows from a finding, which may be unconfirmed.
- No pair of records in a rejection or an answer breaks a finding, or an answer that isn't rejected. Two records from different pairs may still break an unconfirmed one.

**Of the answers:**
- There's one for each different question that was accepted, in the order asked, and it's about that very rule. All that's said here is of the whole feed, whenever the question was asked.
- Within `question_limit`, a question is confirmed if it's true of the feed, and otherwise rejected. Its pair is then the first record to break it, and the earliest that shares that record's values in the question's fields.
- Within the limit, a count of exceptions is exactly the fewest records to remove for the rule to hold. Past it, and only then, the count is marked as a lower bound. It's never too high, but may be far too low.

**Of each verdict:**
- It fails just when the rule names an unknown field, and it's never `:untested` for a key or a dependency that "No idea goes missing" covers.
- Its rejection is of the rule that was asked about, and its finding implies that rule.
- It rejects a rule that a pair in the report breaks.
- If the rule follows from any of the report's findings or surviving answers, the verdict has a finding that was checked against at least as many records as each of those.

**Of a finder:**
- What it keeps has a bound that doesn't depend on the feed's length. The bound is on entries and not bytes, and anything new that the code stores has to be added to it. With Q questions, F fields and S sets of 1 to `max_set_size` fields, it keeps at most:
  - The first `sample_size` records, and the latest.
  - S samples, with S × `sample_size` records among them.
  - S × `sample_size` more records, whose repeats it's counting for several samples at once.
  - S × F rejections, and 2 × (S × F + Q) records in pairs.
  - 3 × `question_limit` more records and counts for each question.
- `new` refuses just the headers that repeat a name. `with_questions` refuses just those and bad questions, which name an unknown field, have no fields, or have their target among their fields. `add` refuses just the records of the wrong width, and then changes nothing.
- `ask` refuses bad questions too. It accepts any other question while there are at most `sample_size` records, and always one that was asked before. A question that's refused or was asked before changes nothing.
- None of the six calls runs forever.

## What's only tested
Most of this is tested against a model that keeps every record and tries every pair, on feeds of up to seven fields. Wider feeds are tested by planting a rule in them.
- A finding checks as much as it could. The proofs would allow a cautious `:unconfirmed`, so it's only tested that a feed which fits in `sample_size` leaves nothing unconfirmed, that a sample fills up, and that an unseen range ends just before the record that brought its set up. If a late question brought it up, that's the latest record at the time.
- No finding follows from another, no rule is listed twice, and none is past `max_set_size`.
- A verdict's finding is one of the report's findings or answers, and a tie is broken as [Calls](#calls) says.
- A question and its finding have the same evidence, which is the better of the two. A question past its limit checks all that it has room for, and a rejected one keeps its pair.
- When several pairs break a rule, only tests say which one rejects it, unless it's a question within its limit.
- After more than `sample_size` records, `ask` accepts just the new questions that [Asking later](#asking-later) lists. It refuses a bad one with the same message as starting does.
- The count of repeats is right, and a sample keeps the values with the lowest hashes.
- A report has the order and the wording that are shown here. Each value can be read back from its text, no two rules read alike, and a feed can't put a control character in a report or a failure.
- A rejected dependency's text names its values' first difference, just when that's outside ASCII.
- The demo hands the finder exactly the rows of its file and the questions in its arguments, names the line of the first row of the wrong width, and refuses a header whose only name has another separator.
- Adding records and asking questions stay quick on a few wide, joined and growing feeds. Others can take minutes, as [Cost](#cost) says.
- No call panics. Indexes and counts are checked at run time.

The times and the memory in bytes, under Cost, were measured by hand.

## Working on the package
Run `stet prove` for the claims, and `stet test --scripts` for the tests. NOTES.md has the rules that a change must keep.

determinants.stet has the calls, which turn names into positions and hand them to core/tracker.stet. Start there, since it gives the order in which a record reaches the rest. The search decides which rules are worth checking, a watch checks those on one set of fields against a sample, and a question checks one rule in full.

Most modules have their tests beside them. tests/ has the model and examples of the whole package, tests/speed/ has feeds that have to stay quick, and the scripts in test/ run large feeds through built code.
