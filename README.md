# determinants
Is order number unique? Does postal code decide city? This Stet package watches a feed's records go by, once each, and finds the small sets of fields that are keys or decide another field. It says how much evidence each one has, and keeps two records that disprove every idea it rejects.

Add it with `stet add PATH_TO_THIS_FOLDER local/determinants`, and then:

```stet
import local/determinants { Finder, Rule }

fn main() {
  var finder = Finder.new(["order", "postal_code", "city"])
  finder.add(["1", "10115", "Berlin"])
  finder.add(["2", "10117", "Berlin"])
  finder.add(["3", "10115", "Berlin"])

  report = finder.report()
  for finding in report.keys + report.dependencies { Console.print("{finding}") }
  Console.print("{finder.verdict(Rule.dependency(["city"], "postal_code"))}")
}
```
```text
confirmed: order is a key (checked 3 records)
confirmed: postal_code decides city (checked 3 records, with 1 repeat)
rejected: city decides postal_code (records 1 and 2 both have "Berlin", but then "10115" and "10117")
```

demo/main.stet does the same for a CSV file with a header row:

    stet build demo/main.stet -o tmp/demo
    tmp/demo < demo/orders.csv

Only commas separate fields. If the header has just one name, with a semicolon, a tab or a vertical bar in it, the demo takes that for another kind of file. It says so, prints no report and exits with 1. The package itself takes any name.

It also stops at the first row of the wrong width, prints no report and exits with 1. Its error gives the line that the row starts on, as in `error: a record has 16 values, not 15, on line 150000`. The header, blank lines and line breaks inside quoted values all count.

## Asking questions
The search only samples each set of fields, so on a long feed it leaves rules unconfirmed. To settle the ones that you care about, name them when you start, or [ask them later](#asking-later). Each is checked from the first record on, whatever `sample_size` and `max_set_size` are:

```stet
import local/determinants { Finder, Rule }

fn main() {
  questions = [Rule.key(["order", "line"]), Rule.dependency(["zip"], "city")]
  var finder = Finder.with_questions(["order", "line", "zip", "city"], questions)
  finder.add(["1", "1", "10115", "Berln"])
  finder.add(["1", "2", "10115", "Berlin"])
  finder.add(["2", "1", "10115", "Berlin"])

  for answer in finder.report().answers { Console.print("{answer}") }
}
```
```text
confirmed: (order, line) is a key (checked 3 records)
rejected: zip decides city (records 1 and 2 both have "10115", but then "Berln" and "Berlin"); 1 exception in 3 records
```

An `Answer` is `:confirmed(finding)`, `:unconfirmed(finding)` or `:rejected(rejection, exceptions)`. `exceptions.count` is the fewest records that would have to be removed for the rule to hold, which tells a typo from a rule that's just false. The answers are in the order asked, and a report's text has them first, under `Questions:`. The order of a question's fields doesn't matter, and a repeated field or question counts once.

A question remembers at most `question_limit` different combinations of values in its fields and target. That's 1,000,000 unless you pass another, as in `Finder.with_questions(fields, questions, question_limit: 5_000_000)`.
- **Up to and including the limit,** the answer is exact. A rejection's pair is the first record to break the rule, with the earliest one that shares its values in the question's fields.
- **Past it,** the question goes on with the combinations that came first, so it can miss a flaw that only touches later ones, unless [two records in a row](#two-records-in-a-row) show it. A survivor says what it missed. A rejection has `exceptions.is_lower_bound` set, and reads `; at least 2 exceptions in 1,200,000 records`.

Questions and the search share their pairs, so any pair in a report rejects each finding and question that it breaks. A question that's also a finding has the same evidence in both places, whichever was checked against more records. Verdicts draw on the answers too, even above `max_set_size`.

The demo takes any number of questions. Names are written as one CSV row, and a dependency's last name is its target. On a bad question or any other argument, it prints an error and no report, and exits with 1.

    tmp/demo --key order,line --dependency postal_code,city < demo/orders.csv

## Asking later
If you don't know what to ask until you've seen a report, look at one early in the feed, and `ask` then:

```stet
import local/determinants { Finder }

fn main() {
  var finder = Finder.new(["order", "line", "zip", "city"])
  finder.add(["1", "1", "10115", "Berlin"])
  finder.add(["1", "2", "10115", "Berlin"])
  finder.add(["2", "1", "80331", "Munich"])

  for finding in finder.report().dependencies {
    if finding.rule.fields == ["zip"] and finding.rule.target == "city" {
      Console.print("{finding}")
      finder.ask(finding.rule)
    }
  }

  finder.add(["3", "1", "80331", "Muinch"])
  for answer in finder.report().answers { Console.print("{answer}") }
}
```
```text
confirmed: zip decides city (checked 3 records, with 1 repeat)
rejected: zip decides city (records 3 and 4 both have "80331", but then "Munich" and "Muinch"); 1 exception in 4 records
```

The answer is about the whole feed, and all that's said above holds of it. It has the `question_limit` that the finder started with. To set one with no questions, write `Finder.with_questions(fields, [], question_limit: 5_000_000)`. Asking a question again changes nothing.

**A question can come too late,** since a finder doesn't keep every record. You can ask:
- **Anything, while there are at most `sample_size` records,** which is 4,096 by default. So take your first report by then, or raise `sample_size`.
- **Anything, while an answer confirms a key,** or a dependency with no repeats, since that question has a copy of every record. So a true key that's asked early keeps every other question open for up to `question_limit` records.
- **A confirmed finding in the report, at any time.** Its sample has all that the question needs.

Any other new question fails with `TooLate`, rather than get an answer that skips part of the feed. That's so even if it follows from a confirmed finding, or the report rejects it. A refusal changes nothing, so you can go on adding and asking, and `verdict` still says what's known of the rule.

## Calls
| Call | What it does |
|-|-|
| `Finder.new(fields, options)` | Starts on a feed. It fails if two fields share a name. |
| `Finder.with_questions(fields, questions, options, question_limit)` | The same, with rules to check in full. It also fails if one names an unknown field, has no fields, or has its target among its fields. |
| `finder.add(values)` | Takes a record, as one text for each field. It fails if there are more or fewer. Records are numbered from 1. |
| `finder.ask(rule)` | Adds a question at any point. It fails on one that `with_questions` would refuse, or that comes too late. |
| `finder.report()` | Returns the `answers`, `keys`, `dependencies` and `rejections` so far. You can go on adding afterward. |
| `finder.verdict(rule)` | Judges one rule, which needn't have been a question, as `:confirmed`, `:unconfirmed`, `:rejected` or, if the rule is too large to have been tried, `:untested`. It fails on an unknown field. |

A report lists only the smallest findings. If `order` is a key, it doesn't add that `(order, city)` is one, or that `order` decides `city`. `verdict` answers those with the finding or the answer that they follow from. If there are several, it picks the one that was checked against the most records. A tie goes to the smaller set, and then to the earlier fields.

| In `Options` | Default | What it sets |
|-|-|-|
| `max_set_size` | 2 | The most fields in a key, or on the deciding side of a dependency |
| `sample_size` | 4096 | The most values remembered for each set of fields, and how many records are kept from the start of the feed |
| `seed` | 0 | Which values are sampled. The same seed and feed give the same report |

## Reading the evidence
A finding's `evidence` has the number of records that it was `checked` against, and how many of those were `repeats` of an earlier one's values. Only a repeat tests a dependency, so one with few repeats may hold by chance. Its `status` is `:confirmed` if it was checked against every record. Otherwise it's `:unconfirmed`, with what it missed:

- **`unsampled`** counts records whose values didn't fit in the sample. The sample keeps the values with the lowest hashes, and checks every record that has one. So a flaw that touches many values is soon found, however far apart its records are, but one that touches a single value is likely to slip by.
- **`unseen`** is a range of record numbers. A larger set becomes a candidate only when its subsets have failed. It then catches up on the first `sample_size` records, and misses any between those and the one that brought it up.

**An unconfirmed finding may be false.** To settle one rule, ask it as a question, at the start or early in the feed. To settle everything, set `sample_size` to at least the number of records. A dependency on one field only needs it to be at least that field's number of distinct values.

### Two records in a row
Each record is also compared with the one before it, so two records in a row never break a finding or a surviving answer. That catches a record that's sent twice, or a source that starts sending a blank id. It's so whatever the sample size, seed and question limit, for questions above `max_set_size`, and for late ones. In a row means that their numbers differ by one, so a refused record doesn't come between them. Such a pair is shared as any other is, and the comparison adds nothing to `checked`.

**A value that's never in two records in a row can still slip by, however often it repeats.** If every other id is blank, and the sample has no room for that value, `id is a key` survives as unconfirmed.

## Reading a rejection
Two values can differ and still look alike, as when one has a no-break space. So the text of a rejected dependency looks at the first position where the target's two values differ. If either has a character above U+007F there, it names the position and what each has:

```text
rejected: zip decides city (records 1 and 2 both have "1", but then "New York" and "New York", which differ at character 4: U+0020 and U+00A0)
```

Characters are the Unicode code points of the value itself, before any escaping, and are counted from 1. The first record's comes first, and a value that has run out has `the end`. The text is the same in a report and in a verdict.

Only the first difference is named, so nothing is added if that one is in ASCII, whatever comes after it. Field names that look alike aren't marked.

## Cost
Memory has a bound that doesn't depend on the feed's length. It grows with the number of field sets, since each that survives holds up to `sample_size` records, and each rejection is kept. So raise `max_set_size` with care on a wide feed. These are for made-up feeds with the default `sample_size`, on one core. Unless a row says otherwise, a feed has an id, and fields with 2 to 1,000 values each:

| Fields | `max_set_size` | Records | Time | Memory |
|-:|-:|-:|-:|-:|
| 20 | 2 | 1,000,000 | 1 s | 11 MB |
| 20 | 3 | 1,000,000 | 1 s | 65 MB |
| 50 | 2 | 1,000,000 | 2 s | 45 MB |
| 100 | 2 | 100,000 | 1.5 s | 200 MB |
| 50, joined to a table of 1,000 items | 2 | 1,000,000 | 9 s | 110 MB |
| 150, of which 75 come into use one by one | 2 | 100,000 | 28 s | 700 MB |
| The same, newest first | 2 | 100,000 | 5 s | 620 MB |
| 50 | 3 | 20,000 | 30 s | 1.6 GB |
| 100, each with few repeats | 2 | 20,000 | 55 s | 2.4 GB |
| 300 | 2 | 1,000 | 50 s | 4.7 GB |

The data matters as much as the width. **These kinds of feed are still slow:**
- **Many fields that each repeat only now and then.** Every set of two survives and fills a sample, and each record is shown to them all.
- **Several hundred fields.** With `max_set_size` at 2, the number of rejections grows as the cube of the number of fields, to 13 million in the last row. So set it to 1.
- **A joined table with more items than `sample_size`.** With 10,000 items, the million orders above take 80 s, and a verdict takes longer too. With a `sample_size` of 20,000 they take 15 s, in 1.1 GB.
- **A wide feed that gains fields, if its fields have many values or `sample_size` is large.** Those above have 30 values. With 100 it takes nearly 3 minutes, and with a `sample_size` of 100,000 it takes nearly 2. It's worse the sooner one new field follows another. If you can, add the newest records first.

A question costs memory for each combination that it remembers. Until it's rejected, that includes a packed copy of the first record with each, so long records cost more. These are for the demo on a made-up feed of 12 fields and 72 bytes a record, at the default limit:

| Questions | Combinations in each | 1,000,000 records | 3,000,000 records |
|-|-:|-:|-:|
| None | | 1.1 s, 24 MB | 3.0 s, 24 MB |
| A dependency on postal code | 20,000 | 1.2 s, 30 MB | 2.9 s, 30 MB |
| A dependency that's rejected at once | At the limit | 1.0 s, 125 MB | 3.7 s, 126 MB |
| A key | At the limit | 1.5 s, 192 MB | 3.0 s, 192 MB |
| A dependency that holds | At the limit | 1.3 s, 297 MB | 3.0 s, 297 MB |
| Two keys | At the limit | 2.3 s, 359 MB | 5.0 s, 360 MB |

A late question about a confirmed finding starts from that finding's sample, whatever was asked before. So after a million records of 50 fields, asking about 1,200 of them takes 0.03 s in all. Any other late question goes over every record, which takes 0.4 s each on that feed.

## What's proved
These hold for any feed and options, and even if hashes collide. They're about the values that calls return, and not their text. They say nothing of a call that panics, or of how long one takes. The claims are in determinants.stet, and terms.stet defines their words.

**Of each report, answer and verdict:**
- A rejection's two records are the ones that were added under those numbers, and they break its rule. So a rule that's true of the feed is never rejected.
- A confirmed rule is broken by no two records in the feed, and its `checked` is the number of records added.
- No two records in a row break a finding, or an answer that isn't rejected.
- An unconfirmed finding has missed at least one record. Its checked, unsampled and unseen records add up to the number added.
- Its `checked` isn't overstated: leaving out the unseen records, at least that many conflict with no other. So if none is unsampled, the rule holds outside the unseen range.
- An unseen range starts just after the first `sample_size` records, and ends before the latest record.

**Of each report:**
- No idea goes missing. Each key of 1 to `max_set_size` fields, and each dependency of another field on such a set, is rejected or follows from a finding, which may be unconfirmed.
- No pair of records in a rejection or an answer breaks a finding, or an answer that isn't rejected. Two records from different pairs may still break an unconfirmed one.

**Of the answers:**
- There's one for each different question that was accepted, in the order asked, and it's about that very rule. All that's said here is of the whole feed, whenever the question was asked.
- Within `question_limit`, a question is confirmed if it's true of the feed, and otherwise rejected. Its pair is then the first record to break it, and the earliest that shares that record's values in the question's fields.
- Within the limit, a count of exceptions is exactly the fewest records to remove for the rule to hold. Past it, and only then, the count is marked as a lower bound. It's never too high, but may be far too low.

**Of each verdict:**
- It fails just when the rule names an unknown field, and it's never `:untested` for a key or a dependency that "No idea goes missing" covers.
- Its rejection is of the rule that was asked about, and its finding implies that rule.
- It rejects a rule that a pair in the report breaks.
- If the rule follows from any of the report's findings or surviving answers, the verdict has a finding that was checked against at least as many records as each of those.

**Of a finder:**
- What it keeps has a bound that doesn't depend on the feed's length. The bound is on entries and not bytes, and anything new that the code stores has to be added to it. With Q questions, F fields and S sets of 1 to `max_set_size` fields, it keeps at most:
  - S samples and S × F rejections.
  - (S + 1) × `sample_size` + 2 × (S × F + Q) records, in its samples, in its pairs and from the start of the feed.
  - S × `sample_size` + 1 more records, which are the latest and those whose repeats it's counting for several samples at once.
  - 3 × `question_limit` more records and counts for each question.
- `new` refuses just the headers that repeat a name. `with_questions` refuses just those and bad questions, which name an unknown field, have no fields, or have their target among their fields. `add` refuses just the records of the wrong width, and then changes nothing.
- `ask` refuses bad questions too. It accepts any other question while there are at most `sample_size` records, and always one that was asked before. A question that's refused or was asked before changes nothing.
- None of the six calls runs forever.

## What's only tested
Most of this is tested against a model that keeps every record and tries every pair, on feeds of up to seven fields. Wider feeds are tested by planting a rule in them.
- That a finding checks as much as it could. The proofs would allow a cautious `:unconfirmed`, so it's only tested that a feed which fits in `sample_size` leaves nothing unconfirmed, that a sample fills up, and that an unseen range ends just before the record that brought its set up. If a late question brought it up, that's the latest record at the time.
- No finding follows from another, no rule is listed twice, and none is past `max_set_size`.
- A verdict's finding is one of the report's findings or answers, and how a tie is broken.
- That a question and its finding have the same evidence, and the better of the two. That a question past its limit checks all that it has room for, which pair rejects it, and that a rejected one keeps its pair.
- Which new questions are accepted after more than `sample_size` records, and that `ask` refuses a bad one with the same message as starting does.
- The count of repeats, and which values are sampled.
- The order and wording of a report. That includes that each value can be read back from its text, that no two rules read alike, and that a feed can't put a control character in a report or a failure.
- That a rejected dependency's text names its values' first difference, just when that's outside ASCII.
- That the demo hands the finder exactly the rows of its file and the questions in its arguments, names the line of the first one of the wrong width, and refuses a header whose only name has another separator.
- That adding records and asking questions stay quick on a few wide, joined and growing feeds. Others can take minutes, as [Cost](#cost) says.
- That no call panics. Indexes and counts are checked at run time.

The times and the memory in bytes, under Cost, were measured by hand.
