# Reviews

## 2027-01-09, of 15910b9
One bug, which is about time. I saw no wrong answer, lost record or panic.

### What I tried
- README.md's three programs, from a separate project that adds the package.
- 3,000 drawn feeds with about 17,000 asks among their records, judged by a separate brute-force model. They had up to 8 fields, planted keys and dependencies, typos, and samples and limits as small as 1. It checked findings, pairs, exceptions, repeats, ties between verdicts, and which late questions are accepted.
- The demo on byte-order marks, CR LF, blank lines, line breaks in values and names, bad quotes, bad UTF-8, odd arguments, a value of 50 MB, 2,000 columns, and questions past the default limit.
- The largest options, asking about every finding in a report, and timing feeds that differ in one thing.

### Bug: a million orders joined to a table of 1,000 items take nearly 9 minutes
**Input.** It has 50 fields: an order number, an item, and that item's 48 attributes. Each attribute is nearly unique among the items, as a surname or a price is. There are no questions, and the options are the defaults.

```python
# python3 feed.py 1000000 5000 > feed.csv; tmp/demo < feed.csv
import random, sys
rows, values, r = int(sys.argv[1]), int(sys.argv[2]), random.Random(1)
items = [",".join(str(r.randrange(values)) for _ in range(48)) for _ in range(1000)]
print("order,item," + ",".join(f"a{a}" for a in range(48)))
for n in range(rows):
    i = r.randrange(1000)
    print(f"{n},{i},{items[i]}")
```

**Right answer.** The report, in seconds. README.md gives 4 s for this width and length, and the slow data that it warns of has few repeats, while this has little else. Apart from `order` there are only 1,000 different rows, and the first 20,000 records already give the same findings and rejections. A joined table is also just what the package is for.

**What it did.** It took 520 s, in 107 MB. Only `values` differs between these runs of a million rows:

| `values` | Time |
|-:|-:|
| 100 | 2 s |
| 5,000 | 520 s |
| 1,000,000,000 | 11 s |

With `values` at 5,000, 100,000 rows take 48 s. With 18 attributes in place of 48, they take 2.3 s.

### For the owner to decide
README.md or NOTES.md names the first five gaps, and each behaved as it says.
1. **A question is often too late.** This is the open question in NOTES.md. After 4,097 records with different ids, the verdict is `unconfirmed: id is a key`, and asking that fails with `TooLate`. So on a long feed, the findings that most need settling can't be asked about, unless a true key was asked early.
2. **Nothing warns that it's about to be too late.** With "id is a key" asked at the start, any question is accepted at record 10,000. One repeated id in record 10,001 ends that for good.
3. **A lone duplicate usually slips by.** In 100,000 records whose last repeats id 7, `id is a key` survives as unconfirmed. So it does as a question, in 1,200,000 records where number 1,100,000 repeats the one before it.
4. **A report can hold two records that break one of its own findings.** One had `unconfirmed: id is a key`, and also rejections by records 1 and 2 and by records 100000 and 100001. Their text showed that records 1 and 100000 both have id "1".
5. **"At least" can be far too low.** In 1,200,000 records with about 100,000 repeated ids, all after the first million, the answer ends `at least 1 exception in 1,200,000 records`. That reads like a typo.
6. **Asking about every finding is slow on a very wide feed.** With 400 fields, half of them constant, `max_set_size` 1 and 100 records, asking all 79,600 dependencies took 41 s. A report then took 20 s, where it had taken 0.03 s. With 100 fields both take under a second, so I don't count it as a bug.

## 2027-01-09, again, of 24b06e1
Two more bugs, both about time. The code hasn't changed since the review above, so its bug is still open. I saw no wrong answer, lost record or panic.

### What I tried
- Timing about 50 feeds that change as they go, or that have sparse fields, rare flags, counters, or fields that are always empty. I also timed the same records in reverse, with a larger `sample_size`, and late questions with and without an earlier key.
- 2,500 drawn files through the built demo, with odd characters in names, values and questions, and a tenth of them sent a byte at a time. A separate parser read the rules back from each report, and checked about 16,700 rejections against the file, with their notes on where two values differ.
- The demo on a file cut short, the same file twice, its own report, UTF-16, lone CRs, a folder, closed input, and output that can't be written.
- 40 million records with three questions, which took the same 247 MB as 2 million.
- From a project that adds the package: copying a finder partway, adding to eight copies and asking them in tasks at the same time, `stet run`, `stet test` and `stet prove deps`.

### Bug 1: a feed that gains fields over time takes over 4 minutes, and 3 s in reverse
**Input.** It has 100,000 records of 150 fields, each with 30 values. Half of the fields start out empty, and one of those comes into use every 1,000 records, as in an export of a table that has gained columns over the years. There are no questions, and the options are the defaults.

```python
# python3 grow.py 150 oldest > feed.csv; tmp/demo < feed.csv
import random, sys
width, r = int(sys.argv[1]), random.Random(1)
print(",".join(f"c{a}" for a in range(width)))
rows = [",".join(str(r.randrange(30)) if n >= (a - width // 2) * 1000 else ""
                 for a in range(width)) for n in range(100_000)]
print("\n".join(rows[::-1] if sys.argv[2] == "newest" else rows))
```

**Right answer.** The report, in seconds. The same records with the newest first take 3 s, and reject just the same rules. README.md gives 8 s for 100,000 records of 100 fields. This isn't the slow data that it warns of, nor the joined table above, since every field repeats all the time and nothing survives.

**What it did.** It took 258 s, in 695 MB. Following README.md's advice to settle everything makes it slow on a narrower feed too, as in the last row:

| Fields | `sample_size` | Newest first | Oldest first |
|-:|-:|-:|-:|
| 150 | 4,096 | 3 s | 258 s |
| 100 | 4,096 | 1.2 s | 46 s |
| 50 | 4,096 | 0.2 s | 2.9 s |
| 50 | 100,000 | 0.4 s | 22 s |

### Bug 2: asking about confirmed findings takes 5 minutes, if a key was asked first
**Input.** It has a million records of 50 fields: an id, 24 fields with 30 values each, and 25 that are always empty. At the end, the program asks about each of the report's 1,200 dependencies, which are all confirmed. Given an argument, it also asks about the id at the start, which is README.md's way to keep questions open.

```stet
import local/determinants { Finder, Rule }
import random

fn main() {
  var finder = Finder.new(List.filled_by(50, at => "c{at}")), rng = random.new(1)
  if not Env.args().is_empty() { finder.ask(Rule.key(["c0"])) }
  for n in 0..1_000_000 {
    finder.add(List.filled_by(50, at => {
      if at == 0 { "{n}" } else if at < 25 { "{rng.below(30)}" } else { "" }
    }))
  }

  for finding in finder.report().dependencies { finder.ask(finding.rule) }
  for answer in finder.report().answers { Console.print("{answer}") }
}
```

**Right answer.** The answers, in about the same time either way. README.md says that a confirmed finding's sample "has all that the question needs", and names no such cost of having asked a key.

**What it did.** `tmp/main` took 2.7 s, and `tmp/main key` took 301 s. Both printed the same 1,200 answers to those questions. The time goes in `ask`, at a quarter of a second each, so a live feed would wait that long too. On another feed, 48 such questions took 17 s with the key, and 0.025 s without it.

### For the owner to decide
These follow from rules in README.md or NOTES.md, and the six above are still open.
1. **One value that repeats 50,000 times can slip by.** README.md only warns of "a lone duplicate". With ids 1 to 100,000 and then 50,000 records in a row whose id is empty, `id is a key` survives as unconfirmed, as it does for 97 of 100 seeds. So it does as a question, with 200,000 empty ids after the first million. A source that starts sending a blank or a placeholder is a likely way for a key to fail.
2. **An answer can be unconfirmed, though the same report confirms a rule that implies it.** In 1,200,000 orders, the question `(order, zip) decides city` missed 200,000 records, while the report had `confirmed: zip decides city`.
3. **The demo takes a file of another separator as one column.** `id;city`, `1;a` and `1;b` give `confirmed: id;city is a key`, and it exits with 0.
4. **Two blank lines at the end of a file of one column reject its key,** as in `rejected: id is a key (records 3 and 4 both have "")`. In a wider file they're skipped.
5. **A quote that's never closed makes the demo's memory grow with the file.** With one on line 2, it took 19 MB for a million lines and 177 MB for ten million. With no other quote in the file, the error only came at the end of the input.
