# Reviews

## 2027-01-09, of 15910b9
One bug, which is about time. I saw no wrong answer, lost record or panic.

### What I tried
- README.md's three programs, from a separate project that adds the package.
- 3,000 drawn feeds with about 17,000 asks among their records, judged by a separate brute-force model. They had up to 8 fields, planted keys and dependencies, typos, and samples and limits as small as 1. It checked findings, pairs, exceptions, repeats, ties between verdicts, and which late questions are accepted.
- The demo on byte-order marks, CR LF, blank lines, line breaks in values and names, bad quotes, bad UTF-8, odd arguments, a value of 50 MB, 2,000 columns, and questions past the default limit.
- The largest options, asking about every finding in a report, and timing feeds that differ in one thing.

### Bug: a million orders joined to a table of 1,000 items take nearly 9 minutes
**Input.** It has 50 fields: an order number, an item, and that item's 48 attributes. Each attribute is nearly unique among the items, as a surname or a price is. There are no questions, and the options are the defaults.

```python
# python3 feed.py 1000000 5000 > feed.csv; tmp/demo < feed.csv
import random, sys
rows, values, r = int(sys.argv[1]), int(sys.argv[2]), random.Random(1)
items = [",".join(str(r.randrange(values)) for _ in range(48)) for _ in range(1000)]
print("order,item," + ",".join(f"a{a}" for a in range(48)))
for n in range(rows):
    i = r.randrange(1000)
    print(f"{n},{i},{items[i]}")
```

**Right answer.** The report, in seconds. README.md gives 4 s for this width and length, and the slow data that it warns of has few repeats, while this has little else. Apart from `order` there are only 1,000 different rows, and the first 20,000 records already give the same findings and rejections. A joined table is also just what the package is for.

**What it did.** It took 520 s, in 107 MB. Only `values` differs between these runs of a million rows:

| `values` | Time |
|-:|-:|
| 100 | 2 s |
| 5,000 | 520 s |
| 1,000,000,000 | 11 s |

With `values` at 5,000, 100,000 rows take 48 s. With 18 attributes in place of 48, they take 2.3 s.

### For the owner to decide
README.md or NOTES.md names the first five gaps, and each behaved as it says.
1. **A question is often too late.** This is the open question in NOTES.md. After 4,097 records with different ids, the verdict is `unconfirmed: id is a key`, and asking that fails with `TooLate`. So on a long feed, the findings that most need settling can't be asked about, unless a true key was asked early.
2. **Nothing warns that it's about to be too late.** With "id is a key" asked at the start, any question is accepted at record 10,000. One repeated id in record 10,001 ends that for good.
3. **A lone duplicate usually slips by.** In 100,000 records whose last repeats id 7, `id is a key` survives as unconfirmed. So it does as a question, in 1,200,000 records where number 1,100,000 repeats the one before it.
4. **A report can hold two records that break one of its own findings.** One had `unconfirmed: id is a key`, and also rejections by records 1 and 2 and by records 100000 and 100001. Their text showed that records 1 and 100000 both have id "1".
5. **"At least" can be far too low.** In 1,200,000 records with about 100,000 repeated ids, all after the first million, the answer ends `at least 1 exception in 1,200,000 records`. That reads like a typo.
6. **Asking about every finding is slow on a very wide feed.** With 400 fields, half of them constant, `max_set_size` 1 and 100 records, asking all 79,600 dependencies took 41 s. A report then took 20 s, where it had taken 0.03 s. With 100 fields both take under a second, so I don't count it as a bug.
