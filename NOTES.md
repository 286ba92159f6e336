# Notes

## Open questions
None.

## What must always hold
1. Every rejection comes with two records that I really put in, and they disprove it.
2. A key or a dependency that's true of my feed is never rejected.
3. What's called confirmed was checked against every record, so no two records break it.
4. Any other survivor says what it missed, and each record is counted as either checked or missed.
5. No idea goes missing. Each rule within the size limit is either rejected or follows from a survivor, and no rejection's pair disproves a survivor.
6. Memory doesn't keep growing with the length of the feed.
7. A record that's refused changes nothing.
8. From a rejected dependency's text I can always tell where its two values first differ: either each has an ASCII character or its end there, or the text names the position and what each has.
9. The line that the demo names is the one on which the first row of the wrong width starts.
10. A question within its limit is always settled: it's confirmed if it's true of my feed, and otherwise rejected with exactly the right number of exceptions.
11. A count of exceptions is never above the true one, and is marked whenever it may be below.
12. Rules 1 to 8 hold of the answers to my questions too. No pair anywhere in a report disproves a finding or an answer that survives.
13. Asking a question that's refused, or that was asked before, changes nothing.
14. A report has one answer for each different question that was accepted, in the order asked.
15. No two records in a row break a finding, or an answer that isn't rejected. In a row means that their numbers differ by one.

## Other rules
- A new question is accepted after the start if the finder still has every record, which is while there are at most `sample_size` or while an answer is confirmed with no repeats, as a confirmed key is. It's also accepted if it's one of the report's confirmed findings. Rules 10 to 12 then hold of the whole feed.
- Any other new question is refused as too late, even if it follows from a confirmed finding or the report rejects it. One that was asked before is never too late, and one that would make starting fail gets that message instead.
- A late question that's already past its limit is rejected by its own pair if it finds one, otherwise by the earliest known pair that breaks it, and failing that by the first two records in a row that do.
- Two records in a row are compared last. So if a sample or a question finds its own pair at the same record, a rule that both pairs break is rejected by that one.
- Values are texts, compared byte for byte, and an empty one is a value like any other. So two records with no order number disprove that it's a key.
- A wide feed is neither refused nor cut down, whatever it costs.
- The smallest set is one field, so a field that never changes is reported as decided by each other field that isn't a key.
- With no records, or only one, each field is a confirmed key. `checked` shows how little that rests on.
- A rule with no fields, or with its target among its fields, is never a candidate, and can't be a question. Its verdict is untested unless a finding, an answer or a known pair settles it.
- If two values of a set of fields share a 64-bit hash, the later one is counted as outside the sample. That can cost a confirmation, and can't cause a wrong one. A question goes by the values themselves, so this can't happen to it.
- A dropped value's records all count as missed, even those that were compared while it was in the sample.
- A set of fields loses its sample when its last candidate fails. If it comes up again for another target, it catches up as a new set does.
- Past its limit, a question keeps the combinations that came first, and counts the exceptions among the records that have those. Any record that shares its fields' values with one of them can still reject it.
- A rejected question keeps the pair that first rejected it, and that's the pair in its verdict too.
- A question and its finding that were checked against equally many records both show the question's evidence. A question that only follows from a finding shows its own.
- In the text of a report, a value is a JSON string, with its control characters and direction marks escaped. So is a field's name, if it's empty or has one of those, a space, a comma, a parenthesis or a quote. Characters that only look alike aren't escaped.
- The demo skips blank lines, except after a header of one column. There each is a record with an empty value, even at the end of the file.
- In all of the demo's errors, a line ends at a line feed. A lone carriage return inside a quoted value doesn't start a new one, though some editors show it so.
- An empty argument after `--key` or `--dependency` names no fields. A field whose name is empty is written `""`.
