# Notes

## Open questions
None.

## What must always hold
These hold of the answers to my questions as well as of what the search finds.

1. Every rejection comes with two records that I really put in, and they disprove it.
2. A key or a dependency that's true of my feed is never rejected.
3. What's called confirmed was checked against every record, so no two records break it.
4. Any other survivor says what it missed, and each record is counted as either checked or missed.
5. Each rule within the size limit is either rejected or follows from a finding, and nothing survives that's broken by a pair anywhere in the report or by two records in a row. In a row means that their numbers differ by one.
6. Memory doesn't keep growing with the length of the feed.
7. A record or a question that's refused changes nothing, and nor does a question that was asked before.
8. A report has one answer for each different question that was accepted, in the order asked.
9. A question within its limit is always settled: it's confirmed if it's true of my feed, and otherwise rejected with exactly the right number of exceptions. Past its limit, the count is never above the true one, and is marked because it may be below.
10. From a rejected dependency's text I can always tell where its two values first differ: either each has an ASCII character or its end there, or the text names the position and what each has.
11. The line that the demo names is the one on which the first row of the wrong width starts.

## Other rules
- A question that was asked before is never too late, and a bad one is refused as bad even if it's late too.
- A late question that's already past its limit is rejected by its own pair if it finds one, otherwise by the earliest known pair that breaks it, and failing that by the first two records in a row that do.
- Two records in a row are compared last. So if a sample or a question finds its own pair at the same record, a rule that both pairs break is rejected by that one.
- A wide feed is neither refused nor cut down, whatever it costs.
- The smallest set is one field, so a field that never changes is reported as decided by each other field that isn't a key.
- With no records, or only one, each field is a confirmed key. `checked` shows how little that rests on.
- A rule with no fields, or with its target among its fields, is never a candidate. Its verdict is untested unless a finding, an answer or a known pair settles it.
- If two values of a set of fields share a 64-bit hash, the later one is counted as outside the sample. That can cost a confirmation, and can't cause a wrong one. A question goes by the values themselves, so this can't happen to it.
- A dropped value's records all count as missed, even those that were compared while it was in the sample.
- A set of fields loses its sample when its last candidate fails. If it comes up again for another target, it catches up as a new set does.
- Past its limit, a question counts the exceptions among the records that have the combinations it kept. Any record that shares its fields' values with one of those can still reject it.
- A rejected question keeps the pair that first rejected it, and that's the pair in its verdict too.
- A question and its finding that were checked against equally many records both show the question's evidence. A question that only follows from a finding shows its own.
- In the text of a report, a value is a JSON string, with its control characters and direction marks escaped. So is a field's name, if it's empty or has one of those, a space, a comma, a parenthesis or a quote. Characters that only look alike aren't escaped.
- The demo skips blank lines, except after a header of one column. There each is a record with an empty value, even at the end of the file.
- In all of the demo's errors, a line ends at a line feed. A lone carriage return inside a quoted value doesn't start a new one, though some editors show it so.
- An empty argument after `--key` or `--dependency` names no fields. A field whose name is empty is written `""`.
