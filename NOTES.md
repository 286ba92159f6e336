# Notes

## Open questions
- **What is a missing value?** The spec doesn't say. Values are texts, compared byte for byte, and an empty one is a value like any other. So two records with no order number disprove that it's a key, where SQL would let two NULLs pass.
- **How small is a small set?** Two fields, unless the caller asks for more.

## What must always hold
1. Every rejection comes with two records that I really put in, and they disprove it.
2. A key or a dependency that's true of my feed is never rejected.
3. What's called confirmed was checked against every record, so no two records break it.
4. Any other survivor says what it missed, and each record is counted as either checked or missed.
5. No idea goes missing. Each rule within the size limit is either rejected or follows from a survivor, and no pair in the report disproves a survivor.
6. Memory doesn't keep growing with the length of the feed.
7. A record that's refused changes nothing.
