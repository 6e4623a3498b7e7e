# Notes

## Open questions
SPEC.md is a brief. These are the choices that the owner should confirm.

- **No old module was supplied.** It's written here, as legacy/saved_filters.py, and it fixes the
  format, the ticket's fields and the limit of 8 rows. If the help desk's real module differs, the
  writer and the table of fields have to follow it.
- **What does `not` do with a blank field?** It's plain negation. No comparison holds on a blank
  field, so `not (priority < 3)` selects tickets with no priority, and `priority >= 3` doesn't.
- **What if a flat filter has redundant or impossible rows?** The exact bytes win: if it fits, it's
  stored as it was written. One with too many rows, which the old writer refuses, is flattened.
- **Must the rows be the fewest possible?** Taken as no, since finding those is NP-hard. "Still
  needs too many rows" means after merging and dropping.

## Rules that must always hold
1. A stored filter selects the same tickets as my condition, including those with blank fields.
2. A filter that needs too many rows is refused whole. I never get a part of it.
3. A filter that's already flat, and fits, is stored as the very bytes that the old writer gives.
4. Nothing is saved unless the old reader loads it and agrees with my condition on every sample.
5. A refusal, a mistake or a crash leaves the filter that I saved before as it was.
6. Impossible and redundant rows, and ranges that could be merged, don't cost me my filter.

## Other rules
- A condition that no ticket can meet isn't an error. Flattening gives it no rows, and the summary
  warns of a filter that has none. A flat one keeps its rows, and gets no warning.
- Text is compared exactly, with its case and spaces. Only an empty text is a blank, so comparing a
  field with `""` is refused. Text in a condition can't span lines.
- Numbers are whole and fit in 64 bits. They may be negative.
- A condition may nest 999 levels deep, counting each parenthesis and each `not`.
- A range is never spelled out as a list to save a row, so `replies < 3 or replies > 9` takes two.
- A flattened filter's rows may be wider than the ones that were written, may overlap, and are in no
  promised order.
- The samples need all eight columns, and others are ignored. A header with no tickets is allowed.
- `--out` is replaced if it exists, but may not be one of the inputs.
