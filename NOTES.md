# Notes

## Open questions
- **May a longer stretch be listed a piece at a time, in different rows?** I took "treated as it is
  today" to mean no. So nine ranges of 40 numbers, far apart, are said to need more than 8 rows,
  though one row could list their first halves and another their second. The alternative would get
  any number of ranges with two ends into two rows, with lists as long as the ranges.

## Rules that must always hold
1. A stored filter selects the same tickets as my condition, including those with blank fields.
2. A filter that needs too many rows is refused whole. I never get a part of it.
3. A filter that's already flat, and fits, is stored as the very bytes that the old writer gives.
4. Nothing is saved unless the old reader loads it and agrees with my condition on every sample.
5. A refusal, a mistake or a crash leaves the filter that I saved before as it was.
6. Impossible and redundant rows, and ranges that could be merged, don't cost me my filter,
   unless the search gives up.
7. I'm warned that no ticket can meet a saved filter just when none can.
8. If I'm told that my filter needs more than 8 rows, it does, even with short ranges spelled out.
9. Short of the search giving up, writing `< 2` or `<= 1` never decides whether my filter is saved.

## Other rules
- The old module is legacy/saved_filters.py. It fixes the format, the fields and the limit of 8 rows.
- A flat filter that fits keeps even its redundant and impossible rows. One with too many rows is
  flattened.
- The rows needn't be the fewest possible.
- A condition that no ticket can meet isn't an error. Flattening gives it no rows, and a flat one
  that fits keeps its rows.
- Text is compared exactly, with its case and spaces. Only an empty text is a blank, so comparing a
  field with `""` is refused. Text in a condition can't hold a line feed.
- A comment ends at LF or CR. One that holds any other line break, such as U+2028, is refused, since
  editors differ on whether the line ends there.
- Numbers are whole and fit in 64 bits. They may be negative.
- A condition may nest 999 levels deep, counting each parenthesis and each `not`.
- Once a filter needs a range spelled out, its other short ranges may be spelled out too.
- Spelling out never cuts between two neighboring numbers that the condition treats alike, even if
  they were written in separate ranges.
- A list may hold more than 31 consecutive numbers if the condition names them all. A bound names the
  numbers on both of its sides, and a number that's alone between two named ones counts as named.
- A flattened filter's rows may be wider than the ones that were written, may overlap, and are in no
  promised order.
- The samples need all eight columns, once each, and others are ignored. A header with no tickets is
  allowed.
- If the summary can't be printed after a save, that's reported, and the exit code is still 0.
- `--out` is replaced if it exists, but may not be one of the inputs.
