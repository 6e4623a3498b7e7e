# Notes

## Open questions
- **May a short range be spelled out to save a row?** It isn't now, so `replies < 3 or replies > 6`
  takes two rows where `replies not in (3, 4, 5, 6)` takes one, and that can get a filter refused.
  The alternative is to spell out ranges up to some length, which the owner would have to choose.

## Rules that must always hold
1. A stored filter selects the same tickets as my condition, including those with blank fields.
2. A filter that needs too many rows is refused whole. I never get a part of it.
3. A filter that's already flat, and fits, is stored as the very bytes that the old writer gives.
4. Nothing is saved unless the old reader loads it and agrees with my condition on every sample.
5. A refusal, a mistake or a crash leaves the filter that I saved before as it was.
6. Impossible and redundant rows, and ranges that could be merged, don't cost me my filter,
   unless the search gives up.
7. I'm warned that no ticket can meet a saved filter just when none can.
8. If I'm told that my filter needs more than 8 rows, it does.

## Other rules
- The old module is legacy/saved_filters.py. It fixes the format, the fields and the limit of 8 rows.
- A flat filter that fits keeps even its redundant and impossible rows. One with too many rows is
  flattened.
- The rows needn't be the fewest possible.
- A condition that no ticket can meet isn't an error. Flattening gives it no rows, and a flat one
  that fits keeps its rows.
- Text is compared exactly, with its case and spaces. Only an empty text is a blank, so comparing a
  field with `""` is refused. Text in a condition can't hold a line feed.
- A comment ends at LF or CR. One that holds any other line break, such as U+2028, is refused, since
  editors differ on whether the line ends there.
- Numbers are whole and fit in 64 bits. They may be negative.
- A condition may nest 999 levels deep, counting each parenthesis and each `not`.
- A range is never spelled out as a list to save a row, so `replies < 3 or replies > 9` takes two.
- A flattened filter's rows may be wider than the ones that were written, may overlap, and are in no
  promised order.
- The samples need all eight columns, once each, and others are ignored. A header with no tickets is
  allowed.
- If the summary can't be printed after a save, that's reported, and the exit code is still 0.
- `--out` is replaced if it exists, but may not be one of the inputs.
