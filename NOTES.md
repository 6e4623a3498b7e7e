# Notes

## Open questions
SPEC.md is a brief. These are the choices that the owner should confirm.

- **No old module was supplied.** It's written here, as legacy/saved_filters.py, and it fixes the
  format, the ticket's fields and the limit of 8 rows. If the help desk's real module differs, the
  writer and the table of fields have to follow it.
- **What does `not` do with a blank field?** It's plain negation. No comparison holds on a blank
  field, so `not (priority < 3)` selects tickets with no priority, and `priority >= 3` doesn't.
- **What if a flat filter has redundant or impossible rows?** The exact bytes win: if it fits, it's
  stored as it was written. One with too many rows, which the old writer refuses, is flattened.
- **Must the rows be the fewest possible?** Taken as no, since finding those is NP-hard. "Still
  needs too many rows" means after merging and dropping.

## Rules that must always hold
1. A stored filter selects the same tickets as my condition, including those with blank fields.
2. A filter that needs too many rows is refused whole. I never get a part of it.
3. A filter that's already flat, and fits, is stored as the very bytes that the old writer gives.
4. Nothing is saved unless the old reader loads it and agrees with my condition on every sample.
5. A refusal, a mistake or a crash leaves the filter that I saved before as it was.
6. Impossible and redundant rows, and ranges that could be merged, don't cost me my filter.
