# Notes

## Open questions
- **May a save that fails still replace the backup?** I took it that it may. Rule 5 means that the
  earlier filter is copied to FILE before the new one is saved. So after a crash or a failed write
  between the two, both files hold the earlier filter, and what FILE held before is gone.

## Rules that must always hold
1. On every ticket that meets my facts, including those with blank fields, a stored filter and my
   condition agree. If I give no facts, that's every ticket.
2. A filter that needs too many rows is refused whole. I never get a part of it.
3. A filter that's already flat, and fits, is stored as the very bytes that the old writer gives.
4. Nothing is saved unless the old reader loads it and agrees with my condition on every sample.
5. A refusal, a mistake or a crash leaves the filter that I saved before as it was.
6. Impossible and redundant rows, and ranges that could be merged, don't cost me my filter,
   unless the search gives up.
7. I'm warned that no ticket can meet my condition just when none meets both it and my facts.
8. If I'm told that my filter needs more than 8 rows, it does, even with short ranges spelled out
   and my facts relied on.
9. Short of the search giving up, writing `< 2` or `<= 1` never decides whether my filter is saved.
10. A stored filter never selects a ticket that my condition doesn't, even if my facts are wrong.
11. Unless I'm told that it's relying on the facts, my filter has the bytes that it would have
    without them.
12. Nothing is saved if no ticket can meet my facts, or if a sample breaks them.
13. A filter that relies on the facts names no text that my condition doesn't, and each of its rows
    is needed for some ticket that meets them.
14. I'm warned of just those values in my condition's `=`, `!=`, `in` and `not in` that no ticket
    meeting my facts has in that field.
15. When I'm told that the earlier filter was moved, FILE holds exactly the bytes that were at `--out`.
16. My new filter has the same bytes with or without `--backup`.
17. FILE is neither made nor changed if there was no earlier filter, or if it has the new one's bytes.

## Other rules
- The old module is legacy/saved_filters.py. It fixes the format, the fields and the limit of 8 rows.
- A flat filter that fits keeps even its redundant and impossible rows. One with too many rows is
  flattened.
- The rows needn't be the fewest possible.
- A condition that no ticket can meet isn't an error. Flattening gives it no rows, and a flat one
  that fits keeps its rows.
- Text is compared exactly, with its case and spaces. Only an empty text is a blank, so comparing a
  field with `""` is refused. Text in a condition can't hold a line feed.
- A comment ends at LF or CR. One that holds any other line break, such as U+2028, is refused, since
  editors differ on whether the line ends there.
- Numbers are whole and fit in 64 bits. They may be negative.
- A condition may nest 999 levels deep, counting each parenthesis and each `not`.
- Once a filter needs a range spelled out, its other short ranges may be spelled out too.
- Spelling out never cuts between two neighboring numbers that the condition treats alike, even if
  they were written in separate ranges, unless the facts tell them apart.
- A list may hold more than 31 consecutive numbers if the condition names them all. A bound names the
  numbers on both of its sides, and a number that's alone between two named ones counts as named.
  Being named by the facts doesn't count.
- Facts make a long stretch short wherever they leave a run of at most 31 consecutive numbers of it,
  even for only some tickets. So `replies != 20` leaves two short runs of 0 to 39. Given
  `status != "new" or replies < 20`, 0 to 19 may be listed, but 20 to 39 may not, since any ticket that
  can have those can have all 40.
- With facts too, ranges are spelled out only if the filter doesn't fit without.
- A flattened filter's rows may be wider than the ones that were written, may overlap, and are in no
  promised order.
- The samples need all eight columns, once each, and others are ignored. A header with no tickets is
  allowed.
- A mistake in the condition or the samples is reported before one in the facts.
- A warning gives a number in its plain form, so `007` is 7.
- If the summary can't be printed after a save, that's reported, and the exit code is still 0.
- `--out` is replaced if it exists, but may not be one of the inputs.
- `--backup` may not be `--out` or one of the inputs, even if that file isn't there yet, though a link
  to a missing file isn't followed for this. That's checked right after the like check on `--out`.
- A new backup is no more widely readable than the earlier filter was. One that exists keeps its mode.
- With `--backup`, a device or a pipe at `--out` is refused, and so is one at FILE if it's needed.
- Runs with `--backup` that replace one filter take turns. If anything else saves to `--out` meanwhile,
  the run leaves that filter in place, and exits with 2. Another program's write in the last instant
  can still be missed.
