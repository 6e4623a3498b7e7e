# Saved Filter Flattener

The help desk stores a saved filter as at most 8 rows, and a ticket matches if it meets every term
of any one row. This command takes a nested condition and fits it into that format: it flattens the
condition, merges ranges, and drops impossible and redundant rows. It then has the old Python reader
(legacy/saved_filters.py) try the result on sample tickets, and saves it only if the two agree.

## Running it
Building needs Python 3.11 or later and a C compiler. Keep the folder that's built beside the program.

    stet build -o tmp/flatten-filter

    $ cat example/urgent.txt
    # Live tickets that nobody has marked as minor, and that are unassigned or getting old.
    (status = "new" or status = "open")
      and not priority < 3
      and (assignee is blank or age_days >= 7 and age_days < 14 or age_days > 10)
    $ tmp/flatten-filter example/urgent.txt --tickets example/tickets.csv --out tmp/urgent.filter
    saved 4 rows
    the old reader agrees, and matches 2 of 4 sample tickets: T2, T3
    $ cat tmp/urgent.filter
    FILTER/1 4
    status:in:new,open;assignee:blank;priority:blank
    status:in:new,open;priority:blank;age_days:ge:7
    status:in:new,open;assignee:blank;priority:ge:3
    status:in:new,open;priority:ge:3;age_days:ge:7

| Exit code | Meaning |
|-|-|
| 0 | The filter was saved. |
| 1 | It needs more than 8 rows, or the search gave up. Nothing was saved. |
| 2 | An option or an input is wrong, a sample breaks the facts, or a file couldn't be read or written. |
| 3 | The old reader failed, or disagreed on a sample ticket. Nothing was saved. |

## Conditions
| Fields | Terms |
|-|-|
| Text: `status`, `queue`, `assignee`, `customer` | `= "a"`, `!= "a"`, `in ("a", "b")`, `not in ("a", "b")`, `is blank`, `is not blank` |
| Whole numbers: `priority`, `age_days`, `replies` | The same with numbers, and `<`, `<=`, `>`, `>=` |

Combine terms with `not`, `and` and `or`, which bind in that order, and with parentheses. `true`
selects every ticket and `false` none. `#` starts a comment, and text can hold `\"` and `\\`.

**Blank fields.** No comparison holds on a blank field, not even `!=` or `not in`. A `not` before a
term or a group selects all that it doesn't. So `not priority < 3` takes in tickets with no
priority, and costs a second row, while `priority >= 3` leaves them out.

**Flat filters.** A condition that doesn't negate a term or a group, and has no `or` or `false` inside
an `and`, is flat. If it fits, it's stored just as it was written, in the old writer's bytes.

**Short ranges.** If a filter would otherwise be refused, a stretch of up to 31 consecutive numbers
may be spelled out, to leave it out of a row or to take it in, and a row may list several. So
`priority <= 1 or priority >= 4` can become `priority not in (2, 3)`. What counts is the numbers that
are really in the stretch: `age_days <= 2 or age_days >= 34` leaves out 31, and can be one row, while
`age_days < 3 or age_days > 34` leaves out 32, and takes two.

**Filters that nothing can meet** are saved too, but the first line then ends with a warning, as in
`saved 1 row: no ticket can meet this condition`. That's about every possible ticket, and not just the
samples.

**Sample tickets** are CSV, with a column for `id` and one for each field. An empty cell is a blank.

## Facts
`--facts FILE` gives a condition that every ticket at your desk meets. It's in the same language, and
may relate fields. This view needs 16 rows for its blanks, and is refused without the facts:

    $ cat example/live.txt
    # Live tickets from real customers, that are with a person or with nobody.
    not status = "closed" and not queue = "spam" and not assignee = "bot" and not customer = "Test"
    $ cat example/facts.txt
    # Only the assignee is ever blank, and a new ticket has none.
    status in ("new", "open", "closed") and queue is not blank
      and customer is not blank and (status != "new" or assignee is blank)
    $ tmp/flatten-filter example/live.txt --tickets example/desk.csv --facts example/facts.txt --out tmp/live.filter
    saved 2 rows, relying on the facts
    the old reader agrees, and matches 2 of 4 sample tickets: T1, T2
    $ cat tmp/live.filter
    FILTER/1 2
    status:ne:closed;queue:ne:spam;assignee:blank;customer:ne:Test
    status:ne:closed;queue:ne:spam;assignee:ne:bot;customer:ne:Test

**They're always checked.** Nothing is saved if no ticket can meet them, or if a sample breaks them.

**They're relied on only if the filter would otherwise be refused,** and the first line then says so.
Any other filter has the bytes that it would have without them.

**Save your filters again when the facts change.** One that relies on them may miss a ticket that
breaks them, such as one with no queue here. It never selects a ticket that your condition doesn't.
Its rows name only your condition's texts, so this one takes in a status that you add next year.

**They can make a stretch short** enough to take in by a list: given `age_days >= 0`, `age_days < 3`
is three numbers. They never shorten one that a row has to leave out.

**They catch typos.** A value that you give to `=`, `!=`, `in` or `not in`, and that no ticket meeting
the facts has, gets a line after the summary, such as `warning: status is never "colsed"`. The filter
is still saved. And `no ticket can meet this condition` means that none meets both it and the facts.

## Backups
`--backup FILE` moves the filter that's at `--out` to FILE, and the new one takes its place. FILE gets
the earlier file's exact bytes, even if the old reader can't load them, and is replaced if it exists.

    $ printf 'FILTER/1 1\nstatus:eq:open\n' > tmp/urgent.filter
    $ tmp/flatten-filter example/urgent.txt --tickets example/tickets.csv --out tmp/urgent.filter --backup tmp/urgent.old
    saved 4 rows
    the old reader agrees, and matches 2 of 4 sample tickets: T2, T3
    moved the earlier filter to tmp/urgent.old

**To go back,** copy the backup over the filter:

    $ cp tmp/urgent.old tmp/urgent.filter

The third line may instead be `there was no earlier filter`, or `the filter is unchanged` if the earlier
file has the very bytes of the new one. FILE is then neither made nor changed, so saving the same
filter again doesn't push out its backup. FILE may not be `--out` or one of the inputs.

The earlier filter stays at `--out` until FILE has been written. If the save then fails, or there's a
crash, both files may hold it, and what FILE held before is then gone. It's safe to run the command
again.

## When a filter is refused
After either refusal, try giving [facts](#facts). Saying which fields are never blank often saves most
of the rows.

**"The filter still needs more than 8 rows"** means that it has been shown not to fit in any 8, even
with short ranges spelled out and any facts relied on. A stretch of more than 31 numbers isn't listed
a piece at a time in different rows, so nine ranges of 40 that are far apart need nine rows. Ask for
less, or split it into two filters.

**"The search gave up without fitting the filter into 8 rows"** means that it may fit or may not. The
search is limited, since it could otherwise run for hours:
- It first picks among the condition's own rows. It stops multiplying them out, or merging them, once
  there are more than 5,000.
- If it has got the filter down to 16 rows or fewer, it also shares the tickets out among 8 afresh.
- Each of those two stops after 50,000 tries at finding a row for a ticket.
- If no rows fit, it's all done again with short ranges spelled out.
- If there are facts, both rounds are then done again with them, and that decides the message.

If it gives up, do some of the merging yourself. Write each group as one row with lists, such as
`queue in ("A", "D") and assignee in ("f", "k", "t")`, and not as a row for each pair. A flat filter
of at most 8 rows needs no search, and always fits. If you can't get there, split it in two.

## What's proved, checked and tested
The rules are numbered as in NOTES.md. The proofs start from the condition, the facts and the samples
as they were parsed from the files that you named. Without `--facts`, every ticket counts as meeting
the facts. The proofs don't show that a run ends, or that it never panics.

**Proved**
1. The saved bytes agree with the condition on every possible ticket that meets the facts, blank fields
   included. What bytes mean is taken from src/format.stet, an account of the old reader. For a flat
   filter that fits this is proved outright, and for any other it rests on the first check below.
2. What's saved is the whole filter, and has at most 8 rows.
3. A flat filter that fits is never refused for its size, and the writer is given its rows, terms
   and values as they were written, in order.
4. Nothing is saved until the old reader has been given those very bytes and every sample, with each
   field as it was read, and its answer for each is the condition's.
5. The only changes to any file are one save to `--out` and, before it, any copy to `--backup`. Neither
   begins after a refusal or a mistake in the inputs, but a save that fails may already have replaced
   the backup. Once the inputs have passed, only the filter's size or the old reader can keep the save
   from being tried. Apart from `--help`, the exit code is 0 just when the save succeeded.
6. A flattened filter has no impossible or redundant row. A filter is refused for its size only if the
   search still had more than 8 rows after dropping those, or found nine of its tickets of which it
   can put no two in one row. That's judged with the facts, with short ranges spelled out, and with
   long lists of names shortened.
7. The warning `no ticket can meet this condition` is chosen just when no possible ticket meets both
   the condition and the facts.
8. A filter is said to need more than 8 rows only if the search found those nine tickets, or ran out
   of ways to share the tickets among 8 rows. That no 8 rows could then do is only tested.

Rule 9 is only tested.

10. The saved bytes select no ticket that the condition doesn't, whether or not it meets the facts.
    This rests on the same check as 1.
11. A filter is marked as relying on the facts only if it was refused without them. Any other has the
    bytes that were made without them.
12. Facts that can be read are refused just when no ticket can meet them or a sample breaks them, and
    nothing is saved until they've passed.
13. Each row of a filter that relies on the facts is the only one for some ticket that meets them.
    That the rows name no new text is only tested.
14. Of the values in the condition's `=`, `!=`, `in` and `not in`, just those that no ticket meeting
    the facts has are picked for a warning.
15. The earlier filter is reported as moved just when it was copied from `--out` to FILE, and the new
    one was then saved. With `--backup`, a different filter that the run finds at `--out` is never
    replaced without that copy. That the copy is exact is only tested. A filter that another program
    writes to `--out` just before the save can be lost.
16. With or without `--backup`, the bytes that are written to `--out` are the writer's for the filter
    that was made from the condition and the facts alone.
17. No copy to FILE is made in a run that reports no earlier filter or an unchanged one. But if `--out`
    is a link to a FILE that isn't there yet, or the reverse, the new filter shows up in FILE.

It's also proved that the search that spells ranges out begins only after the first has failed.

**Checked on every run.** If one of these failed, the command would stop without saving.
- Flattened rows select only the condition's tickets, and all of those that meet any facts that were
  relied on. The search that checks this is proved to miss no ticket.
- Each term suits its field, so that no text is stored where it would be read as a number.

**Only tested**
- All that's printed. The proofs show which outcome or warning is chosen, and not its wording or order.
- That `--out` is refused if it's an input, and `--backup` if it's `--out` or an input.
- Parsing conditions and CSV, the glue that carries values into Python, and the old module itself.
  The comparison on samples can't catch a misread condition, since both sides start from it.
- That src/format.stet is true to the old reader. The two are compared on every check of every field.
- That a flat filter is spelled in the old writer's very bytes. Generated filters go through both
  writers, and so does each operator of each field, with lists of 1 to 300 values.
- That ranges are merged, and that rows that fit are found. Refusals of generated conditions on three
  fields, with and without facts, are compared with a slow, exact count of the rows that they need.
  Eight overlapping rows have to fit however they're split up in one field. Split up in two, they may
  make the search give up, but mustn't be said to need more rows.
- Rule 9, and that only short stretches are spelled out. Generated ranges on both sides of 31 numbers
  are written with either kind of bound. Overlapping ones are compared with the exact count, with 5
  in the place of 31, and so are ranges that facts cut into.
- That a kill, a power cut or a failing disk leaves the earlier file or the whole new one, and that
  with `--backup` the earlier one is then at `--out` or in FILE.
- That runs that make backups of one filter take turns, and that they notice a save by another run.

A condition of a few dozen terms usually takes under a second, even if it lists a thousand names.
One with a few hundred alternatives that are all different can take several seconds, and one with
thousands can take minutes. A filter that compares numbers is searched twice before it's refused,
which can take three times as long. Facts add as many searches again, which are slower if the facts
are long. Facts that list 20,000 names add about a second, and that grows with the square of the list.

## The code
syntax.stet parses a condition, whose meaning is in conditions.stet. flatten.stet proposes rows,
with alike.stet, axis.stet and regions.stet, and filter.stet checks them with search.stet.
writer.stet makes the bytes, whose meaning is in format.stet, and samples.stet tries them on the old
reader, through old_module.stet. typos.stet finds the values that the facts rule out, and saving.stet
writes the filter and its backup. All are in src/.
