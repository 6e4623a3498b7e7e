# Saved Filter Flattener

The help desk stores a saved filter as at most 8 rows, and a ticket matches if it meets every term
of any one row. This command takes a nested condition and fits it into that format: it flattens the
condition, merges ranges, and drops impossible and redundant rows. It then has the old Python reader
(legacy/saved_filters.py) try the result on sample tickets, and saves it only if the two agree.

## Running it
Building needs Python 3.11 or later and a C compiler. Keep the folder that's built beside the program.

    stet build -o tmp/flatten-filter

    $ cat example/urgent.txt
    # Live tickets that nobody has marked as minor, and that are unassigned or getting old.
    (status = "new" or status = "open")
      and not priority < 3
      and (assignee is blank or age_days >= 7 and age_days < 14 or age_days > 10)
    $ tmp/flatten-filter example/urgent.txt --tickets example/tickets.csv --out tmp/urgent.filter
    saved 4 rows
    the old reader agrees, and matches 2 of 4 sample tickets: T2, T3
    $ cat tmp/urgent.filter
    FILTER/1 4
    status:in:new,open;assignee:blank;priority:blank
    status:in:new,open;priority:blank;age_days:ge:7
    status:in:new,open;assignee:blank;priority:ge:3
    status:in:new,open;priority:ge:3;age_days:ge:7

| Exit code | Meaning |
|-|-|
| 0 | The filter was saved. |
| 1 | It still needs more than 8 rows. Nothing was saved. |
| 2 | An option or an input is wrong, or a file couldn't be read or written. |
| 3 | The old reader failed, or disagreed on a sample ticket. Nothing was saved. |

## Conditions
| Fields | Terms |
|-|-|
| Text: `status`, `queue`, `assignee`, `customer` | `= "a"`, `!= "a"`, `in ("a", "b")`, `not in ("a", "b")`, `is blank`, `is not blank` |
| Whole numbers: `priority`, `age_days`, `replies` | The same with numbers, and `<`, `<=`, `>`, `>=` |

Combine terms with `not`, `and` and `or`, which bind in that order, and with parentheses. `true`
selects every ticket and `false` none. `#` starts a comment, and text can hold `\"` and `\\`.

**Blank fields.** No comparison holds on a blank field, not even `!=` or `not in`. A `not` before a
term or a group selects all that it doesn't. So `not priority < 3` takes in tickets with no
priority, and costs a second row, while `priority >= 3` leaves them out.

**Flat filters.** A condition that doesn't negate a term or a group, and has no `or` inside an `and`,
is flat. If it fits, it's stored just as it was written, in the old writer's bytes.

**Sample tickets** are CSV, with a column for `id` and one for each field. An empty cell is a blank.

## What's proved, checked and tested
**Proved,** for the condition as it was parsed:
- The rows that are saved select the same tickets as the condition, for every possible ticket, blank
  fields included. For a flat filter that's proved outright. A flattened one is checked on every
  run, by a search that's proved to miss no ticket, and the command would stop without saving.
- What's saved is all of those rows, and there are at most 8.
- A filter that's found to be flat, and fits, keeps the rows that were found in it.
- Nothing is saved until the old reader has loaded those very bytes, and its answer for each sample
  is the condition's.

**Only tested:**
- Reading conditions and CSV, passing tickets to Python, and the old module itself.
- Recognizing a flat filter, turning rows into bytes, and that a flat filter's bytes are the old
  writer's. Generated filters go through both writers.
- That each term means to the old reader what it means in the proofs. The real reader is compared
  with generated conditions.
- That flattening finds rows that fit, and leaves none that's impossible or redundant. It doesn't
  always find the fewest, so a filter that could be squeezed in may on rare occasions be refused.
- That a refusal, a kill, a power cut or a failing disk leaves the earlier file or the whole new one.

A condition of a few dozen terms takes a fraction of a second. One with hundreds of interlocking
terms, or thousands of alternatives, can take ten seconds or more.

## The code
syntax.stet parses a condition, whose meaning is in conditions.stet. flatten.stet and axis.stet
propose rows, and filter.stet checks them with search.stet. writer.stet makes the bytes, and
samples.stet tries them on the old reader, through old_module.stet. All are in src/.
