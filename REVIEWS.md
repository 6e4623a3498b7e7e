# Reviews

## 2027-01-07, at 52446b1
Two bugs: one run that takes minutes, and one misprinted name. I saw no wrong filter, no false
"needs more than 8 rows", and no backup with the wrong bytes after `moved the earlier filter`.

### Bugs
**1. Facts that say who owns each customer make a four-term view take four minutes.** Here 400 agents
own 50 customers each, and a ticket is unassigned or with its customer's owner. The file is 215 KB.

    python3 - > tmp/owners.txt <<'END'
    print("status is not blank and queue is not blank and customer is not blank")
    for i in range(400):
        names = ", ".join(f'"c{i * 50 + j}"' for j in range(50))
        print(f'and (customer not in ({names}) or assignee is blank or assignee = "a{i}")')
    END
    head -1 example/desk.csv > tmp/none.csv
    tmp/main example/live.txt --tickets tmp/none.csv --facts tmp/owners.txt --out tmp/live.filter

- Right: seconds. README.md says that "facts that list 20,000 names add about a second". The very same
  two rows are saved in 0.07 s given only the first line of these facts, and in 1.2 s given that line
  and the 20,000 names in one list.
- Seen: the right rows, after 238 s on an idle machine, with nothing printed meanwhile. With 200 agents
  of 100 customers it's about 100 s, and with 300 of 20 about 20 s. The owner saves every filter again
  when the facts change, and would wait each time.
- A flat filter, which doesn't rely on the facts at all, is as slow. `assignee in ("a0", …, "a399")`
  takes 0.07 s without these facts, and 294 s with them (with three other runs beside it).

**2. A backup's name that isn't UTF-8 is printed as another name.** This is minor, as the backup itself
is right. In bash, with an earlier filter at `--out`, give `--backup $'caf\xe9.old'`.

- Right: the line ends with "FILE as I gave it", as the ticket says, so with the bytes `caf` E9 `.old`.
- Seen: it ends with `caf` F4 8F BB A9 `.old`, and there's no file of that name.

### For the owner to decide
NOTES.md names each of these gaps. I tried them, and each could hurt.
- **A failed save costs the older backup.** With `OLD` at `--out`, `OLDER` in FILE, and a limit on file
  size that only the new filter broke, the run exited with 2 and both files held `OLD`. The message
  names only `--out`, and doesn't say that FILE was replaced. This is the open question in NOTES.md.
- **Another program's save can be lost without a word.** I had Python write to `--out` within 4 ms
  of the backup's being made. In 18 of 1,200 runs its filter ended up in neither file, and the exit
  code was 0. That matters only if the old writer is still in use. In 800 races with a plain run of
  this command, no run's filter was lost that way, though 26 of the plain runs exited with 2 and
  `it's busy`.
- **A link can make FILE the live filter.** After `ln -s b o`, with no `b`, `--out o --backup b` says
  `there was no earlier filter`, and yet makes `b`, against rule 17. `ln -s o b` does the like. Nothing
  is lost, but what looks like a backup is the new filter.

### What I tried
- About 19,000 generated conditions, most with facts, and with blanks, odd texts and 64-bit bounds.
  Each saved filter was compared with its condition on 500 tickets, through the old module. Half were
  built from 8 known rows, and none of those was refused for its size.
- About 1,800 filters with stretches near 31 numbers, each written with both kinds of bound.
- `--out` and `--backup` as links, hard links, folders, pipes, devices, standard output, odd names and
  locked files, and with runs at the same time.
- Odd conditions and CSV, nesting of 999 levels, three million samples (52 s), and many shapes of long
  lists and facts.
- Not tried: files that the user may not read or write, since this session ran as root.

## 2027-01-07, second review, at 4f780f2
One bug: a condition of 25 terms takes minutes, with no facts. I saw no wrong filter, no panic and no
false "needs more than 8 rows". The code is as the review above found it, so its two bugs are still open.

### Bug
**1. Twelve queues that each skip some customers take three minutes to be refused.** Each skips its own
300 of 1,000 customers, so the lists overlap. The file is 29 KB.

    python3 - > tmp/skips.txt <<'END'
    import random
    queues, customers, each = 12, 1000, 300
    rng = random.Random(queues)
    print('status = "open"')
    for q in range(queues):
        names = ", ".join(f'"c{c}"' for c in sorted(rng.sample(range(customers), each)))
        print(f'and not (customer in ({names}) and queue = "q{q}")')
    END
    head -1 example/desk.csv > tmp/none.csv
    tmp/main tmp/skips.txt --tickets tmp/none.csv --out tmp/skips.filter

- Right: an answer in seconds. README.md says that "a condition of a few dozen terms usually takes under
  a second, even if it lists a thousand names", and keeps minutes for thousands of alternatives. With
  twelve lists of 300 that don't overlap, the same refusal takes 0.4 s.
- Seen: `the search gave up`, after 192 s on an idle machine, with nothing printed meanwhile. With other
  runs beside it, 10 queues took 72 s, and 20 queues that skip 100 each took 174 s.
- A filter that's saved can wait as long. Given facts that allow only `q0` to `q3`, and no blank queue,
  customer or status, this one was saved in 4 rows after 253 s (with other runs beside it).

### For the owner to decide
I saw each of these. None is plainly against your rules, but each could hurt.
- **A filter folder that I may not write to costs the older backup.** This is the open question in
  NOTES.md, but it needs no crash or full disk. With `OLD` in a writable `A/o`, `OLDER` in `B/b` and
  `chmod 555 A`, `--out A/o --backup B/b` says only `A/o: access is denied`, and both files then hold
  `OLD`. A read-only `A/o`, by contrast, is refused with the backup untouched.
- **A run that fails or is stopped may already have replaced the filter,** which rule 5 reads as ruling
  out, though README.md allows for "the whole new one". The new filter was whole each time.
  - With a flat filter of 2,000 agents and facts that list 20,000 customers, the run takes 6 s. Stopped
    by Ctrl-C's signal after 2 s, it had printed nothing, and yet the earlier filter was gone.
  - With a disk error injected into the save's last sync, it exits with 2 and
    `A/o: the system reported an error`, just as it does when nothing was saved. The new filter is live.
- **The search gives up on a small filter that plainly fits.** Take the bug's script with `8, 30, 8`, and
  with `customer is not blank and queue in ("q0", …, "q7")` as its first line. That's one row for each
  queue, and is saved when written so. As it stands, the search gives up, as it did on all 10 other
  draws of that size, and on 6 of 10 with 5 of 20 customers. Rule 6 allows this.
- **A repeated option drops the earlier one without a word.** `--facts a --facts b` uses only `b`, so a
  `"colsed"` that `a` would catch gets no warning. `--tickets a --tickets b` saves the filter even if a
  sample in `a` breaks the facts.
- **A private filter can land in a public backup.** With mode 600 at `--out` and an existing FILE of
  mode 644, anyone can then read the earlier filter. NOTES.md says that FILE keeps its mode.

### What I tried
- Files and folders that may not be read or written, by giving up root's power to ignore their modes,
  and an error at each sync and rename of a save. The earlier filter was never lost when `--backup` was
  given.
- About 2,400 generated conditions with stretches near 31 numbers, in 15,000 runs. Those that took 6
  rows or more were reworded, reordered, and tried under stronger and stronger facts. None that was
  saved one way was said to need more than 8 rows another way, or under stronger facts.
- About 10,000 desk-like conditions on up to seven fields, for time and panics. The slowest took 7 s.
  Also about 180 built by pattern, with overlapping lists, lists of numbers and ladders of bounds.
- Every Unicode character but the line feed, in conditions and samples. The bytes were the old writer's.
- Python's environment variables, stray modules in the current folder, an empty environment, closed
  output, few file handles, and the program started through a link or without its folder.
- A CSV cell of 45 MB, and 200,000 samples against a list of 5,000 names (23 s).
- Not tried: files that belong to another user.
