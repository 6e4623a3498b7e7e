# Reviews

## 2027-01-07, at 52446b1
Two bugs: one run that takes minutes, and one misprinted name. I saw no wrong filter, no false
"needs more than 8 rows", and no backup with the wrong bytes after `moved the earlier filter`.

### Bugs
**1. Facts that say who owns each customer make a four-term view take four minutes.** Here 400 agents
own 50 customers each, and a ticket is unassigned or with its customer's owner. The file is 215 KB.

    python3 - > tmp/owners.txt <<'END'
    print("status is not blank and queue is not blank and customer is not blank")
    for i in range(400):
        names = ", ".join(f'"c{i * 50 + j}"' for j in range(50))
        print(f'and (customer not in ({names}) or assignee is blank or assignee = "a{i}")')
    END
    head -1 example/desk.csv > tmp/none.csv
    tmp/main example/live.txt --tickets tmp/none.csv --facts tmp/owners.txt --out tmp/live.filter

- Right: seconds. README.md says that "facts that list 20,000 names add about a second". The very same
  two rows are saved in 0.07 s given only the first line of these facts, and in 1.2 s given that line
  and the 20,000 names in one list.
- Seen: the right rows, after 238 s on an idle machine, with nothing printed meanwhile. With 200 agents
  of 100 customers it's about 100 s, and with 300 of 20 about 20 s. The owner saves every filter again
  when the facts change, and would wait each time.
- A flat filter, which doesn't rely on the facts at all, is as slow. `assignee in ("a0", …, "a399")`
  takes 0.07 s without these facts, and 294 s with them (with three other runs beside it).

**2. A backup's name that isn't UTF-8 is printed as another name.** This is minor, as the backup itself
is right. In bash, with an earlier filter at `--out`, give `--backup $'caf\xe9.old'`.

- Right: the line ends with "FILE as I gave it", as the ticket says, so with the bytes `caf` E9 `.old`.
- Seen: it ends with `caf` F4 8F BB A9 `.old`, and there's no file of that name.

### For the owner to decide
NOTES.md names each of these gaps. I tried them, and each could hurt.
- **A failed save costs the older backup.** With `OLD` at `--out`, `OLDER` in FILE, and a limit on file
  size that only the new filter broke, the run exited with 2 and both files held `OLD`. The message
  names only `--out`, and doesn't say that FILE was replaced. This is the open question in NOTES.md.
- **Another program's save can be lost without a word.** I had Python write to `--out` within 4 ms
  of the backup's being made. In 18 of 1,200 runs its filter ended up in neither file, and the exit
  code was 0. That matters only if the old writer is still in use. In 800 races with a plain run of
  this command, no run's filter was lost that way, though 26 of the plain runs exited with 2 and
  `it's busy`.
- **A link can make FILE the live filter.** After `ln -s b o`, with no `b`, `--out o --backup b` says
  `there was no earlier filter`, and yet makes `b`, against rule 17. `ln -s o b` does the like. Nothing
  is lost, but what looks like a backup is the new filter.

### What I tried
- About 19,000 generated conditions, most with facts, and with blanks, odd texts and 64-bit bounds.
  Each saved filter was compared with its condition on 500 tickets, through the old module. Half were
  built from 8 known rows, and none of those was refused for its size.
- About 1,800 filters with stretches near 31 numbers, each written with both kinds of bound.
- `--out` and `--backup` as links, hard links, folders, pipes, devices, standard output, odd names and
  locked files, and with runs at the same time.
- Odd conditions and CSV, nesting of 999 levels, three million samples (52 s), and many shapes of long
  lists and facts.
- Not tried: files that the user may not read or write, since this session ran as root.
