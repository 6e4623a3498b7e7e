#!/usr/bin/env python3
"""Runs the built program on large inputs, and checks what it saved with the old module alone."""

import csv
import itertools
import os
import pathlib
import random
import subprocess
import sys

sys.dont_write_bytecode = True
sys.path.insert(0, str(pathlib.Path(__file__).resolve().parent.parent / "legacy"))

import saved_filters

rng = random.Random(1)
tickets = [
    {
        field: None if rng.random() < 0.2 else rng.randrange(1200) if kind is int else f"n{rng.randrange(1200)}"
        for field, kind in saved_filters.FIELDS.items()
    }
    for _ in range(20_000)
]
with open("tickets.csv", "w", newline="") as file:
    writer = csv.DictWriter(file, ["id", *saved_filters.FIELDS])
    writer.writeheader()
    writer.writerows({"id": at, **ticket} for at, ticket in enumerate(tickets))

saved = pathlib.Path("saved")


def run(condition, tickets_file="tickets.csv", facts=None):
    saved.unlink(missing_ok=True)
    pathlib.Path("condition").write_text(condition)
    command = [os.environ["PROGRAM"], "condition", "--tickets", tickets_file, "--out", saved]
    if facts is not None:
        pathlib.Path("facts").write_text(facts)
        command += ["--facts", "facts"]
    return subprocess.run(command, capture_output=True, text=True, timeout=30)


def expect_saved(condition, row_count, selects):
    assert run(condition).returncode == 0
    rows = saved_filters.loads(saved.read_bytes())
    assert len(rows) == row_count, rows
    assert all(saved_filters.matches(rows, ticket) == selects(ticket) for ticket in tickets)


# A thousand alternatives that merge into one row, and their negation.
names = {f"n{at}" for at in range(1000)}
any_name = " or ".join(f'customer = "{name}"' for name in sorted(names))
expect_saved(any_name, 1, lambda ticket: ticket["customer"] in names)
expect_saved(f"not ({any_name})", 2, lambda ticket: ticket["customer"] not in names)

# Whether a flat filter can be met is decided without going through its lists again and again.
pathlib.Path("header.csv").write_text(",".join(["id", *saved_filters.FIELDS]) + "\n")
listed = ", ".join(f'"n{at}"' for at in range(200_000))
for more, warning in [("", ": no ticket can meet this condition"), (', "z"', "")]:
    printed = run(f"customer in ({listed}{more}) and customer not in ({listed})", "header.csv").stdout
    assert printed.startswith(f"saved 1 row{warning}\n"), printed

for status, warning in [("new", ": no ticket can meet this condition"), ("open", "")]:
    facts = 'customer is not blank and (status != "new" or assignee is blank)'
    printed = run(f'customer in ({listed}) and status = "{status}" and assignee = "ann"', "header.csv", facts).stdout
    assert printed.startswith(f"saved 1 row{warning}\n"), printed

# The deepest nesting that's allowed, which comes to `replies > 0`.
deep = "".join(f"replies > {at} {'and' if at % 2 else 'or'} (" for at in range(999)) + "true" + ")" * 999
expect_saved(deep, 1, lambda ticket: (ticket["replies"] or 0) > 0)

numbers = ["priority", "age_days", "replies"]


def grid(size, above, below):
    """Each number has to be in one of 50 ranges of `size`, which have 40 numbers between them."""
    lows = [at * (size + 40) for at in range(50)]
    bounds = [(low - (above == ">"), low + size - (below == "<=")) for low in lows]
    ranges = [
        " or ".join(f"{field} {above} {low} and {field} {below} {high}" for low, high in bounds)
        for field in numbers
    ]
    return " and ".join(f"({either})" for either in ranges)


# These take 125,000 rows, or one if the ranges are short enough to spell out.
for above, below in [(">", "<"), (">=", "<=")]:
    refused = run(grid(32, above, below))
    assert refused.returncode == 1 and "needs more than 8 rows" in refused.stderr
    assert not saved.exists()
    expect_saved(
        grid(31, above, below),
        1,
        lambda ticket: all(ticket[field] is not None and ticket[field] % 71 < 31 for field in numbers),
    )


def unowned(size):
    """Ten teams have `size` customers each. This selects tickets that are with another team."""
    customers = [", ".join(f'"n{team * size + at}"' for at in range(size)) for team in range(10)]
    return " or ".join(f'customer in ({customers[team]}) and assignee != "n{team}"' for team in range(10))


# A near miss is decided about as soon with long lists as with one name in each.
assert run(unowned(120)).returncode == run(unowned(1)).returncode

# Each of these names rules out one in another field, as a customer might their owner. No eight rows
# can tell more than 70 such names apart, since each needs a set of rows that's within no other's.
for field, other in itertools.permutations(["status", "assignee", "customer"], 2):
    owners = " or ".join(f'{field} = "n{at}" and {other} != "n{at}"' for at in range(150))
    assert run(owners).returncode == 1

# Every sample that breaks the facts is listed, however many there are.
breaking = ", ".join(str(at) for at, ticket in enumerate(tickets) if ticket["queue"] is not None)
refused = run("true", facts="queue is blank")
assert refused.returncode == 2 and refused.stderr.endswith(f"break the facts: {breaking}\n")

# Facts that list thousands of names add none of them to the rows.
known = ", ".join(f'"n{at}"' for at in range(5000))
view = " and ".join(f'not {field} = "n0"' for field in ["status", "queue", "assignee", "customer"])
printed = run(view, "header.csv", f"customer in ({known}) and queue in ({known})").stdout
assert printed.startswith("saved 4 rows, relying on the facts\n"), printed
assert {name for row in saved_filters.loads(saved.read_bytes()) for *_, names in row for name in names} == {"n0"}

# Facts that cut into every range of a grid don't have its 125,000 rows worked out.
halves = " and ".join(
    "(" + " or ".join(f"{field} >= {at * 72} and {field} < {at * 72 + 16}" for at in range(50)) + ")"
    for field in numbers
)
refused = run(grid(32, ">=", "<="), "header.csv", f'status != "new" or {halves}')
assert refused.returncode == 1 and "needs more than 8 rows" in refused.stderr
