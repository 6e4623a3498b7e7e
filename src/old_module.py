"""The Python side of old_module.stet. It only converts values, and leaves every decision to the old module."""

import saved_filters
from stet import Value


def plain(value):
    match value:
        case Value.text(inner) | Value.number(inner):
            return inner


def write(rows):
    return saved_filters.dumps(
        [[(term.field, term.operator, [plain(value) for value in term.values]) for term in row] for row in rows]
    )


def matches(stored, tickets):
    rows = saved_filters.loads(stored)
    return [
        saved_filters.matches(rows, {field: plain(value) for field, value in ticket.items()}) for ticket in tickets
    ]
