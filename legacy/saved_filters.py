"""The help desk's saved filters: writes simple ones, and loads and applies stored ones.

A filter is a list of rows, and a row is a list of terms. A ticket matches if it meets every term
of any one row. A term is a tuple (field, operator, values), as in ("priority", ">=", [3]).

A stored filter is a header with the number of rows, and then a line for each row:

    FILTER/1 2
    status:in:new,on%20hold;priority:ge:3
    assignee:blank

A row with no terms, which every ticket meets, is stored as "*".
"""

import re
from urllib.parse import quote, unquote

MAX_ROWS = 8

FIELDS = {
    "status": str,
    "queue": str,
    "assignee": str,
    "customer": str,
    "priority": int,
    "age_days": int,
    "replies": int,
}

CODES = {
    "is blank": "blank",
    "is not blank": "set",
    "=": "eq",
    "!=": "ne",
    "in": "in",
    "not in": "nin",
    "<": "lt",
    "<=": "le",
    ">": "gt",
    ">=": "ge",
}
OPERATORS = {code: operator for operator, code in CODES.items()}


class FilterError(ValueError):
    """The filter can't be written, or the bytes aren't a stored filter."""


def dumps(rows):
    """Returns the stored form of a filter, with its rows and terms just as they were given."""
    _check(rows)
    lines = [f"FILTER/1 {len(rows)}"]
    lines += [";".join(_dump_term(*term) for term in row) or "*" for row in rows]
    return "".join(line + "\n" for line in lines).encode("ascii")


def loads(stored):
    """Returns the rows of a stored filter."""
    if not stored.isascii() or not stored.endswith(b"\n"):
        raise FilterError("not a stored filter")
    header, *lines = stored.decode("ascii")[:-1].split("\n")
    if header != f"FILTER/1 {len(lines)}":
        raise FilterError("the header doesn't match the rows")
    rows = [[] if line == "*" else [_load_term(term) for term in line.split(";")] for line in lines]
    _check(rows)
    return rows


def matches(rows, ticket):
    """Says whether a ticket matches. It's a dict, where a blank is missing, None or ""."""
    return any(
        all(_meets(ticket.get(field), operator, values) for field, operator, values in row)
        for row in rows
    )


def _meets(value, operator, values):
    # As in SQL, no comparison holds on a blank field: not even "!=" or "not in".
    if value is None or value == "":
        return operator == "is blank"
    if operator in ("is blank", "is not blank"):
        return operator == "is not blank"
    if operator in ("=", "in"):
        return value in values
    if operator in ("!=", "not in"):
        return value not in values
    [bound] = values
    return {"<": value < bound, "<=": value <= bound, ">": value > bound, ">=": value >= bound}[operator]


def _check(rows):
    if len(rows) > MAX_ROWS:
        raise FilterError(f"a filter has at most {MAX_ROWS} rows")
    for row in rows:
        for term in row:
            if not _is_valid(*term):
                raise FilterError(f"not a valid term: {term!r}")


def _is_valid(field, operator, values):
    if field not in FIELDS or operator not in CODES:
        return False
    if not all(type(value) is FIELDS[field] and _is_storable(value) for value in values):
        return False
    if operator in ("is blank", "is not blank"):
        return not values
    if operator in ("in", "not in"):
        return len(values) >= 1
    return len(values) == 1 and (operator in ("=", "!=") or FIELDS[field] is int)


def _is_storable(value):
    # The ticket table keeps its numbers in 64-bit columns.
    return -(2**63) <= value < 2**63 if type(value) is int else value != ""


def _dump_term(field, operator, values):
    parts = [field, CODES[operator]]
    if values:
        parts.append(",".join(quote(str(value), safe="") for value in values))
    return ":".join(parts)


def _load_term(term):
    parts = re.fullmatch(r"(\w+):(\w+)(?::([\w.~%,-]+))?", term)
    if not parts or parts[1] not in FIELDS or parts[2] not in OPERATORS:
        raise FilterError(f"not a valid term: {term!r}")
    kind = FIELDS[parts[1]]
    words = parts[3].split(",") if parts[3] else []
    try:
        values = [kind(unquote(word, errors="strict")) for word in words]
    except ValueError as error:
        raise FilterError(f"not a valid term: {term!r}") from error
    return (parts[1], OPERATORS[parts[2]], values)
