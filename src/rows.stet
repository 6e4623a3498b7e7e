// The only shape that the old format holds: a few rows, of which a ticket has to meet one in full.
import ./conditions { Condition, Term, selected }
import ./tickets { Ticket }

pub const max_rows = 8  // This is the old module's limit.

pub type Row = List<Term>

pub spec fn meets(row: [Term], ticket: Ticket) -> Bool {
  every term in row { term.selects(ticket) }
}

pub spec fn meets_any(rows: [Row], ticket: Ticket) -> Bool {
  any row in rows { meets(row, ticket) }
}

// Returns the condition that these rows stand for.
pub fn any_row(rows: [Row]) -> Condition {
  claim every ticket: Ticket { selected(result, ticket) == meets_any(rows, ticket) }

  :any(rows.map(row => Condition.all(row.map(term => Condition.term(term)))))
}

// A condition is flat if it has no `not`, and no `or` inside an `and`.
pub spec fn is_flat(condition: Condition) -> Bool {
  if condition is :any(parts) {
    every part in parts { is_flat(part) }
  } else {
    is_one_row(condition)
  }
}

spec fn is_one_row(condition: Condition) -> Bool {
  condition is :term(_) or (condition is :all(parts) and every part in parts { is_one_row(part) })
}

// The terms of each of a flat condition's alternatives, from left to right.
pub spec fn written_rows(condition: Condition) -> [[Term]] {
  if condition is :any(parts) {
    parts.flat_map(part => written_rows(part))
  } else {
    [written_terms(condition)]
  }
}

spec fn written_terms(condition: Condition) -> [Term] {
  match condition {
    :term(term) => [term]
    :all(parts) | :any(parts) => parts.flat_map(part => written_terms(part))
    :negated(inner) => written_terms(inner)
  }
}

// Returns the rows of a condition that's already flat, with every term as and where it was written.
pub fn as_written(condition: Condition) -> List<Row>? {
  claim (result is not none) == is_flat(condition)
  claim if result is some(rows) { rows == written_rows(condition) }
  claim if result is some(rows) {
    every ticket: Ticket { meets_any(rows, ticket) == selected(condition, ticket) }
  }

  :any(parts) = condition else return [try row_as_written(condition)]
  var rows = List<Row>()
  for part in parts { rows.append(try as_written(part)) }
  rows
}

fn row_as_written(condition: Condition) -> Row? {
  claim (result is not none) == is_one_row(condition)
  claim if result is some(row) { row == written_terms(condition) }
  claim if result is some(row) {
    every ticket: Ticket { meets(row, ticket) == selected(condition, ticket) }
  }

  match condition {
    :term(term) => [term]
    :all(parts) => {
      var row = List<Term>()
      for part in parts { row.append(try row_as_written(part)) }
      row
    }
    :any(_) | :negated(_) => none
  }
}
