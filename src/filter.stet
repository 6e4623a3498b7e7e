// A filter that's fit to be stored.
import ./conditions { Condition, selected }
import ./rows { Row, as_written, max_rows, meets_any }
import ./tickets { Ticket }

pub type Filter { pub readonly condition: Condition, pub readonly rows: List<Row> }
  // The rows select the same tickets as the condition, whichever of their fields are blank.
  claim every ticket: Ticket { meets_any(@rows, ticket) == selected(@condition, ticket) }
  claim @rows.size <= max_rows

// Returns none if the condition doesn't fit.
pub fn Filter.of(condition: Condition) -> Filter? {
  rows = try as_written(condition)
  if rows.size > max_rows { return none }
  Filter { condition, rows }
}
