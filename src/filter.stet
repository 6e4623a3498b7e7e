// A filter that's fit to be stored.
import ./conditions { Condition, no_facts, selected }
import ./flatten { Refusal, are_all_needed, flatten }
import ./rows { Row, any_row, as_written, is_flat, max_rows, meets_any, written_rows }
import ./search { is_within }
import ./tickets { Ticket }

pub type Filter { pub readonly condition: Condition, pub readonly rows: List<Row> }
  // The rows select the same tickets as the condition, whichever of their fields are blank.
  claim every ticket: Ticket { meets_any(@rows, ticket) == selected(@condition, ticket) }
  claim @rows.size <= max_rows

// Fails with a Refusal if the condition can't be fitted into `max_rows` rows.
pub fn Filter.of(condition: Condition) -> Filter {
  claim if succeeds { result.condition == condition }

  // A flat filter that fits is neither refused nor rewritten.
  claim if is_flat(condition) and written_rows(condition).size <= max_rows {
    succeeds and result.rows == written_rows(condition)
  }

  // Any other is refused only if flattening refuses it, and keeps no impossible or redundant row.
  claim if fails Refusal(reason) { flatten(condition, no_facts, _) failed reason }
  claim if succeeds {
    (is_flat(condition) and result.rows == written_rows(condition))
      or are_all_needed(result.rows, no_facts)
  }

  if as_written(condition) is some(rows) and rows.size <= max_rows {
    return Filter { condition, rows }
  }

  rows = flatten(condition)
  flat = any_row(rows)
  if not is_within(flat, condition) or not is_within(condition, flat) {
    panic("flattening changed which tickets are selected")
  }

  Filter { condition, rows }
}
