// A filter that's fit to be stored.
import ./conditions { Condition, no_facts, selected }
import ./flatten { Refusal, are_all_needed, flatten }
import ./rows { Row, any_row, as_written, is_flat, max_rows, meets_any, written_rows }
import ./search { is_within }
import ./tickets { Ticket }

pub type Filter {
  pub readonly condition: Condition,
  pub readonly relied_on: Condition,
  pub readonly rows: List<Row>,
}
  // Among tickets that meet the facts that were relied on, the rows select the same ones as the
  // condition, whichever of their fields are blank.
  claim every ticket: Ticket {
    if selected(@relied_on, ticket) { meets_any(@rows, ticket) == selected(@condition, ticket) }
  }

  // However wrong the facts are, the rows select nothing that the condition doesn't.
  claim every ticket: Ticket {
    if meets_any(@rows, ticket) { selected(@condition, ticket) }
  }

  claim @rows.size <= max_rows

// Fails with a Refusal if the condition can't be fitted into `max_rows` rows.
pub fn Filter.of(condition: Condition) -> Filter {
  claim if succeeds {
    result.condition == condition and result.relied_on == no_facts
  }

  // A flat filter that fits is neither refused nor rewritten.
  claim if is_flat(condition) and written_rows(condition).size <= max_rows {
    succeeds and result.rows == written_rows(condition)
  }

  // Any other is refused only if flattening refuses it, and keeps no impossible or redundant row.
  claim if fails Refusal(reason) { flatten(condition, no_facts, _) failed reason }
  claim if succeeds {
    (is_flat(condition) and result.rows == written_rows(condition))
      or are_all_needed(result.rows, no_facts)
  }

  if as_written(condition) is some(rows) and rows.size <= max_rows {
    return Filter { condition, relied_on: no_facts, rows }
  }

  Filter.flattened(condition, no_facts)
}

// Relies on the facts only if the condition would be refused without them.
pub fn Filter.given_facts(condition: Condition, facts: Condition) -> Filter {
  claim if fails { Filter.of(condition) failed _ }
  claim if succeeds {
    result.condition == condition
      and if result.relies_on_facts() {
        result.relied_on == facts
          and are_all_needed(result.rows, facts)
          and Filter.of(condition) failed _
      } else {
        any Filter.of(given) returned plain { given == condition and identical(result, plain) }
      }
  }

  // A refusal's reason is the one that was found with the facts.
  claim if fails Refusal(reason) { flatten(condition, facts, _) failed reason }

  Filter.of(condition) catch reason {
    if facts == no_facts { fail reason }
    Filter.flattened(condition, facts)
  }
}

fn Filter.flattened(condition: Condition, facts: Condition) -> Filter {
  rows = flatten(condition, facts)
  flat = any_row(rows)
  if not is_within(flat, condition) or not is_within(:all([condition, facts]), flat) {
    panic("flattening changed which tickets are selected")
  }

  Filter { condition, relied_on: facts, rows }
}

pub fn Filter.relies_on_facts(self) -> Bool { @relied_on != no_facts }
