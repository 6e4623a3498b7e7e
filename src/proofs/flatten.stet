// Why one pass over the rows leaves none that's redundant.
part of flatten

proof fn dropping_a_row(rows: [Row], at: Int, facts: Condition) {
  require 0 <= at < rows.size
  claim every ticket: Ticket {
    meets_any(rows, ticket) == (meets(rows[at], ticket) or meets_any(rows.without(at), ticket))
  }

  claim every ticket: Ticket {
    if selected(facts, ticket)
        and meets(rows[at], ticket)
        and not meets_any(rows.without(at), ticket) {
      is_needed(rows, at, facts)
    }
  }

  claim every later in at..rows.size - 1 {
    if is_needed(rows, later + 1, facts) { is_needed(rows.without(at), later, facts) }
  }
}
