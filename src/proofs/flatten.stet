// Why one pass over the rows leaves none that's redundant.
part of flatten

proof fn dropping_a_row(rows: [Row], at: Int) {
  require 0 <= at < rows.size
  claim every ticket: Ticket {
    meets_any(rows, ticket) == (meets(rows[at], ticket) or meets_any(rows.without(at), ticket))
  }

  claim every ticket: Ticket {
    if meets(rows[at], ticket) and not meets_any(rows.without(at), ticket) { is_needed(rows, at) }
  }

  claim every later in at..rows.size - 1 {
    if is_needed(rows, later + 1) { is_needed(rows.without(at), later) }
  }
}
