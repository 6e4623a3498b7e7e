// Looks for a few rows that select the same tickets as a condition. Nothing here is trusted:
// filter.stet checks the answer.
//
// Multiplying a condition out can give millions of rows, even if few are left in the end. So this
// asks for a ticket that the rows so far miss, and adds only the row that covers it.
import ./axis { Axis, Choice }
import ./conditions { Condition }
import ./rows { Row, any_row }
import ./search { find_ticket, is_within }
import ./tickets { Field, Ticket }

// The tickets that one row selects, as a choice on each field's axis.
type Region = List<Choice>

// A condition, with an axis for each field in the order of `Field.all`.
type Space { condition: Condition, axes: List<Axis> }

fn Space.new(condition: Condition) -> Space {
  Space { condition, axes: Field.all.map(field => Axis(condition, field)) }
}

fn Space.row(self, region: Region) -> Row {
  var row = Row()
  for at, axis in @axes { row.append(axis.terms(region[at])) }
  row
}

// Returns a row of the multiplied-out condition that selects this ticket.
fn Space.alternative(self, ticket: Ticket) -> Region {
  var region = @axes.map(axis => axis.choose(_ => true))
  @narrow(edit region, @condition, true, ticket)
  region
}

// Narrows the region to tickets on which `part` has this outcome for the reason that `ticket` does.
fn Space.narrow(self, edit region: Region, part: Condition, outcome: Bool, ticket: Ticket) {
  match part {
    :term(term) => {
      // A blank needs a row of its own, as it does in `not (priority < 3)`.
      is_blank = ticket.value(term.field) is none
      at = Int(term.field)
      alike = @axes[at].choose(value => {
        term.check.accepts(value) == outcome and (value is none) == is_blank
      })

      region[at] = List.filled_by(alike.size, span => alike[span] and region[at][span])
    }
    :negated(inner) => @narrow(edit region, inner, not outcome, ticket)
    :all(parts) | :any(parts) => if (part is :all(_)) == outcome {
      for inner in parts { @narrow(edit region, inner, outcome, ticket) }
    } else {
      reason = parts.first_where(inner => inner.selects(ticket) == outcome)
        else panic("a group's outcome comes from one of its parts")
      @narrow(edit region, reason, outcome, ticket)
    }
  }
}

// Drops each row whose tickets the other rows select between them.
fn without_redundant(take rows: List<Row>) -> List<Row> {
  var kept = rows
  for at in reverse 0..kept.size {
    row = kept.remove(at)
    if not is_within(any_row([row]), any_row(kept)) { kept.insert(at, row) }
  }

  kept
}

pub fn flatten(condition: Condition) -> List<Row> {
  space = Space(condition)
  var rows = List<Row>()
  while find_ticket(:all([copy condition, :negated(any_row(rows))])) is some(missed) {
    rows.push(space.row(space.alternative(missed)))
  }

  without_redundant(rows)
}
