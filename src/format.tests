// Sets the claims' account of the old reader beside the real one. The new writer has no part in
// this.
import ./old_module { OldModule, OldTerm, old_ticket }

fn real_answers(stored: [u8], tickets: [Ticket]) -> List<Bool> {
  OldModule.matches(stored, tickets.map(old_ticket))
}

spec fn claimed_answers(stored: [u8], tickets: [Ticket]) -> [Bool] {
  tickets.map(ticket => stored_selects(stored, ticket))
}

// Returns a blank ticket, and one for each field and each of these values that it can hold.
fn tickets_with(values: [Value]) -> List<Ticket> {
  [Ticket.blank()] + Field.all.flat_map(field => {
    values.filter(value => field.can_hold(value)).map(value => Ticket.blank().changed(field, value))
  })
}

test "every check of every field means what it does to the real reader" {
  texts: List<Text> = ["a", "A", "b", "3", "a,b", "a%2Cb", "é +", "*"]
  tickets = tickets_with(
    texts.map(text => Value.text(text)) + List.filled_by(7, at => Value.number(at - 2))
  )

  field = each(Field.all)
  checks = match field.kind {
    :text => "eq:a eq:3 eq:a%2Cb eq:%2A ne:a in:a in:a,b,%C3%A9%20%2B nin:a nin:a%252Cb,b"
    :number => "eq:3 ne:-1 in:0 in:3,-1,3 nin:0 nin:1,2,4 lt:3 le:-1 gt:-1 ge:3"
  }

  for check in "blank set {checks}".words() {
    stored = "FILTER/1 1\n{field.name}:{check}\n"
    answers = real_answers(stored, tickets)
    claim claimed_answers(stored, tickets) == answers
  }
}

test "rows and terms combine as they do in the real reader" {
  stored = each(
    "FILTER/1 0\n",
    "FILTER/1 1\n*\n",
    "FILTER/1 2\nstatus:set\n*\n",
    "FILTER/1 1\nreplies:gt:1;status:blank;replies:lt:3\n",
    "FILTER/1 3\nqueue:eq:a\npriority:ge:2;priority:ne:3\nage_days:le:1\n",
  )

  tickets = tickets_with([:text("a"), :number(1), :number(2), :number(3)])
  answers = real_answers(stored, tickets)
  claim claimed_answers(stored, tickets) == answers
}

// A test skips a claim that takes too many steps, as decoding a much longer name would.
type Name = Text where 1 <= it.size <= 24

test "any value that the old writer stores is read as the real reader reads it" (
  name: Name,
  number: Int,
) {
  stored = OldModule.write([
    [OldTerm { field: "queue", operator: "=", values: [:text(name)] }],
    [OldTerm { field: "replies", operator: "<=", values: [:number(number)] }],
  ])

  values: List<Value> = [:text(name), :text(name.percent_encode()), :number(number), :number(0)]
  tickets = tickets_with(values)
  answers = real_answers(stored, tickets)
  claim claimed_answers(stored, tickets) == answers
}
