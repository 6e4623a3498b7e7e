// Answers questions about all possible tickets, by looking for one that a condition selects.
import ./conditions { Check, Condition, Term, no_facts, selected }
import ./rows { Row, meets }
import ./tickets { Field, Ticket, Value }

part proofs/search

pub spec fn is_impossible(condition: Condition) -> Bool {
  every ticket: Ticket { not selected(condition, ticket) }
}

// Returns a ticket that the condition selects, or none if there can't be one.
pub fn find_ticket(condition: Condition) -> Ticket? {
  claim (result is none) == is_impossible(condition)
  claim if result is some(ticket) { selected(condition, ticket) }

  var dead_ends = Set<Condition>()
  search(condition, edit dead_ends)
}

// Says whether `outer` selects every ticket that `inner` does.
pub fn is_within(inner: Condition, outer: Condition) -> Bool {
  claim result == every ticket: Ticket {
    if selected(inner, ticket) { selected(outer, ticket) }
  }

  find_ticket(:all([inner, :negated(outer)])) is none
}

pub spec fn is_ever(condition: Condition, field: Field, value: Value) -> Bool {
  any ticket: Ticket { selected(condition, ticket) and ticket.value(field) == value }
}

// Returns a ticket that has this value and that the condition selects, if there can be one.
pub fn ticket_with(condition: Condition, field: Field, value: Value) -> Ticket? {
  claim (result is not none) == is_ever(condition, field, value)

  if not field.can_hold(value) { return none }
  ticket = find_ticket(assuming(condition, field, value)) else {
    prove every other: Ticket {
      not (selected(condition, other) and other.value(field) == value)
    } by {
      changing_a_field(condition, other, other, field)
    }

    return none
  }

  found = ticket.changed(field, value)
  proof changing_a_field(condition, ticket, found, field)
  found
}

// Returns a ticket that meets the row. `find_ticket` would go through a list once for each of its
// values, but a row's fields don't depend on each other, so each list is read just once here.
fn ticket_for(row: Row) -> Ticket? {
  claim if result is some(ticket) {
    meets(row, ticket)
  } else {
    every ticket: Ticket { not meets(row, ticket) }
  }

  var example = Ticket.blank()
  for at, field in Field.all {
    invariant every term in row {
      if Field.all[..at].has(term.field) { term.selects(example) }
    }

    [value, ..] = passing_values(row, no_facts, field) else return none
    example = example.changed(field, value)
  }

  example
}

pub spec fn is_met_with(row: [Term], facts: Condition) -> Bool {
  any ticket: Ticket { meets(row, ticket) and selected(facts, ticket) }
}

// Says whether any ticket meets both the row and the facts. This too reads the row's lists whole,
// and not once for each of their values.
pub fn can_meet_both(row: Row, facts: Condition) -> Bool {
  claim result == is_met_with(row, facts)

  example = ticket_for(row) else return false
  var dead_ends = Set<Condition>()
  search_within(row, example, facts, edit dead_ends) is not none
}

// Searches the facts as `search` would, but tries only values that the row allows.
fn search_within(
  row: Row,
  example: Ticket,
  facts: Condition,
  edit dead_ends: Set<Condition>,
) -> Ticket? {
  proved require meets(row, example)
  proved require every known in dead_ends { not is_met_with(row, known) }
  claim every known in dead_ends { not is_met_with(row, known) }
  claim if result is some(ticket) {
    meets(row, ticket) and selected(facts, ticket)
  } else {
    not is_met_with(row, facts)
  }

  field = first_field(facts) else return if facts.selects(example) { copy example } else { none }
  if dead_ends.has(facts) { return none }
  values = passing_values(row, facts, field)
  for at, value in values {
    invariant every known in dead_ends { not is_met_with(row, known) }
    invariant every tried in values[..at] {
      every ticket: Ticket {
        not (meets(row, ticket) and selected_with(facts, ticket, field, tried))
      }
    }

    if search_within(row, example, assuming(facts, field, value), edit dead_ends) is some(ticket) {
      found = ticket.changed(field, value)
      proof changing_a_field(facts, ticket, found, field)
      return found
    }
  }

  dead_ends.add(facts)
  none
}

// Returns the field's stand-ins, for the row and the facts, that pass the row's checks of it.
fn passing_values(row: Row, facts: Condition, field: Field) -> List<Value?> {
  claim every value in result { fits(field, value) and passes(row, field, value) }
  claim every ticket: Ticket {
    if meets(row, ticket) {
      any value in result {
        selected_with(facts, ticket, field, value) == selected(facts, ticket)
      }
    }
  }

  whole_row = Condition.all(row.map(term => Condition.term(term)))
  spec terms = whole_row
  condition = Condition.all([whole_row, facts])
  candidates = stand_ins(condition, field)
  var values = Set.of(candidates)
  for at, term in row {
    invariant every value: Value? {
      values.has(value) == (candidates.has(value) and passes(row[..at], field, value))
    }

    if term.field == field { keep_accepted(edit values, term.check) }
  }

  prove every ticket: Ticket {
    if meets(row, ticket) {
      any value in values {
        selected_with(facts, ticket, field, value) == selected(facts, ticket)
      }
    }
  } by {
    if candidates.first_where(
      value => are_alike(named(condition, field), ticket.value(field), value)
    ) is some(value) {
      alike_in_both(terms, facts, field, ticket.value(field), value)
      alike_values(terms, ticket, field, value)
      alike_values(facts, ticket, field, value)
      prove if meets(row, ticket) { passes(row, field, value) and values.has(value) }
    }
  }

  values.keys()
}

fn keep_accepted(edit values: Set<Value?>, check: Check) {
  claim every value: Value? {
    values.has(value) == ((old values).has(value) and check.accepts(value))
  }

  match check {
    :one_of(wanted) => values = Set.of(wanted.map(value => some(value))).intersection(values)
    :not_equal(_) | :none_of(_) => {
      values.swap_remove(none)
      for unwanted in operands(check) { values.swap_remove(unwanted) }
    }
    else => values.retain(value => check.accepts(value))
  }
}

// Tries each kind of value for one field, and then searches what's left of the condition, so it
// recurses only once for each field. Many values leave the same remainder, and `dead_ends` holds
// those that are known to select nothing.
fn search(condition: Condition, edit dead_ends: Set<Condition>) -> Ticket? {
  proved require every known in dead_ends { is_impossible(known) }
  claim every known in dead_ends { is_impossible(known) }
  claim if result is some(ticket) { selected(condition, ticket) } else { is_impossible(condition) }

  field = first_field(condition) else {
    return if condition.selects(Ticket.blank()) { Ticket.blank() } else { none }
  }

  if dead_ends.has(condition) { return none }
  values = stand_ins(condition, field)
  for at, value in values {
    invariant every tried in values[..at] {
      every ticket: Ticket { not selected_with(condition, ticket, field, tried) }
    }

    if search(assuming(condition, field, value), edit dead_ends) is some(ticket) {
      found = ticket.changed(field, value)
      proof changing_a_field(condition, ticket, found, field)
      return found
    }
  }

  prove every ticket: Ticket { not selected(condition, ticket) } by {
    if values.first_where(value => are_alike(named(condition, field), ticket.value(field), value))
        is some(value) {
      alike_values(condition, ticket, field, value)
    }
  }

  dead_ends.add(condition)
  none
}

fn first_field(condition: Condition) -> Field? {
  claim if result is none {
    every ticket: Ticket {
      selected(condition, ticket) == selected(condition, Ticket.blank())
    }
  }

  match condition {
    :term(term) => term.field
    :negated(inner) => first_field(inner)
    :all(parts) | :any(parts) => {
      for part in parts {
        if first_field(part) is some(field) { return field }
      }

      none
    }
  }
}

// Returns what's left of the condition once the field is known to have this value.
pub fn assuming(condition: Condition, field: Field, value: Value?) -> Condition {
  claim every ticket: Ticket {
    selected(result, ticket) == selected_with(condition, ticket, field, value)
  }

  match condition {
    :term(term) => if term.field == field { settled(term.check.accepts(value)) } else { condition }
    :negated(inner) => {
      rest = assuming(inner, field, value)
      if outcome(rest) is some(holds) { settled(not holds) } else { :negated(rest) }
    }
    :all(parts) => :all(open_parts(parts, field, value, false) else return settled(false))
    :any(parts) => :any(open_parts(parts, field, value, true) else return settled(true))
  }
}

// Gives the ticket this value, unless that might change what the condition asks of other fields.
pub fn changed_if_alike(
  condition: Condition,
  ticket: Ticket,
  field: Field,
  value: Value,
) -> Ticket {
  require field.can_hold(value)
  claim selected(condition, result) == selected(condition, ticket)

  if assuming(condition, field, value) != assuming(condition, field, ticket.value(field)) {
    return ticket
  }

  changed = ticket.changed(field, value)
  proof changing_a_field(condition, ticket, changed, field)
  changed
}

// Returns what's left of a group's parts, without those that are now settled. Returns none if one
// has the `decisive` outcome, which settles the whole group.
fn open_parts(parts: [Condition], field: Field, value: Value?, decisive: Bool) -> List<Condition>? {
  claim every ticket: Ticket {
    (any inner in parts { selected_with(inner, ticket, field, value) == decisive })
      == if result is some(open) {
        any rest in open { selected(rest, ticket) == decisive }
      } else {
        true
      }
  }

  var open = List<Condition>()
  for part in parts {
    rest = assuming(part, field, value)
    match outcome(rest) {
      some(holds) => if holds == decisive { return none }
      none => open.push(rest)
    }
  }

  open
}

fn settled(holds: Bool) -> Condition {
  if holds { :all([]) } else { :any([]) }
}

fn outcome(condition: Condition) -> Bool? {
  match condition {
    :all([]) => true
    :any([]) => false
    else => none
  }
}

// Returns values that between them stand for all that the field can hold, starting with a blank:
// the condition treats any other value just as it treats one of these.
//
// Numbers are in order, and each stands for all that come before the next. Each text stands for
// itself, except the last, which stands for all that the condition doesn't name.
pub fn stand_ins(condition: Condition, field: Field) -> List<Value?> {
  claim every value in result { fits(field, value) }
  claim every value: Value? {
    if fits(field, value) {
      any other in result { are_alike(named(condition, field), value, other) }
    }
  }

  compared = named_values(condition, field)
  var values: List<Value?> = [none]
  match field.kind {
    :number => {
      numbers = number_stand_ins(compared)
      values += numbers.map(number => some(Value.number(number)))
      proof numbers_stand_in(compared, numbers, values)
    }
    :text => {
      texts = text_stand_ins(compared)
      values += texts.map(text => some(Value.text(text)))
    }
  }

  values
}

fn number_stand_ins(compared: [Value]) -> List<Int> {
  claim result.has(Int.min_value())
  claim every value in compared {
    if value is :number(number) {
      result.has(number) and (number == Int.max_value() or result.has(number + 1))
    }
  }

  var numbers: List<Int> = [Int.min_value()]
  for value in compared {
    :number(number) = value else continue
    numbers.push(number)
    if number < Int.max_value() { numbers.push(number + 1) }
  }

  numbers.sort()
  numbers.dedup()
  numbers
}

fn text_stand_ins(compared: [Value]) -> List<Text> {
  claim every text in result { not text.is_empty() }
  claim every value in compared {
    if value is :text(text) and not text.is_empty() { result.has(text) }
  }

  claim any text in result { not compared.has(:text(text)) }

  var texts = List<Text>(), longest = 0
  for at, value in compared {
    invariant longest >= 0 and every text in texts { not text.is_empty() }
    invariant every seen in compared[..at] {
      if seen is :text(text) and not text.is_empty() { texts.has(text) and text.size <= longest }
    }

    if value is :text(text) and not text.is_empty() {
      texts.push(text)
      longest = max(longest, text.size)
    }
  }

  texts.sort()
  texts.dedup()
  unnamed = "?".repeat(longest + 1)
  texts.push(unnamed)
  texts
}

// Returns the values that the condition compares the field with.
fn named_values(condition: Condition, field: Field) -> List<Value> {
  claim result == named(condition, field)

  match condition {
    :term(term) => if term.field == field { operands(term.check) } else { [] }
    :negated(inner) => named_values(inner, field)
    :all(parts) | :any(parts) => parts.flat_map(part => named_values(part, field))
  }
}

fn operands(check: Check) -> List<Value> {
  match check {
    :blank | :not_blank => []
    :equal(value) | :not_equal(value) => [value]
    :one_of(values) | :none_of(values) => values
    :less(bound) | :at_most(bound) | :greater(bound) | :at_least(bound) => [:number(bound)]
  }
}
