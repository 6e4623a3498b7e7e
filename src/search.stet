// Answers questions about all possible tickets, by looking for one that a condition selects.
import ./conditions { Check, Condition, selected }
import ./tickets { Field, Ticket, Value }

// Returns a ticket that the condition selects, or none if there can't be one.
pub fn find_ticket(condition: Condition) -> Ticket? {
  var dead_ends = Set<Condition>()
  search(condition, edit dead_ends)
}

// Says whether `outer` selects every ticket that `inner` does.
pub fn is_within(inner: Condition, outer: Condition) -> Bool {
  find_ticket(:all([inner, :negated(outer)])) is none
}

// Tries each kind of value for one field, and then searches what's left of the condition, so it
// recurses only once for each field. Many values leave the same remainder, and `dead_ends` holds
// those that are known to select nothing.
fn search(condition: Condition, edit dead_ends: Set<Condition>) -> Ticket? {
  field = first_field(condition) else {
    return if condition.selects(Ticket.blank()) { Ticket.blank() } else { none }
  }

  if dead_ends.has(condition) { return none }
  for value in stand_ins(condition, field) {
    if search(assuming(condition, field, value), edit dead_ends) is some(ticket) {
      return ticket.changed(field, value)
    }
  }

  dead_ends.add(condition)
  none
}

fn first_field(condition: Condition) -> Field? {
  match condition {
    :term(term) => term.field
    :negated(inner) => first_field(inner)
    :all(parts) | :any(parts) => {
      for part in parts {
        if first_field(part) is some(field) { return field }
      }

      none
    }
  }
}

// Returns what's left of the condition once the field is known to have this value.
fn assuming(condition: Condition, field: Field, value: Value?) -> Condition {
  match condition {
    :term(term) => if term.field == field { settled(term.check.accepts(value)) } else { condition }
    :negated(inner) => {
      rest = assuming(inner, field, value)
      if outcome(rest) is some(holds) { settled(not holds) } else { :negated(rest) }
    }
    :all(parts) => :all(open_parts(parts, field, value, false) else return settled(false))
    :any(parts) => :any(open_parts(parts, field, value, true) else return settled(true))
  }
}

// Returns what's left of a group's parts, without those that are now settled. Returns none if one
// has the `decisive` outcome, which settles the whole group.
fn open_parts(parts: [Condition], field: Field, value: Value?, decisive: Bool) -> List<Condition>? {
  var open = List<Condition>()
  for part in parts {
    rest = assuming(part, field, value)
    match outcome(rest) {
      some(holds) => if holds == decisive { return none }
      none => open.push(rest)
    }
  }

  open
}

fn settled(holds: Bool) -> Condition {
  if holds { :all([]) } else { :any([]) }
}

fn outcome(condition: Condition) -> Bool? {
  match condition {
    :all([]) => true
    :any([]) => false
    else => none
  }
}

// Returns values that between them stand for all that the field can hold, starting with a blank:
// the condition treats any other value just as it treats one of these.
//
// Numbers are in order, and each stands for all that come before the next. Each text stands for
// itself, except the last, which stands for all that the condition doesn't name.
pub fn stand_ins(condition: Condition, field: Field) -> List<Value?> {
  named = named_values(condition, field)
  values = match field.kind {
    :number => number_stand_ins(named).map(number => Value.number(number))
    :text => text_stand_ins(named).map(text => Value.text(text))
  }

  [none] + values.map(value => some(value))
}

fn number_stand_ins(named: [Value]) -> List<Int> {
  var numbers: List<Int> = [Int.min_value()]
  for value in named {
    :number(number) = value else continue
    numbers.push(number)
    if number < Int.max_value() { numbers.push(number + 1) }
  }

  numbers.sort()
  numbers.dedup()
  numbers
}

fn text_stand_ins(named: [Value]) -> List<Text> {
  var texts = List<Text>(), longest = 0
  for value in named {
    if value is :text(text) and not text.is_empty() {
      texts.push(text)
      longest = max(longest, text.size)
    }
  }

  texts.sort()
  texts.dedup()
  texts.push("?".repeat(longest + 1))
  texts
}

// Returns the values that the condition compares the field with.
fn named_values(condition: Condition, field: Field) -> List<Value> {
  match condition {
    :term(term) => if term.field == field { operands(term.check) } else { [] }
    :negated(inner) => named_values(inner, field)
    :all(parts) | :any(parts) => parts.flat_map(part => named_values(part, field))
  }
}

fn operands(check: Check) -> List<Value> {
  match check {
    :blank | :not_blank => []
    :equal(value) | :not_equal(value) => [value]
    :one_of(values) | :none_of(values) => values
    :less(bound) | :at_most(bound) | :greater(bound) | :at_least(bound) => [:number(bound)]
  }
}
