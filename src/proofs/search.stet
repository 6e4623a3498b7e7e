// Why trying a few values for each field is as good as trying them all.
part of search

spec fn fits(field: Field, value: Value?) -> Bool {
  if value is some(given) { field.can_hold(given) } else { true }
}

spec fn passes(row: [Term], field: Field, value: Value?) -> Bool {
  every term in row { term.field != field or term.check.accepts(value) }
}

// Whether the condition would select the ticket if the field had this value.
spec fn selected_with(condition: Condition, ticket: Ticket, field: Field, value: Value?) -> Bool {
  match condition {
    :term(term) => if term.field == field {
      term.check.accepts(value)
    } else {
      term.selects(ticket)
    }
    :all(parts) => every inner in parts { selected_with(inner, ticket, field, value) }
    :any(parts) => any inner in parts { selected_with(inner, ticket, field, value) }
    :negated(inner) => not selected_with(inner, ticket, field, value)
  }
}

spec fn named(condition: Condition, field: Field) -> [Value] {
  match condition {
    :term(term) => if term.field == field { operands(term.check) } else { [] }
    :negated(inner) => named(inner, field)
    :all(parts) | :any(parts) => parts.flat_map(inner => named(inner, field))
  }
}

spec fn is_below(value: Value?, bound: Value) -> Bool {
  value is some(:number(number)) and bound is :number(limit) and number < limit
}

spec fn is_number(value: Value?) -> Bool { value is some(:number(_)) }

// No comparison with any of the operands tells the two values apart.
spec fn are_alike(compared: [Value], a: Value?, b: Value?) -> Bool {
  (a is none) == (b is none) and is_number(a) == is_number(b) and every operand in compared {
    (a == some(operand)) == (b == some(operand)) and is_below(a, operand) == is_below(b, operand)
  }
}

proof fn alike_values(condition: Condition, ticket: Ticket, field: Field, value: Value?) {
  require are_alike(named(condition, field), ticket.value(field), value)
  claim selected(condition, ticket) == selected_with(condition, ticket, field, value)

  match condition {
    :term(_) => {}
    :negated(inner) => alike_values(inner, ticket, field, value)
    :all(parts) | :any(parts) => {
      prove every inner in parts {
        selected(inner, ticket) == selected_with(inner, ticket, field, value)
      } by {
        alike_values(inner, ticket, field, value)
      }
    }
  }
}

proof fn changing_a_field(condition: Condition, ticket: Ticket, changed: Ticket, field: Field) {
  require every other: Field {
    other == field or changed.value(other) == ticket.value(other)
  }

  claim selected(condition, changed)
    == selected_with(condition, ticket, field, changed.value(field))

  match condition {
    :term(_) => {}
    :negated(inner) => changing_a_field(inner, ticket, changed, field)
    :all(parts) | :any(parts) => {
      prove every inner in parts {
        selected(inner, changed) == selected_with(inner, ticket, field, changed.value(field))
      } by {
        changing_a_field(inner, ticket, changed, field)
      }
    }
  }
}

proof fn alike_in_both(left: Condition, right: Condition, field: Field, a: Value?, b: Value?) {
  require are_alike(named(:all([left, right]), field), a, b)
  claim are_alike(named(left, field), a, b) and are_alike(named(right, field), a, b)
}

spec fn has_alike(compared: [Value], values: [Value?], value: Value?) -> Bool {
  any other in values { are_alike(compared, value, other) }
}

// Returns the greatest of the numbers that isn't above `limit`, or else the least Int.
spec fn floor_among(numbers: [Int], limit: Int) -> Int {
  claim result == Int.min_value() or (numbers.has(result) and result <= limit)
  claim every number in numbers { number > limit or number <= result }

  last = numbers.last() else return Int.min_value()
  before = floor_among(numbers[..numbers.size - 1], limit)
  if before < last <= limit { last } else { before }
}

proof fn numbers_stand_in(compared: [Value], numbers: [Int], values: [Value?]) {
  require numbers.has(Int.min_value())
  require every value in compared {
    if value is :number(number) {
      numbers.has(number) and (number == Int.max_value() or numbers.has(number + 1))
    }
  }

  require every number in numbers {
    any value in values { value is some(:number(same)) and same == number }
  }

  claim every value: Value? {
    if is_number(value) { has_alike(compared, values, value) }
  } by {
    if value is some(:number(number)) {
      spec floor = floor_among(numbers, number)
      prove numbers.has(floor) and floor <= number
      prove every other in values {
        if other is some(:number(same)) and same == floor { are_alike(compared, value, other) }
      }
    }
  }
}
