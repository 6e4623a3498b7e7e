// Finds the values in a condition that the facts rule out, such as a misspelled status.
import ./conditions { Condition, Term, selected }
import ./search { can_have }
import ./tickets { Field, Ticket, Value }

// Returns each such field and value once, in order of first appearance.
pub fn impossible_values(condition: Condition, facts: Condition) -> List<(Field, Value)> {
  claim every field: Field {
    every value: Value {
      result.has((field, value))
        == (is_given(condition, field, value) and every ticket: Ticket {
          not (selected(facts, ticket) and ticket.value(field) == value)
        })
    }
  }

  Set.of(given_values(condition))
    .keys()
    .filter(((field, value)) => not can_have(facts, field, value))
}

// The condition gives this value to `=`, `!=`, `in` or `not in`.
spec fn is_given(condition: Condition, field: Field, value: Value) -> Bool {
  match condition {
    :term(term) => term.field == field and match term.check {
      :equal(given) | :not_equal(given) => given == value
      :one_of(given) | :none_of(given) => given.has(value)
      else => false
    }
    :all(parts) | :any(parts) => any inner in parts { is_given(inner, field, value) }
    :negated(inner) => is_given(inner, field, value)
  }
}

fn given_values(condition: Condition) -> List<(Field, Value)> {
  claim every field: Field {
    every value: Value {
      result.has((field, value)) == is_given(condition, field, value)
    }
  }

  match condition {
    :term(term) => match term.check {
      :equal(value) | :not_equal(value) => [(term.field, value)]
      :one_of(values) | :none_of(values) => values.map(value => (term.field, value))
      :blank | :not_blank | :less(_) | :at_most(_) | :greater(_) | :at_least(_) => []
    }
    :all(parts) | :any(parts) => parts.flat_map(part => given_values(part))
    :negated(inner) => given_values(inner)
  }
}
