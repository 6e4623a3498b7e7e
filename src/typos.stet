// Finds the values in a condition that the facts rule out, such as a misspelled status.
import ./conditions { Condition, Term }
import ./search { is_ever, ticket_with }
import ./tickets { Field, Value }

pub data Mention { field: Field, value: Value }

// Returns each such field and value once, in order of first appearance.
pub fn impossible_values(condition: Condition, facts: Condition) -> List<Mention> {
  claim every mention: Mention {
    result.has(mention)
      == (mentions(condition, mention) and not is_ever(facts, mention.field, mention.value))
  }

  var found = Set.of(all_mentions(condition))
  found.retain(mention => ticket_with(facts, mention.field, mention.value) is none)
  found.keys()
}

// The condition gives this value to `=`, `!=`, `in` or `not in`.
spec fn mentions(condition: Condition, mention: Mention) -> Bool {
  match condition {
    :term(term) => term.field == mention.field and match term.check {
      :equal(value) | :not_equal(value) => value == mention.value
      :one_of(values) | :none_of(values) => values.has(mention.value)
      else => false
    }
    :all(parts) | :any(parts) => any inner in parts { mentions(inner, mention) }
    :negated(inner) => mentions(inner, mention)
  }
}

fn all_mentions(condition: Condition) -> List<Mention> {
  claim every mention: Mention { result.has(mention) == mentions(condition, mention) }

  match condition {
    :term(term) => compared_values(term).map(value => Mention { field: term.field, value })
    :negated(inner) => all_mentions(inner)
    :all(parts) | :any(parts) => {
      var found = List<Mention>()
      for part in parts { found.append(all_mentions(part)) }
      found
    }
  }
}

fn compared_values(term: Term) -> List<Value> {
  match term.check {
    :equal(value) | :not_equal(value) => [value]
    :one_of(values) | :none_of(values) => values
    :blank | :not_blank | :less(_) | :at_most(_) | :greater(_) | :at_least(_) => []
  }
}
