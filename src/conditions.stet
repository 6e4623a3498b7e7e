// What a condition means. Every claim about selecting the same tickets is in terms of `selected`.
import ./tickets { Field, Ticket, Value }

pub type Check =
  | blank
  | not_blank
  | equal(Value)
  | not_equal(Value)
  | one_of(List<Value>)
  | none_of(List<Value>)
  | less(Int)
  | at_most(Int)
  | greater(Int)
  | at_least(Int)

// Says whether a field's value passes, where none is a blank.
pub fn Check.accepts(self, value: Value?) -> Bool {
  // No comparison holds on a blank field, as in the old reader.
  claim if value is none { result == (self is :blank) }

  given = value else return self is :blank
  match self {
    :blank => false
    :not_blank => true
    :equal(wanted) => given == wanted
    :not_equal(unwanted) => given != unwanted
    :one_of(wanted) => wanted.has(given)
    :none_of(unwanted) => not unwanted.has(given)
    :less(bound) => given is :number(number) and number < bound
    :at_most(bound) => given is :number(number) and number <= bound
    :greater(bound) => given is :number(number) and number > bound
    :at_least(bound) => given is :number(number) and number >= bound
  }
}

// Says whether the old format can hold this check of this field. It stores no types, so the text
// "3" would come back as a number in a field of numbers.
pub fn Check.suits(self, field: Field) -> Bool {
  match self {
    :blank | :not_blank => true
    :equal(value) | :not_equal(value) => field.can_hold(value)
    :one_of(values) | :none_of(values) => {
      not values.is_empty() and values.all(value => field.can_hold(value))
    }
    :less(_) | :at_most(_) | :greater(_) | :at_least(_) => field.kind == :number
  }
}

// One check of one field, such as `priority >= 3`.
pub data Term { field: Field, check: Check } where check.suits(field)

pub fn Term.selects(self, ticket: Ticket) -> Bool { @check.accepts(ticket.value(@field)) }

// An `all` of nothing selects every ticket, and an `any` of nothing selects none.
pub type Condition = term(Term) | all(List<Condition>) | any(List<Condition>) | negated(Condition)

// Facts are a condition that every ticket at the desk is said to meet. These rule out none.
pub const no_facts = Condition.all([])

pub fn Condition.selects(self, ticket: Ticket) -> Bool {
  claim result == selected(self, ticket)

  match self {
    :term(term) => term.selects(ticket)
    :all(parts) => parts.all(part => part.selects(ticket))
    :any(parts) => parts.any(part => part.selects(ticket))
    :negated(inner) => not inner.selects(ticket)
  }
}

pub spec fn selected(condition: Condition, ticket: Ticket) -> Bool {
  match condition {
    :term(term) => term.selects(ticket)
    :all(parts) => every inner in parts { selected(inner, ticket) }
    :any(parts) => any inner in parts { selected(inner, ticket) }
    :negated(inner) => not selected(inner, ticket)
  }
}
