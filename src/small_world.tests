// Random conditions on so few fields and values that a test can try every ticket that matters.
import random { Rng }
import ./conditions { Check, Condition, Term }
import ./tickets { Field, Ticket, Value }

pub const fields: List<Field> = [:status, :priority, :replies]
const texts: List<Text> = ["new", "open", "?????"]
const numbers: List<Int> = [0, 1, 3, 6]  // Between these lie no number, one number and two.

// Returns a blank, and then values at, between and beyond those above. Numbers are in order.
pub fn values_of(field: Field) -> List<Value?> {
  var values: List<Value?> = [none]
  match field.kind {
    :text => for text in texts + ["closed"] { values.push(:text(text)) }
    :number => for number in -1..=7 { values.push(:number(number)) }
  }

  values
}

pub fn all_tickets() -> List<Ticket> {
  var tickets: List<Ticket> = [Ticket.blank()]
  for field in fields {
    values = values_of(field)
    tickets += tickets.flat_map(ticket => values.map(value => ticket.changed(field, value)))
  }

  tickets
}

fn random_number(edit rng: Rng) -> Int { numbers[rng.below(numbers.size)] }

fn random_value(edit rng: Rng, field: Field) -> Value {
  match field.kind {
    :text => :text(texts[rng.below(texts.size)])
    :number => :number(random_number(edit rng))
  }
}

pub fn random_term(edit rng: Rng) -> Term {
  field = fields[rng.below(fields.size)]
  check: Check = match rng.below(if field.kind == :text { 6 } else { 10 }) {
    0 => :blank
    1 => :not_blank
    2 => :equal(random_value(edit rng, field))
    3 => :not_equal(random_value(edit rng, field))
    4 => :one_of([random_value(edit rng, field), random_value(edit rng, field)])
    5 => :none_of([random_value(edit rng, field), random_value(edit rng, field)])
    6 => :less(random_number(edit rng))
    7 => :at_most(random_number(edit rng))
    8 => :greater(random_number(edit rng))
    else => :at_least(random_number(edit rng))
  }

  Term { field, check }
}

pub fn random_condition(edit rng: Rng, depth: Int) -> Condition {
  if depth <= 0 { return :term(random_term(edit rng)) }
  if rng.below(5) == 0 { return :negated(random_condition(edit rng, depth)) }

  var parts = List<Condition>()
  for _ in 0..2 + rng.below(2) {
    inner_depth = depth - 1 - rng.below(2)
    parts.push(random_condition(edit rng, inner_depth))
  }

  if rng.below(2) == 0 { :all(parts) } else { :any(parts) }
}
