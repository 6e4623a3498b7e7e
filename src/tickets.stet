// A ticket, as far as a filter can see it.

pub type Kind = text | number

// These are the old module's fields.
pub table Field | kind: Kind {
  status        | :text
  queue         | :text
  assignee      | :text
  customer      | :text
  priority      | :number
  age_days      | :number
  replies       | :number
}

pub type Value = text(Text) | number(Int)

// An empty text isn't a value, since the old reader takes it for a blank.
pub fn Field.can_hold(self, value: Value) -> Bool {
  match value {
    :text(text) => @kind == :text and not text.is_empty()
    :number(_) => @kind == :number
  }
}

pub type Ticket { values: Map<Field, Value> }
  claim every field, value in @values { field.can_hold(value) }

pub fn Ticket.blank() -> Ticket { Ticket { values: Map() } }

// Returns none if the field is blank.
pub fn Ticket.value(self, field: Field) -> Value? { @values.get(field) }

pub fn Ticket.changed(self, field: Field, value: Value?) -> Ticket {
  require value is none or (value is some(given) and field.can_hold(given))
  claim every other: Field {
    result.value(other) == if other == field { value } else { @value(other) }
  }

  var values = copy @values
  if value is some(given) { values[field] = given } else { _ = values.swap_remove(field) }
  Ticket { values }
}
