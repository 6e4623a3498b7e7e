// Calls legacy/saved_filters.py, through the glue in old_module.py.
import glue
import ./tickets { Field, Ticket, Value }

// A term as the old module takes it, such as ("priority", ">=", [3]).
pub data OldTerm { field: Text, operator: Text, values: List<Value> }

pub port OldModule {
  // The old writer. Only tests call it, to compare its bytes with the new writer's.
  write(rows: [List<OldTerm>]) readonly -> List<u8> fails glue.LibraryError

  // The old reader: loads a stored filter, and says of each ticket whether it matches.
  matches(stored: [u8], tickets: [Map<Text, Value>]) readonly -> List<Bool> fails glue.LibraryError
}

// The old reader looks a field up by its name, and takes a missing one for a blank.
pub spec fn stands_for(values: Map<Text, Value>, ticket: Ticket) -> Bool {
  every field: Field { values.get(field.name) == ticket.value(field) }
}

pub fn old_ticket(ticket: Ticket) -> Map<Text, Value> {
  claim stands_for(result, ticket)

  var values = Map<Text, Value>()
  for field in Field.all {
    if ticket.value(field) is some(value) { values[field.name] = value }
  }

  values
}
