// Sets the new writer beside the real old module.
import glue
import ./old_module { OldModule, OldTerm, old_ticket }
import ./rows { as_written, max_rows }
import ./syntax { parse }
import ./tickets { Field, Ticket }

table Operator | text: Str      | operands: Int | is_for_text: Bool {
  blank        | "is blank"     | 0             | true
  not_blank    | "is not blank" | 0             | true
  equal        | "="            | 1             | true
  not_equal    | "!="           | 1             | true
  one_of       | "in"           | 2             | true
  none_of      | "not in"       | 2             | true
  less         | "<"            | 1             | false
  at_most      | "<="           | 1             | false
  greater      | ">"            | 1             | false
  at_least     | ">="           | 1             | false
}

type Name = Text where not it.is_empty()

// The makings of a term, from which each writer gets its own input.
data Draft { field: Field, operator: Operator, names: [Name; 2], numbers: [Int; 2] }

fn Draft.old_term(self) -> OldTerm {
  is_text = @field.kind == :text
  operator = if is_text and not @operator.is_for_text { Operator.equal } else { @operator }
  values = List.filled_by(operator.operands, at => {
    if is_text { Value.text(@names[at].replace("\n", "\r")) } else { Value.number(@numbers[at]) }
  })

  OldTerm { field: @field.name, operator: operator.text, values }
}

fn source(term: OldTerm) -> Text {
  values = term.values
    .map(value => match value {
      :text(text) => "\"{text.replace("\\", "\\\\").replace("\"", "\\\"")}\""
      :number(number) => "{number}"
    })
    .join(", ")

  "{term.field} {term.operator} {if term.values.size > 1 { "({values})" } else { values }}"
}

fn written(condition: Str) -> Text {
  stored_form(as_written(parse(condition)) else panic("the condition is flat"))
}

test "the stored form" {
  expect written(`status in ("on hold", "Zoë;~") and priority >= -3 or assignee is blank or true`)
    == "FILTER/1 3\nstatus:in:on%20hold,Zo%C3%AB%3B~;priority:ge:-3\nassignee:blank\n*\n"
  expect written("false") == "FILTER/1 0\n"
}

test "a flat filter gets the old writer's exact bytes" (drafts: List<List<Draft>>) {
  old_rows = drafts.first_items(max_rows).map(row => row.map(draft => draft.old_term()))
  lines = old_rows.map(row => if row.is_empty() { "true" } else { row.map(source).join(" and ") })
  condition = if lines.is_empty() { "false" } else { lines.join("\nor ") }
  expect written(condition).bytes == OldModule.write(old_rows)
}

test "every ASCII character is escaped as the old writer does it" {
  value = Value.text(List.filled_by(128, at => u8(at)).utf8_lossy())
  expect stored_form([[Term { field: :queue, check: :equal(value) }]]).bytes
    == OldModule.write([[OldTerm { field: "queue", operator: "=", values: [value] }]])
}

test "the old reader gives each term the meaning that it has here" (draft: Draft) {
  term = draft.old_term()
  var values: List<Value?> = [none]
  for value in term.values { values.push(value) }
  if draft.field.kind == :text {
    values.push(:text(" "))
  } else {
    for step in [-1, 1] {
      if draft.numbers[0].checked_add(step) is some(next) { values.push(:number(next)) }
    }
  }

  tickets = values.map(value => Ticket.blank().changed(draft.field, value))
  condition = parse(source(term))
  expect OldModule.matches(written(source(term)), tickets.map(old_ticket))
    == tickets.map(ticket => condition.selects(ticket))
}

test "the limit on rows is the old module's" {
  expect OldModule.matches(stored_form(List.filled(max_rows, Row())), [Map()]) == [true]
  expect OldModule.matches(
    stored_form(List.filled(max_rows + 1, Row())),
    [],
  ) fails glue.LibraryError { .. }
}
