// Sets the new writer beside the real old module.
import glue
import ./filter { Filter }
import ./old_module { OldModule, OldTerm, old_ticket }
import ./rows { max_rows }
import ./syntax { parse }
import ./tickets { Field, Ticket }

type Operands = nothing | one | list

table Operator | text: Str      | operands: Operands | is_for_text: Bool {
  blank        | "is blank"     | :nothing           | true
  not_blank    | "is not blank" | :nothing           | true
  equal        | "="            | :one               | true
  not_equal    | "!="           | :one               | true
  one_of       | "in"           | :list              | true
  none_of      | "not in"       | :list              | true
  less         | "<"            | :one               | false
  at_most      | "<="           | :one               | false
  greater      | ">"            | :one               | false
  at_least     | ">="           | :one               | false
}

type Name = Text where not it.is_empty()

// A value for either kind of field.
data Operand { name: Name, number: Int }

// The makings of a term, from which each writer gets its own input.
data Draft { field: Field, operator: Operator, first: Operand, more: List<Operand> }

fn Draft.old_term(self) -> OldTerm {
  is_text = @field.kind == :text
  operator = if is_text and not @operator.is_for_text { Operator.equal } else { @operator }
  operands: List<Operand> = match operator.operands {
    :nothing => []
    :one => [@first]
    :list => [@first] + @more
  }

  values = operands.map(operand => {
    if is_text {
      Value.text(operand.name.replace("\n", "\r"))
    } else {
      Value.number(operand.number)
    }
  })

  OldTerm { field: @field.name, operator: operator.text, values }
}

fn source(term: OldTerm) -> Text {
  values = term.values
    .map(value => match value {
      :text(text) => "\"{text.replace("\\", "\\\\").replace("\"", "\\\"")}\""
      :number(number) => "{number}"
    })
    .join(", ")

  is_list = term.operator is "in" | "not in"
  "{term.field} {term.operator} {if is_list { "({values})" } else { values }}"
}

fn written(condition: Str) -> Text {
  filter = Filter.of(parse(condition))
  stored_form(filter.rows)
}

test "the stored form" {
  expect written(`status in ("on hold", "Zoë;~") and priority >= -3 or assignee is blank or true`)
    == "FILTER/1 3\nstatus:in:on%20hold,Zo%C3%AB%3B~;priority:ge:-3\nassignee:blank\n*\n"
  expect written("false") == "FILTER/1 0\n"
}

test "a flat filter gets the old writer's exact bytes" (drafts: List<List<Draft>>) {
  old_rows = drafts.first_items(max_rows).map(row => row.map(draft => draft.old_term()))
  lines = old_rows.map(row => if row.is_empty() { "true" } else { row.map(source).join(" and ") })
  condition = if lines.is_empty() { "false" } else { lines.join("\nor ") }
  expect written(condition).bytes == OldModule.write(old_rows)
}

test "each operator gets the old bytes, on a list that's single, unsorted, repeated or long" {
  lists: List<List<Int>> = [[1], [1, 1], [1, 2, 3], [3, -1, 2, 3], List.filled_by(300, at => -at)]
  for numbers in lists {
    operands = numbers.map(number => Operand { name: "n{number}", number })
    for field in Field.all {
      for operator in Operator.all {
        term = Draft { field, operator, first: operands[0], more: operands[1..] }.old_term()
        expect written(source(term)).bytes == OldModule.write([[term]])
      }
    }
  }
}

test "a flat filter keeps its repeated rows and terms, up to the last row that fits" {
  term = OldTerm { field: "replies", operator: ">", values: [:number(1)] }
  count = each(1..=8)
  condition = List.filled(count, "{source(term)} and {source(term)}").join(" or ")
  expect written(condition).bytes == OldModule.write(List.filled(count, List.filled(2, term)))
}

test "every ASCII character is escaped as the old writer does it" {
  value = Value.text(List.filled_by(128, at => u8(at)).utf8_lossy())
  expect stored_form([[Term { field: :queue, check: :equal(value) }]]).bytes
    == OldModule.write([[OldTerm { field: "queue", operator: "=", values: [value] }]])
}

test "the old reader gives each term the meaning that it has here" (draft: Draft) {
  term = draft.old_term()
  var values: List<Value?> = [none]
  for value in term.values { values.push(value) }
  if draft.field.kind == :text {
    values.push(:text(" "))
  } else {
    for step in [-1, 1] {
      if draft.first.number.checked_add(step) is some(next) { values.push(:number(next)) }
    }
  }

  tickets = values.map(value => Ticket.blank().changed(draft.field, value))
  condition = parse(source(term))
  expect OldModule.matches(written(source(term)), tickets.map(old_ticket))
    == tickets.map(ticket => condition.selects(ticket))
}

test "the limit on rows is the old module's" {
  expect OldModule.matches(stored_form(List.filled(max_rows, Row())), [Map()]) == [true]
  expect OldModule.matches(
    stored_form(List.filled(max_rows + 1, Row())),
    [],
  ) fails glue.LibraryError { .. }
}
