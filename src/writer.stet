// Writes rows in the old format, byte for byte as the old writer does.
import ./conditions { Term }
import ./rows { Row }
import ./tickets { Value }

pub fn stored_form(rows: [Row]) -> Text {
  var stored = "FILTER/1 {rows.size}\n"
  for row in rows {
    stored.add(if row.is_empty() { "*" } else { row.map(term_text).join(";") })
    stored.add("\n")
  }

  stored
}

fn term_text(term: Term) -> Text {
  check = match term.check {
    :blank => "blank"
    :not_blank => "set"
    :equal(value) => "eq:{value_text(value)}"
    :not_equal(value) => "ne:{value_text(value)}"
    :one_of(values) => "in:{values.map(value_text).join(",")}"
    :none_of(values) => "nin:{values.map(value_text).join(",")}"
    :less(bound) => "lt:{bound}"
    :at_most(bound) => "le:{bound}"
    :greater(bound) => "gt:{bound}"
    :at_least(bound) => "ge:{bound}"
  }

  "{term.field.name}:{check}"
}

fn value_text(value: Value) -> Text {
  match value {
    :text(text) => text.percent_encode()
    :number(number) => "{number}"
  }
}
